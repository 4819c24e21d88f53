// Why no patch is cheaper than the one that the steps describe.
part of patching

spec fn stretch_cost(after: [u8], start: Int, end: Int) -> Int {
  if not (0 <= start <= end <= after.size <= 255) { return 0 }
  byte_cost(u8(start)) + byte_cost(u8(end - start)) + cost(after[start..end])
}

// The step can be taken at this cell, and its cost is right.
spec fn is_possible(step: Step, steps: [Step], before: [u8], after: [u8], at: Int) -> Bool {
  end = at + step.count
  0 <= at < after.size
    and before.size == after.size
    and steps.size == after.size + 1
    and if step.count == 0 {
      before[at] == after[at] and step.cost == steps[at + 1].cost
    } else {
      end <= after.size and step.cost == stretch_cost(after, at, end) + steps[end].cost
    }
}

// From this cell on, each step is possible, and neither a skip nor any stretch would cost less.
spec fn are_best_from(steps: [Step], before: [u8], after: [u8], from: Int) -> Bool {
  0 <= from
    and before.size == after.size
    and after.size <= 255
    and steps.size == after.size + 1
    and steps[after.size].cost == 0
    and every at in from..after.size { is_possible(steps[at], steps, before, after, at) }
    and every at in from..after.size {
      if before[at] == after[at] { steps[at].cost <= steps[at + 1].cost }
    }
    and every at in from..after.size {
      every end in at + 1..after.size + 1 {
        steps[at].cost <= stretch_cost(after, at, end) + steps[end].cost
      }
    }
}

proof fn no_patch_is_cheaper(steps: [Step], before: [u8], after: [u8], other: [u8], from: Int) {
  require are_best_from(steps, before, after, 0), patches(other, before, after, from)
  claim steps[from].cost <= cost(other)
  decreases (other.size, after.size - from)

  if from == after.size { return }
  if other.size > 0 and other[0] == from {
    count = Int(other[1])
    no_patch_is_cheaper(steps, before, after, other[2 + count..], from + count)

    // The first stretch's position and count, then its cells, and then the other stretches.
    prove cost(other) == cost(other[..2]) + cost(other[2..2 + count]) + cost(other[2 + count..])
  } else {
    no_patch_is_cheaper(steps, before, after, other, from + 1)
  }
}
