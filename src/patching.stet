// Finds the stretches that turn one row into another in the fewest bytes on the line.
//
// Sending each run of changed cells isn't always shortest. Resending an unchanged cell can save
// the next stretch's position and count, or keep either from being a byte that needs an escape.
part proofs/patching

import ./protocol { patches }
import ./wire { byte_cost, cost }

// The best thing to do at one cell: send `count` cells from here, or skip it if that's 0. `cost`
// is the bytes that it takes to mend the row from here to its end.
data Step { count: u8, cost: Int }

pub fn cheapest_stretches(before: [u8], after: [u8]) -> List<u8> {
  require before.size == after.size, after.size <= 255
  claim patches(result, before, after, 0)
  claim every other: List<u8> {
    if patches(other, before, after, 0) { cost(result) <= cost(other) }
  }

  steps = best_steps(before, after)
  prove every other: List<u8> {
    if patches(other, before, after, 0) { steps[0].cost <= cost(other) }
  } by {
    no_patch_is_cheaper(steps, before, after, other, 0)
  }

  stretches_from(steps, before, after, 0)
}

// Works from the right, trying every stretch that starts at each cell. The extra step at the end
// costs nothing.
fn best_steps(before: [u8], after: [u8]) -> List<Step> {
  require before.size == after.size, after.size <= 255
  claim are_best_from(result, before, after, 0)

  var steps = List.filled(after.size + 1, Step { count: 0, cost: 0 })
  for at in reverse 0..after.size {
    invariant are_best_from(steps, before, after, at)

    var best = Step { count: 0, cost: Int.max_value() }, cells_cost = 0
    if before[at] == after[at] { best.cost = steps[at + 1].cost }
    for last in at..after.size {
      invariant cells_cost == cost(after[at..last])
      invariant (last == at and before[at] != after[at] and best.cost == Int.max_value())
        or is_possible(best, steps, before, after, at)
      invariant if before[at] == after[at] { best.cost <= steps[at + 1].cost }
      invariant every end in at + 1..last + 1 {
        best.cost <= stretch_cost(after, at, end) + steps[end].cost
      }

      count = u8(last + 1 - at)
      cells_cost += byte_cost(after[last])
      total = byte_cost(u8(at)) + byte_cost(count) + cells_cost + steps[last + 1].cost
      if total < best.cost { best = Step { count, cost: total } }
    }

    steps[at] = best
  }

  steps
}

fn stretches_from(steps: [Step], before: [u8], after: [u8], at: Size) -> List<u8> {
  require at <= after.size <= 255
  proved require are_best_from(steps, before, after, 0)
  claim patches(result, before, after, at)
  claim cost(result) == steps[at].cost
  decreases after.size - at

  if at == after.size { return [] }
  count = steps[at].count
  if count == 0 { return stretches_from(steps, before, after, at + 1) }
  end = at + count
  concat([[u8(at), count], after[at..end], stretches_from(steps, before, after, end)])
}
