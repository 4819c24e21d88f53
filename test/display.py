#!/usr/bin/env python3
"""Feeds the built program's frames to a display written from README.md alone.

It shares no code with the program, so it checks the frame format as well as the pages. It runs
on a label far longer than any exhibit's, at the narrowest, some usual and the widest rows, and
then on a long log with every kind of event.
"""
import itertools
import os
import random
import re
import resource
import subprocess


def crc16_x25(data):
    crc = 0xFFFF
    for byte in data:
        crc ^= byte
        for _ in range(8):
            crc = (crc >> 1) ^ (0x8408 if crc & 1 else 0)
    return (crc ^ 0xFFFF).to_bytes(2, "little")


def frames_in(stream):
    assert b"\x11" not in stream and b"\x13" not in stream
    frames = re.findall(b"\x7e([^\x7e]+)\x7e", stream)
    assert sum(len(frame) + 2 for frame in frames) == len(stream)
    return frames


def apply(frame, pins):
    """Returns the update's number, and the row that it leaves."""
    payload = re.sub(b"\x7d(.)", lambda m: bytes([m[1][0] ^ 0x20]), frame, flags=re.S)
    number, tag, body, checksum = payload[0], payload[1:2], payload[2:-2], payload[-2:]
    assert tag in (b"R", b"P")
    row = bytearray(body if tag == b"R" else pins)
    while tag == b"P" and body:
        start, count = body[:2]
        row[start : start + count], body = body[2 : 2 + count], body[2 + count :]
    assert len(row) == len(pins) and checksum == crc16_x25(bytes([number]) + row)
    return number, bytes(row)


def rows_shown(stream, width):
    pins = b"\xff" * width
    for index, frame in enumerate(frames_in(stream)):
        number, pins = apply(frame, pins)
        assert number == (index + 1) % 256
        yield pins


def expected_pages(lines, width):
    for line in lines:
        page = b""
        for piece in re.findall(b"\0|[^\0]+", line):
            if len(piece) <= width < len(page) + len(piece):
                yield page
                page = b""
            page += piece
            while len(page) > width:
                yield page[:width]
                page = page[width:]
        yield page


def expected_updates(lines, log):
    """Yields each update's number, page, page count and row, and whether it has to be a rewrite."""
    pages, page, place, number, in_use, is_acknowledged = None, 0, 0, 0, 0, False
    for event in log:
        name, _, value = event.partition(" ")
        if name == "hello":
            width = int(value)
            pages = list(expected_pages(lines, width))
            page = sum(end <= place for end in itertools.accumulate(map(len, pages)))
        if not pages:
            continue
        if name == "ack":
            if value in ("", str(number)):
                is_acknowledged, in_use, place = True, 1, sum(map(len, pages[:page]))
            continue
        is_forced = name in ("hello", "reset") or not is_acknowledged
        if not is_forced:
            turned = {"next": page + 1, "previous": page - 1, "home": 0, "timeout": page}[name]
            if turned == page or turned not in range(len(pages)):
                continue
            page, place = turned, sum(map(len, pages[:turned]))
        if name == "home" and page == 0 and in_use < 256:
            place = 0
        if in_use < 256:
            number, in_use = (number + 1) % 256, in_use + 1
        is_acknowledged = False
        yield number, page + 1, len(pages), pages[page].ljust(width, b"\0"), is_forced


def braille(cells):
    return "".join(chr(0x2800 + cell) for cell in cells)


def random_word():
    size = random.choice([1, 2, 3, 5, 8, 12] * 20 + [40, 255, 256])
    dots = random.choice([range(1, 256), b"\x01\x11\x13\x7d\x7e"])
    return bytes(random.choices(dots, k=size))


def random_events():
    choices = [
        (["next", "ack"], 400),
        (["previous", "ack"], 100),
        (["home", "ack"], 5),
        ([random.choice(["next", "previous", "timeout", "reset", "ack"])], 400),
        (["home"], 5),
        ([f"ack {random.randrange(256)}"], 200),
        ([f"hello {random.choice([1, 7, 12, 40, 255])}"], 20),
        (["timeout"] * 300, 1),
    ]
    return random.choices(*zip(*choices))[0]


def run(lines, *arguments, log=()):
    """Returns the preview and the saved frames."""
    with open("label", "w", encoding="utf-8") as label:
        label.write("\n".join(map(braille, lines)))
    command = [os.environ["PROGRAM"], "label", *arguments, "--out", "frames"]
    done = subprocess.run(
        command, input="\n".join(log), check=True, capture_output=True, encoding="utf-8"
    )
    with open("frames", "rb") as frames:
        return done.stdout, frames.read()


def check_tour(lines, width):
    preview, stream = run(lines, "--width", str(width))
    expected = [page.ljust(width, b"\0") for page in expected_pages(lines, width)]
    assert list(rows_shown(stream, width)) == expected, f"frames at width {width}"
    previewed = re.findall(r"^  \|(.*)\|$", preview, flags=re.M)
    assert previewed == list(map(braille, expected)), f"preview at width {width}"


def check_log(lines, log):
    preview, stream = run(lines, "-", log=log)
    assert re.findall(r"^[a-z].*", preview, flags=re.M) == log
    updates, frames = list(expected_updates(lines, log)), frames_in(stream)
    previewed = re.findall(r"^  update (.*), \w+, \d+ bytes\n  \|(.*)\|$", preview, flags=re.M)
    assert len(frames) == len(previewed) == len(updates) > 0
    assert f"\n{len(updates):,} updates, {len(stream):,} bytes\n" in preview
    pins = None
    for frame, shown, (number, page, page_count, row, is_forced) in zip(frames, previewed, updates):
        if is_forced:
            pins = bytes(cell ^ 0xFF for cell in row)  # Every pin is wrong.
        assert apply(frame, pins) == (number, row)
        assert shown == (f"{number}: page {page} of {page_count}", braille(row))
        pins = row


def check_home(lines, width):
    """One visitor reads to the end of the label, and the next goes home and reads it all again."""
    expected = [page.ljust(width, b"\0") for page in expected_pages(lines, width)]
    visit = ["ack"] + ["next", "ack"] * (len(expected) - 1)
    _, stream = run(lines, "-", log=[f"hello {width}", *visit, "home", *visit])
    assert list(rows_shown(stream, width)) == expected * 2


def check_slowest_turns():
    """The longest patches have the most bits to try: nearly every cell changes, and is escaped."""
    lines = [bytes([cell]) * 252 + b"~~~" for cell in b"\x7d\x7e" * 100]
    started = resource.getrusage(resource.RUSAGE_CHILDREN).ru_utime
    preview, _ = run(lines, "--width", "255")
    seconds = resource.getrusage(resource.RUSAGE_CHILDREN).ru_utime - started
    assert preview.count(", patch, ") == len(lines) - 1
    assert seconds / len(lines) < 0.010, f"{seconds} s for {len(lines)} pages"


random.seed(1)
lines = [b"\0".join(random_word() for _ in range(random.randint(1, 60))) for _ in range(1000)]
for width in (1, 12, 40, 255):
    check_tour(lines, width)
check_home(lines, 20)
check_slowest_turns()
check_log(lines[:10], [event for _ in range(10_000) for event in random_events()])
