#!/usr/bin/env python3
"""Feeds the built program's frames to a display written from README.md alone.

It shares no code with the program, so it checks the frame format as well as the pages. It runs
on a label far longer than any exhibit's, at the narrowest, some usual and the widest rows.
"""
import os
import random
import re
import subprocess


def crc16_x25(data):
    crc = 0xFFFF
    for byte in data:
        crc ^= byte
        for _ in range(8):
            crc = (crc >> 1) ^ (0x8408 if crc & 1 else 0)
    return (crc ^ 0xFFFF).to_bytes(2, "little")


def rows_shown(stream, width):
    assert b"\x11" not in stream and b"\x13" not in stream
    pins = bytearray(b"\xff" * width)
    for index, frame in enumerate(filter(None, stream.split(b"\x7e"))):
        payload = re.sub(b"\x7d(.)", lambda m: bytes([m[1][0] ^ 0x20]), frame, flags=re.S)
        number, tag, body, checksum = payload[0], payload[1:2], payload[2:-2], payload[-2:]
        assert number == (index + 1) % 256 and tag in (b"R", b"P")
        if tag == b"R":
            pins = bytearray(body)
        while tag == b"P" and body:
            start, count = body[:2]
            pins[start : start + count], body = body[2 : 2 + count], body[2 + count :]
        assert len(pins) == width and checksum == crc16_x25(bytes([number]) + pins)
        yield bytes(pins)


def expected_rows(lines, width):
    for line in lines:
        page = b""
        for piece in re.findall(b"\0|[^\0]+", line):
            if len(piece) <= width < len(page) + len(piece):
                yield page.ljust(width, b"\0")
                page = b""
            page += piece
            while len(page) > width:
                yield page[:width]
                page = page[width:]
        yield page.ljust(width, b"\0")


def braille(cells):
    return "".join(chr(0x2800 + cell) for cell in cells)


def random_word():
    size = random.choice([1, 2, 3, 5, 8, 12] * 20 + [40, 255, 256])
    dots = random.choice([range(1, 256), b"\x01\x11\x13\x7d\x7e"])
    return bytes(random.choices(dots, k=size))


random.seed(1)
lines = [b"\0".join(random_word() for _ in range(random.randint(1, 60))) for _ in range(1000)]
with open("label", "w", encoding="utf-8") as label:
    label.write("\n".join(map(braille, lines)))

for width in (1, 12, 40, 255):
    command = [os.environ["PROGRAM"], "label", "--width", str(width), "--out", "frames"]
    preview = subprocess.run(command, check=True, capture_output=True, encoding="utf-8").stdout
    expected = list(expected_rows(lines, width))
    with open("frames", "rb") as frames:
        assert list(rows_shown(frames.read(), width)) == expected, f"frames at width {width}"
    previewed = re.findall(r"^  \|(.*)\|$", preview, flags=re.M)
    assert previewed == list(map(braille, expected)), f"preview at width {width}"
