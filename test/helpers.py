"""What live.py and sharing.py both need."""
import os
import select

LABEL = "⠠⠗⠕⠕⠍ ⠼⠊\n⠠⠗⠕⠕⠍ ⠼⠙\n⠠⠃⠗⠕⠝⠵⠑\n".encode()


def contents(path):
    with open(path, "rb") as file:
        return file.read()


def write(path, data):
    with open(path, "wb") as file:
        file.write(data)


def read_until(descriptor, is_enough):
    data = b""
    while not is_enough(data):
        assert select.select([descriptor], [], [], 30)[0], f"nothing came after {data[-200:]}"
        more = os.read(descriptor, 65536)
        assert more, f"it ended after {data[-200:]}"
        data += more
    return data
