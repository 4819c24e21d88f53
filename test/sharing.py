#!/usr/bin/env python3
"""Checks which of a run's files and streams may be the same place, on the built program.

A new case is a shell line in REFUSED or ALLOWED, or a new pair in MAY_SHARE. `run` says what a line
can use. These tables are written from NOTES.md, and never from the one in src/sharing.stet.
"""
import contextlib
import fcntl
import itertools
import os
import pty
import socket
import subprocess
import tempfile
import termios

from helpers import LABEL, contents, read_until, write

KINDS = ("file", "pipe", "terminal", "socket")
USERS = ("stdin", "stdout", "stderr", "--out", "--record")

# The kinds of place that each pair may share. Any other would spoil one with the other.
MAY_SHARE = {
    ("stdin", "stdout"): ("terminal", "socket"),
    ("stdin", "stderr"): ("terminal", "socket"),
    ("stdin", "--out"): ("terminal",),
    ("stdout", "stderr"): KINDS,
    ("stdout", "--out"): ("terminal",),
    ("stderr", "--out"): ("terminal",),
}

TTY_NAMES = ("/dev/tty", "/dev/../dev/tty", "screen", "monitor", "/dev/fd/3 3> /dev/tty")
TERMINAL_USERS = ("-o frames < $T", "-o frames > $T", "-o frames 2> $T", "-o $T")

# Each message, and lines that are refused with it. If several apply, the first wins.
REFUSED = {
    "--out is one of the inputs": [
        "live -o log < log",
        "live -o pipe <> pipe",
    ],
    "--out is where the preview goes": [
        "live -o log >> log",
    ],
    "--out is where standard error goes": [
        "echo noise | live -w 8 -o new 2> new",
        "echo noise | live -w 8 -o frames 2>> frames",
        "echo noise | live -w 8 -o /dev/stderr",
    ],
    "standard input is where the preview goes": [
        "live -o frames < log >> log",
    ],
    "standard input is where standard error goes": [
        "live -o frames < log 2>> log",
    ],
    "--record is one of the inputs": [
        "live --record alias < log",
        "echo next | live --record /dev/stdin",
        "live -w 8 -o frames --record $T < $T",
    ],
    "--record is where the preview goes": [
        "live --record alias >> log",
        "live --record /dev/stdout",
        "live -w 8 -o frames --record $T > $T",
    ],
    "--record is where standard error goes": [
        "live --record /dev/stderr",
        "live -w 8 -o frames --record log 2>> log",
        "live -w 8 -o frames --record shortcut 2>> log",
        "live -w 8 -o frames --record /dev/stderr 2>> log",
        "live -w 8 -o frames --record $T 2> $T",
    ],
    "--record is the terminal, which the preview and warnings may share": [
        "echo noise | live -w 8 -o frames --record /dev/tty > $T 2> $T",
        *(f"live -w 8 {user} --record {name}" for user in TERMINAL_USERS for name in TTY_NAMES),
        # It's refused even if nothing else uses the terminal, or the run has none.
        *(f"live -w 8 -o frames --record {name}" for name in TTY_NAMES),
        'setsid -w "$PROGRAM" label --live -w 8 -o frames --record /dev/tty',
    ],
    "--record is where the frames go": [
        "live -o log --record alias",
        "live -o new --record dangling",
        "live -o dangling --record new",
        "live -w 8 -o $T --record $T",
    ],
    # The message is lost.
    None: [
        "live -w 8 --record /dev/null 2> /dev/null",
    ],
}

MESSAGES = [message for message in REFUSED if message]

# For each message in turn, a line that the next one applies to as well. The last has no label.
FIRST_WINS = [
    "live -o log < log >> log",
    "live -o log >> log 2>&1",
    "live -o frames 2>> frames < log >> log",
    "live < log >> log 2>&1",
    "live --record log < log 2>> log",
    "live --record label >> label",
    "live --record log >> log 2>&1",
    "live --record /dev/tty 2> /dev/tty",
    "live -o /dev/tty --record /dev/tty",
    "braille missing --live -o log --record log",
]

RECORDED = {"record": b"hello 8\nreset\n"}
FIRST_FRAME = bytes.fromhex("7e 01 52 20 17 15 15 0d 00 3c 0a cf c7 7e")
OTHER_FRAMES = bytes.fromhex("7e 02 50 07 01 19 d2 33 7e")
OTHER_FRAMES += bytes.fromhex("7e 03 52 20 03 17 15 1d 35 7d 31 00 7f ce 7e")
WARNING = b"braille: line 1: it isn't UTF-8, so it counts as a reset\n"

# Lines that exit with 0, and what they write to some of the places.
ALLOWED = {
    "live -w 8 -o /dev/null --record record > /dev/null": {"record": b"hello 8\n"},
    "echo noise | live -w 8 -o /dev/null 2> /dev/null": {},
    "live -w 8 -o /dev/fd/3 --record /dev/fd/4 3> new 4> record": {
        "new": FIRST_FRAME,
        "record": b"hello 8\n",
    },
    # Standard error may go anywhere else, or be closed. A service's is often a socket.
    "echo noise | live -w 8 --record record 2> errors": RECORDED,
    "echo noise | live -w 8 --record record 2> /dev/null": RECORDED,
    "echo noise | live -w 8 --record record 2>&1": RECORDED,
    "echo noise | live -w 8 --record record 2>&-": RECORDED,
    r"printf '\377\n' | live -w 8 --record record 2>&9": {**RECORDED, "socket": WARNING},
    # Without --live, a run that saves frames has no warnings.
    "braille label -w 8 -o /dev/stderr": {"stderr": FIRST_FRAME + OTHER_FRAMES},
}

FILES = {
    "label": LABEL,
    "log": b"hello 8\nnoise\n",
    "noisy": b"noise\n",
    "frames": b"old",
    "yesterday": b"old",
}
LINKS = {"shortcut": "log", "dangling": "new", "screen": "/dev/tty", "monitor": "screen"}

# The limit on a file's size stops a run that reads its own output.
PRELUDE = """
ulimit -f 100
exec 9<&0 < /dev/null
braille() { "$PROGRAM" "$@"; }
live() { braille label --live --timeout 60000 "$@"; }
"""


def run(line):
    """Runs a shell line in a new folder. Returns its exit code, and what each place gained.

    The folder has FILES, LINKS, a hard link `alias` to the log, and a named `pipe`. $T names the
    shell's own terminal, which is also its /dev/tty, and descriptor 9 is a socket. Reading either
    of those gives a damaged line, and then the end of the input.
    """
    with tempfile.TemporaryDirectory(dir=".") as folder, contextlib.ExitStack() as stack:
        stack.callback(os.chdir, os.getcwd())
        os.chdir(folder)
        make_files()
        ends = {"pipe": open_pipe(), "terminal": open_terminal(), "socket": open_socket()}
        for descriptor in itertools.chain(*ends.values()):
            stack.callback(os.close, descriptor)
        terminal = ends["terminal"][1]
        done = subprocess.run(
            ["sh", "-c", PRELUDE + line],
            stdin=ends["socket"][1],
            capture_output=True,
            env={**os.environ, "T": os.ttyname(terminal)},
            start_new_session=True,
            preexec_fn=lambda: fcntl.ioctl(terminal, termios.TIOCSCTTY, 0),
            timeout=30,
        )
        streams = {"stdout": done.stdout, "stderr": done.stderr}
        streams |= {kind: drain(*pair) for kind, pair in ends.items()}
        return done.returncode, {name: data for name, data in streams.items() if data} | changes()


def make_files():
    for name, data in FILES.items():
        write(name, data)
    for name, target in LINKS.items():
        os.symlink(target, name)
    os.link("log", "alias")


# Each of these returns the test's end, and then the run's.
def open_pipe():
    os.mkfifo("pipe")
    return os.open("pipe", os.O_RDWR), os.open("pipe", os.O_WRONLY)


def open_terminal():
    ours, theirs = pty.openpty()
    modes = termios.tcgetattr(theirs)
    modes[1] &= ~termios.OPOST  # So the screen has just what the run wrote.
    modes[3] &= ~termios.ECHO
    termios.tcsetattr(theirs, termios.TCSANOW, modes)
    os.write(ours, b"noise\n\x04")
    return ours, theirs


def open_socket():
    ours, theirs = socket.socketpair()
    ours.send(b"noise\n")
    ours.shutdown(socket.SHUT_WR)
    return ours.detach(), theirs.detach()


def drain(ours, theirs):
    os.write(theirs, b"(end)")
    return read_until(ours, lambda data: data.endswith(b"(end)")).removesuffix(b"(end)")


def changes():
    """Returns what was added to each file that has changed, with a mark if it lost anything."""
    changed = {}
    for name in {*FILES, *os.listdir()} - {*LINKS, "alias", "pipe"}:
        before, after = FILES.get(name, b""), contents(name)
        if not after.startswith(before):
            changed[name] = b"(replaced) " + after
        elif after != before:
            changed[name] = after.removeprefix(before)
    return changed


def is_refused(message, code, written):
    """A refused run writes its message once, away from the preview, and changes nothing else."""
    said = [f"braille: {message} (see --help)\n".encode()] if message else []
    return code == 2 and list(written.values()) == said and not {"stdout", "preview"} & {*written}


def line_that_shares(kind, pair):
    """Puts both users on one place of this kind, and each other on a file of its own."""
    name = {"file": "noisy", "pipe": "pipe", "terminal": "$T"}.get(kind)
    opening = f"exec 8>> {name} 7< {name}" if name else "exec 8>&9 7<&9"
    words = {
        "stdin": ("< log", "<&7"),
        "stdout": ("> preview", ">&8"),
        "stderr": ("2> errors", "2>&8"),
        "--out": ("--out frames", "--out /dev/fd/8"),
        "--record": ("--record yesterday", "--record /dev/fd/8"),
    }
    return f"{opening}; live -w 8 " + " ".join(words[user][user in pair] for user in USERS)


def check_every_pair():
    for pair, kind in itertools.product(itertools.combinations(USERS, 2), KINDS):
        code, written = run(line_that_shares(kind, pair))
        if kind in MAY_SHARE.get(pair, ()):
            assert code == 0, (pair, kind, code, written)
        else:
            assert any(is_refused(one, code, written) for one in MESSAGES), (pair, kind, written)


def check_refused():
    for message, lines in REFUSED.items():
        for line in lines:
            code, written = run(line)
            assert is_refused(message, code, written), (line, code, written)


def check_first_wins():
    for message, line in zip(MESSAGES, FIRST_WINS, strict=True):
        code, written = run(line)
        assert is_refused(message, code, written), (line, code, written)


def check_allowed():
    for line, expected in ALLOWED.items():
        code, written = run(line)
        assert code == 0 and expected.items() <= written.items(), (line, code, written)


check_every_pair()
check_refused()
check_first_wins()
check_allowed()
