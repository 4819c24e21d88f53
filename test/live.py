#!/usr/bin/env python3
"""Runs the built program live, on what a simulation can't show: a port, pipes, a kill and memory."""
import contextlib
import fcntl
import itertools
import os
import pty
import re
import select
import signal
import socket
import subprocess
import termios
import time
import tty
from subprocess import DEVNULL, PIPE

COMMAND = [os.environ["PROGRAM"], "label"]
LIVE = [*COMMAND, "--live"]
PATIENT = ["--timeout", "60000"]


def contents(path):
    with open(path, "rb") as file:
        return file.read()


def write(path, data):
    with open(path, "wb") as file:
        file.write(data)


def read_until(descriptor, is_enough):
    data = b""
    while not is_enough(data):
        assert select.select([descriptor], [], [], 30)[0], f"nothing came after {data[-200:]}"
        more = os.read(descriptor, 65536)
        assert more, f"it ended after {data[-200:]}"
        data += more
    return data


def read_frame(descriptor):
    return read_until(descriptor, lambda data: data.count(b"\x7e") >= 2)


def replayed():
    """Returns the preview and the frames of the record, as a log."""
    preview = subprocess.check_output([*COMMAND, "record", "-o", "again"])
    return preview, contents("again")


def check_port():
    display, port = pty.openpty()
    tty.setraw(port)
    command = [*LIVE, *PATIENT, "-o", os.ttyname(port), "--record", "record"]
    # As a service does, it runs in a session of its own.
    with subprocess.Popen(
        command, stdin=port, stdout=PIPE, stderr=PIPE, start_new_session=True
    ) as run:
        sent = b""
        try:
            for said in (b"hello 8\r\n", b"ack 1\nnext\n", b"\xff\x00\x03\n", b"ack 3\nhome\n"):
                os.write(display, said)
                sent += read_frame(display)
        finally:
            os.close(display)  # The port is unplugged.
        preview, errors = run.communicate(timeout=30)
    assert run.returncode == 2 and b"line 4" in errors and b"standard input" in errors, errors
    assert contents("record") == b"hello 8\nack 1\nnext\nreset\nack 3\nhome\n"
    assert replayed()[0].startswith(preview + b"\n4 updates") and replayed()[1] == sent


def check_kill():
    command = [*LIVE, "-w", "8", "--timeout", "1", "-o", "pipe", "--record", "record"]
    with subprocess.Popen(command, stdin=PIPE, stdout=DEVNULL) as run, open("pipe", "rb") as pipe:
        run.stdin.write(b"reset\n" * 5000)
        run.stdin.flush()
        sent = read_until(pipe.fileno(), lambda data: len(data) > 1000)
        run.kill()
        sent += pipe.read()
    assert replayed()[1].startswith(sent)


def check_flood():
    """Input that never pauses doesn't keep the clock from running out."""
    with subprocess.Popen(["yes", "# chatter"], stdout=PIPE) as flood:
        started = time.monotonic()
        command = [*LIVE, "-w", "8", "--timeout", "50"]
        with subprocess.Popen(command, stdin=flood.stdout, stdout=PIPE, stderr=DEVNULL) as run:
            try:
                read_until(run.stdout.fileno(), lambda data: data.count(b"timeout\n") >= 3)
                assert time.monotonic() - started >= 0.05 + 0.1 + 0.2
            finally:
                flood.kill()
            run.communicate(timeout=30)


def check_slow_reader():
    """An answer that came in time counts, even if the preview's reader held the run up."""
    command = [*LIVE, "--timeout", "1000", "-o", "pipe", "--record", "record"]
    with subprocess.Popen(command, stdin=PIPE, stdout=PIPE) as run, open("pipe", "rb") as pipe:
        # The preview of these lines is more than its pipe holds.
        run.stdin.write(b"hello 8\n" + b"ack 9\n" * 1300)
        run.stdin.flush()
        read_frame(pipe.fileno())
        time.sleep(0.2)
        run.stdin.write(b"ack 1\n")
        run.stdin.flush()
        time.sleep(1.2)
        run.communicate(timeout=30)
    assert contents("record").endswith(b"ack 9\nack 1\n") and b"timeout" not in contents("record")


def check_exit(code, message, shell_line):
    done = subprocess.run(["sh", "-c", shell_line, "sh", *LIVE], stdin=DEVNULL, capture_output=True)
    assert done.returncode == code and message in done.stderr, (shell_line, done)
    return done.stderr


def check_shared_files():
    write("kept", b"hello 8\n")
    os.link("kept", "alias")
    os.symlink("nowhere", "dangling")
    check_exit(2, b"--out is one of the inputs", '"$@" -o kept < kept')
    check_exit(2, b"--out is one of the inputs", '"$@" -o pipe <> pipe')
    check_exit(2, b"--out is where the preview goes", '"$@" -o kept >> kept')
    check_exit(2, b"--record is one of the inputs", '"$@" --record alias < kept')
    check_exit(2, b"--record is one of the inputs", 'echo next | "$@" --record /dev/stdin')
    check_exit(2, b"--record is where the preview goes", '"$@" --record alias >> kept')
    check_exit(2, b"--record is where the preview goes", '"$@" --record /dev/stdout')
    check_exit(2, b"--record is where the frames go", '"$@" -o kept --record alias')
    for names in ("-o nowhere --record dangling", "-o dangling --record nowhere"):
        check_exit(2, b"--record is where the frames go", f'rm -f nowhere; "$@" {names}')
    assert contents("kept") == b"hello 8\n"
    check_exit(0, b"", '"$@" -w 8 -o /dev/null --record record > /dev/null')
    check_exit(0, b"", '"$@" -w 8 -o /dev/fd/3 --record /dev/fd/4 3> frames 4> record')
    assert replayed()[1] == contents("frames")


def check_standard_error():
    """Warnings never get into the record, and the refusal empties no file."""
    message = b"--record is where standard error goes"
    check_exit(2, message, '"$@" --record /dev/stderr')
    check_exit(2, b"", '"$@" -w 8 --record /dev/null 2> /dev/null')
    os.symlink("errors", "shortcut")
    for name in ("errors", "shortcut", "/dev/stderr"):
        write("errors", b"hello 8\n")
        write("frames", b"old")
        check_exit(2, b"", f'"$@" -w 8 -o frames --record {name} 2>> errors')
        assert contents("errors").startswith(b"hello 8\n") and message in contents("errors")
        assert contents("frames") == b"old"

    # Standard error may go anywhere else, or be closed. A service's is often a socket.
    for redirection in ("2> errors", "2> /dev/null", "2>&1", "2>&-"):
        check_exit(0, b"", f'echo noise | "$@" -w 8 --timeout 60000 --record record {redirection}')
        assert contents("record") == b"hello 8\nreset\n"
    journal, errors = socket.socketpair()
    with journal, errors:
        command = [*LIVE, *PATIENT, "-w", "8", "--record", "record"]
        subprocess.run(command, input=b"noise\n", stdout=DEVNULL, stderr=errors, check=True)
        assert b"line 1" in journal.recv(1000) and contents("record") == b"hello 8\nreset\n"


def check_own_output():
    """A run doesn't take its own preview or warnings for events."""
    for redirection, message in ((">>", b"the preview goes"), ("2>>", b"standard error goes")):
        write("day.log", b"hello 8\nnoise\n")
        write("frames", b"old")
        # The limit on a file's size stops a run that isn't refused.
        line = f'ulimit -f 100; "$@" -o frames < day.log {redirection} day.log'
        errors = check_exit(2, b"", line)
        before, refusal = (contents("day.log") + errors).split(b"braille: ", 1)
        assert before == b"hello 8\nnoise\n" and contents("frames") == b"old", line
        assert refusal.startswith(b"standard input is where " + message), refusal[:200]


def check_warnings_in_frames():
    message = b"--out is where standard error goes"
    for redirection, kept in (("2>", b""), ("2>>", b"old")):
        write("frames", b"old")
        check_exit(2, b"", f'echo noise | "$@" -w 8 -o frames {redirection} frames')
        assert contents("frames").startswith(kept + b"braille: " + message)
    check_exit(2, message, 'echo noise | "$@" --width 8 -o /dev/stderr')
    check_exit(0, b"", 'echo noise | "$@" -w 8 -o /dev/null 2> /dev/null')

    # Without --live, a run that saves frames has no warnings.
    done = subprocess.run([*COMMAND, "-w", "8", "-o", "/dev/stderr"], capture_output=True)
    assert done.returncode == 0 and done.stderr.startswith(b"\x7e\x01R"), done


def open_place(kind):
    """Returns a descriptor for the run to read and write, and one for the other end.

    If the run reads it, there's a damaged line, and then the input ends if it can.
    """
    if kind == "socket":
        ours, theirs = socket.socketpair()
        ours.send(b"noise\n")
        ours.shutdown(socket.SHUT_WR)
        return theirs.detach(), ours.detach()
    if kind == "terminal":
        ours, theirs = pty.openpty()
        os.write(ours, b"noise\n\x04")
        return theirs, ours
    write("file", b"")
    theirs, ours = (os.open(kind, os.O_RDWR | os.O_APPEND) for _ in range(2))
    os.write(ours, b"noise\n")
    return theirs, ours


def is_refused_to_share(kind, *users):
    """Runs with these streams and options on one place, and each other on a file of its own."""
    own = {"stdin": b"noise\n", "stdout": b"", "stderr": b"", "--out": b"old", "--record": b"old"}
    for user, data in own.items():
        write(f"own{user}", data)
    command = ["sh", "-c", 'ulimit -f 100; exec "$@"', "sh", *LIVE, *PATIENT, "-w", "8"]
    with contextlib.ExitStack() as stack:
        shared, other_end = open_place(kind)
        stack.callback(os.close, shared)
        stack.callback(os.close, other_end)
        for option in ("--out", "--record"):
            command += [option, f"/dev/fd/{shared}" if option in users else f"own{option}"]
        streams = {
            name: shared if name in users else stack.enter_context(open(f"own{name}", "r+b"))
            for name in ("stdin", "stdout", "stderr")
        }
        code = subprocess.run(command, pass_fds=[shared], timeout=30, **streams).returncode
    if code == 0:
        return False
    assert code == 2 and contents("ownstdout") == b"", (kind, users, code)
    assert contents("own--out") == contents("own--record") == b"old", (kind, users)
    return True


KINDS = ("file", "pipe", "terminal", "socket")
USERS = ("stdin", "stdout", "stderr", "--out", "--record")

# The kinds of place that each pair may share. Any other would spoil one with the other.
MAY_SHARE = {
    ("stdin", "stdout"): ("terminal", "socket"),
    ("stdin", "stderr"): ("terminal", "socket"),
    ("stdin", "--out"): ("terminal",),
    ("stdout", "stderr"): KINDS,
    ("stdout", "--out"): ("terminal",),
    ("stderr", "--out"): ("terminal",),
}


def check_every_pair():
    for pair in itertools.combinations(USERS, 2):
        for kind in KINDS:
            is_allowed = kind in MAY_SHARE.get(pair, ())
            assert is_refused_to_share(kind, *pair) != is_allowed, (kind, pair)


def check_refused_at_terminal(message, shell_line):
    """In the line, $T is the name of the shell's own terminal, which is also its /dev/tty."""
    write("frames", b"old")
    screen, terminal = pty.openpty()
    os.write(screen, b"\x04")  # If the run reads the terminal, its input ends.
    done = subprocess.run(
        ["sh", "-c", shell_line, "sh", *LIVE, *PATIENT, "-w", "8"],
        stdin=DEVNULL,
        capture_output=True,
        env={**os.environ, "T": os.ttyname(terminal)},
        start_new_session=True,
        preexec_fn=lambda: fcntl.ioctl(terminal, termios.TIOCSCTTY, 0),
        timeout=30,
    )
    os.write(terminal, b"\0")
    said = done.stdout + done.stderr + read_until(screen, lambda data: data.endswith(b"\0"))
    os.close(screen)
    os.close(terminal)
    assert done.returncode == 2 and said.startswith(b"braille: " + message), (shell_line, said)
    assert contents("frames") == b"old", shell_line


def check_terminal_as_record():
    line = 'echo noise | "$@" -o frames --record /dev/tty > $T 2> $T'
    check_refused_at_terminal(b"--record is the terminal", line)


def check_every_name_of_terminal():
    os.symlink("/dev/tty", "screen")
    os.symlink("screen", "monitor")
    aliases = ("/dev/tty", "/dev/../dev/tty", "screen", "monitor", "/dev/fd/3 3> /dev/tty")
    for name in ("$T", *aliases):
        for user in ("-o frames < $T", "-o frames > $T", "-o frames 2> $T", "-o $T"):
            check_refused_at_terminal(b"--record is ", f'"$@" {user} --record {name}')

    # /dev/tty is refused even if nothing else uses the terminal, or there isn't one.
    for name in aliases:
        check_refused_at_terminal(b"--record is the terminal", f'"$@" -o frames --record {name}')
    command = [*LIVE, "-w", "8", "-o", "frames", "--record", "/dev/tty"]
    done = subprocess.run(command, stdin=DEVNULL, capture_output=True, start_new_session=True)
    assert done.returncode == 2 and b"--record is the terminal" in done.stderr, done
    assert contents("frames") == b"old"


def check_failures():
    check_exit(2, b"standard input", '"$@" -w 8 < .')
    check_exit(2, b"the disk is full", '"$@" -w 8 > /dev/full')
    with subprocess.Popen([*LIVE, *PATIENT], stdin=PIPE, stdout=PIPE) as run:
        run.stdout.close()
        os.write(run.stdin.fileno(), b"hello 8\n")
        assert run.wait(30) == -signal.SIGPIPE  # A shell shows that as 141.
    with subprocess.Popen([*LIVE, *PATIENT, "-o", "pipe"], stdin=PIPE, stderr=PIPE) as run:
        open("pipe", "rb").close()
        os.write(run.stdin.fileno(), b"hello 8\n")
        assert run.wait(30) == 2 and b"closed" in run.stderr.read()


def peak_kilobytes(run):
    return int(re.search(rb"VmHWM:\s*(\d+)", contents(f"/proc/{run.pid}/status"))[1])


def check_long_run():
    """A long run replays byte for byte, and neither it nor a huge line takes more memory."""
    visit = b"".join(
        b"hello %d\nack %d\nnext\nne?t\nprevious\n" % (5 + n % 3, n % 256) for n in range(2000)
    )
    command = [*LIVE, "--timeout", "1", "-o", "frames", "--record", "record"]
    with open("preview", "wb") as preview:
        with subprocess.Popen(command, stdin=PIPE, stdout=preview, stderr=DEVNULL) as run:
            run.stdin.write(visit * 3)
            early = peak_kilobytes(run)
            for _ in range(20):
                run.stdin.write(visit)
            for _ in range(100):
                run.stdin.write(b"x" * 1_000_000)
            assert peak_kilobytes(run) - early < 1000
            run.stdin.write(b"\n")
    assert run.returncode == 0 and replayed() == (contents("preview"), contents("frames"))


write("label", "⠠⠗⠕⠕⠍ ⠼⠊\n⠠⠗⠕⠕⠍ ⠼⠙\n⠠⠃⠗⠕⠝⠵⠑\n".encode())
os.mkfifo("pipe")
check_port()
check_kill()
check_flood()
check_slow_reader()
check_shared_files()
check_standard_error()
check_every_pair()
check_own_output()
check_warnings_in_frames()
check_every_name_of_terminal()
check_terminal_as_record()
check_failures()
check_long_run()
