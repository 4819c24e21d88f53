#!/usr/bin/env python3
"""Runs the built program live, on what a simulation can't show: a port, pipes, a kill and memory.

Cases about which files and streams may be the same place go in sharing.py.
"""
import os
import pty
import re
import signal
import subprocess
import time
import tty
from subprocess import DEVNULL, PIPE

from helpers import LABEL, contents, read_until, write

COMMAND = [os.environ["PROGRAM"], "label"]
LIVE = [*COMMAND, "--live"]
PATIENT = ["--timeout", "60000"]


def read_frame(descriptor):
    return read_until(descriptor, lambda data: data.count(b"\x7e") >= 2)


def replayed():
    """Returns the preview and the frames of the record, as a log."""
    preview = subprocess.check_output([*COMMAND, "record", "-o", "again"])
    return preview, contents("again")


def check_port():
    display, port = pty.openpty()
    tty.setraw(port)
    command = [*LIVE, *PATIENT, "-o", os.ttyname(port), "--record", "record"]
    # As a service does, it runs in a session of its own.
    with subprocess.Popen(
        command, stdin=port, stdout=PIPE, stderr=PIPE, start_new_session=True
    ) as run:
        sent = b""
        try:
            for said in (b"hello 8\r\n", b"ack 1\nnext\n", b"\xff\x00\x03\n", b"ack 3\nhome\n"):
                os.write(display, said)
                sent += read_frame(display)
        finally:
            os.close(display)  # The port is unplugged.
        preview, errors = run.communicate(timeout=30)
    assert run.returncode == 2 and b"line 4" in errors and b"standard input" in errors, errors
    assert contents("record") == b"hello 8\nack 1\nnext\nreset\nack 3\nhome\n"
    assert replayed()[0].startswith(preview + b"\n4 updates") and replayed()[1] == sent


def check_kill():
    command = [*LIVE, "-w", "8", "--timeout", "1", "-o", "pipe", "--record", "record"]
    with subprocess.Popen(command, stdin=PIPE, stdout=DEVNULL) as run, open("pipe", "rb") as pipe:
        run.stdin.write(b"reset\n" * 5000)
        run.stdin.flush()
        sent = read_until(pipe.fileno(), lambda data: len(data) > 1000)
        run.kill()
        sent += pipe.read()
    assert replayed()[1].startswith(sent)


def check_flood():
    """Input that never pauses doesn't keep the clock from running out."""
    with subprocess.Popen(["yes", "# chatter"], stdout=PIPE) as flood:
        started = time.monotonic()
        command = [*LIVE, "-w", "8", "--timeout", "50"]
        with subprocess.Popen(command, stdin=flood.stdout, stdout=PIPE, stderr=DEVNULL) as run:
            try:
                read_until(run.stdout.fileno(), lambda data: data.count(b"timeout\n") >= 3)
                assert time.monotonic() - started >= 0.05 + 0.1 + 0.2
            finally:
                flood.kill()
            run.communicate(timeout=30)


def check_slow_reader():
    """An answer that came in time counts, even if the preview's reader held the run up."""
    command = [*LIVE, "--timeout", "1000", "-o", "pipe", "--record", "record"]
    with subprocess.Popen(command, stdin=PIPE, stdout=PIPE) as run, open("pipe", "rb") as pipe:
        # The preview of these lines is more than its pipe holds.
        run.stdin.write(b"hello 8\n" + b"ack 9\n" * 1300)
        run.stdin.flush()
        read_frame(pipe.fileno())
        time.sleep(0.2)
        run.stdin.write(b"ack 1\n")
        run.stdin.flush()
        time.sleep(1.2)
        run.communicate(timeout=30)
    assert contents("record").endswith(b"ack 9\nack 1\n") and b"timeout" not in contents("record")


def check_failures():
    for redirection, message in (("< .", b"standard input"), ("> /dev/full", b"the disk is full")):
        command = ["sh", "-c", f'"$@" -w 8 {redirection}', "sh", *LIVE]
        done = subprocess.run(command, stdin=DEVNULL, capture_output=True)
        assert done.returncode == 2 and message in done.stderr, done
    with subprocess.Popen([*LIVE, *PATIENT], stdin=PIPE, stdout=PIPE) as run:
        run.stdout.close()
        os.write(run.stdin.fileno(), b"hello 8\n")
        assert run.wait(30) == -signal.SIGPIPE  # A shell shows that as 141.
    with subprocess.Popen([*LIVE, *PATIENT, "-o", "pipe"], stdin=PIPE, stderr=PIPE) as run:
        open("pipe", "rb").close()
        os.write(run.stdin.fileno(), b"hello 8\n")
        assert run.wait(30) == 2 and b"closed" in run.stderr.read()


def peak_kilobytes(run):
    return int(re.search(rb"VmHWM:\s*(\d+)", contents(f"/proc/{run.pid}/status"))[1])


def check_long_run():
    """A long run replays byte for byte, and neither it nor a huge line takes more memory."""
    visit = b"".join(
        b"hello %d\nack %d\nnext\nne?t\nprevious\n" % (5 + n % 3, n % 256) for n in range(2000)
    )
    command = [*LIVE, "--timeout", "1", "-o", "frames", "--record", "record"]
    with open("preview", "wb") as preview:
        with subprocess.Popen(command, stdin=PIPE, stdout=preview, stderr=DEVNULL) as run:
            run.stdin.write(visit * 3)
            early = peak_kilobytes(run)
            for _ in range(20):
                run.stdin.write(visit)
            for _ in range(100):
                run.stdin.write(b"x" * 1_000_000)
            assert peak_kilobytes(run) - early < 1000
            run.stdin.write(b"\n")
    assert run.returncode == 0 and replayed() == (contents("preview"), contents("frames"))


write("label", LABEL)
os.mkfifo("pipe")
check_port()
check_kill()
check_flood()
check_slow_reader()
check_failures()
check_long_run()
