#!/usr/bin/env python3
"""Stops $PROGRAM by each signal, with each kind of output and reader.

What it printed and saved is compared with an uninterrupted lesson of the saved length.
"""
import contextlib
import itertools
import os
import pty
import select
import subprocess
import sys
import time
from concurrent.futures import ThreadPoolExecutor
from pathlib import Path
from signal import SIG_DFL, SIGHUP, SIGINT, SIGTERM, signal as set_handler
from tempfile import mkdtemp

PROGRAM = os.environ["PROGRAM"]
FIGURES, PICTURES = "--csv", "--pause=0s"
SIGNALS = [SIGINT, SIGTERM, SIGHUP]

# After a shell's & or nohup a signal is ignored, and the lessons would inherit that.
for each in SIGNALS:
    set_handler(each, SIG_DFL)


class Lesson:
    """A run whose output is a file, a pipe or a terminal, which is read only when asked."""

    def __init__(self, output, mode, attempts=1_000_000):
        self.output, self.mode, self.printed = output, mode, b""
        folder = Path(mkdtemp(dir="."))
        self.table = folder / "table"
        if output == "file":
            self.writer = os.open(folder / "out", os.O_WRONLY | os.O_CREAT)
            self.reader = os.open(folder / "out", os.O_RDONLY)
        else:
            self.reader, self.writer = os.pipe() if output == "pipe" else pty.openpty()
        os.set_blocking(self.reader, False)
        self.process = subprocess.Popen(
            [PROGRAM, mode, "-n", str(attempts), "--save", self.table],
            stdout=self.writer,
            stderr=subprocess.PIPE,
            env={**os.environ, "TERM": "xterm"},
        )
        self.deadline = time.monotonic() + 60

    def __enter__(self):
        return self

    def __exit__(self, *_):
        self.process.kill()
        self.process.wait()

    def wait_until(self, is_done, is_reading):
        while not is_done():
            assert time.monotonic() < self.deadline, "it took too long"
            time.sleep(0.005)
            if is_reading:
                self.read()

    def read(self):
        with contextlib.suppress(BlockingIOError):
            while piece := os.read(self.reader, 1 << 16):
                self.printed += piece.replace(b"\0", b"")

    def get_going(self):
        self.wait_until(lambda: len(self.printed) > 100, is_reading=True)

    def fill_output(self):
        """Leaves the lesson waiting to print. Figures are short, so zero bytes pad them out."""
        if self.mode == FIGURES:
            filler = os.open(f"/dev/fd/{self.writer}", os.O_WRONLY | os.O_NONBLOCK | os.O_NOCTTY)
            with contextlib.suppress(BlockingIOError):
                while True:
                    os.write(filler, bytes(4096))
        self.wait_until(lambda: not select.select([], [self.writer], [], 0.3)[1], is_reading=False)

    def end(self, is_reading=True):
        self.wait_until(lambda: self.process.poll() is not None, is_reading)
        self.read()
        return self.process.returncode

    def uninterrupted(self):
        """Returns what a lesson prints if it runs straight to the table that this one saved."""
        resumed = subprocess.check_output([PROGRAM, "--csv", "-n", "1", "--load", self.table])
        attempts = int(resumed.splitlines()[1].split(b",")[0]) - 1
        with Lesson(self.output, self.mode, attempts) as whole:
            assert whole.end() == 0 and whole.table.read_bytes() == self.table.read_bytes()
            return whole.printed

    def expect_all_printed(self):
        missing = len(self.uninterrupted().removeprefix(self.printed))
        assert missing == 0, f"{missing} bytes weren't printed"


def prompt_reader(lesson, signal):
    lesson.process.send_signal(signal)
    assert lesson.end() == -signal and lesson.process.stderr.read() == b""
    lesson.expect_all_printed()


def late_reader(lesson, signal):
    """It reads on only after the save, by when a terminal may have part of a picture."""
    lesson.fill_output()
    lesson.process.send_signal(signal)
    lesson.wait_until(lesson.table.exists, is_reading=False)
    time.sleep(0.5)
    assert lesson.end() == -signal
    lesson.expect_all_printed()


def stalled_reader(lesson, signal):
    lesson.fill_output()
    lesson.process.send_signal(signal)
    assert lesson.end(is_reading=False) == -signal
    whole = lesson.uninterrupted()
    assert whole.startswith(lesson.printed)
    start_of_attempt = b"\n" if lesson.mode == FIGURES else b"Attempt"
    assert whole[len(lesson.printed) :].count(start_of_attempt) <= 1


def departed_reader(lesson, signal):
    """It closes its end without reading on, as when Ctrl-C ends a whole pipeline."""
    lesson.fill_output()
    lesson.process.send_signal(signal)
    time.sleep(0.5)
    os.dup2(os.open(os.devnull, os.O_RDONLY), lesson.reader)
    assert lesson.end() == -signal and lesson.process.stderr.read() == b""
    assert lesson.uninterrupted().startswith(lesson.printed)


def forced_stop(lesson, signal):
    """A second SIGINT ends the program without waiting for the reader."""
    lesson.fill_output()
    lesson.process.send_signal(signal)
    time.sleep(0.5)
    lesson.process.send_signal(SIGINT)
    lesson.deadline = time.monotonic() + 3
    assert lesson.end(is_reading=False) == -SIGINT


def passes(case):
    (scene, output), mode, signal = case
    with Lesson(output, mode) as lesson:
        try:
            lesson.get_going()
            scene(lesson, signal)
            return True
        except AssertionError as error:
            print(f"failed: {scene.__name__}, {output}, {mode}, {signal.name}: {error}")
            return False


scenes = [
    (prompt_reader, "file"),
    *itertools.product([prompt_reader, late_reader, stalled_reader], ["pipe", "terminal"]),
    (departed_reader, "pipe"),
]
cases = [
    *itertools.product(scenes, [FIGURES, PICTURES], SIGNALS),
    ((forced_stop, "terminal"), PICTURES, SIGINT),
]
with ThreadPoolExecutor(6) as pool:
    sys.exit(not all(list(pool.map(passes, cases))))
