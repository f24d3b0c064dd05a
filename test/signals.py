#!/usr/bin/env python3
"""Stops the built program with real signals, on one thread and on several."""
import itertools
import os
import subprocess
import time
from pathlib import Path
from select import select
from signal import SIG_DFL, SIGINT, SIGTERM, signal


def frame(row):
    return b"P5 32 16 255\n" + bytes(50 if i // 32 == row and 4 <= i % 32 < 28 else 200 for i in range(512))


TWO_BOARDS = 3 * frame(4) + 3 * frame(11)


def start(folder, cores, *options, stdin=subprocess.PIPE):
    command = [os.environ["PROGRAM"], "--out", folder, *options]
    environment = {**os.environ, "STET_CORES": cores}
    return subprocess.Popen(command, 0, None, stdin, subprocess.PIPE, subprocess.STDOUT, env=environment)


def stop(program, sign):
    """Returns the rest of what it prints."""
    program.send_signal(sign)
    try:
        assert program.wait(20) == -sign, program.returncode
    finally:
        program.kill()
    return program.stdout.read()


def pages(folder):
    return {path.name: path.read_bytes() for path in Path(folder).iterdir()}


def check_open_pipe(folder, cores, sign):
    """The frames fit in one write, so they've all been read by the time of the first page."""
    expected = start(f"{folder}-ended", cores).communicate(TWO_BOARDS)[0]
    program = start(folder, cores)
    program.stdin.write(TWO_BOARDS + frame(4)[:99])
    assert program.stdout.readline() + stop(program, sign) == expected
    assert pages(folder) == pages(f"{folder}-ended") and len(pages(folder)) == 2


def check_timed_page(folder, cores, sign):
    """It's listed while the pipe is open, though its last frame is passed over, and stopping adds none."""
    program = start(folder, cores, "--every", "4s", "--fps", "8")
    program.stdin.write(32 * frame(4))
    assert select([program.stdout], [], [], 20)[0], "it waited for more input"
    assert program.stdout.readline() == b"00:00:04 page-001-00.00.04.png\n"
    assert stop(program, sign) == b"" and len(pages(folder)) == 1


def check_long_file(folder, cores, sign):
    """This input never keeps the program waiting. It's all holes, so it takes up little room."""
    header, frames = b"P5 4000 4000 255\n", 600
    with open("long", "wb") as file:
        for _ in range(frames):
            file.write(header)
            file.seek(4000 * 4000, os.SEEK_CUR)
        file.truncate()
    program = start(folder, cores, "long")
    while not os.path.exists(folder) and program.poll() is None:
        time.sleep(0.01)
    printed = stop(program, sign)
    [name] = pages(folder)
    assert name < "page-001-00.10.00.png" and name.encode() in printed, printed


signal(SIGINT, SIG_DFL)  # A child would go on ignoring it, if this was started in the background.
for cores, sign in itertools.product(["1", "4"], [SIGINT, SIGTERM]):
    check_open_pipe(f"pipe-{cores}-{sign}", cores, sign)
    check_timed_page(f"timed-{cores}-{sign}", cores, sign)
    check_long_file(f"file-{cores}-{sign}", cores, sign)
