#!/usr/bin/env python3
"""Films the demo's lesson from one side of a room, and tries --board and --preview on it."""
import os
import random
import subprocess
import sys
from operator import itemgetter
from pathlib import Path

sys.dont_write_bytecode = True
sys.path.insert(0, str(Path(__file__).resolve().parent.parent / "demo"))
from classroom import Film, lesson
from pages import around, marks_in, read_png

# The camera is to the left of the board, whose far side is four fifths as tall.
WIDTH, HEIGHT, CORNERS, PAGE = 1400, 800, "100,40,1300,110,1300,670,100,740", (1203, 700)
# This part of the demo's frame is its board.
LEFT, TOP, ACROSS, DOWN = 30, 24, 1220, 646


def source(x, y):
    """Returns the pixel of the demo's frame that the camera sees there, or None for the wall."""
    along = (x + 0.5 - 100) / 1200
    down = (y + 0.5 - 40 - 70 * along) / (700 - 140 * along)
    if not (0 <= along <= 1 and 0 <= down <= 1):
        return None
    across = along / (1.25 - 0.25 * along)
    return (TOP + min(int(down * DOWN), DOWN - 1)) * 1280 + LEFT + int(across * ACROSS)


def start(*options):
    return subprocess.Popen([os.environ["PROGRAM"], *options], stdin=subprocess.PIPE, stdout=subprocess.PIPE)


def check_lesson():
    """The wall has dashes that change every 5 seconds, as a time stamp would."""
    sources = [source(x, y) for y in range(HEIGHT) for x in range(WIDTH)]
    room = itemgetter(*(1280 * 720 + i // 3 % 11 if at is None else at for i, at in enumerate(sources)))
    film, boards, header = Film(80), [], b"P5 %d %d 255\n" % (WIDTH, HEIGHT)
    with start("--fps", "2", "--out", "pages", "--board", CORNERS) as program:
        for pixels in lesson(film):
            if pixels is None:
                boards.append((film.frames // 2, set(film.cores)))
                continue
            frame = bytes(room(pixels + bytes(30 if i == film.frames // 10 % 11 else 190 for i in range(11))))
            program.stdin.write(header + frame)
        lines = program.communicate()[0].decode().splitlines()
    assert program.returncode == 0 and len(lines) == len(boards), lines

    for number, (line, (wiped_at, cores)) in enumerate(zip(lines, boards)):
        time, name = line.split()
        assert 0 <= int(time[3:5]) * 60 + int(time[6:]) - wiped_at <= 8, (line, wiped_at)
        rows = read_png(Path("pages", name))
        assert (len(rows[0]), len(rows)) == (PAGE[0], PAGE[1] + 27)
        black, gray = marks_in(rows[: PAGE[1]])
        strokes = {(int((x + 0.5 - LEFT) * PAGE[0] / ACROSS), int((y + 0.5 - TOP) * PAGE[1] / DOWN)) for x, y in cores}
        assert strokes <= around(black, 1) and black <= around(strokes, 4), name
        assert bool(gray) == (number == 0), name

    # The pipe stays open.
    with start("--preview", "look.png", "--board", CORNERS) as program:
        program.stdin.write(header + frame)
        program.stdin.flush()
        assert program.wait(60) == 0 and program.stdout.read() == b"%dx%d\n" % PAGE
    assert b"".join(read_png(Path("look.png"))) == bytes(v // 2 if at is None else v for v, at in zip(frame, sources))


def check_size(width, height, corners):
    """The preview is of noise, and the board has specks all over, which are the most work."""
    pixels = random.Random(1).randbytes(width * height)
    header, name = b"P5 %d %d 255\n" % (width, height), f"large-{width}"
    specks = header + pixels.translate(bytes(60 if v < 4 else 200 for v in range(256)))
    with start("--out", name, "--board", corners) as program:
        assert program.communicate(4 * specks)[0] == b"00:00:04 page-001-00.00.04.png\n"
    assert Path(name, "page-001-00.00.04.png").stat().st_size > 50_000
    with start("--preview", f"{name}.png") as program:
        assert program.communicate(header + pixels)[0] == b"%dx%d\n" % (width, height)
    assert b"".join(read_png(Path(f"{name}.png"))) == pixels


check_lesson()
check_size(65535, 100, "0,0,65534,20,65534,80,0,100")
check_size(100, 65535, "100,0,80,65534,20,65534,0,0")
check_size(7680, 4320, "7680,4320,0,4000,100,300,7600,0")
