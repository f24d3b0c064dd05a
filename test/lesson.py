#!/usr/bin/env python3
"""Runs the demo's lesson through the built program, and compares the pages with what was written."""
import os
import subprocess
import sys
from concurrent.futures import ProcessPoolExecutor
from pathlib import Path

sys.dont_write_bytecode = True
sys.path.insert(0, str(Path(__file__).resolve().parent.parent / "demo"))
from classroom import HEIGHT, WIDTH, Film, lesson, pgm
from pages import around, marks_in, read_png


def read_page(path):
    """Returns the black pixels and the gray ones, of the part that shows the board."""
    rows = read_png(path)
    assert len(rows[0]) == WIDTH and path.stat().st_size < 6000, path
    return marks_in(rows[:HEIGHT])


def check(shirt, leaves_traces=False):
    folder, film, boards = Path(f"shirt-{shirt}-{leaves_traces}"), Film(shirt, leaves_traces=leaves_traces), []
    command = [os.environ["PROGRAM"], "--fps", "2", "--out", folder]
    with subprocess.Popen(command, stdin=subprocess.PIPE, stdout=subprocess.PIPE) as program:
        for pixels in lesson(film):
            if pixels is None:
                boards.append((film.frames // 2, set(film.cores)))
            else:
                program.stdin.write(pgm(pixels))
        lines = program.communicate()[0].decode().splitlines()
    assert program.returncode == 0 and len(lines) == len(boards) == 3, (shirt, lines)
    assert [line.split()[1] for line in lines] == sorted(os.listdir(folder))

    for number, (line, (wiped_at, strokes)) in enumerate(zip(lines, boards)):
        time, name = line.split()
        # She walks to the board, and hides the first of the wipe.
        assert 0 <= int(time[3:5]) * 60 + int(time[6:]) - wiped_at <= 8, (shirt, line, wiped_at)
        black, gray = read_page(folder / name)
        assert not strokes - black, (shirt, name, "missing", sorted(strokes - black)[:9])
        extra = black - around(strokes, 4)
        assert not extra, (shirt, name, "extra", sorted(extra)[:9])
        # The only correction is the 6 on the first page.
        assert bool(gray) == (number == 0), (shirt, name)
        assert all(234 <= x < 284 and 260 <= y < 330 for x, y in gray), (shirt, name, sorted(gray)[:9])
    return lines


def check_timed(shirt):
    """At 1:30 she has only talked and wiped since the last page, and she writes again after 2:00."""
    folder, film, frames, boards = Path(f"timed-{shirt}"), Film(shirt), [], []
    for pixels in lesson(film):
        if pixels is None:
            boards.append(set(film.cores))
        else:
            frames.append(pgm(pixels))
            if film.frames == 60:
                early = set(film.cores)
    command = [os.environ["PROGRAM"], "--fps", "2", "--every", "30s", "--out", folder]
    subprocess.run(command, input=b"".join(frames), stdout=subprocess.DEVNULL, check=True)
    names = sorted(os.listdir(folder))
    assert [name[12:17] for name in names] == ["00.30", "01.00", "02.00", "02.09", "02.29"], (shirt, names)
    pages = [read_page(folder / name) for name in names]
    for number, strokes in enumerate([early, boards[0], boards[1], boards[1], boards[2]]):
        black, gray = pages[number]
        assert black and black <= around(strokes, 4) and bool(gray) == (number == 1), (shirt, number)
    for strokes in boards:
        assert any(strokes <= black for black, _ in pages), shirt


def film_answers(folder, written):
    """She changes an answer four times, and each time hides its place until the next is there.

    Returns the middles of the strokes that were on the board with each answer, and the pages.
    """
    film, frames, answers = Film(80), [], []
    frames += film.talk(1500, 3)
    for line in range(2):
        frames += film.write("3x+7=22-x+(4-y)", 110, 60 + 80 * line)
    frames += film.talk(1100, 3)
    for answer, left, top in written:
        frames += film.wipe(180, 340, 180 + 50 * max(len(text) for text, _, _ in written), 430)
        frames += film.write(answer, left, top)
        frames += film.talk(900, 8)
        answers.append(set(film.cores))
    command = [os.environ["PROGRAM"], "--fps", "2", "--out", folder]
    subprocess.run(command, input=b"".join(map(pgm, frames)), stdout=subprocess.DEVNULL, check=True)
    return answers, [read_page(path) for path in sorted(folder.iterdir())]


def check_answers():
    written = [(answer, 200, 360) for answer in ["15", "27", "54", "90", "42"]]
    answers, pages = film_answers(Path("answers"), written)
    assert len(pages) == 4, len(pages)
    assert not answers[0] - pages[0][0] - pages[0][1]
    for number, (black, gray) in enumerate(pages, 1):
        assert not answers[number] - black, (number, "missing")
        # The edge of the next answer can settle as she steps away, before this one is seen to be gone.
        extra = (black | gray) - around(answers[number - 1] | answers[number], 4)
        assert len(extra) < WIDTH * HEIGHT // 8000, (number, "a letter's worth of a third answer")


def check_overlapping_answers():
    written = [("23", 197, 356), ("221", 204, 362), ("6", 199, 359), ("21", 203, 357), ("624", 200, 363)]
    answers, pages = film_answers(Path("overlapping"), written)
    for number, strokes in enumerate(answers):
        assert any(strokes <= black | gray for black, gray in pages), (number, "whole on no page")
    assert pages[-1][0] <= around(answers[-1], 2), "the last answer is blotted"


def check_leaves(seam, shirt):
    """She fills the left of three leaves, stands in front of it and wipes it, and then uses the middle."""
    seams = {*range(310, 310 + seam), *range(960, 960 + seam)}

    class Leaves(Film):
        @staticmethod
        def light(x, y):
            return 90 if x in seams else Film.light(x, y)

    film, frames, boards = Leaves(shirt), [], []
    frames += film.talk(700, 3)
    for line, text in enumerate(["3x+7=2", "3x=22-", "3x=16", "x=5+1"]):
        frames += film.write(text, 70, 90 + 90 * line)
    for where, seconds in [(700, 5), (200, 8), (330, 8), (800, 4)]:
        frames += film.talk(where, seconds)
    boards.append(set(film.cores))
    frames += film.wipe(50, 70, 300, 440)
    frames += film.write("x+y=12-4", 400, 90)
    frames += film.talk(1500, 5)
    boards.append(set(film.cores))

    folder = Path(f"leaves-{seam}-{shirt}")
    command = [os.environ["PROGRAM"], "--fps", "2", "--out", folder]
    subprocess.run(command, input=b"".join(map(pgm, frames)), stdout=subprocess.DEVNULL, check=True)
    names = sorted(os.listdir(folder))
    assert names == ["page-001-00.00.53.png", "page-002-00.01.09.png"], (seam, shirt, names)
    for name, strokes in zip(names, boards):
        black, gray = read_page(folder / name)
        extra = [(x, y) for x, y in black - around(strokes, 4) if x not in seams]
        assert strokes <= black and not extra and not gray, (seam, shirt, name)


def check_stay(shirt):
    """She explains two lines for 100 seconds, and the recording ends with her in front of them."""
    film, frames = Film(shirt), []
    frames += film.talk(1500, 3)
    for line, text in enumerate(["3x+7=22", "3x=15"]):
        frames += film.write(text, 400, 400 + 90 * line)
    frames += film.talk(1100, 4)
    frames += film.talk(500, 100)

    folder = Path(f"stay-{shirt}")
    command = [os.environ["PROGRAM"], "--fps", "2", "--out", folder]
    subprocess.run(command, input=b"".join(map(pgm, frames)), stdout=subprocess.DEVNULL, check=True)
    minutes, seconds = divmod(film.frames // 2, 60)
    names = sorted(os.listdir(folder))
    assert names == [f"page-001-00.{minutes:02}.{seconds:02}.png"], (shirt, names)
    black, gray = read_page(folder / names[0])
    assert film.cores <= black <= around(film.cores, 4) and not gray, shirt


def check_shade(shirt):
    """The left of the board is a third darker than the rest. She fills it, wipes it and writes again."""

    class Shaded(Film):
        @staticmethod
        def light(x, y):
            return Film.light(x, y) * (65 if x < 560 else 100) // 100

    film, frames, boards = Shaded(shirt), [], []
    frames += film.talk(900, 5)
    for text, top in [("3x+7=22", 90), ("x=5+1", 200)]:
        frames += film.wipe(80, 70, 380, 280)
        frames += film.write(text, 110, top)
        frames += film.talk(900, 6)
        boards.append(set(film.cores))

    folder = Path(f"shade-{shirt}")
    command = [os.environ["PROGRAM"], "--fps", "2", "--out", folder]
    subprocess.run(command, input=b"".join(map(pgm, frames)), stdout=subprocess.DEVNULL, check=True)
    pages = [read_page(path) for path in sorted(folder.iterdir())]
    assert len(pages) == 2, (shirt, len(pages))
    for (black, gray), strokes in zip(pages, boards):
        assert strokes <= black <= around(strokes, 4) and not gray, (shirt, len(strokes - black), len(gray))


if __name__ == "__main__":
    with ProcessPoolExecutor() as pool:
        others = [pool.submit(check_answers), pool.submit(check_overlapping_answers)]
        # The first seam is thin enough to be a stroke, and the others cut the leaves off.
        others += [pool.submit(check_leaves, *film) for film in [(16, 80), (20, 80), (20, 225), (40, 80)]]
        others += [pool.submit(check_stay, shirt) for shirt in [180, 195]]
        others += [pool.submit(check_shade, shirt) for shirt in [80, 225]]
        others += [pool.submit(check_timed, shirt) for shirt in [80, 225]]
        # The second shirt is as bright as the board is in the teacher's shadow.
        shirts = [int(shirt) for shirt in sys.argv[1:] or [80, 185, 225]]
        traced = pool.submit(check, shirts[0], leaves_traces=True)
        assert list(pool.map(check, shirts))[0] == traced.result()
        for other in others:
            other.result()
