"""Films a whole lesson, to time the program on. It's 1920 by 1080 4:2:0 Y4M, 2 frames a second.

    python3 demo/whole_lesson.py [MINUTES]

The default is 45 minutes, or 16.8 GB. This is far slower than the program, so save it first.
"""
import itertools
import sys

sys.dont_write_bytecode = True
from classroom import Film


def boards(film):
    """She fills the board with two columns, mends a few slips, and wipes it every four minutes."""
    choose = film.random
    while True:
        for left, top in itertools.product([110, 660], range(60, 560, 85)):
            text = "".join(choose.choices("0123456789xy+-=() ", k=choose.randint(8, 13)))
            yield from film.write(text, left, top)
            yield from film.talk(choose.randrange(150, 1400), choose.randint(2, 9))
            if choose.random() < 0.25:
                last = left + 34 * (len(text) - 1)
                yield from film.wipe(last - 9, top - 10, last + 40, top + 62)
                yield from film.write(choose.choice("0123456789"), last, top)
        yield from film.talk(1230, 10)
        yield from film.wipe(80, 40, 1180, 600)


if __name__ == "__main__":
    film, out = Film(80, zoom=1.5), sys.stdout.buffer
    colors = bytes([128]) * (film.width * film.height // 2)
    out.write(b"YUV4MPEG2 W%d H%d F2:1 Ip A1:1 C420jpeg\n" % (film.width, film.height))
    for pixels in itertools.islice(boards(film), 120 * int(sys.argv[1] if sys.argv[1:] else 45)):
        out.write(b"FRAME\n" + pixels + colors)
