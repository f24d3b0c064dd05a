"""Films a made-up algebra lesson, and writes it to standard output as PGM frames, 2 a second.

    python3 demo/classroom.py [SHIRT]

SHIRT is the brightness of the teacher's shirt, from 0 to 255. The board is about 200. The film has
uneven light, glare, a shadow, noise, sharpening and an exposure that drifts.
"""
import math
import random
import sys

WIDTH, HEIGHT = 1280, 720

# Each stroke is a list of points, each of two digits, on a grid that's 5 wide and 9 high.
GLYPHS = {
    "0": "20 01 07 28 47 41 20", "1": "12 30 30 38", "2": "02 10 40 43 08 08 48",
    "3": "01 30 42 14 14 45 48 07", "4": "20 05 05 45,32 38", "5": "40 10 10 04 04 43 48 07",
    "6": "30 03 08 48 44 05", "7": "00 40 40 18", "8": "24 01 20 41 24 07 28 47 24",
    "9": "43 04 00 40 45 18", "x": "03 48,43 08", "y": "03 26,43 19", "+": "05 45,23 27",
    "-": "05 45", "=": "04 44,06 46", "(": "30 14 39", ")": "10 34 19", " ": "",
}


class Film:
    def __init__(self, shirt, zoom=1, leaves_traces=False):
        """Places are given as on a frame of WIDTH by HEIGHT, and are filmed `zoom` times as large."""
        self.shirt, self.zoom, self.leaves_traces = shirt, zoom, leaves_traces
        self.width, self.height = int(WIDTH * zoom), int(HEIGHT * zoom)
        self.random = random.Random(1)
        self.bare = bytes(self.light(x / zoom, y / zoom) for y in range(self.height) for x in range(self.width))
        self.board = bytearray(self.bare)
        self.noise = bytes(sum(self.random.choices(range(7), k=2)) for _ in range(50_021))
        self.noise *= len(self.bare) // 50_021 + 2
        self.shades = [bytes(v * percent // 100 for v in range(256)) for percent in range(101)]
        self.cores = set()  # The middles of the strokes that are on the board.
        self.frames = 0
        self.x = 900

    @staticmethod
    def light(x, y):
        if not (30 <= x < WIDTH - 30 and 24 <= y < HEIGHT - 50):
            return 120
        glare = 32 * math.exp(-((x - 820) ** 2 + (y - 130) ** 2) / 6000)
        return int(205 - ((x - 760) ** 2 + (y - 250) ** 2) / 16_000 + glare)

    def dab(self, x, y):
        for py in range(int(y) - 4, int(y) + 5):
            for px in range(int(x) - 4, int(x) + 5):
                at, distance = py * self.width + px, math.hypot(px - x, py - y) / self.zoom
                cover = min(2.2 - distance, 1)
                if cover > 0:
                    self.board[at] = min(self.board[at], int(self.bare[at] * (1 - 0.6 * cover)))
                elif distance < 3.5 and self.board[at] == self.bare[at]:
                    self.board[at] += 12  # The camera's sharpening.
        self.cores.add((round(x), round(y)))

    def stroke(self, points):
        points = [point * self.zoom for point in points]
        for _ in range(2):  # Round off the corners.
            pairs = list(zip(points, points[1:]))
            points = [points[0], *(a + (b - a) * t for a, b in pairs for t in (0.25, 0.75)), points[-1]]
        for a, b in zip(points, points[1:]):
            steps = int(abs(b - a)) + 1
            for point in (a + (b - a) * step / steps for step in range(steps)):
                self.dab(point.real, point.imag)

    def write(self, text, left, top):
        yield from self.walk(left + 170)
        for i, letter in enumerate(text):
            corner = complex(left + 34 * i, top + self.random.uniform(-3, 3))
            for line in filter(None, GLYPHS[letter].split(",")):
                self.stroke([corner + int(x) * 6 + int(y) * (5.5j - 0.7) for x, y in line.split()])
            self.x = int(corner.real) + 170
            yield self.shoot(hand=corner + 20 + 30j)

    def draw(self, start, end):
        yield from self.walk(int(end.real) + 170)
        self.stroke([start, end])
        yield self.shoot(hand=end)

    def wipe(self, left, top, right, bottom):
        yield from self.walk(left + 170)
        for start in range(left, right, 50):
            a, b, upper, lower = (int(edge * self.zoom) for edge in (start, min(start + 50, right), top, bottom))
            for row in range(upper * self.width, lower * self.width, self.width):
                run = slice(row + a, row + b)
                if self.leaves_traces:  # A fifth of the pen's darkness is 12%.
                    self.board[run] = (bare - int((bare - v) / 5) for bare, v in zip(self.bare[run], self.board[run]))
                else:
                    self.board[run] = self.bare[run]
            self.cores -= {(x, y) for x, y in self.cores if a <= x < b and upper <= y < lower}
            self.x = start + 170
            yield self.shoot(hand=complex(start, self.random.uniform(top, bottom)))

    def walk(self, to):
        while self.x != to:
            self.x += max(-130, min(130, to - self.x))
            yield self.shoot()

    def talk(self, where, seconds):
        yield from self.walk(where)
        for _ in range(2 * seconds):
            yield self.shoot()

    def shoot(self, hand=None):
        frame = bytearray(self.board)
        x = self.x + round(2 * math.sin(self.frames))

        def oval(cx, cy, rx, ry, paint):
            cx, cy, rx, ry = (length * self.zoom for length in (cx, cy, rx, ry))
            for y in range(max(int(cy - ry) + 1, 0), min(int(cy + ry), self.height)):
                half = rx * math.sqrt(1 - ((y - cy) / ry) ** 2)
                a, b = (y * self.width + max(0, min(self.width, int(edge))) for edge in (cx - half, cx + half))
                frame[a:b] = frame[a:b].translate(paint)

        def solid(level):
            return bytes([level]) * 256

        def limb(start, end, radius, level):
            steps = int(abs(end - start) * 2 / radius) + 1
            for point in (start + (end - start) * step / steps for step in range(steps + 1)):
                oval(point.real, point.imag, radius, radius, solid(level))

        for ring in range(12):
            oval(x - 70, 600, 220 - 9 * ring, 400 - 9 * ring, self.shades[99])
        hand = hand or complex(x - 135, 600)
        limb(hand, hand - 16 - 22j, 3, 30)
        limb(complex(x - 70, 380), hand, 22, self.shirt)
        oval(hand.real, hand.imag, 20, 20, solid(150))
        oval(x, 590, 120, 300, solid(self.shirt))
        oval(x, 245, 48, 62, solid(55))

        exposure = round(96 + 4 * math.sin(self.frames / 9)) - 10 * (self.frames // 70 % 2)
        exposed = frame.translate(bytes(min(v, 243) for v in self.shades[exposure]))
        start = self.random.randrange(50_021)
        noise = self.noise[start : start + len(frame)]
        self.frames += 1
        # No byte carries, so one addition adds noise to them all.
        return (int.from_bytes(exposed, "big") + int.from_bytes(noise, "big")).to_bytes(len(frame), "big")


def lesson(film):
    """Yields the frames. Yields None just before each board is wiped, and at the end."""
    for line, text in enumerate(["3x+7=22", "3x=22-7", "3x=16"]):
        yield from film.write(text, 110, 90 + 90 * line)
    yield from film.talk(700, 5)
    for line, text in enumerate(["2(y-4)=10", "y-4=5", "y=9"]):
        yield from film.write(text, 700, 90 + 90 * line)
    yield from film.talk(1230, 5)
    yield from film.wipe(234, 260, 284, 330)  # 16 should be 15.
    yield from film.write("5", 246, 270)
    yield from film.write("x=5", 110, 360)
    yield from film.talk(1230, 5)
    yield from film.talk(230, 20)  # She stands in front of the writing.
    yield None
    yield from film.wipe(80, 70, 1080, 430)
    for line, text in enumerate(["x+y=12", "x-y=4", "2x=16", "x=8  y=4"]):
        yield from film.write(text, 130, 100 + 90 * line)
    yield from film.talk(1100, 5)
    for ends in [(660 + 120j, 660 + 520j), (630 + 490j, 1020 + 490j), (660 + 150j, 1000 + 490j),
                 (760 + 490j, 1010 + 240j)]:
        yield from film.draw(*ends)
    yield from film.talk(1230, 5)
    yield None
    yield from film.wipe(600, 70, 1050, 560)
    yield from film.write("8+4=12", 660, 150)
    yield from film.write("8-4=4", 660, 240)
    yield from film.talk(1500, 5)  # She leaves.
    yield None


def pgm(pixels):
    return b"P5\n%d %d\n255\n" % (WIDTH, HEIGHT) + pixels


if __name__ == "__main__":
    for pixels in filter(None, lesson(Film(int(sys.argv[1]) if sys.argv[1:] else 80))):
        sys.stdout.buffer.write(pgm(pixels))
