# Reviews

## 2027-01-08, at edcdab0
Two bugs, and some named gaps for the owner to decide.

**What I tried.** 160 random lessons with the demo's teacher, each without `--every` and at two
intervals: no stroke was missing or late. 6,000 random small films, with odd sizes, options and
corners, on one core and four: no panic, and the same files. Timed pages and Ctrl-C on an open pipe,
a FIFO and /dev/stdin. The limits of the options, input that's cut short or given twice, links, and a
full or closed output. Fades, lights off, cuts, glare, sun, shadows, small close writing, hatching,
ruling with grain, shakes, and digits that are changed after a timed page. All films were synthetic.

The films below are 1280 by 720, at one frame a second, with the default options and no teacher or
grain. Each is made by this, with its own lines added, and is piped into `board-notes --out pages`:

    import sys
    def show(seconds, *boxes):  # A box is left, top, right, bottom and brightness.
        frame = bytearray([200]) * (1280 * 720)
        for left, top, right, bottom, level in boxes:
            for y in range(top, bottom):
                frame[1280 * y + left : 1280 * y + right] = [level] * (right - left)
        for _ in range(seconds):
            sys.stdout.buffer.write(b"P5 1280 720 255\n" + frame)
    def lines(x, y, length=200):
        return [(x, y + 30 * i, x + length, y + 30 * i + 3, 60) for i in range(3)]

### Bug 1: Close hatching is on no page, with no warning
A shaded area, as under a graph or in a fraction, of 25 strokes that are 3 pixels wide and 5 apart:

    show(5)
    show(300, *lines(100, 560), *[(504 + 8 * i, 200, 507 + 8 * i, 360, 60) for i in range(25)])

- **Right:** the page has the hatching. SPEC.md and rule 2 put every stroke that stays visible on a
  page. These are a fifth of the pen's width, don't touch, and stay for five minutes. README.md only
  excepts filled shapes, and lines that run into each other.
- **Seen:** one page, with the three lines and none of the hatching's 12,000 pixels. It exits with 0.
- If the strokes are drawn one a second, the first 6 are on the page and the other 19 aren't, so the
  shaded area looks smaller than it is. A patch of 80 by 80 pixels is lost too, as is nearly all of a
  slanted one. A patch of 64 by 64 is kept, and so are strokes that are 7 apart.

### Bug 2: A wipe in a new shadow or patch of sun isn't seen, and its writing stays on later pages
A shadow that's 10% darker falls on a 12th of the board, and stays. Three boards follow, of which the
first is in the middle of the shadow, at least 65 pixels from its edges:

    shadow = (450, 200, 800, 420, 180)
    show(5); show(95, shadow)
    show(30, shadow, *lines(520, 270)); show(300, shadow)
    show(30, shadow, *lines(100, 560)); show(30, shadow)
    show(30, shadow, *lines(900, 560))

- **Right:** three pages, at 00:02:10, 00:07:40 and 00:08:40, each with its own lines alone. That's
  what it gives with no shadow. README.md says that writing "under a new shadow ... still gets its
  page when it's wiped", and rules 6 and 10 say so too. The light last changed two minutes before the
  wipe, so this isn't the gap about a wipe that's made just as a poster goes up.
- **Seen:** two pages, at 00:07:40 and 00:08:40. The first board, wiped at 00:02:10, is black on both.
- It's the same with a patch of sun (230 for 180), with `--every 1m`, with writing that was there
  before the shadow, and with the demo's teacher and grain. If the patch itself is written on again,
  the page comes then, with that time. A patch that's there from the first frame is fine, and so is
  one whose edge is blurred over 16 pixels.

### Named gaps that could hurt a user, for the owner to decide
I saw each of these. They're worst first.
1. **Writing in a small patch of sun or shadow is on no page.** NOTES.md counts a cut-off patch of
   under a 20th of the board as covered. But SPEC.md promises every visible stroke, and README.md's
   limits don't warn of it. With `sun = (500, 220, 700, 380, 230)`, `show(5, sun)` and then
   `show(300, sun, *lines(540, 270, 120), *lines(100, 560))` give a page with nothing in the patch,
   and no warning. A shadow that's 15% darker does the same, and so does an edge blurred over 8 pixels.
2. **With `--every`, a mistake that's mended by rubbing out is never put right.** "x=-5" is on a timed
   page, and she rubs out the minus and writes no more. No other page comes, even at the end, so pupils
   keep the wrong answer. Without `--every` the minus is gray. A "+" that becomes "-" goes the same way.
3. **With `--every`, a short answer is parted from its question.** After a timed page she adds a "1"
   of 69 pixels, where a letter's worth is 115, and wipes the board. The "1" is only on the next page,
   in gray and without its question. The ticket asks for this.
4. **Writing beside the teacher is partly lost if it's wiped before she moves.** A "12" that was in
   view next to her for 20 seconds had 176 of its 489 pixels on a page.
5. **A poor wipe joins two boards.** Where 15% darkness was left, both boards were black on one page.
6. **With `--every`, the speck filter can drop an ordinary pen.** A box drawn along faint ruling after
   a timed page got no page of its own: in a 30% pen with 2% noise, and in a 45% pen with 3%. Without
   `--every` it's whole. This is NOTES.md's second open question. Its first, the extra page for
   writing that was hidden from the start, loses nothing.
7. **Bits of the teacher are drawn.** A third of the 160 lessons had up to 153 stray pixels on a page:
   the tip of her pen after she had stood still for long, or a sliver of her at the frame's edge. With
   `--every` they can give timed pages with nothing else new.
