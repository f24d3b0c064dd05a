# Reviews

## 2027-01-08, at edcdab0
Two bugs, and some named gaps for the owner to decide.

**What I tried.** 160 random lessons with the demo's teacher, each without `--every` and at two
intervals: no stroke was missing or late. 6,000 random small films, with odd sizes, options and
corners, on one core and four: no panic, and the same files. Timed pages and Ctrl-C on an open pipe,
a FIFO and /dev/stdin. The limits of the options, input that's cut short or given twice, links, and a
full or closed output. Fades, lights off, cuts, glare, sun, shadows, small close writing, hatching,
ruling with grain, shakes, and digits that are changed after a timed page. All films were synthetic.

The films below are 1280 by 720, at one frame a second, with the default options and no teacher or
grain. Each is made by this, with its own lines added, and is piped into `board-notes --out pages`:

    import sys
    def show(seconds, *boxes):  # A box is left, top, right, bottom and brightness.
        frame = bytearray([200]) * (1280 * 720)
        for left, top, right, bottom, level in boxes:
            for y in range(top, bottom):
                frame[1280 * y + left : 1280 * y + right] = [level] * (right - left)
        for _ in range(seconds):
            sys.stdout.buffer.write(b"P5 1280 720 255\n" + frame)
    def lines(x, y, length=200):
        return [(x, y + 30 * i, x + length, y + 30 * i + 3, 60) for i in range(3)]

### Bug 1: Close hatching is on no page, with no warning
A shaded area, as under a graph or in a fraction, of 25 strokes that are 3 pixels wide and 5 apart:

    show(5)
    show(300, *lines(100, 560), *[(504 + 8 * i, 200, 507 + 8 * i, 360, 60) for i in range(25)])

- **Right:** the page has the hatching. SPEC.md and rule 2 put every stroke that stays visible on a
  page. These are a fifth of the pen's width, don't touch, and stay for five minutes. README.md only
  excepts filled shapes, and lines that run into each other.
- **Seen:** one page, with the three lines and none of the hatching's 12,000 pixels. It exits with 0.
- If the strokes are drawn one a second, the first 6 are on the page and the other 19 aren't, so the
  shaded area looks smaller than it is. A patch of 80 by 80 pixels is lost too, as is nearly all of a
  slanted one. A patch of 64 by 64 is kept, and so are strokes that are 7 apart.

### Bug 2: A wipe in a new shadow or patch of sun isn't seen, and its writing stays on later pages
A shadow that's 10% darker falls on a 12th of the board, and stays. Three boards follow, of which the
first is in the middle of the shadow, at least 65 pixels from its edges:

    shadow = (450, 200, 800, 420, 180)
    show(5); show(95, shadow)
    show(30, shadow, *lines(520, 270)); show(300, shadow)
    show(30, shadow, *lines(100, 560)); show(30, shadow)
    show(30, shadow, *lines(900, 560))

- **Right:** three pages, at 00:02:10, 00:07:40 and 00:08:40, each with its own lines alone. That's
  what it gives with no shadow. README.md says that writing "under a new shadow ... still gets its
  page when it's wiped", and rules 6 and 10 say so too. The light last changed two minutes before the
  wipe, so this isn't the gap about a wipe that's made just as a poster goes up.
- **Seen:** two pages, at 00:07:40 and 00:08:40. The first board, wiped at 00:02:10, is black on both.
- It's the same with a patch of sun (230 for 180), with `--every 1m`, with writing that was there
  before the shadow, and with the demo's teacher and grain. If the patch itself is written on again,
  the page comes then, with that time. A patch that's there from the first frame is fine, and so is
  one whose edge is blurred over 16 pixels.

### Named gaps that could hurt a user, for the owner to decide
I saw each of these. They're worst first.
1. **Writing in a small patch of sun or shadow is on no page.** NOTES.md counts a cut-off patch of
   under a 20th of the board as covered. But SPEC.md promises every visible stroke, and README.md's
   limits don't warn of it. With `sun = (500, 220, 700, 380, 230)`, `show(5, sun)` and then
   `show(300, sun, *lines(540, 270, 120), *lines(100, 560))` give a page with nothing in the patch,
   and no warning. A shadow that's 15% darker does the same, and so does an edge blurred over 8 pixels.
2. **With `--every`, a mistake that's mended by rubbing out is never put right.** "x=-5" is on a timed
   page, and she rubs out the minus and writes no more. No other page comes, even at the end, so pupils
   keep the wrong answer. Without `--every` the minus is gray. A "+" that becomes "-" goes the same way.
3. **With `--every`, a short answer is parted from its question.** After a timed page she adds a "1"
   of 69 pixels, where a letter's worth is 115, and wipes the board. The "1" is only on the next page,
   in gray and without its question. The ticket asks for this.
4. **Writing beside the teacher is partly lost if it's wiped before she moves.** A "12" that was in
   view next to her for 20 seconds had 176 of its 489 pixels on a page.
5. **A poor wipe joins two boards.** Where 15% darkness was left, both boards were black on one page.
6. **With `--every`, the speck filter can drop an ordinary pen.** A box drawn along faint ruling after
   a timed page got no page of its own: in a 30% pen with 2% noise, and in a 45% pen with 3%. Without
   `--every` it's whole. This is NOTES.md's second open question. Its first, the extra page for
   writing that was hidden from the start, loses nothing.
7. **Bits of the teacher are drawn.** A third of the 160 lessons had up to 153 stray pixels on a page:
   the tip of her pen after she had stood still for long, or a sliver of her at the frame's edge. With
   `--every` they can give timed pages with nothing else new.

## 2027-01-08, at de5183d
Two more bugs, and more gaps for the owner to decide. The code is as it was at the review above, so
its findings stand, and aren't repeated.

**What I tried.** 400 random lessons at 360p, checked for wiped writing that stays, for wrong gray and
for writing that's missing from a page. They had short and tall teachers, shadows, traces and changing
light. 29 had such a fault, all with a very tall teacher or a shirt as bright as the
board. I followed up 7, which seemed to be limits that README.md names. My check for lost strokes
didn't work in those that shook. About 80 more lessons had JPEG blocks, flicker bands, lost focus,
patterned shirts, pupils, an eraser, a time stamp, shakes, or other sizes and rates. I also tried a
screen, pinned paper, a blocked lens, dim light, filled dots and the same board twice. Input and speed
were fine: a 5.5 GB file, one that's replaced in use, a socket, a pipe that doesn't block or that
trickles, odd names, a folder that's moved, and short 4K films of static, mazes and grids (under 3
seconds each). All films were synthetic.

The films below use `show` and `lines` from the review above, with the default options.

### Bug 3: Writing behind a pale shirt with stripes, a print or a tie is treated as erased
The teacher has a dark head and a clear outline. Her shirt is 20% darker than the board, with a stripe
every 30 pixels. She stands in front of the second three lines, and bobs by a pixel. Nothing is wiped:

    board = lines(100, 100) + lines(520, 400)
    def teacher(d=0):
        stripes = [(490, y + d, 750, y + d + 6, 50) for y in range(315, 700, 30)]
        return [(580, 180 + d, 660, 300 + d, 55), (490, 300 + d, 750, 720, 160), *stripes]
    show(5); show(30, *board)
    for d in [0, 0, 1, 1] * 8: show(1, *board, *teacher(d))

- **Right:** all six lines are black on every page, as they are if the shirt is plain. SPEC.md says
  that covered writing "is never treated as erased", and rule 1 has no exception. README.md and rule 3
  only allow that stripes are drawn, and cost an extra page.
- **Seen:** one page, on which the three lines behind her are all gray, as if she had rubbed them out.
- It happens if she keeps still, too. With this as the last line, there are 11 pages, and the 2nd, 4th
  and so on have none of those lines, in black or gray:

      for _ in range(10): show(5, *board, *teacher()); show(10, *board)

- A white shirt (230 for 160) does the same. In that second film, a print took 80% of the lines off
  those pages, and a tie 15%. A shirt that's 30% darker than the board is fine.

### Bug 4: While the camera shakes by one pixel, thin strokes are on no page, with no warning
An equals sign whose top bar is 1 pixel thick and whose bottom bar is 2, as a fine pen or a small film
gives. The picture moves by one pixel from each frame to the next, for five minutes:

    show(5)
    for d in [0, 1] * 150:
        show(1, *lines(100, 560 + d), (520, 270 + d, 560, 271 + d, 60), (520, 282 + d, 560, 284 + d, 60))

- **Right:** the page has both bars, as it does with no shake. They're 70% darker than the board and
  always in view (SPEC.md and rule 2). A shake of one pixel is allowed for (rules 3 and 11), and none
  of README.md's limits says that it loses writing.
- **Seen:** the top bar is on no page, so "=" reads as "-". It exits with 0.
- It isn't just exact boxes. I filmed smooth handwriting at 640 by 360, 1.2 pixels wide, with grain
  and a random shake of 0 or 1 pixel in each frame. "9=x1x7+95=97018" had been up for 6 seconds or
  more, and came out with both "=" as "-". When it stayed for a minute, they were whole.

### Gaps that could hurt a user, for the owner to decide
I saw each of these. They're worst first, and are numbered on from those above.

8. **An eraser that's left on the board keeps wiped writing on later pages.** README.md names this for
   a poster that goes up just at a wipe, but that's just when an eraser is put down. With
   `eraser = (580, 150, 660, 190, 50)`, take `show(5)`, `show(30, *lines(520, 270))` and
   `show(300, eraser, *lines(900, 560))`. Both boards are black on one page, and the first stays on
   later pages too. In one lesson, a line that ended in "=" got the last board's "97018" as its answer.
   Two boards also shared a page when the eraser came 10 seconds before the wipe, and the next board
   20 seconds after it.
9. **A board that's written in dim light is on no page.** Neither README.md nor NOTES.md has this
   limit. Five minutes of writing at brightness 10, on a board at 39, gave no page, and no warning
   since the lesson had other pages. On a board at 41 it gets its page.
10. **Stripes on a pale shirt hold back a wipe's page.** With bug 3's teacher standing aside from the
    first writing on, wiping all of `lines(100, 100)` gave no page. They were gray on the next board's.
    With a plain shirt, each board has its page. In two lessons, a tie, dots or checks on a pale shirt
    made 13 to 19 pages out of 5 or 7.
11. **A shake of one pixel to each side counts as an erasure.** Do rules 3 and 11 mean that too? After
    `show(5)`, `for d in [0, 1, 0, -1, 0]: show(20, *lines(520, 270 + d))` has its page at 00:01:05,
    where nothing is wiped. A lesson of three boards gave 12 pages, and 3 with a shake to one side.
12. **A filled dot takes its label with it.** README.md says that up to 8 pixels around a filled shape
    are left off, but it's more in the first minute. On a number line with a dot 40 pixels wide, a "1"
    that began 14 pixels below it had 16% of its pixels on the page after 40 seconds, and all after 100.
13. **Pupils' heads keep wiped writing.** With swaying heads along the bottom of the frame, wiped
    letters above one were in view for over two minutes, and were still black on the next board's page.
14. **Light that drifts during a wipe joins two boards.** README.md names a change of 4% just at the
    wipe. A drift of up to 1% a second was enough, with a teacher who's as tall as the frame.
15. **A dark time stamp on the board is taken for writing.** Three boards in 12 minutes gave 24 pages.
    A white one gave 3.
