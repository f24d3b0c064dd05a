# Notes

README.md explains the terms, and LIMITS.md says where the program falls short of these rules.

## Rules that must always hold
1. Writing that the teacher only stands in front of is never treated as erased, on any leaf, however
   long she stays and whatever pattern she wears. Nor is a seam that she hides, in all or part of its
   width, so standing in front of one gives no page.
2. Every stroke that stays in clear view for the settling time is whole on at least one page, in
   black or gray, whatever was in its place before. That holds in hatching, in a shake of one pixel,
   on a straightened page, and if Ctrl-C or SIGTERM ends the recording. With `--every`, new writing
   that has settled before one of its times is on a page by then. In grainy film a stroke's blurred
   edge may be missing, and a change that stays within a pixel of marks that remain passes for
   flicker (rule 3).
3. A board that doesn't change gives exactly one page, ruled or not, and wherever the teacher stands.
   Grain, a flicker at a stroke's edge and a shake of one pixel are neither new writing nor an
   erasure. Such a shake has no two positions more than a pixel apart, across or down, and more is a
   moved camera. Stripes or a sliver of the teacher may cost an extra page. Writing that's first seen
   after a timed page counts as new, and gets a page, even if it was there all along.
4. Pages are in time order.
5. The teacher isn't on the pages.
6. A board is saved as it was before it was wiped, and one wipe gives one page. For a wipe of ten
   letters' worth, ruling or a frame that's there throughout never stops that page if all the writing
   goes, and seams never stop or delay it. That goes for any part of the board, from a 20th of it up,
   that's cut off by something that's there throughout. Rule 1 wins over the seams, so an edge that
   seems to have come later doesn't become one by staying.
7. Once a spot of rubbed-out writing has been in clear view and as bright as the board for the
   settling time, it isn't black on a later board's page, whatever is next to it. Seams never keep
   wiped writing on later pages either.
8. A wipe that leaves only traces gives the pages of a clean one. A trace is bare board under every
   rule, and is never drawn as new writing.
9. However many answers of a letter's worth or more follow each other in one place, no page has more
   than two of them, so long as a letter's worth of each is seen to go.
10. Nothing off the board affects a page. Films that differ only there give the same files.
11. A page that's already in the folder is never overwritten.

## Other rules

### What counts as writing
- A stroke has to be about 16% darker than the board around it.
- In a recording that's shorter than the settling time, a stroke only has to last to the end.
- A wide, dense patch of strokes is hatching if its gaps are at least as wide as the strokes, and
  there's only bare board or other writing around it. Hatching is writing, whether it comes at once
  or a stroke at a time, and the rest is a pattern.
- While a stroke of one or two pixels shakes, strokes settle in each position that they're seen in,
  so they may be a pixel thicker. A thin one waits for a settling time in which nothing within `--pen`
  pixels is written or wiped.
- A trace is measured against its stroke's darkness when that settled, or any greater darkness that
  it has since kept for the settling time. So a stroke can be wiped in several passes, and one that
  keeps half its darkness isn't a trace. If a pale stroke lies wholly on an old trace, and is wiped
  back to that, it has only gone if that would be a trace of its own.
- What has faded within two pixels of a blurred stroke may be its shaken edge. It's only a trace if
  more has been wiped near it, or it's among old traces and no writing depends on it.

### Wipes and corrections
- A page's time is when its erasure was first seen, which can be some seconds after it began.
- The last page is left out if it would show nothing new. A board with no writing gives one blank
  page, and a warning.
- Wiping is one erasure until the teacher writes, or stops for 10 seconds. Less than a letter's
  worth, beside more writing that's still hidden, doesn't end it.
- Wiping a board that's already on a page, timed or not, gives no other unless a letter's worth has
  been added. It's taken for the rest of that page's wipe.
- Only what leaves the board bare counts as lost, and a pixel beside another mark isn't bare. Such a
  pixel is left off later pages. It's drawn as rubbed out if something was plainly rubbed out or
  written within four pen widths, and otherwise it's black on its own board's page.
- A spot has been seen bare once it has been in clear view, with no mark on it or beside it, for
  the settling time. If it turns a third brighter before it's written on, it has to be seen bare
  again, since it may have been the teacher's clothes.
- Writing from before the recording counts as ruling. So rubbing out a word on a board that was
  filled beforehand can cost an extra page.
- A correction to writing that's on a page already is only drawn in gray if that writing had been
  added to, or was joined to new writing, even by the ruling.
- A correction of a letter's worth marks its place for the rest of the recording, which reaches
  `--pen` pixels across and down from what it removed. A substantial erasure marks none, and nor does
  the rest of its wipe. The first answer in a place lies in gray under the second.
- An answer that's rubbed out in parts of less than a letter's worth counts as one, even across a
  pause or other writing. Small marks that were written one after another don't add up in that way.

### Timed pages
- A timed page shows what had settled in the frames before it. A time between two frames becomes the
  later one's, and times that share a frame give one page. Wipes don't move the times.
- A timed page is left out if it would show nothing new, or be blank, since rule 3 outranks the
  times. A dot is new, but rubbing out what's on a page already isn't.
- If more is seen to be going just before a timed page, what that erasure has removed is black, as it
  may be the start of a wipe (rule 6). If not, it ends there as a correction, and is gray.
- Pale specks within two pixels of older marks pass for grain, so long as they're all that's new
  since the last page (rule 3). Pale means that the film's grain could have lifted them from under
  16%, and the older marks may be too faint to be drawn. An unbroken stroke of a letter's worth never
  passes for grain, even if that costs an extra page.

### The teacher, and other things in front of the board
- Writing that went out of sight when something came, and counted as covered then, stays covered for
  as long as that thing stays, or until new writing settles in its place. Writing that has stayed in
  view since, as under a new shadow or below a card, still gets its page when it's wiped.
- A thing that moves has come anew, so what's out of sight around it then stays covered too. So does
  a sliver of writing, up to 16 pixels wide or 4 deep, that a teacher may have swayed over.
- Writing that touches a thing is accepted once that's a fixture.
- A dark thing with no body, such as a card, may be a head. So until it's a fixture, nothing is
  taken for erased below it, or within a 12th of the board's width of that, except by new writing.
  It's no head if it's at least twice as wide as it's tall, as an eraser is.
- Nothing is taken for erased within about 16 pixels of a wide, dense pattern that has come in front
  of the board, until that's a fixture. It may be a shirt whose last stripe is as bright as the board.
- New writing uncovers what's within about two pen widths of it. Marks that come as an outline
  around them or a head above them comes or moves may be a print. They're drawn, but uncover nothing.
- Nothing is taken for erased inside an outline that has a print. Below a head, that goes for about
  16 pixels around the print, or for all of the shirt if it hides any writing. A thing that's as tall
  as a body is a head too, if there's a print well below it, on what looks like the board.

### Seams and leaves
- A patch of board that's cut off from the rest, and is under a 20th of the board, counts as
  covered, unless it's joined to more board across a seam. A leaf is measured out to its seams, in
  whole cells of 8 by 8 pixels.
- A seam is where the board has never been seen, so a teacher who keeps still from the first frame
  is one too. It's given up once it has been gone for as long as it was there, or for 20 settling
  times. A gap in a seam that still shows further along doesn't count as gone.
- A seam may be any width. One that's not much wider than the pen is drawn on the pages.
- A blank leaf counts as covered if it has turned darker or brighter while the next leaf hasn't. One
  that's plainly darker or brighter than the next isn't seen bare until it has been written on, so
  its first writing doesn't count as new.

### Shade and shadows
- Until it's a fixture, the edge of a shadow that has writing or ruling beside it counts as covered,
  since a pale shirt's outline looks the same there.
- Once the writing that a deep shade began with has been gone for the settling time, the shade
  counts as one that began blank. Marks below a head that has lately come don't count as gone.
- Where the board was seen an eighth brighter, a dim thing's marks aren't writing until it's a
  fixture, whatever it's next to. That goes for a shade that spreads over blank board too. It
  doesn't go for a shadow with no outline, or one in which a letter's worth of known writing still
  shows.
- A blank patch with an outline is a wiped shadow or patch of sun, and not a shirt, if all its
  writing has been in sight since that outline came or last moved. A quarter of the outline may be
  newer, as when the teacher is beside it, if the patch is as bright as it was.

### The board's outline
- The outline that `--board` gives acts like the frame's edge, under every rule. A rectangle along
  the frame's rows and columns gives exactly the files of a film that was cut to it and turned.
- Shares of the board's area, such as a letter's worth, count its pixels in the film. Its sides, its
  top quarter and what's below a head are as on the page.
- A page is as wide as the longer of the top and bottom sides, and as high as the longer of the other
  two, with its time below.
- Straightening keeps each stroke unbroken, and within two of the page's pixels of its true place.
  Where black and gray fall on one pixel of the page, it's black.
- The corners have to be in the frame, and a negative number is outside it. The outline can't cross
  itself, have a dent or have three corners in line. One that no frame could have is refused before
  any input is read, unless a number is negative or over 65,535.
- A preview only reads the first frame, which has to be whole, and its folder has to exist. It shows
  the brightness that pages are made from, which is a PPM's darkest channel.

### The command
- The sides of a frame or a page are at most 65,535 pixels. `--settle` and `--every` are above 0, and
  at most 24 hours.
- Page numbers have three digits, so names from the 1,000th on don't sort in order as text.
- A second run into a folder that's in use is refused.
- Ctrl-C or SIGTERM ends the recording at the last whole frame that has been read. The program saves
  and lists the pages up to there, and then ends by that signal, without reporting input that's
  damaged or can't be read. A second Ctrl-C ends it at once.
- Printing to a pipe that has been closed ends the recording in the same way, by SIGPIPE. If the list
  can't be printed for another reason, the program exits with 101.
