# What board-notes can't do

These are the known limits, grouped by what you'd see, with lost writing first. README.md explains
the terms. All the test films are synthetic, and no real recording has been tried. Where these lists
speak of the frame's size or its edge, that's the board's if `--board` is given.

## Writing is missing from the pages
These give no warning.

### Because of the light, or traces
- Writing in a sharp patch of sun or shadow that's under a 20th of the board is on no page.
- Writing in very dim light is on no page. That's where the board's brightness is under 40 out of
  255.
- Writing within about 8 pixels of a sharp shadow's edge is left off, or across a steep one that's
  blurred.
- A *deep shade* is a part of the board that's a quarter darker than the rest, beyond a sharp edge.
  It can't be told from a wall or a shirt until four letters' worth is seen to be added. Until then
  its writing is on no page. The shade has to reach the top quarter of the frame, or fill a third of
  it. One that falls on blank board during the lesson also has to stay for 20 settling times.
- Writing that was in a deep shade from the start counts against what's added, until it has been
  gone for the settling time. What's already in its place when it's first seen to be gone may be a
  print that has moved, and doesn't count as added. A wall's marks, or a print, pass for new writing
  if they're out of sight for that long with nothing seen in front of them, and then come back.
- Traces still dim the board around them. Among close writing they can make part of it count as
  covered, above all in shade, which can move a page's time or leave a small gap in a stroke.

### Because of what's next to it, or a shake
- A stroke that touches the teacher counts as covered, for up to about three pen widths (40 pixels
  at 720p). If it's wiped before she moves away, that part is on no page.
- Filled shapes that are wider than the pen are left off, with up to 8 pixels around them. Lines of
  writing that run into each other can make one. For its first 20 settling times, a shape also keeps
  off writing that's near it, as a teacher would. So a filled dot can take its label with it.
- A change that stays within a pixel of marks that are still there can pass for flicker. What it
  removed then stays black on that board's page, and what it added may be on none.
- With `--every`, pale writing that's all within two pixels of older marks passes for grain until
  something else is written, and may be on no page. That's unless it's an unbroken stroke of a
  letter's worth. Pale is under about 25% with noise of 1%, and 30% or more in coarser grain.
- In a shake that goes on, a stroke of one pixel only settles once nothing within `--pen` pixels has
  been written or wiped for a settling time. If it's wiped sooner, it can be on no page. Such
  strokes may not count toward the writing that a deep shade needs, above.

### Because it's dense hatching
- Strokes whose gaps are narrower than themselves are taken for clothes, and are on no page. That
  only matters for a patch that's over about five pen widths each way. The line falls where they
  cover 7 twelfths of the patch, or 10 twelfths if they cross.
- Hatching is taken for clothes if it reaches the frame's edge, a seam, a filled shape or the
  teacher, or comes within about 16 pixels of one. In her case it's accepted once she steps away.
- Gaps of under 3 pixels, or 4 between slanted strokes that cross, can run together as a filled
  shape. So can crossings that are wider than the pen.

## Writing that was only covered counts as erased
It's then gray, or is left off a page, and can cost extra pages.
- With `--board`, a shirt with no outline can give many extra pages if the teacher's head is off
  the board. Nothing then shows that she's there, so what she covers counts as wiped each time.
- The pattern on a pale shirt can still erase some of what it covers, if the shirt is within about
  8% of the board's brightness. That was in 7 of 2,000 generated films. It can also happen if the
  teacher comes just as a change of exposure makes her shirt as bright as the board was.
- A shirt with no outline only counts as covering what's within a 12th of the frame's width of the
  head. So does one whose outline has a gap, which grain can open if it's only 8% off the board.
- A teacher who has kept still for 20 settling times can sway without her head being seen to move.
  If that hides more than a sliver, or whole strokes when she had hidden none, they count as erased.
- A head that makes as wide a shape as an eraser with its hair, its shoulders or another head isn't
  taken for a head. Writing behind a shirt with no outline below it can then count as erased.
- Something that's as bright as the board, hides a leaf's writing and shows no outline of its own
  counts as a wipe of that leaf.
- Something that's as bright as the board and hides most of it looks like a wipe. That costs an
  extra page, and loses nothing. So can a pale shirt at the very edge of the frame, or one whose
  outline runs beside a thin line.

## A mistake or an answer is shown wrongly
- With `--every`, a mistake that's on a timed page and is mended only by rubbing out isn't put
  right, unless more is written. So "x=-5" stays on the last page after its minus has gone.
- With `--every`, an answer of under a letter's worth that's added after a timed page, and then
  wiped with the board, is parted from its question. It's only on the next page, in gray.
- If a wipe has only just begun at a timed page, and has paused or is hidden, its start is taken for
  a correction.
- An answer that's changed behind the teacher's back is only seen to go where the next doesn't lie
  on it or touch it. If that's less than a letter's worth, as when a lone 8 becomes a 6, it's a
  correction, and a run of those can share a page.
- As the teacher steps away, part of the next answer can settle before the last is seen to go. It's
  then on that one's page too.
- Writing that comes in the same look as a shadow around it, or a card above it, passes for a print.
  It's drawn, but rubbing out only part of it may not be seen.

## A wipe's page is late or missing
Two boards can then share a page.
- A wipe that leaves more than a trace may not be seen, so that two boards share a page. The line
  falls at about 14% darker than the board, or 44% of the stroke's darkness, and grain blurs it.
  What was left before the recording isn't known for a trace, so grain can make specks of it.
- A wipe may be missed, so that two boards share a page, in harsh glare or very grainy video. Noise
  with a deviation of 3% of the board's brightness was fine, and 5% wasn't.
- If the light changes by over 4% just as all the writing is wiped, it looks as if someone had
  blocked the view. The page then waits until the board is written on again. The two boards can
  share a page if the next is there at once, or is in a shadow and comes within 20 settling times.
- Light that drifts by 1% a second during a wipe can join two boards, if the teacher is as tall as
  the frame.
- A wipe in a new shadow or patch of sun may be missed or late if the patch is under a 20th of the
  board, or if a pale shirt passes while the exposure changes.
- An eraser is told from a head by being at least twice as wide as it's tall, which is measured in
  the film, to about two pixels. One that's squarer than that, or upright, or seen from far to one
  side, may be taken for a head. A wide thing that's cut off by the board's top or bottom, or
  touches a seam, is taken for a head too. A wipe below it can then be missed, so that two boards
  share a page.
- A film can't tell a still teacher from a poster. So a wipe that's made just as a poster goes up
  may not be seen until the place is written on again. The same goes for one that's made as a poster
  moves, or while a pale shirt passes in front of it. Nor may a correction below a poster be seen,
  if it's at most 16 pixels wide and all within 4 pixels of marks that remain.
- No erasure is seen under very close writing. What that replaced is left off later pages, but if no
  page is saved in between, the two are black on the same one.
- If the teacher hides most of a wipe for 10 seconds, or until her next writing has settled, its
  start is drawn in gray, and that writing can be on its page.
- A pale shirt that fills a third of the first frames looks like a bare board. The ruling behind it
  then counts as new, and may hold back the page for a short wipe. A seam behind it isn't known for
  one, so a wipe of all of that leaf may not be seen while it stays blank.
- A strip of board that's under about 40 pixels wide may count as covered, whether it's between two
  seams, or between a seam and the teacher. In the second case its wipe is seen when she moves.
- A seam so faint that its edges come and go with the grain can make a page a look or two late. It
  can also cost an extra page if a shirt with no outline hides it.

## Wiped writing stays on later pages
- Pupils' heads along the bottom of the frame can keep writing that was wiped just above them black
  on the next board's page.
- Wiped writing can stay on the pages along the edge of a sharp shadow that never moves.
- Where strokes are blurred, a trace within two pixels of one that remains may pass for its shaken
  edge, unless more has been wiped near it. It can then stay on the pages.
- Grain can leave a few pixels of a pale pen's trace beside the next board's strokes. That was in 9
  of 32,000 generated lessons.

## There are extra pages
- A shake of one pixel to each side is a moved camera, since two of its positions are two pixels
  apart. It counts as an erasure, and can cost many extra pages.
- A dark time stamp on the board is taken for writing, and gives pages as it changes.
- Glare or blur that washes writing out to a trace for the settling time counts as a wipe. That
  costs an extra page, and the writing is new when it shows again.
- With `--every`, writing or ruling that the teacher has hidden from the start counts as new when
  she moves, so it gives another page. Ruling alone gives the first timed page, too.
- With `--every`, faint ruling in grain can give an extra timed page, if the grain darkens an
  unbroken letter's worth of it, or if it shakes.
- With only one look in a settling time, noise of 2% can make a few specks of a trace, and an extra
  page for them. At any rate, such noise can leave pinholes in a pen of under 25% where there was
  writing before.

## Marks that aren't writing are drawn
- Stripes, a print or a tie on a pale shirt are drawn, and can cost many extra pages. They also
  count as writing that remains, so they can hold back a wipe's page, and leave that board in gray
  on the next.
- Bits of the teacher can be drawn, such as the tip of her pen after she has stood still for long.
  With `--every`, they can give a timed page that has nothing else new.
- Anything thin that stays still for the settling time looks like writing. That can be a long
  pointer, or a button, a hand or stripes against something about as bright as the board, or a
  sliver of the teacher at the frame's edge. It can cost an extra page when it moves.
- A teacher who turns to show a printed shirt, and keeps still, can pass for writing in a deep shade
  if her shirt is as dim as her hair or the wall. That can cost an extra page. It can happen once
  she has stayed for 20 settling times, or where the board hasn't been seen an eighth brighter, as
  in front of the wall or of a deep shade that hasn't been written on. A shirt that's less than a
  quarter darker than the board counts as pale, and its print needn't wait.
- A striped shirt with no outline or head in view, or a dense print on cloth that's as bright as the
  board, can pass for hatching.
- An eraser that isn't much taller than the pen is wide is drawn as a stroke.
- A thin strip of board between a white shirt and a bright seam looks like a stroke if the teacher
  keeps still.
- If the camera leans by more than about 10 degrees from upright or from its side, sharp corners of
  someone who stands at a seam can leave specks, and now and then an extra page. From about 20
  degrees, so can bits of a striped shirt.
- A shake that lasts a settling time can leave gray beside blurred strokes in grainy film. That's
  likelier among traces of nearly 12%, where it gave an extra page in 1 of 300 films, and it's usual
  with only one look in a settling time.

## A slanted board comes out distorted
- A page's proportions are only estimated, from the board's sides in the film. A board that's seen
  from far to one side comes out too narrow. A lens's curve isn't undone, and all four corners have
  to be in the frame.
- Where a page is smaller than the film, as at a board's near side, close strokes can run together,
  and black hides gray. The far side is enlarged, so its strokes are coarser.
- `--pen` and a letter's worth are the same all over the film. So at the far side a hand is likelier
  to pass for a stroke, and it takes more writing to make a letter's worth.

## The film can't be used, or is slow
- The camera has to be fixed, and the board should fill most of the frame unless `--board` is given.
  Blackboards don't work.
- Each dark shape or hatched patch is judged by itself, so thousands of them are slow. An 8K frame
  with 3,600 took 5 seconds.
