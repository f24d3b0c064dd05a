# Notes

## Open questions
- SPEC.md saves a page at a *substantial* erasure, and also wants *every* settled stroke on a page.
  A small correction falls between the two. It gets no page of its own, and what it removed is drawn
  in pale gray on the next page. Is that what a teacher would want?
- SPEC.md gives no settling time, and no size for a substantial erasure. They're options, and their
  defaults (3 seconds, and 15% of the writing) haven't been tried on a real recording.

## Rules that must always hold
1. Writing that the teacher only stands in front of is never treated as erased.
2. Every stroke that stays in clear view for the settling time is on at least one page.
3. A board that doesn't change gives exactly one page.
4. Pages are in time order.
5. The teacher isn't on the pages.
6. A board is saved as it was before it was wiped, and one wipe gives one page.
7. A page that's already in the folder is never overwritten.
