# Notes

## Rules that must always hold
1. With whole-pixel corners, I get exactly the survivors that a plain version would give me.
2. No object vanishes. Each removed rectangle names a survivor of the same label and at least equal
   confidence, which overlaps it by more than my limit before any blending.
3. A blend never reaches outside the smallest rectangle around its pile, if the pile has under fifty
   million detections, counting those whose confidence is 0. With whole pixels on, it never reaches
   outside the smallest whole-pixel rectangle around the pile, so a crop can't leave a photo that
   its pile was in.
4. Whole pixels change nothing about a survivor but its edges. With them on, every edge that I get
   back is a whole number, at most half a pixel from where the blend puts it with them off.
5. Every detection and every answer is counted once: as correct, or as one kind of mistake. No
   marked answer is credited to two detections.
6. A pair's overlap is the same number whether I measure it alone or in a table.
7. The tally at a cutoff is exactly what `Scores` would give me had I dropped the less confident
   detections first.
8. No ranked result depends, even in its last digit, on the order in which I add images, or on how I
   split and combine them.
9. An average precision is never below 0 or above 1.

## Other rules
- Of two detections with equal confidence, the earlier in the input is judged first.
- -0 equals 0, in an edge, a confidence, a limit or a cutoff. A cutoff is never reported as -0.
- A rectangle with no area overlaps nothing, so it always survives, and is never correct.
- A rectangle that's inside out and has an edge that isn't finite is refused as not finite.
- An overlap and a precision are rounded to the nearest F64 before they're compared, so 3/10 is
  exactly at a limit of 0.3. F1s and recalls are compared exactly, so 7 of 20 reaches a recall of
  0.35.
- If all of a pile's confidences are 0, blending doesn't move its survivor.
- If several answers would give a detection the same kind of verdict, it gets the one that overlaps
  it most, and the earliest of those.
- A wrong label counts under the label that the detector gave, and a miss under its answer's.
- Precision is none where there are no detections. Recall is none where there are no answers, in a
  tally or on a curve. A label that hasn't been seen has neither.
- A recall level that no point reaches counts as a precision of 0, so a label with answers and no
  detections has an average precision of 0.
- Labels count equally in a mean, and a mean of nothing is none.
- A question about a bar has to name exactly one of the list's. The default bars are the numbers
  that I'd type.
- Ranked scores are combined within one program, and have no format in which to save or send them.
