# Notes

## Open questions
None.

## Rules that must always hold
1. With whole-pixel corners, I get exactly the survivors that a plain version would give me.
2. Each removed rectangle names a survivor of the same label and at least equal confidence.
3. No object vanishes: a rectangle is only removed for a survivor that overlaps it by more than my
   limit.
4. A blended rectangle never reaches outside the rectangles that went into it, if there are under
   fifty million of them. With whole pixels on, it never reaches outside the smallest whole-pixel
   rectangle around them, so a crop can't leave a photo that its pile was in.
5. No marked answer is credited to two detections.
6. Every detection and every answer is counted once: as correct, or as one kind of mistake.
7. A pair's overlap is the same number whether I measure it alone or in a table.
8. The tally at a cutoff is exactly what `Scores` would give me had I dropped the less confident
   detections first.
9. No ranked result depends, even in its last digit, on the order in which I add images, or on how I
   split and combine them.
10. An average precision is never below 0 or above 1.
11. With whole pixels on, every edge that I get back is a whole number, at most half a pixel from
    where the blend puts it with them off.
12. Whole pixels change nothing about a survivor but its edges.

## Other rules
- Of two detections with equal confidence, the earlier in the input counts as the more confident.
- -0 equals 0, in an edge, a confidence, a limit or a cutoff. A cutoff is never reported as -0.
- Survivors come most confident first, whatever their labels.
- A removed rectangle names the most confident survivor that overlaps it by too much, even if
  another overlaps it more.
- A rectangle with no area overlaps nothing, so it always survives, and is never correct.
- An overlap is rounded to the nearest F64 before it's compared, so 3/10 is exactly at a limit of
  0.3.
- Blending doesn't change who survives, so two blended survivors may overlap by more than the
  limit. If all of a pile's confidences are 0, its survivor doesn't move.
- A blend keeps its survivor's confidence, and only the corners move.
- For rule 4, outside a pile means outside the smallest rectangle around it. A pile includes the
  detections whose confidence is 0.
- Spurious is a fifth kind of mistake. It covers a detection on empty background, and one that has
  both the wrong label and a poor place.
- Every answer that isn't credited is a miss, so one mislabeled object makes a wrong label and a
  miss.
- If several answers would give a detection the same kind of verdict, it gets the one that overlaps
  it most, and the earliest of those.
- A wrong label counts under the label that the detector gave, and a miss under its answer's.
- Precision is none for a label with no detections, and recall is none for one with no answers.
- Ranked scores refuse a list of "on" bars that's empty or not strictly rising, and a question about
  a bar that isn't exactly one of the list's. The default bars are the numbers that I'd type.
- Ranked scores are only combined if all of their bars are the same, "near" included. A refusal
  changes neither.
- Ranked scores are combined within one program, and have no format in which to save or send them.
- A cutoff keeps the detections that are at least that confident. An answer whose finder is cut off
  is a miss.
- A curve has one point for each distinct confidence, highest first. Equal confidences enter
  together, even from different images. With no answers, a point has no recall.
- The best cutoff has the highest F1, compared exactly. The cutoff for a precision has the most
  recall among the points whose reported precision is at least mine. Both skip points with nothing
  correct, take the highest cutoff on a tie, and are none if no point is left.
- Average precision is the mean, over the recall levels 0, 0.01, … 1, of the highest precision that
  reaches the level, or 0 if none does. Recall meets a level exactly, so 7 of 20 reaches 0.35.
- A label with answers and no detections has an average precision of 0. One with no answers has
  none, and is left out of every mean. Labels count equally, and a mean of nothing is none.
- Ranked scores treat a label that they haven't seen as one with no detections and no answers.
