# Notes

## Open questions
- **What is a detection that's near no answer?** SPEC.md sorts mistakes into duplicates, wrong
  labels, poor placement and misses, and none of those fits a rectangle drawn on empty background.
  It gets a fifth kind, *spurious*, as does one that has both the wrong label and a poor place.
- **Is an answer missed if it was only found badly?** Here it is: every answer that isn't credited
  is a miss, so one mislabeled object makes a wrong label and a miss.
- **Does a blend keep its survivor's confidence?** Here it does, and only the corners move.
- **Does rule 4 have to hold for a pile of hundreds of millions?** With 2^28 rectangles in one pile
  and very uneven confidences, the sums' rounding can put a blended edge one F32 step outside. At
  F32's very largest edge that would be a panic. Here it's allowed, since a clamp would add work to
  every blend.

## Rules that must always hold
1. With whole-pixel corners, I get exactly the survivors that a plain version would give me.
2. Each removed rectangle names a survivor of the same label and at least equal confidence.
3. No object vanishes: a rectangle is only removed for a survivor that overlaps it by more than my
   limit.
4. A blended rectangle never reaches outside the rectangles that went into it.
5. No marked answer is credited to two detections.
6. Every detection and every answer is counted once: as correct, or as one kind of mistake.
7. A pair's overlap is the same number whether I measure it alone or in a table.

## Other rules
- Of two detections with equal confidence, the earlier in the input counts as the more confident.
- -0 equals 0, in an edge, a confidence or a limit.
- Survivors come most confident first, whatever their labels.
- A removed rectangle names the most confident survivor that overlaps it by too much, even if
  another overlaps it more.
- A rectangle with no area overlaps nothing, so it always survives, and is never correct.
- An overlap is rounded to the nearest F64 before it's compared, so 3/10 is exactly at a limit of
  0.3.
- Blending doesn't change who survives, so two blended survivors may overlap by more than the
  limit. If all of a pile's confidences are 0, its survivor doesn't move.
- If several answers would give a detection the same kind of verdict, it gets the one that overlaps
  it most, and the earliest of those.
- A wrong label counts under the label that the detector gave, and a miss under its answer's.
- Precision is none for a label with no detections, and recall is none for one with no answers.
