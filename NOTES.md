# Notes

## Open questions
- **What is a detection that's near no answer?** SPEC.md sorts mistakes into duplicates, wrong
  labels, poor placement and misses, and none of those fits a rectangle drawn on empty background.
  It gets a fifth kind, *spurious*, as does one that has both the wrong label and a poor place.
- **Is an answer missed if it was only found badly?** Here it is: every answer that isn't credited
  is a miss, so one mislabeled object makes a wrong label and a miss.
- **Does a blend keep its survivor's confidence?** Here it does, and only the corners move.

## Rules that must always hold
1. With whole-pixel corners, I get exactly the survivors that a plain version would give me.
2. Each removed rectangle names a survivor of the same label and at least equal confidence.
3. No object vanishes: a rectangle is only removed for a survivor that overlaps it by more than my
   limit.
4. A blended rectangle never reaches outside the rectangles that went into it.
5. No marked answer is credited to two detections.
6. Every detection and every answer is counted once: as correct, or as one kind of mistake.
7. A pair's overlap is the same number whether I measure it alone or in a table.
