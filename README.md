# overlap
An object detector draws dozens of rectangles around the same thing. This package thins them to one
per object, and scores the survivors against hand-drawn answers.

    stet add PATH/TO/THIS/FOLDER vision/overlap

```stet
import vision/overlap { Answer, Detection, Rect, Scores }

fn main() {
  dog: overlap.Label = 16
  detections = [
    Detection { rect: Rect(100, 200, 300, 360), label: dog, confidence: 0.9 },
    Detection { rect: Rect(108, 196, 310, 364), label: dog, confidence: 0.8 },
    Detection { rect: Rect(400, 80, 500, 160), label: dog, confidence: 0.7 },
  ]

  thinned = overlap.thin(detections, max_overlap: 0.5)
  Console.print("{thinned.sources} {thinned.survivor_of}")  // [0, 2] [0, 0, 1]

  var scores = Scores()
  scores.add(thinned.survivors, [Answer { rect: Rect(104, 198, 304, 360), label: dog }])
  if scores.tally(dog).precision() is some(precision) { Console.print("{precision}") }  // 0.5
}
```

demo/main.stet is a longer program, which blends a photo's detections and reports its mistakes.
`stet build demo/main.stet -o tmp/demo && tmp/demo` builds and runs it.

## Calls
| Call | What it does |
|-|-|
| `Rect(left, top, right, bottom)` | Makes a rectangle from F32 edges. It fails if one isn't finite, or if the rectangle is inside out. One from 0 to 10 is 10 wide. |
| `a.overlap(b)` | Returns shared area divided by combined area (IoU). |
| `OverlapTable(rows, columns)` | Measures every pair from two lists. Read it with `at(row, column)` or `row(row)`. |
| `thin(detections, max_overlap)` | Goes from most to least confident, and removes each detection that a survivor of its label overlaps by *more than* the limit, which is 0.5 by default. Returns the `survivors`, their `sources` in the input, and which survivor stands for each detection (`survivor_of`). |
| `blend(detections, max_overlap)` | Thins, and then moves each survivor's edges to the mean of those that it stands for, weighted by confidence. It fails on a negative confidence. |
| `judge(detections, answers, bars)` | Gives a verdict on each of one image's detections, and says which found each answer. |
| `Scores(bars)` | Judges each image that you `add`. Its `labels()`, `tally(label)` and `total` give precision, recall and a count of each kind of mistake. |

A label is a u32. A confidence is a finite F32 on any scale, and making a Detection with any other
panics, so pass raw output through `Confidence.of(x)`. One list can hold up to 2^32 - 1 items.

Detections are judged from most to least confident, and each gets the first verdict that applies.
The two bars are the defaults of `Bars { on: 0.5, near: 0.1 }`.

| Verdict | The detection overlaps |
|-|-|
| correct | an answer of its label that isn't yet credited, by at least 0.5 |
| duplicate | an answer of its label that's already credited, by at least 0.5 |
| wrong label | an answer of another label, by at least 0.5 |
| poor placement | an answer of its label, by at least 0.1 |
| spurious | none of those |

An answer that isn't credited is a miss. NOTES.md has the rules for ties and other odd cases.

## Speed
A rectangle is compared with a block of 16 others at once, in F32 (src/blocks.stet). A pair that's
too close to a limit for F32 to tell is measured again in F64, so the vector code's rounding can't
change who survives or a verdict.

- **A photo** is sorted once, and each block of a label's detections meets that label's survivors so
  far (src/small_image.stet). It stays on one core.
- **A larger image** is split by label among the cores (src/parts.stet), and each label gets a grid
  (src/sweep.stet). `STET_CORES=1` keeps it to one core, with the same results.
- **Judging** compares each answer with blocks of detections (src/picks.stet).
- **Rectangles that suit none of those** are searched with a tree (src/tree.stet).

bench/validate.stet runs a validation set. It thins each image at 0.7, blends it at 0.5, scores both
sets of survivors, and makes a table of overlaps. These are its times in ms, on four cores of a Xeon
with AVX-512. They vary by a tenth or more from run to run.

| Images | Thin | Blend | Score | Table | Total | With AVX2 | On one core |
|-|-:|-:|-:|-:|-:|-:|-:|
| 5,000 photos of about 1,000 detections | 141 | 141 | 74 | 19 | 375 | 469 | 371 |
| 100 crowd frames of 25,000 | 85 | 72 | 31 | 17 | 205 | 217 | 221 |
| An aerial survey of 1,000,000 | 39 | 28 | 24 | 0.2 | 91 | 90 | 191 |

A program that runs just the survey peaks at about 105 MB, of which its detections and its two
results are 51.

bench/main.stet times the package beside the plain version, and bench/unusual.stet times odd inputs.
One that's tried in a grid before it goes to the tree, such as two dense clumps far apart, pays for
both.

## What's proved, and what's tested
**Proved,** for every call of `judge` that returns:
- No marked answer is credited to two detections.
- A detection that's called correct has its answer's label, and `Rect.overlap` of the two meets the
  bar. That answer isn't also reported as a miss.

That a detection gets the credit it deserves, the sorting of mistakes and `Rect.overlap` itself are
only tested.

**Only tested:**
- With whole-pixel corners up to 2^24, the survivors and the verdicts are exactly those of a plain
  version that counts areas in integers (tests/plain.stet). With any other corners, the survivors
  are those that measuring each pair with `Rect.overlap` gives.
- Each removed rectangle names a survivor of the same label and at least equal confidence, which
  overlapped it by more than the limit before any blending.
- A blend is the plain version's, and stays within the rectangles that went into it.
- Scores count every detection and every answer once.
- A table has exactly the numbers that `Rect.overlap` gives.

test/at_scale.sh tries the optimized vector code on all cores, against the plain version on some 500
images of up to 60,000 detections, and against the rules on a million.

**Checked at run time:** a rectangle's edges, a confidence, a limit and a bar, where each is made,
and any index or sum that the compiler couldn't prove safe.
