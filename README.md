# overlap
An object detector draws dozens of rectangles around the same thing. This package thins them to one
per object, and scores the survivors against hand-drawn answers.

    stet add PATH/TO/THIS/FOLDER vision/overlap

```stet
import vision/overlap { Answer, Detection, Rect, Scores }

fn main() {
  dog: overlap.Label = 16
  detections = [
    Detection { rect: Rect(100, 200, 300, 360), label: dog, confidence: 0.9 },
    Detection { rect: Rect(108, 196, 310, 364), label: dog, confidence: 0.8 },
    Detection { rect: Rect(400, 80, 500, 160), label: dog, confidence: 0.7 },
  ]

  thinned = overlap.thin(detections, max_overlap: 0.5)
  Console.print("{thinned.sources} {thinned.survivor_of}")  // [0, 2] [0, 0, 1]

  var scores = Scores()
  scores.add(thinned.survivors, [Answer { rect: Rect(104, 198, 304, 360), label: dog }])
  if scores.tally(dog).precision() is some(precision) { Console.print("{precision}") }  // 0.5
}
```

demo/main.stet is a longer program, which blends a photo's detections and reports its mistakes.
`stet build demo/main.stet -o tmp/demo && tmp/demo` builds and runs it.

## Calls
| Call | What it does |
|-|-|
| `Rect(left, top, right, bottom)` | Makes a rectangle from F32 edges. It fails if one isn't finite, or if the rectangle is inside out. One from 0 to 10 is 10 wide. |
| `a.overlap(b)` | Returns shared area divided by combined area (IoU). |
| `OverlapTable(rows, columns)` | Measures every pair from two lists. Read it with `at(row, column)` or `row(row)`. |
| `thin(detections, max_overlap)` | Goes from most to least confident, and removes each detection that a survivor of its label overlaps by *more than* the limit, which is 0.5 by default. Returns the `survivors`, their `sources` in the input, and which survivor stands for each detection (`survivor_of`). |
| `blend(detections, max_overlap, whole_pixels)` | Thins, and then moves each survivor's edges to the mean of those that it stands for, weighted by confidence. It fails on a negative confidence. `whole_pixels` is off by default, and is described below. |
| `judge(detections, answers, bars)` | Gives a verdict on each of one image's detections, and says which found each answer. |
| `Scores(bars)` | Judges each image that you `add`. Its `labels()`, `tally(label)` and `total` give precision, recall and a count of each kind of mistake. |
| `RankedScores(on, near)` | Takes each image once, and answers for every cutoff at several bars. See below. |

A label is a u32. A confidence is a finite F32 on any scale, and making a Detection with any other
panics, so pass raw output through `Confidence.of(x)`. One list can hold up to 2^32 - 1 items.

Detections are judged from most to least confident, and each gets the first verdict that applies.
The two bars are the defaults of `Bars { on: 0.5, near: 0.1 }`.

| Verdict | The detection overlaps |
|-|-|
| correct | an answer of its label that isn't yet credited, by at least 0.5 |
| duplicate | an answer of its label that's already credited, by at least 0.5 |
| wrong label | an answer of another label, by at least 0.5 |
| poor placement | an answer of its label, by at least 0.1 |
| spurious | none of those |

An answer that isn't credited is a miss. NOTES.md has the rules for ties and other odd cases.

## Whole pixels
With `whole_pixels: true`, `blend` ends by moving each survivor's edges to whole numbers. Nothing
else about the survivors changes, and the detections needn't have whole corners.

```stet
import vision/overlap { Detection, Rect }

fn main() {
  dog: overlap.Label = 16
  detections = [
    Detection { rect: Rect(100, 200, 300, 360), label: dog, confidence: 0.9 },
    Detection { rect: Rect(108, 196, 310, 364), label: dog, confidence: 0.8 },
  ]

  blended = overlap.blend(detections, whole_pixels: true)
  Rect { left, top, right, bottom } = blended.survivors[0].rect
  Console.print("{left} {top} {right} {bottom}")  // 104 198 305 362
}
```

Every edge goes to the nearer whole number, or to the greater from halfway, and is never -0. So a
lone rectangle from 0.25 to 10.75 becomes 0 to 11. A blend may then reach up to half a pixel outside
its *pile*, the rectangles that went into it. But it stays in the smallest whole-pixel rectangle
around them, so a crop can't leave a photo that its pile was in.

A survivor whose two edges land on the same number, such as one from 3.5 to 3.75, stays a survivor.
It has nothing to crop, so to leave those out, skip survivors whose `area()` is 0.

## Ranked scores
`Scores` ignores confidence. To compare two detectors, or to choose a cutoff to ship, use
`RankedScores`. A cutoff keeps the detections that are at least that confident.

```stet
import vision/overlap { Answer, Detection, RankedScores, Rect }

fn main() {
  dog: overlap.Label = 16
  detections = [
    Detection { rect: Rect(0, 0, 10, 10), label: dog, confidence: 0.9 },
    Detection { rect: Rect(100, 100, 110, 110), label: dog, confidence: 0.8 },
    Detection { rect: Rect(20, 0, 27, 10), label: dog, confidence: 0.7 },
  ]

  answers = [
    Answer { rect: Rect(0, 0, 10, 10), label: dog },
    Answer { rect: Rect(20, 0, 30, 10), label: dog },
  ]

  var ranked = RankedScores()
  ranked.add(detections, answers)  // Call this once for each image.
  if ranked.mean_average_precision() is some(mean) { Console.print(mean.to_fixed(3)) }  // 0.670

  at_half = ranked.at(0.5)
  if at_half.best_cutoff(dog) is some(cutoff) {
    Console.print("{cutoff} {at_half.tally(cutoff, dog).spurious}")  // 0.7 1
  }
}
```

| Call | What it does |
|-|-|
| `RankedScores(on, near)` | Takes a list of "on" bars, and fails if it's empty or not strictly rising. The defaults are `default_on_bars`, which is 0.5, 0.55, … 0.95, and 0.1. |
| `add(detections, answers)` | Judges one image afresh at each bar. You can read results between additions. |
| `combine(other)` | Takes in another worker's images. If any bar differs, `near` included, it fails and changes nothing. |
| `labels()` | Lists the labels that have been seen, in rising order. |
| `mean_average_precision(label)` | Returns a label's mean over the bars. With no label, it's the mean over both bars and labels. |
| `at(bar)` | Returns the results at one bar, which have the calls below. It fails if the bar isn't in the list. |

Leave the label out of the first four to get all labels together.

| Call on `at(bar)` | What it returns |
|-|-|
| `tally(cutoff, label)` | What `Scores` would count if you dropped the less confident detections first. |
| `curve(label)` | A `Point { cutoff, precision, recall }` for each distinct confidence, highest first. |
| `best_cutoff(label)` | The cutoff of the point with the highest F1. |
| `cutoff_for_precision(precision, label)` | The cutoff of the point with the most recall, among those with at least that precision. |
| `average_precision(label)` | The mean, over the recalls 0, 0.01, … 1, of the highest precision that reaches each. It's none for a label with no answers. |
| `mean_average_precision()` | Its mean over the labels that have answers. |

Both choices of a cutoff skip points with nothing correct, take the highest cutoff on a tie, and are
none if no point is left.

Published figures, such as COCO's, may differ from these, since this package has no crowd regions
and no cap on the detections per image.

## Speed
A rectangle is compared with a block of 16 others at once, in F32 (src/blocks.stet). A pair that's
too close to a limit for F32 to tell is measured again in F64, so the vector code's rounding can't
change who survives or a verdict.

- **A photo** is sorted once, and each block of a label's detections meets that label's survivors so
  far (src/small_image.stet). It stays on one core.
- **A larger image** is split by label among the cores (src/parts.stet), and each label gets a grid
  (src/sweep.stet). `STET_CORES=1` keeps it to one core, with the same results.
- **Judging** compares each answer with blocks of detections (src/picks.stet).
- **Rectangles that suit none of those** are searched with a tree (src/tree.stet).

bench/validate.stet runs a validation set. It thins each image at 0.7, blends it at 0.5, scores both
sets of survivors, and makes a table of overlaps. These are its times in ms, on four cores of a Xeon
with AVX-512. They vary by a tenth or more from run to run.

| Images | Thin | Blend | Score | Table | Total | With AVX2 | On one core |
|-|-:|-:|-:|-:|-:|-:|-:|
| 5,000 photos of about 1,000 detections | 141 | 141 | 74 | 19 | 375 | 469 | 371 |
| 100 crowd frames of 25,000 | 85 | 72 | 31 | 17 | 205 | 217 | 221 |
| An aerial survey of 1,000,000 | 39 | 28 | 24 | 0.2 | 91 | 90 | 191 |

A program that runs just the survey peaks at about 105 MB, of which its detections and its two
results are 51.

Whole pixels add about 20% to blending a photo, which is about 5 microseconds, and a few percent to
a crowd frame or the survey (bench/whole_pixels.stet).

bench/ranked.stet adds 5,000 photos to ranked scores, with 125 survivors each among 80 labels, and
reads every label's average precision at the ten bars. Each half takes about 0.2 s, on one core.
Ranked scores keep 8 bytes for each detection at each bar, which is 50 MB there. Each result is
worked out afresh from all of its label's detections, so reading after every image gets slow.

bench/main.stet times the package beside the plain version, and bench/unusual.stet times odd inputs.
One that's tried in a grid before it goes to the tree, such as two dense clumps far apart, pays for
both. bench/layouts.stet times two more that need the tree, each with a million boxes of one label.
Sound recordings in hours by hertz take about 1 s to thin, and much the same in other units. So do
small boxes under image-sized ones, at a limit of 0.

### What can be slow
**Thinning and blending can take time that grows with the square of the number of detections.** That
happens when many boxes of one label overlap each other, but by less than the limit, so that each
survivor is compared with most of the rest. These are the times to thin boxes with random corners in
one photo (bench/layouts.stet). A label's search uses one core, so more cores don't help.

| Boxes | At 0.5 | At 0.7 | At 0.9 |
|-|-:|-:|-:|
| 50,000 | under 0.1 s | 0.1 s | 0.5 s |
| 200,000 | 0.4 s | 1.2 s | 8.5 s |

A million of them at 0.9 take over three minutes. Long crossing strips are slow for the same
reason, and a million took up to 5 s. Other layouts may be slow too. If yours is, lower the limit or
drop the least confident detections first.

Judging slows down when thousands of answers all overlap each other, since it then measures every
pair: 100,000 detections on a heap of 10,000 answers take about 20 s.

## What's proved, and what's tested
The proofs say what's true when a call returns, and not that it will return. They take Stet's own
sorts and vector operations as given. Where they speak of overlap, they mean the number that
`Rect.overlap` gives. That this is shared area over combined area is only tested.

**Proved, of `thin` and `blend`:**
- Each removed rectangle names a survivor of the same label and at least equal confidence. For large
  or crowded images, this holds because the fast search's answer is checked on every call. If the
  check ever failed, a slower search that's proved would take over.
- Each survivor has the label and the confidence of its source, and in `thin` its edges too. It
  stands for itself, and the survivors come most confident first, with ties in their input order.
- A rectangle is only removed for a survivor that overlaps it by more than the limit, before any
  blending. This is proved, rounding and all, where both have edges within 1e9 of 0 and sides that
  are 0 or at least 1e-6. That includes whole pixels up to 2^24. Other sizes are only tested.
- `blend` fails just when a confidence is negative.

Those proofs don't say that every duplicate is removed, or where blending puts an edge. Both are
only tested.

**Proved, of whole pixels:**
- With them on, every edge that `blend` returns is a whole number, and isn't -0.
- The step that rounds a blend changes nothing but the survivors' edges. Each goes to one of the
  two whole numbers on either side of it, and stays if it's whole.
- A blend that's within its pile is rounded to within the smallest whole-pixel rectangle around it.

It's only tested that an edge takes the nearer number, or the greater from halfway, and so moves by
at most half a pixel. test/every_edge.sh tries that on every finite F32. It's also only tested that
the blend was within its pile to begin with, that this step starts from the blend that you'd get
with whole pixels off, and that `blend` leaves the step out unless you ask.

**Proved, of `judge` and `Scores`:**
- No marked answer is credited to two detections.
- A detection that's called correct has its answer's label, and `Rect.overlap` of the two meets the
  bar. `found_by` names just those detections, each for its own answer.
- `Scores.add` counts every detection and every answer once, in the total and under its label.
- It counts just the verdicts and the misses that `judge` gives with the same bars, kind by kind.
  Precision and recall are the correct ones' share of a tally's detections and answers.

That a detection gets the credit it deserves, and the right kind of mistake, is only tested.

**Proved, of `RankedScores`:**
- An average precision is never below 0 or above 1, and nor is any mean of them.
- A list of bars is refused just when it's empty or not strictly rising. `at` fails just when its
  bar isn't listed. `combine` fails just when the bars differ, and then changes nothing.
- At each bar, `add` keeps every detection once under its label, with its confidence and the kind of
  verdict that `judge` gives, and counts every miss. `combine` keeps just what both sides had.
- A curve has one point for each distinct confidence, highest first, with the precision and the
  recall of the tally at that cutoff.
- Of the points that have something correct, `best_cutoff` picks the one with the highest F1.
  `cutoff_for_precision` picks the one with the most recall, among those that reach your precision.
  Both take the highest cutoff on a tie, and are none only if there's no point to pick.

It's only tested that a result is worked out from the right detections, those of your label or of
all labels, and that a tally reports each mistake under the right kind.

**Proved, of the rest:**
- A table has exactly the numbers that `Rect.overlap` gives.
- `Rect(…)` accepts just the edges that are finite and not inside out, and keeps them.
- No index is out of range and no integer overflows, apart from the checks at run time below.

**Also only tested:**
- With whole-pixel corners up to 2^24, the survivors and the verdicts are exactly those of a plain
  version that counts areas in integers (tests/plain.stet). With any other corners, they're those
  that measuring each pair with `Rect.overlap` gives. So no duplicate survives, and a removed
  rectangle names the first survivor that overlaps it by too much.
- The allowances for rounding that keep a search from missing a pair, or judging from picking the
  wrong answer. Tests put pairs right at a bar, and small rectangles near 2^24.
- A blend is the plain version's, and stays within the rectangles that went into it, or with whole
  pixels on, the whole-pixel rectangle around them. That's promised only for piles under fifty
  million.
- Among scattered rectangles of one size, the tree's searches stay short in any unit on either axis,
  however far away a few strays are, and once larger ones over them have been removed. No time is
  promised for every layout: see "What can be slow".
- `labels()` lists the labels that have been seen, in order.
- The tally at a cutoff is exactly what `Scores` gives once the less confident detections are
  dropped.
- No ranked result depends, even in its last digit, on the order of the images or on how they're
  split and combined.
- Average precisions and their means are within 1e-12 of a plain version's, which judges every image
  again for each cutoff (tests/plain_ranked.stet).

test/at_scale.sh tries the optimized vector code on all cores, against the plain version on some 500
images of up to 60,000 detections, and against the rules on a million. It checks ranked scores
against `Scores` on 5,000 photos, and on a million detections. test/in_time.sh checks that the units
make little difference to the time, and that large boxes over small ones are thinned in seconds.
slow/large_over_small.sh compares 200,000 of those with the plain version.

**Checked at run time,** with a panic:
- A rectangle that's written as a record, a confidence, a limit, a bar and a precision that you
  name, where each is made, and a table's row and column.
- A list has fewer than 2^32 items, and a count or a table's size is at most 2^56.
- One fact about rounding that isn't proved: a mean of rectangles is a rectangle.
- The stack has room for two recursions, one over a label's 8 hex digits and one over the tree's
  Z order. Neither is proved to end, and a comment at each says why it does.

A project that adds this package proves its indexes and sums again, which takes a minute or so the
first time. slow/as_a_user.sh tries that, so run it after changing a proof.
