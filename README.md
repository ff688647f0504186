# overlap
An object detector draws dozens of rectangles around the same thing, each with a label and a
confidence. This package thins them to one per object. It then scores the survivors against the
answers that a person marked, so that you can see how often the detector is right, and what kinds of
mistake it makes. Both jobs go by *overlap*, which is two rectangles' shared area divided by their
combined area, and is also known as IoU.

## Thinning and scoring
Add the package to your project with `stet add PATH/TO/THIS/FOLDER vision/overlap`. This program
thins three detections of a dog, scores the survivors, and then blends the detections instead.

```stet
import vision/overlap { Answer, Detection, Rect, Scores }

fn main() {
  dog: overlap.Label = 16
  detections = [
    Detection { rect: Rect(100, 200, 300, 360), label: dog, confidence: 0.9 },
    Detection { rect: Rect(108, 196, 310, 364), label: dog, confidence: 0.8 },
    Detection { rect: Rect(400, 80, 500, 160), label: dog, confidence: 0.7 },
  ]

  thinned = overlap.thin(detections, max_overlap: 0.5)
  Console.print("{thinned.sources} {thinned.survivor_of}")  // [0, 2] [0, 0, 1]

  var scores = Scores()
  scores.add(thinned.survivors, [Answer { rect: Rect(104, 198, 304, 360), label: dog }])
  if scores.tally(dog).precision() is some(precision) { Console.print("{precision}") }  // 0.5

  blended = overlap.blend(detections, whole_pixels: true)
  Rect { left, top, right, bottom } = blended.survivors[0].rect
  Console.print("{left} {top} {right} {bottom}")  // 104 198 305 362
}
```

**Rectangles.** `Rect(left, top, right, bottom)` takes F32 edges in any unit, and one from 0 to 10
is 10 wide. It fails if an edge isn't finite, or if the rectangle is inside out. `a.overlap(b)`
measures one pair, and `OverlapTable(rows, columns)` measures every pair from two lists, for you to
read with `at(row, column)` or `row(row)`.

**Detections.** A label is a u32, and a confidence is a finite F32 on any scale. Any other
confidence panics, so pass a detector's raw output through `Confidence.of(x)`.

**Thinning.** `thin` goes from the most confident detection to the least. It removes each one that a
survivor of its label overlaps by *more than* the limit, which is 0.5 by default. It returns the
`survivors`, with the most confident first, and their `sources` in the input. For each detection,
`survivor_of` says which survivor stands for it. If several overlap it by too much, that's the most
confident of them, even if another overlaps it more.

**Blending.** `blend` thins, and then moves each survivor's edges to the mean of its *pile*, the
detections that it stands for. The mean is weighted by confidence, so `blend` fails on a negative
one. Blending doesn't change who survives, so **blended survivors can overlap by more than the
limit.** Thinning them again removes those.

**Whole pixels.** With `whole_pixels: true`, `blend` ends by moving every edge to the nearer whole
number, or to the greater from halfway, and never to -0. So a lone rectangle from 0.25 to 10.75
becomes 0 to 11. A blend may then reach up to half a pixel outside its pile, but it can't leave a
photo that its pile was in. A survivor whose two edges land on the same number stays a survivor,
with nothing to crop. To leave those out, skip the survivors whose `area()` is 0.

**Scoring.** Call `add` on a `Scores` once for each image. Its `total` and `tally(label)` then give
precision, recall and a count of each kind of mistake, and `labels()` lists the labels that it has
seen. To see one image's verdicts, and which detection found each answer, call
`judge(detections, answers)`. Detections are judged from most to least confident, and each gets the
first of these verdicts that applies.

| Verdict | The detection overlaps |
|-|-|
| correct | an answer of its label that isn't yet credited, by at least 0.5 |
| duplicate | an answer of its label that's already credited, by at least 0.5 |
| wrong label | an answer of another label, by at least 0.5 |
| poor placement | an answer of its label, by at least 0.1 |
| spurious | none of those |

Every answer that isn't credited is a miss, so one mislabeled object makes a wrong label and a miss.
To change the two bars, give `Scores` or `judge` your own `Bars { on: 0.5, near: 0.1 }`. NOTES.md
has the rules for ties and other odd cases.

## Ranked scores
To compare two detectors, or to choose a cutoff to ship, use `RankedScores`. It takes each image
once, and answers for every cutoff at several "on" bars. A cutoff keeps the detections that are at
least that confident, and an answer whose finder is cut off is a miss.

```stet
import vision/overlap { Answer, Detection, RankedScores, Rect }

fn main() {
  dog: overlap.Label = 16
  detections = [
    Detection { rect: Rect(0, 0, 10, 10), label: dog, confidence: 0.9 },
    Detection { rect: Rect(100, 100, 110, 110), label: dog, confidence: 0.8 },
    Detection { rect: Rect(20, 0, 27, 10), label: dog, confidence: 0.7 },
  ]

  answers = [
    Answer { rect: Rect(0, 0, 10, 10), label: dog },
    Answer { rect: Rect(20, 0, 30, 10), label: dog },
  ]

  var ranked = RankedScores()
  ranked.add(detections, answers)  // Call this once for each image.
  if ranked.mean_average_precision() is some(mean) { Console.print(mean.to_fixed(3)) }  // 0.670

  at_half = ranked.at(0.5)
  if at_half.best_cutoff(dog) is some(cutoff) {
    Console.print("{cutoff} {at_half.tally(cutoff, dog).spurious}")  // 0.7 1
  }
}
```

`RankedScores(on, near)` fails if its list of "on" bars is empty or not strictly rising. The
defaults are `default_on_bars`, which is 0.5, 0.55, … 0.95, and a "near" bar of 0.1. You can read
results between additions, and `labels()` lists the labels so far, in rising order. `combine(other)`
takes in another worker's images, but if any bar differs, `near` included, it fails and changes
nothing. `mean_average_precision(label)` is a label's mean over the bars, or with no label, the mean
over both bars and labels.

`at(bar)` returns the results at one bar, and fails if the bar isn't in the list. Leave the label
out of its first four calls to get all labels together.

| Call | What it returns |
|-|-|
| `tally(cutoff, label)` | What `Scores` would count if you dropped the less confident detections first. |
| `curve(label)` | A `Point { cutoff, precision, recall }` for each distinct confidence in all the images, highest first. |
| `best_cutoff(label)` | The cutoff of the point with the highest F1. |
| `cutoff_for_precision(precision, label)` | The cutoff of the point with the most recall, among those with at least that precision. |
| `average_precision(label)` | The mean, over the recalls 0, 0.01, … 1, of the highest precision that reaches each. |
| `mean_average_precision()` | The mean of the labels' average precisions. |

Both choices of a cutoff skip points with nothing correct, take the highest cutoff on a tie, and are
none if no point is left. A label with no answers has no average precision, and is left out of every
mean. Published figures, such as COCO's, may differ from these, since this package has no crowd
regions and no cap on the detections per image.

## What's proved, and what's only tested
A proof covers every input, and says what's true when a call returns, but not that it will return.
The proofs take Stet's own sorts and vector operations as given.

**Measuring.** It's proved that `Rect(…)` accepts just the edges that are finite and not inside out,
and that a table has exactly the numbers that `Rect.overlap` gives. The other proofs mean that
number when they speak of overlap. That it's shared area over combined area is only tested.

**Thinning and blending.** These things are proved:
- Each removed rectangle names a survivor of the same label and at least equal confidence. For large
  or crowded images, this holds because the fast search's answer is checked on every call. If the
  check ever failed, a slower search that's proved would take over.
- Each survivor has the label and the confidence of its source, and in `thin` its edges too. It
  stands for itself, and the survivors come most confident first, with ties in their input order.
- A rectangle is only removed for a survivor that overlaps it by more than the limit, before any
  blending. This is proved where both have edges within 1e9 of 0 and sides that are 0 or at least
  1e-6, which includes whole pixels up to 2^24. Other sizes are only tested.
- `blend` fails just when a confidence is negative.

It's only tested that every duplicate is removed, and that each names the right survivor. With
whole-pixel corners up to 2^24, the tests compare the survivors with those of a plain version that
counts areas in integers. With other corners, the plain version uses `Rect.overlap`. It's also only
tested that a blend is the weighted mean, and that it stays within its pile, which is promised for
piles of under fifty million.

**Whole pixels.** It's proved that every edge that `blend` then returns is a whole number, and isn't
-0. The step that rounds is proved to change nothing but the edges, and to move each to one of the
two whole numbers beside it, or leave it if it's whole. A blend that's within its pile is proved to
end up within the smallest whole-pixel rectangle around the pile.

That an edge takes the nearer number is only tested, though on every finite F32. It's also only
tested that rounding starts from the blend that you'd get with whole pixels off, and that `blend`
doesn't round unless you ask.

**Scoring.** These things are proved:
- No marked answer is credited to two detections.
- A detection that's called correct has its answer's label, and overlaps it by at least the bar.
  `found_by` names just those detections, each for its own answer.
- `Scores.add` counts every detection and every answer once, in the total and under its label. It
  counts just the verdicts and the misses that `judge` gives with the same bars, kind by kind.
- Precision and recall are the correct ones' share of a tally's detections and answers.

It's only tested that a detection gets the credit that it deserves and the right kind of mistake,
again by comparing with a plain version, and that `labels()` is right.

**Ranked scores.** These things are proved:
- An average precision is never below 0 or above 1, and nor is any mean of them.
- `RankedScores(…)`, `at` and `combine` fail just when this page says that they do, and a `combine`
  that fails changes nothing.
- At each bar, `add` keeps every detection once under its label, with its confidence and the kind of
  verdict that `judge` gives, and counts every miss. `combine` keeps just what both sides had.
- A curve has one point for each distinct confidence, highest first, with the precision and the
  recall of the tally at that cutoff. Both choices of a cutoff pick the point that this page says.

It's only tested that a result is worked out from the right label's detections, and that the tally
at a cutoff is exactly what `Scores` would give, kind by kind. It's only tested that no result
depends, even in its last digit, on how the images are ordered, split or combined. Average
precisions and their means are tested to be within 1e-12 of a plain version's.

**Panics.** It's proved that no index is out of range and no integer overflows, apart from these
things, which are checked at run time with a panic:
- A rectangle that's written as a record, a confidence, a limit, a bar and a precision have to be
  valid where you make them, and a table's row and column have to be in range.
- A list has to have fewer than 2^32 items, and a count or a table's size can be at most 2^56.
- A mean of rectangles has to be a rectangle, which is a fact about rounding that isn't proved.
- The stack has to have room for two shallow recursions, neither of which is proved to end.

A project that adds this package proves its indexes and sums again, which takes a minute or so the
first time.

## What can be slow
A usual photo of 1,000 detections is thinned in about 30 microseconds, and an aerial survey of a
million in about 40 ms. But no time is proved, and none is promised for every layout.

**Thinning and blending can take time that grows with the square of the number of detections.** That
happens when many boxes of one label overlap each other, but by less than the limit, so that each
survivor is compared with most of the rest. A label's search uses one core, so more cores don't
help. These are the times to thin boxes with random corners in one photo.

| Boxes | At 0.5 | At 0.7 | At 0.9 |
|-|-:|-:|-:|
| 50,000 | under 0.1 s | 0.1 s | 0.5 s |
| 200,000 | 0.4 s | 1.2 s | 8.5 s |

A million of them at 0.9 take over three minutes. Long crossing strips are slow for the same
reason, and a million took up to 5 s. Other layouts may be slow too. If yours is, lower the limit or
drop the least confident detections first.

**Judging slows down when thousands of answers all overlap each other,** since it then measures
every pair. It takes about 20 s for 100,000 detections on a heap of 10,000 answers.

**Ranked scores judge an image again at each bar,** so with the ten default bars, a heap of answers
takes about ten times as long as in `judge`. Each tally is counted afresh, which takes about 10 ms
for 20,000 photos, and so is every other result. So reading after every image gets slow, and so does
asking for a tally at every cutoff, where one `curve` may do. Ranked scores also keep 8 bytes for
each detection at each bar, which is 50 MB for 5,000 photos of 125 survivors.

## Working on the package
demo/main.stet is a longer example, which `stet run demo/main.stet` runs.

**The code.** Rectangles are compared 16 at a time in F32, and a pair that's too close for F32 to
tell is measured again in F64 (src/screens.stet). src/thin_methods.stet chooses how to thin:
- A photo is sorted once, and stays on one core (src/small_image.stet).
- A larger image is split by label among the cores (src/parts.stet), and each label gets a grid
  (src/sweep.stet). `STET_CORES=1` keeps it to one core, with the same results.
- Rectangles that suit neither are searched with a tree (src/tree_search.stet). A layout that's
  tried in a grid first, such as two dense clumps far apart, pays for both.

To follow judging, start at src/grades.stet, which describes its stages.

**The checks.** .ci/run proves the claims and runs the tests, whose plain versions are
tests/plain.stet and tests/plain_ranked.stet. The allowances for rounding that keep a search from
missing a pair are only tested, and so is that the tree's searches stay short. The scripts in test/
try optimized code on up to a million detections, and on every F32 edge, and time the hard layouts.
Run the two in slow/ yourself. slow/as_a_user.sh runs and proves this page's examples in a new
project, so run it after changing a proof or an example.

**The benchmarks.** Each file in bench/ says what it times. bench/validate.stet thins each image of
a validation set at 0.7, blends it at 0.5, scores both sets of survivors, and makes a table of
overlaps. These are its times in ms, on four cores of a Xeon with AVX-512. They vary by a tenth or
more from run to run.

| Images | Thin | Blend | Score | Table | Total | With AVX2 | On one core |
|-|-:|-:|-:|-:|-:|-:|-:|
| 5,000 photos of about 1,000 detections | 141 | 141 | 74 | 19 | 375 | 469 | 371 |
| 100 crowd frames of 25,000 | 85 | 72 | 31 | 17 | 205 | 217 | 221 |
| An aerial survey of 1,000,000 | 39 | 28 | 24 | 0.2 | 91 | 90 | 191 |

The survey alone peaks at about 105 MB. Whole pixels add about 20% to blending a photo, and a few
percent to the others. A million boxes that need the tree, such as sound recordings in hours by
hertz, take about 1 s to thin. Adding 5,000 photos to ranked scores takes about 0.2 s, and so does
reading every label's average precision at the ten bars.
