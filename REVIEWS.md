# Reviews

## 2027-01-07, at 0bc294b
**No bug found.**

### What I tried
- 80,000 made-up images of up to 18,000 detections, in optimized builds: with and without AVX-512,
  and on one core and four. Thinning, blending, whole pixels, verdicts and scores all matched the
  plain versions, tables matched `Rect.overlap`, and no blend left its pile. Ranked scores matched
  too, on the smaller images. The images had many ties, copies, empty and clipped rectangles, -0,
  scales from 1e-42 to 1e35, labels up to 2^32 - 1, and limits and bars right at a pair's overlap.
- The ticket's seven cases, and the README's examples in a new project (slow/as_a_user.sh).
- 20,000 ranked scores made in parallel and combined, against adding their images in reverse, and a
  ranked score combined with itself.
- One pile of 60 million, past rule 4's limit. Its blend stayed inside it.
- Times at six limits, on up to a million rectangles: anchor boxes, lines of text, crossing strips,
  zero padding, map degrees and very mixed sizes. Apart from the heap below, the slowest were 10 s
  to thin 200,000 random rectangles in one photo at 0.9, and 16 s to add a million of mixed sizes,
  with 50,000 answers, to ranked scores.

### For the owner to decide
README.md or NOTES.md names each of these, so none counts as a bug. The worst is first.

1. **For an object with one detection, whole pixels can do worse than cutting off the fractions.**
   Rule 4 sends each of a lone rectangle's edges inward, so (10.1, 10.1, 29.9, 29.9) becomes
   (11, 11, 29, 29), where the nearest is (10, 10, 30, 30). And (0.25, 0, 1.75, 10) becomes
   (1, 0, 1, 10), which has nothing to crop. I made up 1,400 objects of 12 to 32 pixels a side, with
   each detected edge off by about 0.3 of a pixel. These shares overlap their answers by at least
   0.9:

   | Detections of each object | Choice off | Fractions cut off | Whole pixels | Nearest whole number |
   |-|-:|-:|-:|-:|
   | 1 | 99% | 57% | **54%** | 98% |
   | 2 | 100% | 57% | 87% | 100% |
   | 3 | 100% | 58% | 96% | 100% |
   | 5 | 100% | 58% | 100% | 100% |

   This bears on the second open question in NOTES.md.
2. **Whole pixels can return edges that aren't whole, with no warning.** A lone (3.25, 0, 3.75, 10)
   comes back as it was, though the ticket says that every edge must be whole, and your marking tool
   would refuse it. So does (0.1, 0.2, 0.6, 0.9), given as fractions of the image. This is the first
   open question in NOTES.md.
3. **Blending can make duplicates again.** At a limit of 0.5, (0, 0, 10, 10) at 0.9, (4, 0, 14, 10)
   at 0.8 and (3, 0, 13, 10) at 0.7 leave two survivors that overlap by 0.58.
4. **Ranked scores can take minutes.** They judge a heap of answers again at each bar, so the
   README's 100,000 detections on 10,000 answers took 138 s to add, against 13 s for `judge`. And
   each `tally(cutoff)` took 10 ms on 20,000 photos, so asking for one at each of 100,000 cutoffs
   would take about 17 minutes.

## 2027-01-07, at 4a26b4d
**No bug found.** This review looked where the one above didn't, and its four points still stand.

### What I tried
- 1,200 made-up images of up to 33,000 detections, against a new plain version in Python, written
  from the rules. It counts whole-pixel areas in integers, and blends in exact fractions. Survivors,
  blends (to within rounding), whole pixels, verdicts, tables, tallies, cutoffs and average
  precisions all matched. The images had corners out to 2^24, sides in very different units,
  confidences from 1e-45 to 3e38, limits and bars next to 0 and 1, and counts on either side of
  where the code changes its method.
- The same images from a project that adds the package, built as JavaScript, as Wasm, for
  development, without AVX-512, and run on three cores. Every output was the same, byte for byte.
  Valgrind found nothing on 60 of them. Arm, Mac and Windows weren't tried, since this toolchain
  couldn't build for them.
- `stet test` and `stet release` in a user's project that says `must only panic explicitly`.
- Thinning large images from 16 tasks at once, inside a parallel loop, and in isolated calls.
- A million labels, a million ranked scores combined one by one, sorted and tied confidences, and
  tables of a million by 0, a million by 1 and 20,000 by 20,000. None took over 8 s.
- Times at five limits on 27 layouts of a million rectangles, such as roads, towns, time spans and
  nested boxes. Most took under 2 s. The slowest are below.

### For the owner to decide
README.md says that the tree's searches stay short at any scale, and only warns that judging can be
slow. Thinning and blending can be slow too. I didn't count these as bugs, since each needs about a
million detections of one label, in a layout that a photo's detector is unlikely to give.

1. **The choice of units can make thinning 30 times slower.** Take eight three-minute sound
   recordings, a day apart, in one list, with hours across and hertz down. A million boxes, 0.1 to
   0.3 s wide and 10 to 30 kHz tall, took 40 s at a limit of 0.5 and 77 s at 0.7. With every top and
   bottom divided by 2^20, they took 1.5 s and 2.6 s, and left as many survivors.
2. **At a limit of 0, large boxes over many small ones can take minutes.** I scattered a million
   boxes of 10 by 10 over a square of 30,000, and made some cover about all of it. With 1% of them
   large, blending took 15 s, against 0.2 s at a limit of 0.1. With 10%, I stopped it after 200 s.
3. **So can a high limit on large boxes that mostly overlap.** A million with random corners in one
   image took 12 s to blend at 0.5 and 43 s at 0.7. At 0.9, I stopped it after three minutes.
