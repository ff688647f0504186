# Reviews

## 2027-01-07, at 0bc294b
**No bug found.**

### What I tried
- 80,000 made-up images of up to 18,000 detections, in optimized builds: with and without AVX-512,
  and on one core and four. Thinning, blending, whole pixels, verdicts and scores all matched the
  plain versions, tables matched `Rect.overlap`, and no blend left its pile. Ranked scores matched
  too, on the smaller images. The images had many ties, copies, empty and clipped rectangles, -0,
  scales from 1e-42 to 1e35, labels up to 2^32 - 1, and limits and bars right at a pair's overlap.
- The ticket's seven cases, and the README's examples in a new project (slow/as_a_user.sh).
- 20,000 ranked scores made in parallel and combined, against adding their images in reverse, and a
  ranked score combined with itself.
- One pile of 60 million, past rule 4's limit. Its blend stayed inside it.
- Times at six limits, on up to a million rectangles: anchor boxes, lines of text, crossing strips,
  zero padding, map degrees and very mixed sizes. Apart from the heap below, the slowest were 10 s
  to thin 200,000 random rectangles in one photo at 0.9, and 16 s to add a million of mixed sizes,
  with 50,000 answers, to ranked scores.

### For the owner to decide
README.md or NOTES.md names each of these, so none counts as a bug. The worst is first.

1. **For an object with one detection, whole pixels can do worse than cutting off the fractions.**
   Rule 4 sends each of a lone rectangle's edges inward, so (10.1, 10.1, 29.9, 29.9) becomes
   (11, 11, 29, 29), where the nearest is (10, 10, 30, 30). And (0.25, 0, 1.75, 10) becomes
   (1, 0, 1, 10), which has nothing to crop. I made up 1,400 objects of 12 to 32 pixels a side, with
   each detected edge off by about 0.3 of a pixel. These shares overlap their answers by at least
   0.9:

   | Detections of each object | Choice off | Fractions cut off | Whole pixels | Nearest whole number |
   |-|-:|-:|-:|-:|
   | 1 | 99% | 57% | **54%** | 98% |
   | 2 | 100% | 57% | 87% | 100% |
   | 3 | 100% | 58% | 96% | 100% |
   | 5 | 100% | 58% | 100% | 100% |

   This bears on the second open question in NOTES.md.
2. **Whole pixels can return edges that aren't whole, with no warning.** A lone (3.25, 0, 3.75, 10)
   comes back as it was, though the ticket says that every edge must be whole, and your marking tool
   would refuse it. So does (0.1, 0.2, 0.6, 0.9), given as fractions of the image. This is the first
   open question in NOTES.md.
3. **Blending can make duplicates again.** At a limit of 0.5, (0, 0, 10, 10) at 0.9, (4, 0, 14, 10)
   at 0.8 and (3, 0, 13, 10) at 0.7 leave two survivors that overlap by 0.58.
4. **Ranked scores can take minutes.** They judge a heap of answers again at each bar, so the
   README's 100,000 detections on 10,000 answers took 138 s to add, against 13 s for `judge`. And
   each `tally(cutoff)` took 10 ms on 20,000 photos, so asking for one at each of 100,000 cutoffs
   would take about 17 minutes.
