// Thins what a detector found in a photo of a park, and scores it against a person's answers.

import overlap { Answer, Detection, Rect, Scores }

const names: List<Text> = ["dog", "cat", "ball"]
const dog = 0
const cat = 1
const ball = 2

fn detector_output() -> List<Detection> {
  [
    // It drew three rectangles around one dog, and a fourth that's too loose to be thinned out.
    Detection { rect: Rect(100, 200, 300, 360), label: dog, confidence: 0.9 },
    Detection { rect: Rect(108, 196, 310, 364), label: dog, confidence: 0.8 },
    Detection { rect: Rect(96, 208, 296, 356), label: dog, confidence: 0.6 },
    Detection { rect: Rect(150, 160, 350, 340), label: dog, confidence: 0.3 },
    // It took the cat for a dog.
    Detection { rect: Rect(400, 80, 500, 160), label: dog, confidence: 0.7 },
    Detection { rect: Rect(404, 84, 502, 166), label: dog, confidence: 0.5 },
    // It found one ball, and only clipped the other.
    Detection { rect: Rect(520, 300, 560, 340), label: ball, confidence: 0.85 },
    Detection { rect: Rect(40, 420, 80, 460), label: ball, confidence: 0.4 },
  ]
}

fn marked_answers() -> List<Answer> {
  [
    Answer { rect: Rect(110, 190, 320, 356), label: dog },
    Answer { rect: Rect(402, 82, 500, 162), label: cat },
    Answer { rect: Rect(521, 301, 560, 341), label: ball },
    Answer { rect: Rect(20, 410, 60, 450), label: ball },
  ]
}

fn percent(share: F64?) -> Text { share.map(s => "{(s * 100).to_fixed(0)}%") else "n/a" }

fn main() {
  detections = detector_output()
  thinned = overlap.blend(detections)
  Console.print("{detections.size} detections thin to {thinned.survivors.size}:")
  for place, survivor in thinned.survivors {
    Rect { left, top, right, bottom } = survivor.rect
    edges = [left, top, right, bottom].map(edge => edge.to_fixed(0)).join(" ")
    count = thinned.survivor_of.count(other => other == place)
    Console.print("  {names[survivor.label]} at {edges}, from {count.with_noun("box", "boxes")}")
  }

  var scores = Scores()
  scores.add(thinned.survivors, marked_answers())  // Call this once for each image.
  for label in scores.labels() {
    tally = scores.tally(label)
    Console.print(
      "{names[label]}: precision {percent(tally.precision())}, recall {percent(tally.recall())}"
    )
    Console.print(
      "  duplicates {tally.duplicates}, wrong labels {tally.wrong_labels}, "
        + "poor placements {tally.poor_placements}, spurious {tally.spurious}, "
        + "misses {tally.misses}"
    )
  }
}
