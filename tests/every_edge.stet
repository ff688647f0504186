// Rounds every finite F32 to whole pixels, since the prover can't show that the nearer is taken.

import overlap { Detection, Rect }

const batch = 1 << 13

fn check_edge(whole: F32, edge: F32) {
  moved = F64(whole) - F64(edge)
  if whole != whole.trunc() or whole.bits() == F32(-0.0).bits() or not (-0.5 < moved <= 0.5) {
    panic("{edge} went to {whole}")
  }
}

fn main() {
  for start in 0..Int(F32.infinity().bits()) by 2 * batch {
    detections = List.filled_by(batch, i => {
      (x, y) = (F32.from_bits(u32(start + 2 * i)), F32.from_bits(u32(start + 2 * i + 1)))
      Detection { rect: Rect { left: -x, top: -y, right: x, bottom: y }, label: 0, confidence: 1 }
    })

    // At a limit of 1 they all survive, in their input order.
    survivors = overlap.blend(detections, 1.0, whole_pixels: true).survivors
    for at, detection in detections {
      (whole, rect) = (survivors[at].rect, detection.rect)
      check_edge(whole.left, rect.left)
      check_edge(whole.top, rect.top)
      check_edge(whole.right, rect.right)
      check_edge(whole.bottom, rect.bottom)
    }
  }
}
