// Puts detections in order of confidence.

part of overlap

import ./order { Position, is_in_order, lists, order_by }

// Returns a key that sorts the most confident first.
internal inline fn rank_key(confidence: F32) -> u32 {
  // Adding 0 turns -0 into 0, so that the two tie.
  ~(confidence + 0.0).ordered_bits()
}

// Returns the detections' positions from most to least confident, with ties in their input order.
internal simd fn most_confident_first(detections: [Detection]) -> List<Position> {
  require detections.size < 1 << 32
  claim is_ranking(result, detections)

  // The keys are worked out faster from a list of plain numbers, in vectors.
  order = order_by(detections.map(detection => F32(detection.confidence)), rank_key)
  proof keys_rank(order, detections.map(detection => rank_key(detection.confidence)), detections)
  order
}

// The detection at `a` is more confident than the one at `b`, or ties with it and is earlier.
internal spec fn ranks_before(detections: [Detection], a: Int, b: Int) -> Bool {
  0 <= a < detections.size
    and 0 <= b < detections.size
    and (detections[a].confidence > detections[b].confidence
      or (detections[a].confidence == detections[b].confidence and a < b))
}

// The positions go from most to least confident.
internal spec fn are_ranked(positions: [Position], detections: [Detection]) -> Bool {
  (every at in positions { at < detections.size }) and every j in 0..positions.size {
    every i in 0..j { ranks_before(detections, positions[i], positions[j]) }
  }
}

// They're ranked, and none is left out.
internal spec fn is_ranking(order: [Position], detections: [Detection]) -> Bool {
  order.size == detections.size
    and are_ranked(order, detections)
    and every at in 0..detections.size { lists(order, at) }
}

proof fn bits_order(a: F32, b: F32) {
  require a.is_finite(), b.is_finite()
  claim (~(a + 0.0).ordered_bits() <= ~(b + 0.0).ordered_bits()) == (a >= b)
}

internal proof fn key_order(a: Confidence, b: Confidence) {
  claim (rank_key(a) < rank_key(b)) == (a > b) and (rank_key(a) == rank_key(b)) == (a == b)

  bits_order(a, b)
  bits_order(b, a)
}

// Putting the rank keys in order ranks the detections.
internal proof fn keys_rank(order: [Position], keys: [u32], detections: [Detection]) {
  require order.size == keys.size == detections.size, is_in_order(order, keys)
  require every at, key in keys { key == rank_key(detections[at].confidence) }
  claim is_ranking(order, detections)

  prove every j in 0..order.size {
    every i in 0..j { ranks_before(detections, order[i], order[j]) }
  } by {
    key_order(detections[order[i]].confidence, detections[order[j]].confidence)
  }

  pigeonhole_in_range(order, at => Int(at), 0, order.size)
}
