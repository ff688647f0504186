import ../tests/helpers { lattice }

// Returns how far it is from each rectangle's corner to the next one's, in all.
fn path_length(rects: [Rect]) -> F32 {
  var length = F32(0)
  for i in 1..rects.size {
    length += (rects[i].left - rects[i - 1].left).abs() + (rects[i].top - rects[i - 1].top).abs()
  }

  length
}

test "neighbors stay together, however far away a few strays are" {
  var rects = lattice(1)
  strays: List<F32> = [1e9, -1e20, 1e30]
  for far in strays[..each(0..=3)] { rects.push(Rect(far, far, far, far)) }

  order = neighbors_together(rects)
  expect order.sorted() == List.filled_by(rects.size, at => u32(at))

  // A shuffled list's steps average 27.
  expect path_length(order.filter(at => at < 1600).map(at => rects[at])) < 3 * 1600
}

test "each position comes once, even among many copies" (rects: List<Rect>, first: Rect) {
  all = List.filled(300, first) + rects + List.filled(300, first)
  expect neighbors_together(all).sorted() == List.filled_by(all.size, at => u32(at))
}

test "centers that are too close to magnify don't recurse once each" {
  rects = List.filled_by(50_000, i => {
    x = F32.from_bits(u32(2 * i))
    Rect(x, x, x, x)
  })

  expect neighbors_together(rects).size == rects.size
}
