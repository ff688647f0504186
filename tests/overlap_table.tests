import overlap { OverlapTable, Rect }

fn expect_same_as_pairs(rows: [Rect], columns: [Rect]) {
  overlaps = OverlapTable(rows, columns)
  expect overlaps.rows == rows.size and overlaps.columns == columns.size
  for r, row in rows {
    expect overlaps.row(r).size == columns.size
    for c, column in columns {
      expect overlaps.at(r, c).bits() == row.overlap(column).bits()
    }
  }
}

test "a table has a row for each of the first rectangles" {
  overlaps = OverlapTable(
    [Rect(0, 0, 10, 10), Rect(0, 0, 10, 5)],
    [Rect(0, 0, 10, 10), Rect(0, 5, 10, 10), Rect(0, 0, 10, 1)],
  )

  expect overlaps.row(0) == [1.0, 0.5, 0.1]
  expect overlaps.row(1) == [0.5, 0.0, 0.2]
}

test "a table agrees with single pairs, however full its last strip is" {
  rects = List.filled_by(25, i => Rect(F32(i) / 3, F32(i % 4) - 1.5, F32(i) + 0.1, 7.7))
  expect_same_as_pairs(rects[..each(0, 1, 5)], rects[..each(0..=25)])
}

test "a table agrees with single pairs of any size" (rows: List<Rect>, columns: List<Rect>) {
  expect_same_as_pairs(rows, columns + rows)
}
