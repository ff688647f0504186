// The overlap of every pair from two lists, worked out in tiles of vector lanes.

part of overlap

const strip_lanes = 8

// Holds the overlap of each row's rectangle with each column's, one row after another.
pub type OverlapTable { pub readonly rows: Size, pub readonly columns: Size, values: List<F64> }

// Several columns' rectangles, one in each lane. Spare lanes hold rectangles with no area.
type Strip {
  left: [F64; strip_lanes] = [0.0; strip_lanes],
  top: [F64; strip_lanes] = [0.0; strip_lanes],
  right: [F64; strip_lanes] = [0.0; strip_lanes],
  bottom: [F64; strip_lanes] = [0.0; strip_lanes],
  area: [F64; strip_lanes] = [0.0; strip_lanes],
}

// Measures every pair. Each value is exactly what `Rect.overlap` returns for that pair.
pub simd fn OverlapTable.new(rows: [Rect], columns: [Rect]) -> OverlapTable {
  strips = strips_of(columns)
  var values = List<F64>()
  values.reserve(rows.size * columns.size + strip_lanes)
  for row in rows {
    end = values.size + columns.size
    for strip in strips { values.extend(strip.overlaps(row)) }
    values.truncate(end)  // This drops the last strip's spare lanes.
  }

  OverlapTable { rows: rows.size, columns: columns.size, values }
}

pub fn OverlapTable.row(self, row: Size) -> [F64] {
  require row < @rows

  @values[row * @columns..(row + 1) * @columns]
}

pub fn OverlapTable.at(self, row: Size, column: Size) -> F64 {
  require row < @rows, column < @columns

  @row(row)[column]
}

fn strips_of(rects: [Rect]) -> List<Strip> {
  var strips = List.filled(rects.size.ceil_div(strip_lanes), Strip {})
  for at, rect in rects {
    edit strip = strips[at / strip_lanes]
    lane = at % strip_lanes
    strip.left[lane] = rect.left
    strip.top[lane] = rect.top
    strip.right[lane] = rect.right
    strip.bottom[lane] = rect.bottom
    strip.area[lane] = rect.area()
  }

  strips
}

// This takes the steps of `Rect.overlap` in the same order, so that it rounds in the same way.
inline fn Strip.overlaps(self, rect: Rect) -> [F64; strip_lanes] {
  var overlaps = [0.0; strip_lanes]
  for k in 0..strip_lanes {
    width = lesser(F64(rect.right), @right[k]) - greater(F64(rect.left), @left[k])
    height = lesser(F64(rect.bottom), @bottom[k]) - greater(F64(rect.top), @top[k])
    shared = greater(width, 0.0) * greater(height, 0.0)
    combined = rect.area() + @area[k] - shared
    overlaps[k] = shared / if shared > 0.0 { combined } else { 1.0 }
  }

  overlaps
}
