// The overlap of every pair from two lists, worked out in tiles of vector lanes.

part of overlap

const strip_lanes = 8

// Holds the overlap of each row's rectangle with each column's, one row after another.
pub type OverlapTable { pub readonly rows: Size, pub readonly columns: Size, values: List<F64> }
  where values.size == rows * columns

// Several columns' rectangles, one in each lane. Spare lanes hold rectangles with no area.
type Strip {
  left: [F64; strip_lanes] = [0.0; strip_lanes],
  top: [F64; strip_lanes] = [0.0; strip_lanes],
  right: [F64; strip_lanes] = [0.0; strip_lanes],
  bottom: [F64; strip_lanes] = [0.0; strip_lanes],
  area: [F64; strip_lanes] = [0.0; strip_lanes],
}

// Measures every pair. Each value is exactly what `Rect.overlap` returns for that pair.
pub simd fn OverlapTable.new(rows: [Rect], columns: [Rect]) -> OverlapTable {
  claim result.rows == rows.size and result.columns == columns.size
  claim every r, row in rows {
    every c, column in columns { identical(result.at(r, c), row.overlap(column)) }
  }

  strips = strips_of(columns)
  var values = List<F64>()
  size =
    Size.of(i128(rows.size) * i128(columns.size)) else panic("the table is too large for memory")
  values.reserve(size + strip_lanes)
  for done, row in rows {
    invariant values.size == done * columns.size

    append_row(edit values, row, strips, columns)
  }

  OverlapTable { rows: rows.size, columns: columns.size, values }
}

inline fn append_row(edit values: List<F64>, row: Rect, strips: [Strip], columns: [Rect]) {
  proved require are_strips_of(strips, columns)
  claim values.size == old values.size + columns.size
  claim every at, value in old values { identical(values[at], value) }
  claim every c, column in columns { identical(values[old values.size + c], row.overlap(column)) }

  start = values.size
  for done, strip in strips {
    invariant every c in 0..min(done * strip_lanes, columns.size) {
      identical(values[start + c], row.overlap(columns[c]))
    }

    overlaps = strip.overlaps(row)
    prove every c in done * strip_lanes..min((done + 1) * strip_lanes, columns.size) {
      identical(overlaps[c - done * strip_lanes], row.overlap(columns[c]))
    } by {
      lane_is_exact(strip, c - done * strip_lanes, row, columns[c])
    }

    values.extend(overlaps)
  }

  values.truncate(start + columns.size)  // This drops the last strip's spare lanes.
}

pub fn OverlapTable.row(self, row: Size) -> [F64] {
  require row < @rows

  @values[row * @columns..(row + 1) * @columns]
}

pub fn OverlapTable.at(self, row: Size, column: Size) -> F64 {
  require row < @rows, column < @columns

  @row(row)[column]
}

fn strips_of(rects: [Rect]) -> List<Strip> {
  claim are_strips_of(result, rects)

  var strips = List.filled(rects.size.ceil_div(strip_lanes), Strip {})
  for at, rect in rects {
    edit strip = strips[at / strip_lanes]
    lane = at % strip_lanes
    strip.left[lane] = rect.left
    strip.top[lane] = rect.top
    strip.right[lane] = rect.right
    strip.bottom[lane] = rect.bottom
    strip.area[lane] = rect.area()
  }

  strips
}

spec fn are_strips_of(strips: [Strip], rects: [Rect]) -> Bool {
  strips.size * strip_lanes >= rects.size
    and every at, rect in rects { strips[at / strip_lanes].holds(at % strip_lanes, rect) }
}

spec fn Strip.holds(self, k: Int, rect: Rect) -> Bool {
  0 <= k < strip_lanes
    and identical(@left[k], F64(rect.left))
    and identical(@top[k], F64(rect.top))
    and identical(@right[k], F64(rect.right))
    and identical(@bottom[k], F64(rect.bottom))
    and identical(@area[k], rect.area())
}

inline fn Strip.overlaps(self, rect: Rect) -> [F64; strip_lanes] {
  claim every k in 0..strip_lanes { identical(result[k], @overlap(k, rect)) }

  var overlaps = [0.0; strip_lanes]
  for k in 0..strip_lanes { overlaps[k] = @overlap(k, rect) }
  overlaps
}

// This takes the steps of `Rect.overlap` in the same order, so that it rounds in the same way.
inline fn Strip.overlap(self, k: Int, rect: Rect) -> F64 {
  require 0 <= k < strip_lanes

  width = lesser(F64(rect.right), @right[k]) - greater(F64(rect.left), @left[k])
  height = lesser(F64(rect.bottom), @bottom[k]) - greater(F64(rect.top), @top[k])
  shared = greater(width, 0.0) * greater(height, 0.0)
  combined = rect.area() + @area[k] - shared
  shared / if shared > 0.0 { combined } else { 1.0 }
}

proof fn lane_is_exact(strip: Strip, k: Int, row: Rect, column: Rect) {
  require strip.holds(k, column)
  claim identical(strip.overlap(k, row), row.overlap(column))

  widening_keeps_order(row.right, column.right)
  widening_keeps_order(row.bottom, column.bottom)
  widening_keeps_order(column.left, row.left)
  widening_keeps_order(column.top, row.top)
  spec width = F64(lesser(row.right, column.right)) - F64(greater(row.left, column.left))
  spec height = F64(lesser(row.bottom, column.bottom)) - F64(greater(row.top, column.top))
  prove identical(
    width,
    lesser(F64(row.right), strip.right[k]) - greater(F64(row.left), strip.left[k]),
  )
  prove identical(
    height,
    lesser(F64(row.bottom), strip.bottom[k]) - greater(F64(row.top), strip.top[k]),
  )
  prove -1e39 <= width <= 1e39 and -1e39 <= height <= 1e39
  no_area_is_zero(greater(width, 0.0), greater(height, 0.0))
}

proof fn widening_keeps_order(a: F32, b: F32) {
  require a.is_finite(), b.is_finite()
  claim (a < b) == (F64(a) < F64(b))
}

proof fn no_area_is_zero(width: F64, height: F64) {
  require identical(width, 0.0) or 0.0 < width <= 1e39,
    identical(height, 0.0) or 0.0 < height <= 1e39
  claim width * height > 0.0 or identical(width * height / 1.0, 0.0)
}
