// Lays out rectangles by the cell that each one's center is in, row after row, so that those which
// may overlap a given one by enough lie in a few spans of slots.
//
// The cells are fitted to a sample. That only affects speed, since a center that's outside the grid
// goes in the nearest cell.

import cpu/simd512
import ../overlap { Rect, greater, lesser }
import ./columns { Columns, lanes }
import ./order { Position }

const samples = 64

// Comparing with this many costs less than finding their cells.
const few = 128

const rects_per_cell = 4

// A search that has cost more tiles than this for each rectangle would be faster with a tree.
pub const most_tiles_per_rect = 16

// Cuts one direction into equal cells.
type Axis { origin: F32 = 0, scale: F32 = 0, last: u16 = 0 }

// A later center never has an earlier cell, however the arithmetic rounds or overflows.
inline fn Axis.cell(self, center: F32) -> u32 {
  u32(lesser(F32(@last), (center - @origin) * @scale).to_int_clamped(0, 0xffff))
}

pub type Grid {
  x: Axis,
  y: Axis,
  // Where each cell's slots start, and then where the last one's end.
  starts: List<u32>,
  // If two rectangles reach the bar, their centers are within this many times the size of either.
  reach: F32,
  widest: F32,
  tallest: F32,
}

pub data Layout {
  grid: Grid,
  columns: Columns,
  // Which rectangle is in each slot, and a tile's worth of padding.
  positions: List<Position>,
  // Which slot each rectangle is in.
  slots: List<u32>,
}

// Lays out `rects`, to look for overlaps of at least `bar`. Returns none if any can't be compared
// in F32.
pub simd fn Layout.new(rects: [Rect], bar: F64) -> Layout? {
  simd512.enable()
  reach = F32((1.0 - bar) / (2.0 * bar) + 1e-6)
  (x, y) = fit_axes(rects, reach)
  var slots = cells_of(rects, x, y)

  // Each cell's entry moves from its end back to its start as it's filled.
  var starts = List.filled((Int(x.last) + 1) * (Int(y.last) + 1) + 1, u32(0)), total: u32 = 0
  for cell in slots { starts[cell] += 1 }
  for edit start in starts {
    total += start
    start = total
  }

  var positions = List.filled(rects.size + lanes, u32(0))
  for at, edit slot in slots {
    cell = slot
    slot = starts[cell] - 1
    starts[cell] = slot
    positions[slot] = u32(at)
  }

  var columns = Columns(rects.size)
  for slot, at in positions[..rects.size] { columns.put(slot, rects[at]) }
  if not columns.measure() { return none }
  (widest, tallest) = columns.largest_sides()
  Layout { grid: Grid { x, y, starts, reach, widest, tallest }, columns, positions, slots }
}

inline fn cells_of(rects: [Rect], x: Axis, y: Axis) -> List<u32> {
  var cells = List.filled(rects.size, u32(0))
  var xs = [F32(0); 256], ys = [F32(0); 256]
  for start in 0..rects.size by 256 {
    batch = rects[start..].first_items(256)
    for i, rect in batch {
      (xs[i], ys[i]) = (middle(rect.left, rect.right), middle(rect.top, rect.bottom))
    }

    for i, edit cell in cells[start..start + batch.size] {
      cell = y.cell(ys[i]) *% (u32(x.last) + 1) +% x.cell(xs[i])
    }
  }

  cells
}

// A row is about as tall as a usual search, so that one takes two or three spans. A row's cells
// can be narrow, since a span costs the same however many it crosses.
fn fit_axes(rects: [Rect], reach: F32) -> (Axis, Axis) {
  if rects.size <= few { return (Axis {}, Axis {}) }
  sample = List.filled_by(samples, i => rects[i * rects.size / samples])
  (left, width) = extent(sample.map(rect => middle(rect.left, rect.right)))
  (top, height) = extent(sample.map(rect => middle(rect.top, rect.bottom)))
  usual_height = sample.map(rect => rect.bottom - rect.top).sorted()[samples / 2]
  cells = rects.size / rects_per_cell
  search_height = 2 * usual_height * lesser(reach, 1)
  rows = lesser(height / search_height, (F32(cells) * height / width / 4).sqrt())
    .to_int_clamped(1, min(cells, 1 << 16))
  (cut(left, width, min(cells / rows, 1 << 16)), cut(top, height, rows))
}

// Returns the start and the length of a range that holds most centers. It leaves out the sample's
// extremes, so that a stray doesn't squeeze the rest into one cell.
fn extent(take centers: List<F32>) -> (F32, F32) {
  centers.sort()
  (low, high) = (centers[1], centers[samples - 2])
  (low - (high - low) / 16, (high - low) * 1.125)
}

fn cut(origin: F32, length: F32, cells: Int) -> Axis {
  Axis { origin, scale: F32(cells) / length, last: u16(cells - 1) }
}

// Visits spans of slots that hold every rectangle which overlaps `rect` by at least the bar.
// Returns about how many tiles they have.
pub inline fn Grid.each_span(self, rect: Rect, visit: fn(Size, Size)) -> Size {
  (left, right) = @x.cells_near(rect.left, rect.right, @reach, @widest)
  (top, bottom) = @y.cells_near(rect.top, rect.bottom, @reach, @tallest)
  var tiles: Size = 0
  for row in top..=bottom {
    first = row * (Int(@x.last) + 1)
    (start, end) = (@starts[first + left], @starts[first + right + 1])
    visit(start, end)
    tiles += (end - start) / lanes + 1
  }

  tiles
}

// Visits the number of each block of slots that those spans touch, once.
pub inline fn Grid.each_block(self, rect: Rect, visit: fn(Size)) -> Size {
  var next: Size = 0
  @each_span(rect, (start, end) => {
    for number in max(start / lanes, next)..end.ceil_div(lanes) { visit(number) }
    next = end.ceil_div(lanes)
  })
}

inline fn Axis.cells_near(self, low: F32, high: F32, reach: F32, largest: F32) -> (Int, Int) {
  (center, size) = (middle(low, high), high - low)

  // The extra covers what rounding can do to the sizes and to the centers.
  exact = lesser(size * reach, middle(size, largest))
  distance = exact * 1.000_01 + center.abs() * 1e-6 + F32.smallest_normal()
  (@cell(center - distance), @cell(center + distance))
}

// Halving first keeps it finite.
inline fn middle(low: F32, high: F32) -> F32 { low * 0.5 + high * 0.5 }
