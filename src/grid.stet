// Lays out rectangles by the cell that each one's center is in, row after row, so that those which
// may overlap a given one by enough lie in a few spans of slots.
//
// The cells are fitted to a sample. That only affects speed, since a center that's outside the grid
// goes in the nearest cell.

import cpu/simd
import cpu/simd512
import ../overlap { Detection, Overlap, Rect, greater, is_span, lesser }
import ./blocks { Block, row_from }
import ./groups { never_falls }
import ./order { Position, are_below }
import ./screens { Lane, lanes }
import ./shape { usual_shape }

// This many rectangles show where most centers are, and how tall a usual rectangle is.
const samples = 64

// One rectangle in this many shows the usual shape. It's prime, so that a list which takes turns
// between shapes shows them all.
const shape_step = 61

// Comparing with this many costs less than finding their cells.
const few = 128

const rects_per_cell = 4

// A usual search goes one reach up and one down. A row is a little taller than that, so that the
// search takes a span or two.
const reaches_per_row: F32 = 3

// A row's cells can be narrow, since a span costs the same however many it crosses. So a cell is at
// least this many times as tall as it's wide, in units that make the usual shape a square.
const least_cell_tallness: F32 = 4

// A search that has cost more blocks than this for each rectangle would be faster with a tree.
pub const most_blocks_per_rect = 16

// Cuts one direction into equal cells.
type Axis { origin: F32 = 0, scale: F32 = 0, last: u16 = 0 }
  claim @scale >= 0.0

inline fn Axis.cell(self, center: F32) -> u32 {
  claim result <= @last

  min(u32(((center - @origin) * @scale).to_int_clamped(0, 0xffff)), u32(@last))
}

// A later center never has an earlier cell, however the arithmetic rounds or overflows.
proof fn cells_keep_order(axis: Axis, earlier: F32, later: F32) {
  require earlier <= later
  claim axis.cell(earlier) <= axis.cell(later)

  spec (a, b) = (earlier - axis.origin, later - axis.origin)
  prove a.is_nan() or b.is_nan() or a <= b
  spec (p, q) = (a * axis.scale, b * axis.scale)
  prove p.is_nan() or q.is_nan() or p <= q
  prove if q.is_nan() { not (p > 0.0) }
  prove p.to_int_clamped(0, 0xffff) <= q.to_int_clamped(0, 0xffff)
}

pub type Grid {
  x: Axis,
  y: Axis,
  // Where each cell's slots start, and then where the last one's end.
  starts: List<u32>,
  // If two rectangles reach the bar, their centers are within this many times the size of either.
  reach: F32,
  widest: F32,
  tallest: F32,
}
  claim @reach > 0.0 and @widest >= 0.0 and @tallest >= 0.0

// There's a start for each cell, and the cells have `count` slots between them.
pub spec fn Grid.has_slots(self, count: Int) -> Bool {
  @starts.size == (@x.last + 1) * (@y.last + 1) + 1
    and never_falls(@starts)
    and every start in @starts { start <= count }
}

// The window is in the grid, and isn't inside out.
pub spec fn Grid.has_window(self, window: Window) -> Bool {
  window.left <= window.right <= @x.last and window.top <= window.bottom <= @y.last
}

pub data Layout {
  grid: Grid,
  // Which rectangle is in each slot, and a block's worth of padding.
  positions: List<Position>,
  // Which slot each rectangle is in.
  slots: List<u32>,
}

// Lays out the detections, to look for overlaps of at least `bar`.
pub simd fn Layout.new(detections: [Detection], bar: Overlap) -> Layout {
  require detections.size < 1 << 32
  claim result.grid.has_slots(detections.size)
  claim result.slots.size == detections.size and are_below(result.slots, detections.size)
  claim result.positions.size == detections.size + lanes
    and are_below(result.positions, max(detections.size, 1))

  simd512.enable()
  simd.enable_gathers()
  reach = if bar > 0.0 { F32((1.0 - bar) / (2.0 * bar) + 1e-6) } else { F32.infinity() }
  (x, y) = fit_axes(detections, reach)

  cell_count = (Int(x.last) + 1) * (Int(y.last) + 1)

  // This has each rectangle's cell, until its slot is known.
  var slots = List.filled(detections.size + lanes, u32(0))
  var widths = [F32(0); lanes], heights = [F32(0); lanes]
  for start in 0..detections.size by lanes {
    invariant every k in 0..lanes { widths[k] >= 0.0 and heights[k] >= 0.0 }

    Block { left, top, right, bottom, .. } =
      Block.gather(detections, row_from(start, detections.size))
    var cells = [u32(0); lanes]
    for k in 0..lanes {
      invariant are_below(cells, cell_count)
      invariant every j in 0..lanes { widths[j] >= 0.0 and heights[j] >= 0.0 }

      (column, row) = (x.cell(middle(left[k], right[k])), y.cell(middle(top[k], bottom[k])))
      cells[k] = row * (u32(x.last) + 1) + column
      widths[k] = greater(right[k] - left[k], widths[k])
      heights[k] = greater(bottom[k] - top[k], heights[k])
    }

    slots[start..start + lanes].copy_from(cells)
  }

  slots.truncate(detections.size)
  (starts, positions) = give_slots(edit slots, cell_count)
  (widest, tallest) = (widths.max() else 0, heights.max() else 0)
  Layout { grid: Grid { x, y, starts, reach, widest, tallest }, positions, slots }
}

// Replaces each rectangle's cell with a slot of its own. Returns where each cell's slots start, and
// which rectangle is in each slot.
inline fn give_slots(edit slots: [u32], cell_count: Size) -> (List<u32>, List<Position>) {
  proved require slots.size < 1 << 32, cell_count <= 1 << 32, are_below(slots, cell_count)
  claim result.0.size == cell_count + 1 and never_falls(result.0)
  claim every start in result.0 { start <= slots.size }
  claim are_below(slots, slots.size)
  claim result.1.size == slots.size + lanes and are_below(result.1, max(slots.size, 1))

  // Each cell's entry moves from its end back to its start as it's filled.
  spec cells = slots
  var starts = List.filled(cell_count + 1, u32(0)), total: u32 = 0
  for at, cell in slots {
    invariant every c, start in starts { start == cells[..at].count(each => each == c) }

    starts[cell] += 1
  }

  for cell, edit start in starts {
    invariant total == cells.count(each => each < cell)

    proof running_count_grows(cells, cell)
    total += start
    start = total
  }

  var positions = List.filled(slots.size + lanes, u32(0))
  for at, edit slot in slots {
    invariant every i in 0..slots.size {
      if i < at { slots[i] < slots.size } else { slots[i] == cells[i] }
    }

    invariant every c, start in starts {
      start == cells.count(each => each < c + 1) - cells[..at].count(each => each == c)
    }

    cell = slot
    slot = starts[cell] - 1
    starts[cell] = slot
    positions[slot] = u32(at)
  }

  prove every c, start in starts { start == cells.count(each => each < c) }

  (starts, positions)
}

proof fn running_count_grows(numbers: [u32], end: Int) {
  claim numbers.count(each => each < end + 1)
    == numbers.count(each => each < end) + numbers.count(each => each == end)
}

fn fit_axes(detections: [Detection], reach: F32) -> (Axis, Axis) {
  require detections.size < 1 << 32

  if detections.size <= few { return (Axis {}, Axis {}) }
  Spread { left, top, width, height, usual_height } = sampled_spread(detections)
  cells = detections.size / rects_per_cell
  row_height = reaches_per_row * usual_height * lesser(reach, 1)
  tallness = F32(F64(height) * sampled_shape(detections) / F64(width))
  rows = lesser(height / row_height, (F32(cells) * tallness / least_cell_tallness).sqrt())
    .to_int_clamped(1, min(cells, 1 << 16))
  (cut(left, width, min(cells / rows, 1 << 16)), cut(top, height, rows))
}

// The region that holds most centers, and the median height of the rectangles.
type Spread { left: F32, top: F32, width: F32, height: F32, usual_height: F32 }

inline fn sampled_spread(detections: [Detection]) -> Spread {
  proved require 0 < detections.size < 1 << 32

  sample = List.filled_by(samples, i => detections[i * detections.size / samples].rect)
  (left, width) = extent(sample.map(rect => middle(rect.left, rect.right)))
  (top, height) = extent(sample.map(rect => middle(rect.top, rect.bottom)))
  usual_height = sample.map(rect => rect.bottom - rect.top).sorted()[samples / 2]
  Spread { left, top, width, height, usual_height }
}

// This takes a sample of its own, which grows with the list, since mixed shapes need a larger one.
inline fn sampled_shape(detections: [Detection]) -> F64 {
  proved require detections.size < 1 << 32

  usual_shape(List.filled_by(detections.size / shape_step, i => detections[i * shape_step].rect))
}

// Returns the start and the length of a range that holds most centers. It leaves out the sample's
// extremes, so that a stray doesn't squeeze the rest into one cell.
fn extent(take centers: List<F32>) -> (F32, F32) {
  require centers.size == samples

  centers.sort()
  (low, high) = (centers[1], centers[samples - 2])
  (low - (high - low) / 16, (high - low) * 1.125)
}

fn cut(origin: F32, length: F32, cells: Int) -> Axis {
  require 1 <= cells <= 1 << 16

  prove F32(cells) >= 1.0

  // A length of 0 may be -0, and dividing by that would put the cells in reverse.
  if not (length > 0.0) { return Axis {} }
  Axis { origin, scale: F32(cells) / length, last: u16(cells - 1) }
}

// The first and last cells, each way, that may hold a rectangle which overlaps a given one by at
// least the bar.
pub type Window { left: u32, top: u32, right: u32, bottom: u32 }

pub inline fn Grid.window(self, rect: Rect) -> Window {
  claim @has_window(result)

  (left, right) = @x.cells_near(rect.left, rect.right, @reach, @widest)
  (top, bottom) = @y.cells_near(rect.top, rect.bottom, @reach, @tallest)
  Window { left, top, right, bottom }
}

// Has a window for each lane of a block.
pub type Windows {
  left: [u32; lanes],
  top: [u32; lanes],
  right: [u32; lanes],
  bottom: [u32; lanes],
}

pub inline fn Grid.windows(self, block: Block) -> Windows {
  proved require every k in 0..lanes {
    is_span(block.left[k], block.right[k]) and is_span(block.top[k], block.bottom[k])
  }

  claim every k in 0..lanes { @has_window(result.lane(k)) }

  var left = [u32(0); lanes], top = left, right = left, bottom = left
  for k in 0..lanes {
    (left[k], right[k]) = @x.cells_near(block.left[k], block.right[k], @reach, @widest)
    (top[k], bottom[k]) = @y.cells_near(block.top[k], block.bottom[k], @reach, @tallest)
  }

  Windows { left, top, right, bottom }
}

pub inline fn Windows.lane(self, k: Lane) -> Window {
  Window { left: @left[k], top: @top[k], right: @right[k], bottom: @bottom[k] }
}

// Visits spans of blocks that have all of a window's slots between them, and no block twice. Block
// n has the 16 slots from 16 * n on. Returns the number of spans plus the number of blocks.
pub inline fn Grid.each_span(self, window: Window, visit: fn(u32, u32)) -> Size {
  proved require @has_slots(@slot_count()), @has_window(window)

  var cost: Size = 0, end: u32 = 0
  for row in window.top..=window.bottom {
    (first, last) = @span(window, row, end)
    visit(first, last)
    end = last
    cost += Int(end - first) + 1
  }

  cost
}

// Returns the blocks that have the window's slots in one row, apart from those before `from`.
inline fn Grid.span(self, window: Window, row: u32, from: u32) -> (u32, u32) {
  proved require @has_slots(@slot_count()), @has_window(window)
  proved require row <= @y.last, from <= @blocks_before(row)
  claim from <= result.0 <= result.1 <= @blocks_before(row + 1)
  claim result.1 <= @slot_count().ceil_div(lanes)

  cell = Int(row) * (Int(@x.last) + 1)
  first = max(@starts[cell + window.left] / lanes, from)
  (first, u32((Int(@starts[cell + window.right + 1]) + lanes - 1) / lanes))
}

spec fn Grid.slot_count(self) -> Int { Int(@starts.last() else 0) }

spec fn Grid.blocks_before(self, row: Int) -> Int {
  Int(@starts.get(row * (@x.last + 1)) else 0).ceil_div(lanes)
}

inline fn Axis.cells_near(self, low: F32, high: F32, reach: F32, largest: F32) -> (u32, u32) {
  proved require is_span(low, high), reach > 0.0, largest >= 0.0
  claim result.0 <= result.1 <= @last

  (center, size) = (middle(low, high), high - low)

  // The extra covers what rounding can do to the sizes and to the centers.
  exact = lesser(size * reach, middle(size, largest))
  distance = exact * 1.000_01 + center.abs() * 1e-6 + F32.smallest_normal()
  prove center.is_finite() and distance >= 0.0
  proof cells_keep_order(self, center - distance, center + distance)
  (@cell(center - distance), @cell(center + distance))
}

// Halving first keeps it finite.
inline fn middle(low: F32, high: F32) -> F32 { low * 0.5 + high * 0.5 }
