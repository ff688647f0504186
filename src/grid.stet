// Lays out rectangles by the cell that each one's center is in, row after row, so that those which
// may overlap a given one by enough lie in a few spans of slots.
//
// The cells are fitted to a sample. That only affects speed, since a center that's outside the grid
// goes in the nearest cell.

import cpu/simd
import cpu/simd512
import ../overlap { Detection, Rect, greater, lesser }
import ./blocks { Block, Lane, lanes, row_from }
import ./order { Position }

const samples = 64

// Comparing with this many costs less than finding their cells.
const few = 128

const rects_per_cell = 4

// A search that has cost more blocks than this for each rectangle would be faster with a tree.
pub const most_blocks_per_rect = 16

// Cuts one direction into equal cells.
type Axis { origin: F32 = 0, scale: F32 = 0, last: u16 = 0 }

// A later center never has an earlier cell, however the arithmetic rounds or overflows.
inline fn Axis.cell(self, center: F32) -> u32 {
  u32(lesser(F32(@last), (center - @origin) * @scale).to_int_clamped(0, 0xffff))
}

pub type Grid {
  x: Axis,
  y: Axis,
  // Where each cell's slots start, and then where the last one's end.
  starts: List<u32>,
  // If two rectangles reach the bar, their centers are within this many times the size of either.
  reach: F32,
  widest: F32,
  tallest: F32,
}

pub data Layout {
  grid: Grid,
  // Which rectangle is in each slot, and a block's worth of padding.
  positions: List<Position>,
  // Which slot each rectangle is in.
  slots: List<u32>,
}

// Lays out the detections, to look for overlaps of at least `bar`.
pub simd fn Layout.new(detections: [Detection], bar: F64) -> Layout {
  simd512.enable()
  simd.enable_gathers()
  reach = F32((1.0 - bar) / (2.0 * bar) + 1e-6)
  (x, y) = fit_axes(detections, reach)

  // This has each rectangle's cell, until its slot is known.
  var slots = List.filled(detections.size + lanes, u32(0))
  var widths = [F32(0); lanes], heights = [F32(0); lanes]
  for start in 0..detections.size by lanes {
    Block { left, top, right, bottom, .. } =
      Block.gather(detections, row_from(start, detections.size))
    var cells = [u32(0); lanes]
    for k in 0..lanes {
      (column, row) = (x.cell(middle(left[k], right[k])), y.cell(middle(top[k], bottom[k])))
      cells[k] = row * (u32(x.last) + 1) + column
      widths[k] = greater(right[k] - left[k], widths[k])
      heights[k] = greater(bottom[k] - top[k], heights[k])
    }

    slots[start..start + lanes].copy_from(cells)
  }

  slots.truncate(detections.size)

  // Each cell's entry moves from its end back to its start as it's filled.
  var starts = List.filled((Int(x.last) + 1) * (Int(y.last) + 1) + 1, u32(0)), total: u32 = 0
  for cell in slots { starts[cell] += 1 }
  for edit start in starts {
    total += start
    start = total
  }

  var positions = List.filled(detections.size + lanes, u32(0))
  for at, edit slot in slots {
    cell = slot
    slot = starts[cell] - 1
    starts[cell] = slot
    positions[slot] = u32(at)
  }

  (widest, tallest) = (widths.max() else 0, heights.max() else 0)
  Layout { grid: Grid { x, y, starts, reach, widest, tallest }, positions, slots }
}

// A row is a little taller than a usual search, so that one takes a span or two. A row's cells
// can be narrow, since a span costs the same however many it crosses.
fn fit_axes(detections: [Detection], reach: F32) -> (Axis, Axis) {
  if detections.size <= few { return (Axis {}, Axis {}) }
  sample = List.filled_by(samples, i => detections[i * detections.size / samples].rect)
  (left, width) = extent(sample.map(rect => middle(rect.left, rect.right)))
  (top, height) = extent(sample.map(rect => middle(rect.top, rect.bottom)))
  usual_height = sample.map(rect => rect.bottom - rect.top).sorted()[samples / 2]
  cells = detections.size / rects_per_cell
  row_height = 3 * usual_height * lesser(reach, 1)
  rows = lesser(height / row_height, (F32(cells) * height / width / 4).sqrt())
    .to_int_clamped(1, min(cells, 1 << 16))
  (cut(left, width, min(cells / rows, 1 << 16)), cut(top, height, rows))
}

// Returns the start and the length of a range that holds most centers. It leaves out the sample's
// extremes, so that a stray doesn't squeeze the rest into one cell.
fn extent(take centers: List<F32>) -> (F32, F32) {
  centers.sort()
  (low, high) = (centers[1], centers[samples - 2])
  (low - (high - low) / 16, (high - low) * 1.125)
}

fn cut(origin: F32, length: F32, cells: Int) -> Axis {
  Axis { origin, scale: F32(cells) / length, last: u16(cells - 1) }
}

// The first and last cells, each way, that may hold a rectangle which overlaps a given one by at
// least the bar.
pub type Window { left: u32, top: u32, right: u32, bottom: u32 }

pub inline fn Grid.window(self, rect: Rect) -> Window {
  (left, right) = @x.cells_near(rect.left, rect.right, @reach, @widest)
  (top, bottom) = @y.cells_near(rect.top, rect.bottom, @reach, @tallest)
  Window { left, top, right, bottom }
}

// Has a window for each lane of a block.
pub type Windows {
  left: [u32; lanes],
  top: [u32; lanes],
  right: [u32; lanes],
  bottom: [u32; lanes],
}

pub inline fn Grid.windows(self, block: Block) -> Windows {
  var left = [u32(0); lanes], top = left, right = left, bottom = left
  for k in 0..lanes {
    (left[k], right[k]) = @x.cells_near(block.left[k], block.right[k], @reach, @widest)
    (top[k], bottom[k]) = @y.cells_near(block.top[k], block.bottom[k], @reach, @tallest)
  }

  Windows { left, top, right, bottom }
}

pub inline fn Windows.lane(self, k: Lane) -> Window {
  Window { left: @left[k], top: @top[k], right: @right[k], bottom: @bottom[k] }
}

// Visits spans of blocks that have all of a window's slots between them, and no block twice. Block
// n has the 16 slots from 16 * n on. Returns the number of spans plus the number of blocks.
pub inline fn Grid.each_span(self, window: Window, visit: fn(u32, u32)) -> Size {
  var cost: Size = 0, end: u32 = 0
  for row in window.top..=window.bottom {
    cell = Int(row) * (Int(@x.last) + 1)
    first = max(@starts[cell + window.left] / lanes, end)
    end = u32((Int(@starts[cell + window.right + 1]) + lanes - 1) / lanes)
    visit(first, end)
    cost += Int(end - first) + 1
  }

  cost
}

inline fn Axis.cells_near(self, low: F32, high: F32, reach: F32, largest: F32) -> (u32, u32) {
  (center, size) = (middle(low, high), high - low)

  // The extra covers what rounding can do to the sizes and to the centers.
  exact = lesser(size * reach, middle(size, largest))
  distance = exact * 1.000_01 + center.abs() * 1e-6 + F32.smallest_normal()
  (@cell(center - distance), @cell(center + distance))
}

// Halving first keeps it finite.
inline fn middle(low: F32, high: F32) -> F32 { low * 0.5 + high * 0.5 }
