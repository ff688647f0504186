// Has survivors remove their duplicates, a tile at a time.

import masks
import cpu/filters
import ./columns { Columns, Mask, Probe, Shares, first_lanes, lanes }
import ./order { Position }

// Lists the detections that were removed, and for each, the survivor that removed it.
pub data Removals { removed: List<Position>, keepers: List<Position> }

// Has the survivors' positions, with the most confident first.
pub data Choice { kept: List<Position>, removals: Removals }

pub type Sweep {
  // A detection's slot is vacated when it's removed.
  pub columns: Columns,
  // The position of the detection in each slot, and a tile's worth of padding.
  positions: List<Position>,
  max_overlap: F64,
  shares: Shares,
  // These have room for every detection, and the first `count` are in use.
  removals: Removals,
  count: Size,
}

pub inline fn Sweep.new(
  take columns: Columns,
  take positions: List<Position>,
  max_overlap: F64,
) -> Sweep {
  room = positions.size
  removals = Removals { removed: List.filled(room, u32(0)), keepers: List.filled(room, u32(0)) }
  Sweep { columns, positions, max_overlap, shares: Shares(max_overlap), removals, count: 0 }
}

// Removes each detection in the slots `start..end` that the one in slot `keeper` overlaps by too
// much. Call it from a `simd fn`.
pub inline fn Sweep.remove_duplicates(
  edit self,
  keeper: Size,
  probe: Probe,
  start: Size,
  end: Size,
) {
  var tile = start
  while tile < end {
    var found = @columns.sharing(tile, probe, @shares.low) & first_lanes(end - tile)
    if found != 0 {
      doubtful = found & ~@columns.sharing(tile, probe, @shares.high)
      if doubtful != 0 {
        found ^= falling_short(@columns, keeper, tile, doubtful, @max_overlap)
      }

      @remove(tile, found, @positions[keeper])
    }

    tile += lanes
  }
}

inline fn falling_short(
  columns: Columns,
  keeper: Size,
  tile: Size,
  doubtful: Mask,
  max_overlap: F64,
) -> Mask {
  var short: Mask = 0, rest = doubtful
  while rest != 0 {
    lane = masks.first_set_bit(rest)
    if columns.rect(keeper).overlap(columns.rect(tile + lane)) <= max_overlap {
      short |= u64(1) << lane
    }

    rest = masks.clear_first_set_bit(rest)
  }

  short
}

inline fn Sweep.remove(edit self, tile: Size, found: Mask, keeper: Position) {
  @columns.vacate_lanes(tile, found)
  var row = [u32(0); lanes]
  row.copy_from(@positions[tile..tile + lanes])
  @removals.keepers[@count..@count + lanes].fill(keeper)
  @count = filters.append_selected_u32(row, found, edit @removals.removed, @count)
}

pub inline fn Sweep.finish(take self) -> Removals {
  var removals = take @removals
  removals.removed.truncate(@count)
  removals.keepers.truncate(@count)
  removals
}
