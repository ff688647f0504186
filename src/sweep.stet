// Thins many detections of one label. They're laid out in blocks by a grid, and then each survivor
// in turn removes its duplicates from the blocks around it.

import parallel
import cpu/simd
import cpu/simd512
import ../overlap { Detection, Overlap, have_one_label, most_confident_first }
import ./blocks { Block, Shares, are_covered, is_above, no_area, row_at }
import ./choice { Choice, Removals, nobody }
import ./grid { Grid, Layout, most_blocks_per_rect }
import ./order { Position, are_below, lists, prefetch_at }
import ./screens { Mask, has_lane, lanes, lanes_where }

// Searches are planned for this many detections at a time, and then run without branching.
const batch_size = 256

// A plan that's this long is run at once, since it may remove the rest of its batch.
const long_plan = 512

// A block's detections, and the survivor that removed each. One that's removed has no area, so it
// can't be removed again or remove another.
type Patch { block: Block, members: [Position; lanes], owners: [Position; lanes] }

// Returns none if a rectangle can't be compared in F32, they don't suit a grid, or the result
// fails its check.
pub fn choose(detections: [Detection], max_overlap: Overlap) -> Choice? {
  require detections.size < 1 << 32
  claim if have_one_label(detections) and result is some(chosen) { chosen.is_sound(detections) }
  claim if result is some(chosen) { chosen.is_covered(detections, max_overlap) }

  (laid_out, order) = parallel.both_complete(
    () => lay_out(detections, max_overlap),
    () => most_confident_first(detections),
  )

  var sweep = try laid_out
  if not sweep.run(detections, order, max_overlap) { return none }
  chosen = sweep.removals(proof_only(detections), proof_only(max_overlap))
    .finish(order, proof_only(detections))
  if has_sound_keepers(chosen, detections) { chosen } else { none }
}

// A survivor could only be removed by a later one if its own search had missed that one. That it
// never does rests on the grid's allowance for rounding, which isn't proved, so this makes sure.
simd fn has_sound_keepers(chosen: Choice, detections: [Detection]) -> Bool {
  proved require chosen.splits(detections), are_below(chosen.keepers, detections.size)
  claim if result and have_one_label(detections) { chosen.is_sound(detections) }

  Choice { kept, removed, keepers } = chosen
  var is_kept = List.filled(detections.size, false)
  for at in kept {
    invariant every other, flag in is_kept {
      if flag { lists(kept, other) }
    }

    is_kept[at] = true
  }

  for i, keeper in keepers {
    if not is_kept[keeper] { return false }
    if detections[keeper].confidence < detections[removed[i]].confidence { return false }
  }

  true
}

type Sweep {
  grid: Grid,
  // Which slot each detection is in.
  slots: List<u32>,
  patches: List<Patch>,
  // Each patch's removed lanes, in a list that's small enough to stay in the cache.
  gone: List<u16>,
}
  claim @slots.size < 1 << 32 and @grid.has_slots(@slots.size) and are_below(@slots, @slots.size)
  claim @patches.size == @slots.size.ceil_div(lanes) == @gone.size
  claim every patch in @patches { patch.is_within(@slots.size) }

// Each lane is its member's, and each member that's been removed is covered by its owner.
spec fn are_faithful(patches: [Patch], detections: [Detection], limit: F64) -> Bool {
  every patch in patches {
    patch.block.is_of(patch.members, detections)
      and are_covered(patch.members, patch.owners, detections, limit)
  }
}

spec fn Patch.is_within(self, count: Int) -> Bool {
  are_below(@members, count) and every owner in @owners { owner < count or owner == nobody }
}

simd fn lay_out(detections: [Detection], max_overlap: Overlap) -> Sweep? {
  require detections.size < 1 << 32
  claim if result is some(sweep) {
    sweep.slots.size == detections.size and are_faithful(sweep.patches, detections, max_overlap)
  }

  simd512.enable()
  simd.enable_gathers()
  Layout { grid, positions, slots } = Layout(detections, max_overlap)
  var patches = List<Patch>()
  patches.reserve_exact(detections.size.ceil_div(lanes))
  for start in 0..detections.size by lanes {
    members = row_at(positions, start)
    block = Block.gather_from(detections, positions, start)
    if block.has_misfit() { return none }
    patches.push(Patch { block, members, owners: [nobody; lanes] })
  }

  Sweep { grid, slots, gone: List.filled(patches.size, u16(0)), patches }
}

// Returns false if it gave up, because the searches were too long.
simd fn Sweep.run(
  edit self,
  detections: [Detection],
  order: [Position],
  max_overlap: Overlap,
) -> Bool {
  proved require @slots.size == detections.size, are_below(order, detections.size)
  proved require are_faithful(@patches, detections, max_overlap)
  claim @slots.size == detections.size and are_faithful(@patches, detections, max_overlap)

  simd512.enable()
  simd.enable_gathers()
  var budget = detections.size * most_blocks_per_rect
  var waiting = [u32(0); batch_size], plan = Plan {}
  for batch in order.chunks(batch_size) {
    invariant @is_ready(plan, detections, max_overlap)
      and are_below(waiting, max(detections.size, 1))

    // Most were removed long ago, and this passes over them without a branch.
    var count: Size = 0
    for at in batch {
      waiting[count] = at
      count += Int(not @is_gone(@slots[at]))
    }

    for at in waiting[..count] { detections.prefetch(at) }
    for start in 0..count by lanes {
      invariant start % lanes == 0

      windows = @grid.windows(Block.gather(detections, row_at(waiting, start)))
      for k in 0..min(count - start, lanes) {
        slot = @slots[waiting[start + k]]
        if @is_gone(slot) { continue }
        budget -= @grid.each_span(windows.lane(k), (first, end) => {
          invariant plan.is_within(@slots.size, @patches.size)

          plan.add(slot, first, end)
        })

        if budget < 0 { return false }
        if plan.size > long_plan { @carry_out(edit plan, detections, max_overlap) }
      }
    }

    @carry_out(edit plan, detections, max_overlap)
  }

  true
}

spec fn Sweep.is_ready(self, plan: Plan, detections: [Detection], limit: F64) -> Bool {
  @slots.size == detections.size
    and plan.is_within(@slots.size, @patches.size)
    and are_faithful(@patches, detections, limit)
}

inline fn Sweep.is_gone(self, slot: u32) -> Bool { has_lane(@gone[slot / lanes], slot % lanes) }

// Takes the plan's steps in order, and empties it.
simd fn Sweep.carry_out(edit self, edit plan: Plan, detections: [Detection], max_overlap: Overlap) {
  proved require @is_ready(plan, detections, max_overlap)
  claim @is_ready(plan, detections, max_overlap) and identical(@grid, old @grid)

  simd512.enable()
  shares = Shares(max_overlap)
  for step, slot in plan.slots[..plan.size] {
    prefetch_at(@patches, plan.patches, step + 6)
    number = plan.patches[step]
    found = remove_duplicates(edit @patches, slot, number, shares, detections, max_overlap)
    @gone[number] |= u16(found)
  }

  plan.size = 0
}

// Lists the patch that each step searches, and the slot of the detection that it searches for.
type Plan { slots: List<u32> = [], patches: List<u32> = [], size: Size = 0 }
  where size <= slots.size and patches.size == slots.size

spec fn Plan.is_within(self, slots: Int, patches: Int) -> Bool {
  every step in 0..@size { @slots[step] < slots and @patches[step] < patches }
}

// Adds a step for each patch in `first..end`. It writes whole rows, to spare a branch.
inline fn Plan.add(edit self, slot: u32, first: u32, end: u32) {
  proved require first <= end <= 1 << 28
  claim @size == old @size + end - first
  claim every step in 0..old @size {
    @slots[step] == (old @slots)[step] and @patches[step] == (old @patches)[step]
  }

  claim every step in old @size..@size { @slots[step] == slot and @patches[step] < end }

  steps = Int(end - first)
  if @slots.size < @size + steps + lanes { @grow(2 * (@size + steps + lanes)) }
  for done in 0..=steps by lanes {
    from = first + u32(done)
    var row = [u32(0); lanes]
    for k in 0..lanes { row[k] = from + u32(k) }
    @patches[@size + done..@size + done + lanes].copy_from(row)
    @slots[@size + done..@size + done + lanes].fill(slot)
  }

  @size += steps
}

fn Plan.grow(edit self, room: Size) {
  claim @size == old @size and @slots.size >= room
  claim every step in 0..@size {
    @slots[step] == (old @slots)[step] and @patches[step] == (old @patches)[step]
  }

  @slots.grow_to(room, 0)
  @patches.grow_to(room, 0)
}

// Has the detection in `slot` remove its duplicates from one patch, unless it has been removed.
// Returns their lanes.
inline fn remove_duplicates(
  edit patches: [Patch],
  slot: u32,
  number: u32,
  shares: Shares,
  detections: [Detection],
  max_overlap: F64,
) -> Mask {
  proved require slot / lanes < patches.size, number < patches.size
  proved require every patch in patches { patch.is_within(detections.size) }
  proved require are_faithful(patches, detections, max_overlap), is_above(shares.high, max_overlap)
  claim are_faithful(patches, detections, max_overlap)
  claim result < 1 << lanes and every patch in patches { patch.is_within(detections.size) }

  probe = patches[slot / lanes].block.probe(slot % lanes)
  keeper = patches[slot / lanes].members[slot % lanes]
  edit patch = patches[number]
  var found =
    lanes_where(k => patch.block.shares(k, probe, shares.low) & (patch.members[k] != keeper))
  found =
    patch.block.confirmed(found, patch.members, keeper, probe, shares.high, detections, max_overlap)

  var areas = copy patch.block.area, owners = copy patch.owners
  for k in 0..lanes {
    invariant are_covered(patch.members, owners, detections, max_overlap)
    invariant every j in 0..lanes {
      areas[j].is_nan() or identical(areas[j], patch.block.area[j])
    }

    areas[k] = if has_lane(found, k) { no_area } else { areas[k] }
    owners[k] = if has_lane(found, k) { keeper } else { owners[k] }
  }

  (patch.block.area, patch.owners) = (areas, owners)
  found
}

simd fn Sweep.removals(
  take self,
  detections: ProofOnly<List<Detection>>,
  limit: ProofOnly<F64>,
) -> Removals {
  proved require are_faithful(@patches, detections, limit)
  claim result.is_covered(detections, limit)
  claim result.are_below((old self).slots.size)

  simd512.enable()
  var removals = Removals(@slots.size)
  for number, patch in @patches {
    removals.add(patch.members, patch.owners, @slots.size - number * lanes)
  }

  removals
}
