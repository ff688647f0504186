// Removes duplicate detections, by greedy non-maximum suppression.

part of overlap

import ./choice { Choice, can_remove }
import ./order { Position, are_below, is_in_order, items_at, lists, order_by, positions_where }
import ./parts
import ./small_image
import ./sweep
import ./tree { Tree }

pub data Thinned {
  // One detection for each object, with the most confident first.
  survivors: List<Detection>,
  // Where each survivor was in the input.
  sources: List<Size>,
  // For each detection of the input, the position in `survivors` of the one that stands for it.
  survivor_of: List<Size>,
}

// Takes the detections from most to least confident, with ties in their input order. Each is
// removed if a survivor of its label overlaps it by more than `max_overlap`, and then names the
// first such survivor. Otherwise it survives.
pub fn thin(detections: [Detection], max_overlap: Overlap = 0.5) -> Thinned {
  claim result.accounts_for(detections)
  claim result.has_edges_of(detections)
  claim result.loses_no_object(detections, max_overlap)
  tested claim result.removes_only_duplicates(detections, max_overlap)
  tested claim result.names_first_keeper(detections, max_overlap)

  // No duplicate survives.
  tested claim every j, later in result.survivors {
    every earlier in result.survivors[..j] { not is_duplicate(earlier, later, max_overlap) }
  }

  thin_with(detections, max_overlap, :dropped)
}

// Each survivor is a detection that stands for itself, and the most confident come first. Each
// detection names a survivor of its label and at least its confidence.
internal spec fn Thinned.accounts_for(self, detections: [Detection]) -> Bool {
  @survivors.size == @sources.size
    and @survivor_of.size == detections.size
    and (every place, at in @sources {
      at < detections.size
        and @survivor_of[at] == place
        and @survivors[place].label == detections[at].label
        and identical(@survivors[place].confidence, detections[at].confidence)
    })
    and (every j in 0..@sources.size {
      every i in 0..j { ranks_before(detections, @sources[i], @sources[j]) }
    })
    and every at, place in @survivor_of {
      place < @survivors.size and stands_for(@survivors[place], detections[at])
    }
}

internal spec fn Thinned.has_edges_of(self, detections: [Detection]) -> Bool {
  @survivors.size == @sources.size and every place, at in @sources {
    at < detections.size and identical(@survivors[place].rect, detections[at].rect)
  }
}

// No object vanishes: each removed detection is covered by the one that it names, as that was
// before any blending.
internal spec fn Thinned.loses_no_object(self, detections: [Detection], max_overlap: F64) -> Bool {
  every at, place in @survivor_of {
    @sources.get(place) is some(source)
      and (source == at or covers(detections, source, at, max_overlap))
  }
}

// The keeper overlaps the other by more than the limit, unless either has an unusual size.
internal spec fn covers(detections: [Detection], keeper: Int, at: Int, limit: F64) -> Bool {
  0 <= keeper < detections.size
    and 0 <= at < detections.size
    and (detections[keeper].rect.overlap(detections[at].rect) > limit
      or not (is_usual(detections[keeper].rect) and is_usual(detections[at].rect)))
}

// Each removed detection, of whatever size, is a duplicate of an earlier one that survives.
spec fn Thinned.removes_only_duplicates(self, detections: [Detection], max_overlap: F64) -> Bool {
  every at, place in @survivor_of {
    source = @sources[place]
    source == at
      or (ranks_before(detections, source, at)
        and is_duplicate(detections[source], detections[at], max_overlap))
  }
}

// No detection is a duplicate of a survivor that comes before the one that it names.
spec fn Thinned.names_first_keeper(self, detections: [Detection], max_overlap: F64) -> Bool {
  every at, place in @survivor_of {
    every source in @sources[..place] {
      not is_duplicate(detections[source], detections[at], max_overlap)
    }
  }
}

internal spec fn stands_for(survivor: Detection, detection: Detection) -> Bool {
  survivor.label == detection.label and survivor.confidence >= detection.confidence
}

spec fn is_duplicate(survivor: Detection, detection: Detection, max_overlap: F64) -> Bool {
  survivor.label == detection.label and survivor.rect.overlap(detection.rect) > max_overlap
}

// What becomes of the duplicates' edges.
internal type Duplicates = dropped | blended

// Tries the fastest way first. Each returns none for an image that doesn't suit it.
internal fn thin_with(
  detections: [Detection],
  max_overlap: Overlap,
  duplicates: Duplicates,
) -> Thinned {
  claim result.accounts_for(detections)
  claim duplicates is :blended or result.has_edges_of(detections)
  claim result.loses_no_object(detections, max_overlap)

  check_size(detections.size)

  // Nothing overlaps by more than 1, and a search would visit every pair of copies.
  if max_overlap == 1.0 {
    everyone = Choice { kept: most_confident_first(detections), removed: [], keepers: [] }
    return thinned_by(everyone, detections, duplicates)
  }

  if small_image.choose(detections, max_overlap) is some(chosen) {
    return thinned_by(chosen, detections, duplicates)
  }

  // allow(may-not-terminate): each level settles one of a label's 8 hex digits
  parts.thin(detections, max_overlap, duplicates)
    else thinned_by(choose_in_label(detections, max_overlap), detections, duplicates)
}

// The detections all have one label.
fn choose_in_label(detections: [Detection], max_overlap: Overlap) -> Choice {
  require detections.size < 1 << 32
  claim if have_one_label(detections) { result.is_sound(detections) }
  claim result.is_covered(detections, max_overlap)

  sweep.choose(detections, max_overlap) else choose_by_tree(detections, max_overlap)
}

simd fn choose_by_tree(detections: [Detection], max_overlap: F64) -> Choice {
  require detections.size < 1 << 32
  claim if have_one_label(detections) { result.is_sound(detections) }
  claim result.is_covered(detections, max_overlap)

  rects = detections.map(detection => detection.rect)
  var tree = Tree(rects, max_overlap), is_decided = List.filled(rects.size, false)
  var chosen = Choice { kept: [], removed: [], keepers: [] }
  order = most_confident_first(detections)
  for turn, at in order {
    invariant is_under_way(chosen, is_decided, detections)
    invariant tree.size == detections.size and chosen.is_covered(detections, max_overlap)
    invariant every t in 0..turn { is_decided[order[t]] }
    invariant every kept in chosen.kept {
      every t in turn..order.size { ranks_before(detections, kept, order[t]) }
    }

    if is_decided[at] { continue }
    prove every other, flag in is_decided {
      flag or other == at or ranks_before(detections, at, other)
    }

    is_decided[at] = true
    chosen.kept.push(at)
    spec decided = is_decided

    // Whatever is decided leaves the tree, or every later survivor under it would meet it again.
    tree.remove_near(rects[at], other => {
      invariant every i, flag in decided {
        if flag { is_decided[i] }
      }

      remove_if_duplicate(edit chosen, edit is_decided, rects, at, other, max_overlap)
      is_decided[other]
    })
  }

  chosen
}

inline fn remove_if_duplicate(
  edit chosen: Choice,
  edit is_decided: [Bool],
  rects: [Rect],
  keeper: Position,
  at: Position,
  max_overlap: F64,
) {
  proved require is_decided.size == rects.size, keeper < rects.size, at < rects.size

  if not is_decided[at] and rects[keeper].overlap(rects[at]) > max_overlap {
    is_decided[at] = true
    chosen.removed.push(at)
    chosen.keepers.push(keeper)
  }
}

internal spec fn have_one_label(detections: [Detection]) -> Bool {
  every detection in detections { detection.label == detections[0].label }
}

// The choice is sound, as far as the detections that have been decided.
spec fn is_under_way(chosen: Choice, is_decided: [Bool], detections: [Detection]) -> Bool {
  is_decided.size == detections.size
    and are_ranked(chosen.kept, detections)
    and chosen.keepers.size == chosen.removed.size
    and (every at in chosen.kept { is_decided[at] })
    and (every at in chosen.removed { at < detections.size and is_decided[at] })
    and (every at, flag in is_decided {
      if flag { lists(chosen.kept, at) != lists(chosen.removed, at) }
    })
    and every i, keeper in chosen.keepers {
      lists(chosen.kept, keeper) and ranks_before(detections, keeper, chosen.removed[i])
    }
}

// Each detection names itself or a keeper that removed it.
spec fn Thinned.follows(self, chosen: Choice) -> Bool {
  every at, place in @survivor_of {
    @sources.get(place) is some(source) and (source == at or was_removed_by(chosen, at, source))
  }
}

spec fn was_removed_by(chosen: Choice, at: Int, keeper: Int) -> Bool {
  any i, removed in chosen.removed {
    removed == at and chosen.keepers.get(i) is some(other) and other == keeper
  }
}

simd fn thinned_by(chosen: Choice, detections: [Detection], duplicates: Duplicates) -> Thinned {
  proved require chosen.is_sound(detections), detections.size < 1 << 32
  claim result.accounts_for(detections)
  claim duplicates is :blended or result.has_edges_of(detections)
  claim result.follows(chosen)

  Choice { kept, removed, keepers } = chosen
  var survivor_of = List<Size>.filled(detections.size, 0)
  for place, at in kept {
    invariant every p in 0..place { survivor_of[kept[p]] == p }

    survivor_of[at] = place
  }

  for i, at in removed {
    invariant every p in 0..kept.size { survivor_of[kept[p]] == p }
    invariant every j in 0..i {
      survivor_of[removed[j]] < kept.size
        and can_remove(detections, kept[survivor_of[removed[j]]], removed[j])
    }

    invariant every j in 0..i {
      was_removed_by(chosen, removed[j], kept[survivor_of[removed[j]]])
    }

    survivor_of[at] = survivor_of[keepers[i]]
  }

  proof pigeonhole_in_range(kept, at => Int(at), 0, detections.size)
  var thinned = Thinned {
    survivors: items_at(detections, kept),
    sources: kept.map(at => at),
    survivor_of,
  }

  if duplicates is :blended { thinned.blend_piles(detections, keepers) }
  thinned
}
