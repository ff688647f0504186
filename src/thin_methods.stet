// Chooses the search that suits an image, and turns what it decides into a result.

part of overlap

import ./choice { Choice, can_remove }
import ./order { items_at }
import ./parts
import ./small_image
import ./sweep
import ./tree_search

// What becomes of the duplicates' edges.
internal type Duplicates = dropped | blended

// Tries the fastest way first. Each returns none for an image that doesn't suit it.
internal fn thin_with(
  detections: [Detection],
  max_overlap: Overlap,
  duplicates: Duplicates,
) -> Thinned {
  claim result.accounts_for(detections)
  claim duplicates is :blended or result.has_edges_of(detections)
  claim result.loses_no_object(detections, max_overlap)

  check_size(detections.size)

  // Nothing overlaps by more than 1, and a search would visit every pair of copies.
  if max_overlap == 1.0 {
    everyone = Choice { kept: most_confident_first(detections), removed: [], keepers: [] }
    return thinned_by(everyone, detections, duplicates)
  }

  if small_image.choose(detections, max_overlap) is some(chosen) {
    return thinned_by(chosen, detections, duplicates)
  }

  // allow(may-not-terminate): each level settles one of a label's 8 hex digits
  parts.thin(detections, max_overlap, duplicates)
    else thinned_by(choose_in_label(detections, max_overlap), detections, duplicates)
}

// The detections all have one label.
fn choose_in_label(detections: [Detection], max_overlap: Overlap) -> Choice {
  require detections.size < 1 << 32
  claim if have_one_label(detections) { result.is_sound(detections) }
  claim result.is_covered(detections, max_overlap)

  sweep.choose(detections, max_overlap) else tree_search.choose(detections, max_overlap)
}

// Each detection names itself or a keeper that removed it.
spec fn Thinned.follows(self, chosen: Choice) -> Bool {
  every at, place in @survivor_of {
    @sources.get(place) is some(source) and (source == at or was_removed_by(chosen, at, source))
  }
}

spec fn was_removed_by(chosen: Choice, at: Int, keeper: Int) -> Bool {
  any i, removed in chosen.removed {
    removed == at and chosen.keepers.get(i) is some(other) and other == keeper
  }
}

simd fn thinned_by(chosen: Choice, detections: [Detection], duplicates: Duplicates) -> Thinned {
  proved require chosen.is_sound(detections), detections.size < 1 << 32
  claim result.accounts_for(detections)
  claim duplicates is :blended or result.has_edges_of(detections)
  claim result.follows(chosen)

  Choice { kept, removed, keepers } = chosen
  var survivor_of = List<Size>.filled(detections.size, 0)
  for place, at in kept {
    invariant every p in 0..place { survivor_of[kept[p]] == p }

    survivor_of[at] = place
  }

  for i, at in removed {
    invariant every p in 0..kept.size { survivor_of[kept[p]] == p }
    invariant every j in 0..i {
      survivor_of[removed[j]] < kept.size
        and can_remove(detections, kept[survivor_of[removed[j]]], removed[j])
    }

    invariant every j in 0..i {
      was_removed_by(chosen, removed[j], kept[survivor_of[removed[j]]])
    }

    survivor_of[at] = survivor_of[keepers[i]]
  }

  proof pigeonhole_in_range(kept, at => Int(at), 0, detections.size)
  var thinned = Thinned {
    survivors: items_at(detections, kept),
    sources: kept.map(at => at),
    survivor_of,
  }

  if duplicates is :blended { thinned.blend_piles(detections, keepers) }
  thinned
}
