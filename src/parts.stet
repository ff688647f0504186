// Shares a large image among the cores. Labels don't affect each other, so it's split by one hex
// digit of its labels, each part is thinned as an image of its own, and the results are merged.

part proofs/parts

import parallel
import cpu/simd512
import sorted/numbers
import ../overlap {
  Detection, Duplicates, Overlap, Thinned, covers, have_one_label, key_order, rank_key,
  ranks_before, read_ahead, stands_for, thin_with,
}
import ./order { Position, is_rising, items_at, lists, positions_where, wide_word }

const digit_bits = 4
const most_parts = 1 << digit_bits

type Digit = u8 where it < most_parts

// A core takes this many detections at a time.
const chunk_size = 4096

// The members are the positions in the image that the part has, in rising order.
type Part { members: List<Position>, thinned: Thinned }
  claim @thinned.sources.size == @thinned.survivors.size
    and @thinned.survivor_of.size == @members.size
  claim every at in @thinned.sources { at < @members.size }
  claim every place in @thinned.survivor_of { place < @thinned.survivors.size }

// Returns none if there aren't two labels. Otherwise each part has fewer than the image.
pub fn thin(detections: [Detection], max_overlap: Overlap, duplicates: Duplicates) -> Thinned? {
  require detections.size < 1 << 32
  claim if result is some(thinned) {
    thinned.accounts_for(detections)
      and thinned.loses_no_object(detections, max_overlap)
      and (duplicates is :blended or thinned.has_edges_of(detections))
  } else {
    have_one_label(detections)
  }

  digits = try telling_digits(detections)
  parts = parallel.filled_by(most_parts, digit => {
    Part.new(digit, digits, detections, max_overlap, duplicates)
  })

  merged(parts, digits, proof_only(detections), proof_only(max_overlap))
}

fn Part.new(
  digit: Int,
  digits: [Digit],
  detections: [Detection],
  max_overlap: Overlap,
  duplicates: Duplicates,
) -> Part {
  require 0 <= digit < most_parts, digits.size == detections.size < 1 << 32
  claim result.is_for(digit, digits, detections)
  claim duplicates is :blended or result.keeps_edges(detections)
  claim result.loses_no_object(detections, max_overlap)

  members = members_with(digits, u8(digit))
  own_detections = items_at(detections, members)
  prove identical(own_detections, members.map(at => detections[at]))

  // allow(may-not-terminate): each level settles one of a label's 8 hex digits
  Part { thinned: thin_with(own_detections, max_overlap, duplicates), members }
}

// Returns one digit of each label, from a place where they aren't all the same.
fn telling_digits(detections: [Detection]) -> List<Digit>? {
  claim if result is some(digits) {
    digits.size == detections.size
  } else {
    have_one_label(detections)
  }

  first = try detections.first()
  other = try detections.first_where(detection => detection.label != first.label)
  shift = (first.label ^ other.label).trailing_zeros() / digit_bits * digit_bits
  var digits = List<Digit>.filled(detections.size, 0)
  digits.parallel_chunks(chunk_size, (start, edit chunk) => {
    for i, detection in detections[start..start + chunk.size] {
      detections.prefetch(start + i + read_ahead)
      chunk[i] = u8((detection.label >> shift) % most_parts)
    }
  })

  digits
}

simd fn members_with(digits: [Digit], wanted: u8) -> List<Position> {
  require digits.size < 1 << 32
  claim is_rising(result)
  claim every at in result { at < digits.size and digits[at] == wanted }
  claim every at, digit in digits {
    if digit == wanted { lists(result, at) }
  }

  simd512.enable()
  positions_where(digits, digit => digit == wanted)
}

fn merged(
  parts: [Part],
  digits: [Digit],
  detections: ProofOnly<List<Detection>>,
  limit: ProofOnly<F64>,
) -> Thinned {
  proved require are_parts(parts, digits, detections), digits.size < 1 << 32
  proved require every part in parts { part.loses_no_object(detections, limit) }
  claim result.accounts_for(detections) and result.loses_no_object(detections, limit)
  claim if every part in parts { part.keeps_edges(detections) } { result.has_edges_of(detections) }

  sources = ranked_sources(parts, proof_only(digits), detections)
  proof merge_keeps_order(sources, parts, digits, detections)

  proof pigeonhole_in_range(sources, at => at, 0, digits.size)

  // Each part's survivors come up in their own order. This notes the place that each one gets.
  var places = parts.map(part => List.filled(part.thinned.survivors.size, u32(0)))
  var counts = [Size(0); most_parts], survivors = List<Detection>()
  survivors.reserve_exact(sources.size)
  for place, source in sources {
    invariant survivors.size == place and places.size == most_parts
    invariant every p in 0..place { is_copied(survivors[p], sources[p], parts, digits) }
    invariant every d, part in parts { part.has_places(places[d], sources, counts[d]) }
    invariant every d, part in parts {
      every own in 0..part.count() {
        (own < counts[d]) == (place_of(sources, part.source(own)) < place)
      }
    }

    digit = digits[source]
    own_place = counts[digit]
    prove parts[digit].is_placed(sources) and place_of(sources, source) == place
    prove own_place < parts[digit].count() and parts[digit].source(own_place) == source
    prove every d, part in parts {
      every own in 0..part.count() {
        (place_of(sources, part.source(own)) == place) == (d == digit and own == own_place)
      }
    } by {
      prove part.is_placed(sources) and part.is_ranked(d, digits, detections)
    }

    counts[digit] += 1
    places[digit][own_place] = u32(place)
    survivors.push(parts[digit].thinned.survivors[own_place])
  }

  prove every d, part in parts { part.has_places(places[d], sources, part.count()) } by {
    prove part.is_placed(sources) and part.has_places(places[d], sources, counts[d])
    prove counts[d] == part.count() or place_of(sources, part.source(counts[d])) < sources.size
  }

  thinned = Thinned { survivors, sources, survivor_of: all_named(parts, places, digits) }
  proof merged_is_sound(thinned, parts, places, digits, detections)
  proof merged_loses_no_object(thinned, parts, places, digits, detections, limit)
  thinned
}

// Returns the image's `survivor_of`, given the place that each part's survivors have.
fn all_named(parts: [Part], places: [List<u32>], digits: [Digit]) -> List<Size> {
  require places.size == parts.size
  proved require every digit, part in parts {
    is_rising(part.members)
      and every at in part.members { at < digits.size and digits[at] == digit }
  }

  proved require every digit, part in parts { places[digit].size == part.count() }
  claim result.size == digits.size
  claim every digit, part in parts { part.is_named(result, 0, digits.size, places[digit]) }

  var survivor_of = List<Size>.filled(digits.size, 0)
  survivor_of.parallel_chunks(chunk_size, (start, edit chunk) => {
    invariant every digit, part in parts { part.is_named(survivor_of, 0, start, places[digit]) }

    for digit, part in parts { part.name_survivors(places[digit], start, edit chunk) }
  })

  survivor_of
}

// Returns where all the parts' survivors are in the image, with the most confident first.
simd fn ranked_sources(
  parts: [Part],
  digits: ProofOnly<List<Digit>>,
  detections: ProofOnly<List<Detection>>,
) -> List<Size> {
  proved require are_parts(parts, digits, detections)
  claim is_merge(result, parts, digits, detections)

  by_part = parallel.map(parts, part => part.survivor_words())
  var words = by_part.flatten()
  prove every digit, part in parts {
    part.has_words(by_part[digit], digit, digits, detections)
  } by {
    part_has_words(part, by_part[digit], digit, digits, detections)
  }

  proof joined_words(parts, by_part, digits, detections, parts.size)
  spec joined = words
  numbers.sort_u64s(edit words)
  sources: List<Size> = words.map(word => u32.wrap(word))
  proof sorted_words(sources, words, joined, parts, digits, detections)
  sources
}

// A word has a survivor's rank key, and below that its position in the image.
fn Part.survivor_words(self) -> List<u64> {
  claim @is_spelled_by(result)

  List.filled_by(@thinned.survivors.size, place => {
    key = rank_key(@thinned.survivors[place].confidence)
    wide_word(key, @members[@thinned.sources[place]])
  })
}

// Fills in this part's members in the chunk of the image's `survivor_of` that begins at `start`.
fn Part.name_survivors(self, places: [u32], start: Size, edit chunk: [Size]) {
  proved require is_rising(@members), places.size == @count()
  claim @is_named(chunk, start, start + chunk.size, places)
  claim every k, place in chunk { place == (old chunk)[k] or lists(@members, start + k) }

  first = @members.partition_point(at => at < start)
  own_places = @thinned.survivor_of[first..]
  for i, at in @members[first..] {
    if at >= start + chunk.size { break }
    chunk[at - start] = places[own_places[i]]
  }
}
