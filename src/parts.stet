// Shares a large image among the cores. Labels don't affect each other, so it's split by one hex
// digit of its labels, each part is thinned as an image of its own, and the results are merged.

import parallel
import cpu/simd512
import sorted/numbers
import ../overlap { Detection, Thinned, rank_key, read_ahead }
import ./order { Position, items_at, positions_where }

const digit_bits = 4
const most_parts = 1 << digit_bits

// A core takes this many detections at a time.
const chunk_size = 4096

// The members are the positions in the image that the part has, in rising order.
type Part { members: List<Position>, thinned: Thinned }

// Returns none if there aren't two labels. Otherwise each part has fewer than the image.
pub inline fn thin(
  detections: [Detection],
  thin_part: pure fn([Detection]) -> Thinned,
) -> Thinned? {
  digits = try telling_digits(detections)
  parts = parallel.filled_by(most_parts, digit => {
    members = members_with(digits, u8(digit))
    Part { thinned: thin_part(items_at(detections, members)), members }
  })

  merged(parts, digits)
}

// Returns one digit of each label, from a place where they aren't all the same.
fn telling_digits(detections: [Detection]) -> List<u8>? {
  first = try detections.first()
  other = try detections.first_where(detection => detection.label != first.label)
  shift = (first.label ^ other.label).trailing_zeros() / digit_bits * digit_bits
  var digits = List.filled(detections.size, u8(0))
  digits.parallel_chunks(chunk_size, (start, edit chunk) => {
    for i, detection in detections[start..start + chunk.size] {
      detections.prefetch(start + i + read_ahead)
      chunk[i] = u8((detection.label >> shift) % most_parts)
    }
  })

  digits
}

simd fn members_with(digits: [u8], wanted: u8) -> List<Position> {
  simd512.enable()
  positions_where(digits, digit => digit == wanted)
}

fn merged(parts: [Part], digits: [u8]) -> Thinned {
  sources = ranked_sources(parts)

  // Each part's survivors come up in their own order. This notes the place that each one gets.
  var places = parts.map(part => List.filled(part.thinned.survivors.size, u32(0)))
  var counts = [0; most_parts]
  survivors = List.filled_by(sources.size, place => {
    digit = digits[sources[place]]
    own_place = counts[digit]
    counts[digit] += 1
    places[digit][own_place] = u32(place)
    parts[digit].thinned.survivors[own_place]
  })

  var survivor_of = List<Size>.filled(digits.size, 0)
  survivor_of.parallel_chunks(chunk_size, (start, edit chunk) => {
    for digit, part in parts { part.name_survivors(places[digit], start, edit chunk) }
  })

  Thinned { survivors, sources, survivor_of }
}

// Returns where all the parts' survivors are in the image, with the most confident first.
simd fn ranked_sources(parts: [Part]) -> List<Size> {
  var words = parallel.map(parts, part => part.survivor_words()).flatten()
  numbers.sort_u64s(edit words)
  words.map(word => u32.wrap(word))
}

// A word has a survivor's rank key, and below that its position in the image.
fn Part.survivor_words(self) -> List<u64> {
  List.filled_by(@thinned.survivors.size, place => {
    key = rank_key(@thinned.survivors[place].confidence)
    (u64(key) << 32) | u64(@members[@thinned.sources[place]])
  })
}

// Fills in this part's members in the chunk of the image's `survivor_of` that begins at `start`.
fn Part.name_survivors(self, places: [u32], start: Size, edit chunk: [Size]) {
  first = @members.partition_point(at => at < start)
  own_places = @thinned.survivor_of[first..]
  for i, at in @members[first..] {
    if at >= start + chunk.size { break }
    chunk[at - start] = places[own_places[i]]
  }
}
