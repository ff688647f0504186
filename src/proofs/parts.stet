// Shows why merging sound parts gives a sound result. The image's survivors are sorted by rank, and
// so are each part's, so the two come up in the same order.

part of parts

spec fn Part.detections(self, detections: [Detection]) -> [Detection] {
  @members.map(at => detections[at])
}

// The part has just the detections with this digit, and has been thinned soundly.
spec fn Part.is_for(self, digit: Int, digits: [Digit], detections: [Detection]) -> Bool {
  digits.size == detections.size
    and is_rising(@members)
    and (every at in @members { at < digits.size and digits[at] == digit })
    and (every at, other in digits {
      if other == digit { lists(@members, at) }
    })
    and @thinned.accounts_for(@detections(detections))
}

spec fn Part.keeps_edges(self, detections: [Detection]) -> Bool {
  (every at in @members { at < detections.size }) and @thinned.has_edges_of(@detections(detections))
}

spec fn Part.loses_no_object(self, detections: [Detection], limit: F64) -> Bool {
  (every at in @members { at < detections.size })
    and @thinned.loses_no_object(@detections(detections), limit)
}

spec fn are_parts(parts: [Part], digits: [Digit], detections: [Detection]) -> Bool {
  parts.size == most_parts and every digit, part in parts { part.is_for(digit, digits, detections) }
}

// Where a survivor of the part is in the image.
spec fn Part.source(self, own: Int) -> Int {
  at = @thinned.sources.get(own) else return -1
  member = @members.get(at) else return -1
  member
}

spec fn Part.count(self) -> Int { @thinned.survivors.size }

spec fn word_for(detections: [Detection], at: Int) -> Int {
  detection = detections.get(at) else return -1
  Int(rank_key(detection.confidence)) * (1 << 32) + at
}

spec fn place_of(sources: [Size], at: Int) -> Int {
  sources.find_where(other => other == at) else -1
}

// The part's survivors are in order, and each is a detection with its digit.
spec fn Part.is_ranked(self, digit: Int, digits: [Digit], detections: [Detection]) -> Bool {
  every own in 0..@count() {
    0 <= @source(own) < digits.size
      and digits[@source(own)] == digit
      and every earlier in 0..own { ranks_before(detections, @source(earlier), @source(own)) }
  }
}

// The sources are all the parts' survivors, from most to least confident.
spec fn is_merge(sources: [Size], parts: [Part], digits: [Digit], detections: [Detection]) -> Bool {
  parts.size == most_parts
    and (every j in 0..sources.size {
      every i in 0..j { ranks_before(detections, sources[i], sources[j]) }
    })
    and (every at in sources {
      at < digits.size
        and any own in 0..parts[digits[at]].count() { parts[digits[at]].source(own) == at }
    })
    and every part in parts {
      every own in 0..part.count() {
        any at in sources { at == part.source(own) }
      }
    }
}

spec fn Part.is_spelled_by(self, words: [u64]) -> Bool {
  words.size == @count() and every own, word in words {
    u32.wrap(word) == @source(own)
      and word == Int(rank_key(@thinned.survivors[own].confidence)) * (1 << 32) + @source(own)
  }
}

spec fn Part.has_words(
  self,
  words: [u64],
  digit: Int,
  digits: [Digit],
  detections: [Detection],
) -> Bool {
  @is_ranked(digit, digits, detections) and words.size == @count() and every own, word in words {
    u32.wrap(word) == @source(own) and word == word_for(detections, @source(own))
  }
}

proof fn part_has_words(
  part: Part,
  words: [u64],
  digit: Int,
  digits: [Digit],
  detections: [Detection],
) {
  require part.is_for(digit, digits, detections), part.is_spelled_by(words)
  claim part.has_words(words, digit, digits, detections)
}

// There's one word for each survivor of the first `count` parts.
spec fn are_words(
  words: [u64],
  parts: [Part],
  digits: [Digit],
  detections: [Detection],
  count: Int,
) -> Bool {
  0 <= count <= parts.size
    and words.all_distinct(word => u32.wrap(word))
    and (every word in words {
      at = u32.wrap(word)
      at < digits.size
        and digits[at] < count
        and word == word_for(detections, at)
        and any own in 0..parts[digits[at]].count() { parts[digits[at]].source(own) == at }
    })
    and every digit in 0..count {
      every own in 0..parts[digit].count() {
        any word in words { u32.wrap(word) == parts[digit].source(own) }
      }
    }
}

proof fn joined_words(
  parts: [Part],
  by_part: [List<u64>],
  digits: [Digit],
  detections: [Detection],
  count: Int,
) {
  require 0 <= count <= parts.size, by_part.size == parts.size
  require every digit, part in parts { part.has_words(by_part[digit], digit, digits, detections) }
  decreases count
  claim are_words(by_part[..count].flat_map(list => list), parts, digits, detections, count)

  if count > 0 {
    joined_words(parts, by_part, digits, detections, count - 1)
    spec (done, next) = (by_part[..count - 1].flat_map(list => list), by_part[count - 1])
    more_words(done, next, parts, digits, detections, count - 1)
  }
}

proof fn more_words(
  done: [u64],
  next: [u64],
  parts: [Part],
  digits: [Digit],
  detections: [Detection],
  digit: Int,
) {
  require 0 <= digit < parts.size, are_words(done, parts, digits, detections, digit)
  require parts[digit].has_words(next, digit, digits, detections)
  claim are_words(done + next, parts, digits, detections, digit + 1)
}

proof fn sorted_words(
  sources: [Size],
  words: [u64],
  joined: [u64],
  parts: [Part],
  digits: [Digit],
  detections: [Detection],
) {
  require parts.size == most_parts, digits.size == detections.size
  require are_words(joined, parts, digits, detections, most_parts), is_permutation(words, joined)
  require every i in 1..words.size { words[i - 1] <= words[i] }
  require sources.size == words.size, every i, word in words { sources[i] == u32.wrap(word) }
  claim is_merge(sources, parts, digits, detections)

  prove every j in 0..words.size {
    every i in 0..j { words[i] <= words[j] }
  }

  prove every j in 0..sources.size {
    every i in 0..j { ranks_before(detections, sources[i], sources[j]) }
  } by {
    key_order(detections[sources[i]].confidence, detections[sources[j]].confidence)
  }
}

// Each of the part's survivors has a place among the sources, and a later one has a later place.
spec fn Part.is_placed(self, sources: [Size]) -> Bool {
  every own in 0..@count() {
    0 <= place_of(sources, @source(own)) < sources.size
      and sources[place_of(sources, @source(own))] == @source(own)
      and every earlier in 0..own {
        place_of(sources, @source(earlier)) < place_of(sources, @source(own))
      }
  }
}

proof fn merge_keeps_order(
  sources: [Size],
  parts: [Part],
  digits: [Digit],
  detections: [Detection],
) {
  require are_parts(parts, digits, detections), is_merge(sources, parts, digits, detections)
  claim every digit, part in parts {
    part.is_placed(sources) and part.is_ranked(digit, digits, detections)
  }

  claim every place, at in sources { place_of(sources, at) == place }

  prove every digit, part in parts { part.is_ranked(digit, digits, detections) }
}

// The survivor that has this source is a copy of one of its part's.
spec fn is_copied(survivor: Detection, source: Int, parts: [Part], digits: [Digit]) -> Bool {
  digit = digits.get(source) else return false
  part = parts.get(digit) else return false
  any own in 0..part.count() {
    part.source(own) == source and identical(survivor, part.thinned.survivors[own])
  }
}

// The list has the place in the image of each of the part's survivors.
spec fn Part.has_places(self, places: [u32], sources: [Size], count: Int) -> Bool {
  places.size == @count()
    and 0 <= count <= places.size
    and every own in 0..count { places[own] == place_of(sources, @source(own)) }
}

// Each member in `from..to` names its own survivor's place, in a list that begins at `offset`.
spec fn Part.is_named(self, named: [Size], offset: Int, to: Int, places: [u32]) -> Bool {
  every i, at in @members {
    if offset <= at < to {
      @thinned.survivor_of.get(i) is some(own)
        and places.get(own) is some(place)
        and named.get(at - offset) == Int(place)
    }
  }
}

proof fn merged_is_sound(
  thinned: Thinned,
  parts: [Part],
  places: [List<u32>],
  digits: [Digit],
  detections: [Detection],
) {
  spec (survivors, sources, survivor_of) = (thinned.survivors, thinned.sources, thinned.survivor_of)

  require are_parts(parts, digits, detections), is_merge(sources, parts, digits, detections)
  require places.size == most_parts, survivors.size == sources.size, survivor_of.size == digits.size
  require every place, at in sources { is_copied(survivors[place], at, parts, digits) }
  require every digit, part in parts {
    part.has_places(places[digit], sources, part.count())
      and part.is_named(survivor_of, 0, digits.size, places[digit])
  }

  claim thinned.accounts_for(detections)
  claim if every part in parts { part.keeps_edges(detections) } { thinned.has_edges_of(detections) }

  merge_keeps_order(sources, parts, digits, detections)
  prove every place, at in sources {
    survivor_of[at] == place
      and survivors[place].label == detections[at].label
      and identical(survivors[place].confidence, detections[at].confidence)
  } by {
    spec (part, own_places) = (parts[digits[at]], places[digits[at]])
    prove part.is_for(digits[at], digits, detections)
      and part.is_named(survivor_of, 0, digits.size, own_places)
    prove part.has_places(own_places, sources, part.count())
    prove is_copied(survivors[place], at, parts, digits)
  }

  prove every at, place in survivor_of {
    place < survivors.size and stands_for(survivors[place], detections[at])
  } by {
    spec (part, own_places) = (parts[digits[at]], places[digits[at]])
    prove part.is_for(digits[at], digits, detections)
      and part.is_named(survivor_of, 0, digits.size, own_places)
    prove part.has_places(own_places, sources, part.count()) and part.is_placed(sources)
    spec i = part.members.find_where(other => other == at) else 0
    prove i < part.members.size and part.members[i] == at
    spec own = part.thinned.survivor_of[i]
    prove own < part.count() and stands_for(part.thinned.survivors[own], detections[at])
    prove place == place_of(sources, part.source(own)) and sources[place] == part.source(own)
    prove stands_for(detections[part.source(own)], detections[at])
  }
}

proof fn merged_loses_no_object(
  thinned: Thinned,
  parts: [Part],
  places: [List<u32>],
  digits: [Digit],
  detections: [Detection],
  limit: F64,
) {
  spec (sources, survivor_of) = (thinned.sources, thinned.survivor_of)

  require are_parts(parts, digits, detections), is_merge(sources, parts, digits, detections)
  require places.size == most_parts, survivor_of.size == digits.size
  require every digit, part in parts {
    part.has_places(places[digit], sources, part.count())
      and part.is_named(survivor_of, 0, digits.size, places[digit])
      and part.loses_no_object(detections, limit)
  }

  claim thinned.loses_no_object(detections, limit)

  prove every at, place in survivor_of {
    place < sources.size and (sources[place] == at or covers(detections, sources[place], at, limit))
  } by {
    spec (part, own_places) = (parts[digits[at]], places[digits[at]])
    prove part.is_for(digits[at], digits, detections)
      and part.is_named(survivor_of, 0, digits.size, own_places)
  }
}
