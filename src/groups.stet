// Lays out an image's detections by label.

import cpu/simd512
import ./order { Position, are_below, order_of }

// Labels go in rising order, and each has a group of consecutive slots, which may be empty.
pub data Groups {
  // The number of each detection's group.
  numbers: List<u32>,
  // Where each group's slots start, and then where the last one's end.
  starts: List<u32>,
}

// Each group has a slot for each of its detections.
pub spec fn Groups.is_counted(self) -> Bool {
  @starts.size > 0
    and @starts[0] == 0
    and @starts[@starts.size - 1] == @numbers.size
    and never_falls(@starts)
    and (every number in @numbers { number < @starts.size - 1 })
    and every group in 0..@starts.size - 1 {
      @starts[group + 1] == @starts[group] + @numbers.count(each => each == group)
    }
}

pub spec fn never_falls(starts: [u32]) -> Bool {
  every j in 0..starts.size {
    every i in 0..j { starts[i] <= starts[j] }
  }
}

pub simd fn Groups.new(take labels: List<u32>) -> Groups {
  require labels.size < 1 << 32
  claim result.is_counted() and result.numbers.size == (old labels).size

  // A group has only one label.
  claim every i, label in old labels {
    every j, other in old labels {
      if result.numbers[i] == result.numbers[j] { label == other }
    }
  }

  simd512.enable()

  // Small labels serve as their own numbers.
  count = Int(labels.max() else 0) + 1
  if count <= labels.size + 128 { return counted(labels, count) }

  var numbers = List.filled(labels.size, u32(0)), number: u32 = 0, last = labels.min() else 0
  spec var label_of = [last] + List<u32>()
  order = order_of(labels)
  for turn, at in order {
    invariant label_of.size == number + 1 and label_of[number] == last
    invariant every t in 0..turn { label_of[numbers[order[t]]] == labels[order[t]] }

    spec label_of = if labels[at] != last { label_of + [labels[at]] } else { label_of }
    number += u32(Int(labels[at] != last))
    (numbers[at], last) = (number, labels[at])
  }

  proof pigeonhole_in_range(order, at => Int(at), 0, order.size)
  prove every at, label in labels { label_of[numbers[at]] == label }
  counted(numbers, Int(number) + 1)
}

inline fn counted(take numbers: List<u32>, count: Size) -> Groups {
  proved require numbers.size < 1 << 32,
    count <= 1 << 32,
    every number in numbers { number < count }
  claim result.is_counted() and result.numbers == old numbers

  var starts = List.filled(count + 1, u32(0)), total: u32 = 0
  for at, number in numbers {
    invariant every group in 0..count {
      starts[group] == numbers[..at].count(each => each == group)
    }

    invariant starts[count] == 0

    starts[number] += 1
  }

  spec sizes = starts
  for group, edit start in starts {
    invariant every later in group..=count { starts[later] == sizes[later] }
    invariant every done in 1..group { starts[done] == starts[done - 1] + sizes[done - 1] }
    invariant if group == 0 {
      total == 0
    } else {
      starts[0] == 0 and total == starts[group - 1] + sizes[group - 1]
    }

    invariant total == numbers.count(each => each < group)

    (start, total) = (total, total + start)
  }

  Groups { numbers, starts }
}

// Deals the positions in `order` into their groups' slots, and adds `padding` slots at the end.
pub inline fn Groups.dealt(self, order: [Position], padding: Size) -> List<Position> {
  proved require @is_counted(), order.size == @numbers.size
  proved require order.all_distinct(at => at), every at in order { at < order.size }
  claim every group in 0..@starts.size - 1 {
    @has_dealt(result, order, group, @starts[group + 1], order.size)
  }

  claim result.size == order.size + padding and are_below(result, max(order.size, 1))

  var positions = List.filled(order.size + padding, u32(0)), cursors = copy @starts
  spec drawn = order.map(at => @numbers[at])
  proof reordered(order, @numbers)
  prove every group in 0..@starts.size - 1 {
    drawn.count(each => each == group) == @numbers.count(each => each == group)
  }

  for turn, at in order {
    invariant every group in 0..@starts.size - 1 {
      cursors[group] == @starts[group] + drawn[..turn].count(each => each == group)
    }

    invariant every group in 0..@starts.size - 1 {
      @has_dealt(positions, order, group, cursors[group], turn)
    }

    number = @numbers[at]
    slot = cursors[number]
    prove every group in 0..@starts.size - 1 {
      cursors[group] + Int(group == number) <= @starts[group + 1]
    } by {
      count_join(drawn[..turn + 1], drawn[turn + 1..], each => each == group)
    }

    cursors[number] = slot + 1
    positions[slot] = at
  }

  positions
}

pub spec fn turn_of(order: [Position], at: Position) -> Int { order.find(at) else -1 }

// The group's slots up to `end` have members of its own from the first `turns`, in their order.
pub spec fn Groups.has_dealt(
  self,
  positions: [Position],
  order: [Position],
  group: Int,
  end: Int,
  turns: Int,
) -> Bool {
  0 <= group < @starts.size and every slot in @starts[group]..end {
    slot < positions.size
      and positions[slot] < @numbers.size
      and @numbers[positions[slot]] == group
      and 0 <= turn_of(order, positions[slot]) < turns
      and every earlier in @starts[group]..slot {
        turn_of(order, positions[earlier]) < turn_of(order, positions[slot])
      }
  }
}

pub inline fn Groups.largest(self) -> u32 {
  proved require never_falls(@starts)
  claim every number in 1..@starts.size { @starts[number] - @starts[number - 1] <= result }

  var largest: u32 = 0
  for number in 1..@starts.size {
    // This never wraps, but Stet can't vectorize a plain `-` here.
    largest = max(largest, @starts[number] -% @starts[number - 1])
  }

  largest
}

// Taking each item once, in any order, gives the same items.
proof fn reordered(order: [Position], items: [u32]) {
  require order.size == items.size
  require order.all_distinct(at => at), every at in order { at < order.size }
  claim is_permutation(order.map(at => items[at]), items)

  spec (turns, all) = (order.map(at => Int(at)), range_list(0, order.size))
  pigeonhole_in_range(turns, at => at, 0, order.size)
  prove every at in 0..order.size { turns.count_of(at) == all.count_of(at) } by {
    distinct_items_come_once(turns, at)
  }

  permutation_map(turns, all, at => items.get(at) else 0)
  prove turns.map(at => items.get(at) else 0) == order.map(at => items[at])
}

proof fn distinct_items_come_once(numbers: [Int], number: Int) {
  require numbers.all_distinct(each => each)
  claim numbers.count_of(number) == Int(numbers.has(number))
}
