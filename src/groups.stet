// Lays out an image's detections by label.

import cpu/simd512
import ./order { order_of }

// Labels go in rising order, and each has a group of consecutive slots, which may be empty.
pub data Groups {
  // The number of each detection's group.
  numbers: List<u32>,
  // Where each group's slots start, and then where the last one's end.
  starts: List<u32>,
}

pub simd fn Groups.new(take labels: List<u32>) -> Groups {
  simd512.enable()

  // Small labels serve as their own numbers.
  count = Int(labels.max() else 0) + 1
  if count <= labels.size + 128 { return counted(labels, count) }

  var numbers = List.filled(labels.size, u32(0)), number: u32 = 0, last = labels.min() else 0
  for at in order_of(labels) {
    number += u32(Int(labels[at] != last))
    (numbers[at], last) = (number, labels[at])
  }

  counted(numbers, Int(number) + 1)
}

inline fn counted(take numbers: List<u32>, count: Size) -> Groups {
  var starts = List.filled(count + 1, u32(0)), total: u32 = 0
  for number in numbers { starts[number] += 1 }
  for edit start in starts { (start, total) = (total, total + start) }
  Groups { numbers, starts }
}

pub inline fn Groups.largest(self) -> u32 {
  var largest: u32 = 0
  for number in 1..@starts.size {
    largest = max(largest, @starts[number] - @starts[number - 1])
  }

  largest
}

// Returns the position of the detection in each slot. A group's are in rising order.
pub fn Groups.positions(self) -> List<u32> {
  var positions = List.filled(@numbers.size, u32(0)), cursors = copy @starts
  for at, number in @numbers {
    slot = cursors[number]
    cursors[number] = slot + 1
    positions[slot] = u32(at)
  }

  positions
}

// Returns where each group that isn't empty starts and ends.
pub fn Groups.spans(self) -> List<(u32, u32)> {
  var spans = List<(u32, u32)>()
  for number in 1..@starts.size {
    (start, end) = (@starts[number - 1], @starts[number])
    if start < end { spans.push((start, end)) }
  }

  spans
}
