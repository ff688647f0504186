// Lays out an image's detections by label.

import cpu/simd512
import ./order { order_of }

// Labels go in rising order, and each has a group of consecutive slots, which may be empty.
pub data Groups {
  // The number of each detection's group.
  numbers: List<u32>,
  // Where each group's slots start, and then where the last one's end.
  starts: List<u32>,
}

pub simd fn Groups.new(take labels: List<u32>) -> Groups {
  simd512.enable()

  // Small labels serve as their own numbers.
  count = Int(labels.max() else 0) + 1
  if count <= labels.size + 128 { return counted(labels, count) }

  var numbers = List.filled(labels.size, u32(0)), number: u32 = 0, last = labels.min() else 0
  for at in order_of(labels) {
    number += u32(Int(labels[at] != last))
    (numbers[at], last) = (number, labels[at])
  }

  counted(numbers, Int(number) + 1)
}

inline fn counted(take numbers: List<u32>, count: Size) -> Groups {
  var starts = List.filled(count + 1, u32(0)), total: u32 = 0
  for number in numbers { starts[number] += 1 }
  for edit start in starts { (start, total) = (total, total + start) }
  Groups { numbers, starts }
}

pub inline fn Groups.largest(self) -> u32 {
  var largest: u32 = 0
  for number in 1..@starts.size {
    largest = max(largest, @starts[number] - @starts[number - 1])
  }

  largest
}
