expect Groups([2, 0, 2]) == Groups { numbers: [2, 0, 2], starts: [0, 1, 1, 3] }
expect Groups([0xffff_ffff, 500, 500]) == Groups { numbers: [1, 0, 0], starts: [0, 2, 3] }

test "each label has a group of its own, with a slot for each detection" (labels: List<u32>) {
  groups = Groups(labels + labels)
  for at, label in labels {
    number = groups.numbers[at]
    expect groups.starts[number + 1] - groups.starts[number] == 2 * labels.count(l => l == label)
    for other in 0..at {
      expect (groups.numbers[other] == number) == (labels[other] == label)
    }
  }
}
