expect arrange(["10A", "2A", "2B"]) == [[1, 2], [0]]
expect arrange(["101", "102", "201"]) == [[0, 1], [2]]
expect arrange(["1", "2", "3", "4", "Shop"]) == [[0, 1], [2, 3], [4]]

test "every apartment gets one window" (numbers: List<(u16, Bool)>) {
  labels = numbers.map(((number, has_letter)) => if has_letter { "{number}A" } else { "{number}" })
  expect arrange(labels).flat_map(floor => floor).sorted()
    == List.filled_by(labels.size, position => Int(position))
}
