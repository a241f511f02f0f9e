import ./fixtures { outline_of }

test "a section that makes no sense is refused" {
  expect outline_of(each("[]", "[[0, 1]]", "[[0, 1], [0, 2]]", "[[0, 1], [5, 0], [4, 1]]")) fails _
  expect outline_of("[[0, 12], [4, 10], [7, 10], [11, 12]]", (50.0, 52.0)) fails _
}
