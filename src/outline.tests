import ./fixtures { outline_of }

// A ditch at 2, and a channel from 4 to 8.
const ditched = "[[0, 6], [2, 0], [4, 3], [6, 1], [8, 4], [10, 2]]"

test "the bed is between the banks, which are the ends if there's no flood plain" {
  expect outline_of(ditched, (4.0, 8.0)).bed() == 1.0
    and outline_of(ditched, (4.0, 8.0)).bottom() == 0.0
  expect outline_of(ditched).bed() == 0.0
}

test "the bed may be at a bank that's between two points, however close the other is" {
  expect outline_of(ditched, (4.0, 5.0)).bed() == 2.0
  expect outline_of(ditched, (5.0, 5.000000000001)).bed().is_near(2.0, 1e-9)
}

test "the foot of a bank's outer wall isn't the bed, and the bank is the wall's top" {
  walled = outline_of("[[0, 0], [2, 0], [2, 3], [4, 1], [6, 4], [6, 0], [8, 0]]", (2.0, 6.0))
  expect walled.bed() == 1.0 and walled.channel == [(2.0, 3.0), (4.0, 1.0), (6.0, 4.0)]
}

test "at a low flow, each side is filled to its own bank, and higher ground is left as it is" {
  expect outline_of(ditched, (4.0, 8.0)).without_ditches().points()
    == [(0.0, 6.0), (1.0, 3.0), (2.0, 3.0), (4.0, 3.0), (6.0, 1.0), (8.0, 4.0), (10.0, 4.0)]
  expect outline_of(ditched).without_ditches() == outline_of(ditched)
}

test "each mark runs straight to its match, though the two beds are at different places" {
  near = outline_of("[[0, 8], [10, 4], [12, 0], [14, 0], [20, 4], [30, 8]]", (10.0, 20.0))
  far = outline_of("[[4, 12], [10, 8], [28, 4], [32, 12], [34, 16]]", (10.0, 32.0))
  between = near.toward(far, 0.25)
  expect between.left == [(1.0, 9.0), (10.0, 5.0)] and between.right == [(23.0, 6.0), (31.0, 10.0)]
  expect between.channel == [(10.0, 5.0), (16.0, 1.0), (17.5, 1.0), (23.0, 6.0)]
}

test "other ground is matched by its share of the ground's length, and not of the width" {
  // On the left, one has a corner a quarter of the way along its ground, and the other half way.
  near = outline_of("[[0, 2], [0, 1], [3, 1], [5, 0]]", (3.0, 5.0))
  far = outline_of("[[-5, 9], [-1, 6], [3, 3], [5, 0]]", (3.0, 5.0))
  expect near.toward(far, 0.5).left == [(-2.5, 5.5), (-1.5, 4.25), (0.0, 3.5), (3.0, 2.0)]
}

test "a bar between the bed's first and last lowest points is matched with the bed" {
  near = outline_of("[[0, 4], [2, 0], [6, 3], [10, 0], [12, 4]]")
  far = outline_of("[[0, 4], [4, 0], [8, 0], [12, 4]]")
  expect near.toward(far, 0.5).channel
    == [(0.0, 4.0), (3.0, 0.0), (6.0, 1.5), (9.0, 0.0), (12.0, 4.0)]
}

test "toward a section with no flood plain, the plains narrow to its ends and take its roughness" {
  near = outline_of("[[0, 4], [10, 2], [11, 0], [12, 2], [20, 4]]", (10.0, 12.0))
  between = near.toward(outline_of("[[10, 6], [11, 0], [12, 6]]"), 0.5)
  expect between.left == [(5.0, 5.0), (10.0, 4.0)] and between.right == [(12.0, 4.0), (16.0, 5.0)]
  expect between.plain_roughness.is_near(0.045, 1e-12)
}
