import json

fn outline(points: Str, banks: (F64, F64)? = none) -> Outline {
  plain = banks.map(((left, right)) => {
    ", \"flood_plain\": \{\"left_bank\": {left}, \"right_bank\": {right}, \"roughness\": 0.06}"
  })

  text = "\{\"distance\": 0, \"roughness\": 0.03, \"points\": {points}{plain else ""}}"
  Outline(json.decode_strict<Section>(text))
}

// A ditch at 2, and a channel from 4 to 8.
const ditched = "[[0, 6], [2, 0], [4, 3], [6, 1], [8, 4], [10, 2]]"

test "the bed is between the banks, which are the ends if there's no flood plain" {
  expect outline(ditched, (4.0, 8.0)).bed() == 1.0 and outline(ditched, (4.0, 8.0)).bottom() == 0.0
  expect outline(ditched).bed() == 0.0
}

test "the bed may be at a bank that's between two points, however close the other is" {
  expect outline(ditched, (4.0, 5.0)).bed() == 2.0
  expect outline(ditched, (5.0, 5.000000000001)).bed().is_near(2.0, 1e-9)
}

test "the foot of a bank's outer wall isn't the bed, and the bank is the wall's top" {
  walled = outline("[[0, 0], [2, 0], [2, 3], [4, 1], [6, 4], [6, 0], [8, 0]]", (2.0, 6.0))
  expect walled.bed() == 1.0 and walled.channel == [(2.0, 3.0), (4.0, 1.0), (6.0, 4.0)]
}

test "at a low flow, each side is filled to its own bank, and higher ground is left as it is" {
  expect outline(ditched, (4.0, 8.0)).without_ditches().points()
    == [(0.0, 6.0), (1.0, 3.0), (2.0, 3.0), (4.0, 3.0), (6.0, 1.0), (8.0, 4.0), (10.0, 4.0)]
  expect outline(ditched).without_ditches() == outline(ditched)
}
