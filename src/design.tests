import ./fixtures { box_pipe, example_file, example_with }
import ./site as sites

fn choice(site: Site) -> Layout? { Design(site).recommended()?.layout }

test "the example's options are ranked" {
  ranked = Design(sites.parse(example_file)).options
    .map(option => { (option.layout.pipe, Int(option.layout.count)) })

  acceptable: List<(Size, Int)> = [(0, 3), (4, 1), (1, 2), (1, 3), (2, 2), (4, 2)]
  floods_fields: List<(Size, Int)> = [(0, 2)]
  blocks_fish: List<(Size, Int)> = [(2, 1), (0, 1), (1, 1)]
  expect ranked == acceptable + floods_fields + blocks_fish
}

test "the smallest pipe that spares the fields is passed over if it's too fast for fish" {
  expect choice(sites.parse(example_file)) == Layout { pipe: 0, count: 3 }
  expect choice(sites.parse(example_with(`"max_speed": 3`, `"max_speed": 4.5`)))
    == Layout { pipe: 2, count: 1 }
}

test "nothing is recommended if nothing passes fish, spares the fields, or fits" {
  (original, replacement) = each(
    (`"min_depth": 0.5`, `"min_depth": 2`),
    (`"elevation": 106.2`, `"elevation": 103`),
    (`"min_cover": 1`, `"min_cover": 6`),
  )
  expect choice(sites.parse(example_with(original, replacement))) is none
}

test "of equal areas, fewer pipes win, and then the catalog's order" {
  var site = sites.parse(example_with(`"elevation": 106.2`, `"elevation": 105.2`))
  site.catalog = [box_pipe(3, 4), box_pipe(6, 4), box_pipe(8, 3)]
  expect Design(site).options.first_items(3).map(option => option.layout)
    == [Layout { pipe: 1, count: 1 }, Layout { pipe: 2, count: 1 }, Layout { pipe: 0, count: 2 }]
}
