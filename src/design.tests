import ./fixtures { box_pipe, flat, round_pipe, valley }
import ./gravel { Gravel, Percent }
import ./pipe { Trench }
import ./quantities { Measure }
import ./ranges { ZeroTo100 }
import ./road { Road }
import ./section { Section }
import ./site as sites
import ./site_files { example, with_seep_behind_sill }
import ./stream { Stream }
import ./units { Units }

fn choice(site: Site) -> Layout? { Design(site).recommended()?.layout }

test "the example's options are ranked" {
  ranked = Design(example.parse()).options
    .map(option => { (option.layout.pipe, Int(option.layout.count)) })

  acceptable: List<(Size, Int)> = [(0, 3), (4, 1), (1, 2), (1, 3), (2, 2), (4, 2)]
  floods_fields: List<(Size, Int)> = [(0, 2)]
  blocks_fish: List<(Size, Int)> = [(2, 1), (0, 1), (1, 1)]
  expect ranked == acceptable + floods_fields + blocks_fish
}

test "the smallest pipe that spares the fields is passed over if it's too fast for fish" {
  expect choice(example.parse()) == Layout { pipe: 0, count: 3 }
  expect choice(example.set("fish.max_speed", "4.5").parse()) == Layout { pipe: 2, count: 1 }
}

test "nothing is recommended if nothing passes fish, spares the fields, or fits" {
  (path, value) =
    each(("fish.min_depth", "2"), ("fields[0].elevation", "103"), ("trench.min_cover", "6"))
  expect choice(example.set(path, value).parse()) is none
}

test "of equal areas, fewer pipes win, and then the catalog's order" {
  var site = example.set("fields[0].elevation", "105.2").parse()
  site.catalog = [box_pipe(3, 4), box_pipe(6, 4), box_pipe(8, 3)]
  expect Design(site).options.first_items(3).map(option => option.layout)
    == [Layout { pipe: 1, count: 1 }, Layout { pipe: 2, count: 1 }, Layout { pipe: 0, count: 2 }]
}

test "only after those does a tie go to bare, and then to the lower percent" {
  var site = example.set("fish.max_speed", "100").parse()
  site.fish.min_depth = 0.0
  site.fields = []
  site.gravel = Gravel { percents: [30, 10], roughness: 0.04, max_speed: 100.0 }
  site.catalog = [box_pipe(3, 4), box_pipe(6, 4), box_pipe(8, 3)]
  tied = Design(site).options.filter(option => option.area == 24).map(option => option.layout)
  expect tied.map(layout => layout.pipe) == [1, 1, 1, 2, 2, 2, 0, 0, 0]
  expect tied.map(layout => layout.sunk else 0) == [0, 10, 30, 0, 10, 30, 0, 10, 30]
}

test "an option that floods fewer fields ranks above a smaller one that floods more" {
  var site = example.set("fish.max_speed", "6").parse()
  site.catalog = [site.catalog[0]]

  // In the 25-year flood, three pipes raise the water here to 105.06, two to 106.98 and one to
  // 107.61.
  site.fields = [104.0, 106.0, 107.3].map(elevation => sites.Field {
    name: "{elevation}",
    distance: 120.0,
    elevation,
  })

  options = Design(site).options
  expect options.all(option => option.passes_fish)
  expect options.map(option => (option.layout.count, option.lost_fields.size))
    == [(3, 1), (2, 2), (1, 3)]
}

test "a larger option is recommended if the smallest loses its gravel, and none if all do" {
  var site = example.set("fish.low_flows", "[12]").parse()
  site.catalog = [site.catalog[4]]
  site.fish.min_depth = 0.1
  (max_speed, count) = each((9.0, 1), (6.0, 2), (3.0, 0))
  site.gravel = Gravel { percents: [10], roughness: 0.04, max_speed, required: true }
  expect (choice(site)?.count else 0) == count
}

test "losing gravel ranks below flooding fields, and above blocking fish" {
  var site = example.set("fish.min_depth", "0.3").parse()
  site.gravel = Gravel { percents: [10], roughness: 0.04, max_speed: 0.0 }
  var verdicts = Design(site).options.map(option => {
    if not option.passes_fish {
      "fish"
    } else if option.loses_gravel {
      "gravel"
    } else if option.lost_fields.size > 0 {
      "fields"
    } else {
      "fine"
    }
  })

  verdicts.dedup()
  expect verdicts == ["fine", "fields", "gravel", "fish"]
}

test "a field that several floods reach is lost only once" {
  site = example.set("fields[0].elevation", "103").set("fields[1].elevation", "110").parse()
  expect Design(site).options.all(option => option.lost_fields.size == 1)
}

test "a pipe that's perched above a low flow isn't saved by a level bar beside the water" {
  // This flow runs 0.86 deep in a channel that's 2 wide, beside a bar that's 1 high.
  var site = example
    .set("trench.inlet_invert", "100.8")
    .set("trench.outlet_invert", "100.8")
    .set("fields[0].elevation", "108")
    .set("fields[1].elevation", "108")
    .set("fish.low_flows", "[1.2]")
    .set("fish.min_depth", "0.2")
    .set("fish.max_drop", "0.1")
    .parse()
  bar = Section {
    distance: 0.0,
    points: [(0.0, 103.0), (2.0, 101.0), (22.0, 101.0), (22.0, 100.0), (24.0, 100.0)],
    roughness: 0.04,
    flood_plain: none,
  }

  site.stream = Stream { ..site.stream, slope: 0.001, downstream: [bar] }

  design = Design(site)
  expect design.recommended()?.layout is none
  expect design.conditions.low_flows[0].tailwater.level.is_near(100.86, 0.01)
}

test "a field beside the pond behind the road is flooded, though the stream narrows above it" {
  var site = example.parse()
  cut = flat(100.0, 100.6, 6.0)
  site.stream = Stream { ..site.stream, upstream: [site.stream.upstream[0], cut] }
  site.fields = [sites.Field { name: "hay", distance: 50.0, elevation: 104.95 }]

  // In the 25-year flood, three concrete pipes raise the pond to 105.02, and one box to 104.61.
  expect choice(site) == Layout { pipe: 4, count: 1 }
}

fn dry_choice(site: Site) -> Layout? {
  design = Design(site)
  design.options[try design.find_for_dry_road()].layout
}

// The example, with nothing but its road to rule an option out.
fn only_a_road() -> Site {
  var site = example.parse()
  site.fields = []
  site.fish.min_depth = 0.0
  site.fish.max_speed = 100.0
  site
}

test "a dry road takes a larger option, which only has to be dry in the design floods" {
  var site = only_a_road()
  if each(false, true) { site.floods = site.floods.reversed() }
  expect choice(site) == Layout { pipe: 0, count: 1 }
  expect dry_choice(site) == Layout { pipe: 0, count: 2 }

  site.floods = site.floods.map(flood => sites.Flood { ..flood, check_only: false })
  expect dry_choice(site) == Layout { pipe: 1, count: 3 }
}

test "a dry option is passed over if it floods a field or blocks fish" {
  var site = only_a_road()
  site.fields = example.parse().fields
  expect dry_choice(site) == Layout { pipe: 2, count: 1 }

  site.fish.max_speed = 3.0
  expect dry_choice(site) == Layout { pipe: 0, count: 3 }

  site.fish.min_depth = 2.0
  expect dry_choice(site) is none
}

test "a dry option is passed over if it loses its gravel" {
  var site = only_a_road()
  site.catalog = [site.catalog[4]]
  (max_speed, count) = each((9.0, 1), (6.0, 2), (3.0, 0))
  site.gravel = Gravel { percents: [10], roughness: 0.04, max_speed, required: true }
  expect Design(site).options.all(option => option.keeps_road_dry)
  expect (dry_choice(site)?.count else 0) == count
}

test "for a dry road too, a tie goes to fewer pipes, the catalog's order, and then bare" {
  var site = only_a_road()
  site.catalog = [box_pipe(3, 4), box_pipe(6, 4), box_pipe(8, 3)]
  site.gravel = Gravel { percents: [10], roughness: 0.04, max_speed: 100.0 }
  expect choice(site) == Layout { pipe: 0, count: 1 }
  expect dry_choice(site) == Layout { pipe: 1, count: 1 }
}

test "a road that's under still water isn't dry, though none crosses it" {
  site = with_seep_behind_sill(only_a_road())
  smallest = Design(site).options[0]
  expect smallest.is_acceptable() and smallest.floods[0].passage.over_road == 0.0
  expect assessment.top_headwater(site, smallest.floods).is_near(108.0, 0.01)
  expect dry_choice(site) is none
}

// A site in a valley, which a test can lay out in either system of units.
data Sketch {
  slope: ZeroTo100,
  flood: ZeroTo100,
  pipe: ZeroTo100,
  tilt: ZeroTo100,
  road: ZeroTo100,
  is_box: Bool,
}

// `foot` is the length of a foot in those units.
fn Sketch.site(self, units: Units, foot: Measure) -> Site {
  scale = F64(foot)
  slope = 0.0005 + F64(@slope * @slope) * 3e-6
  flow = (2.0 + F64(@flood * @flood) / 25.0) * scale.powi(3)
  sections = [0.0, 150.0, 600.0].map(feet => (feet * scale, feet * scale * slope))
  size = foot.div(20, :down) * (30 + @pipe)
  miller_lane = example.parse()
  Site {
    ..miller_lane,
    units,
    stream: Stream {
      slope,
      downstream: sections.map(((distance, fall)) => valley(distance, -fall, 3.0 * scale)),
      upstream: sections.map(((distance, rise)) => valley(distance, rise, 3.0 * scale)),
    },
    road: Road {
      elevation: size + foot.div(20, :down) * (60 + @road),
      overflow_length: foot * 50,
      weir_coefficient: none,
    },
    trench: Trench {
      ..miller_lane.trench,
      length: foot * 40,
      inlet_invert: foot.div(100, :down) * @tilt,
      outlet_invert: 0,
      width: 100,
      min_cover: 0,
    },
    floods: [sites.Flood { name: "flood", flow }],
    fields: [100.0, 500.0].map(feet => sites.Field {
      name: "{feet}",
      distance: feet * scale,
      elevation: 0.0,
    }),
    catalog: [if @is_box { box_pipe(size, size) } else { round_pipe(size, 0.02) }],
  }
}

// The headwater and the fields' levels, for one, two and three pipes.
fn levels_by_count(site: Site) -> List<List<F64>> {
  Design(site).options.sorted_by(option => option.layout.count).map(option => {
    [option.floods[0].passage.headwater.level] + option.floods[0].field_levels
  })
}

test "another pipe never raises the water, at the road or at a field" (sketch: Sketch) {
  levels = levels_by_count(sketch.site(:us, 1))
  expect levels.size == 3
  for place in 0..3 {
    expect levels[1][place] <= levels[0][place] + 0.005
    expect levels[2][place] <= levels[1][place] + 0.005
  }
}

test "a site has the same water in feet and in meters" (sketch: Sketch) {
  (feet, meters) = (levels_by_count(sketch.site(:us, 1)), levels_by_count(sketch.site(:si, 0.3048)))
  for option in 0..3 {
    for place in 0..3 {
      expect (meters[option][place] / 0.3048).is_near(feet[option][place], 0.01)
    }
  }
}

test "sunk pipes have the same water in feet and in meters" (sketch: Sketch, percent: Percent) {
  required = Gravel { percents: [percent], roughness: 0.04, max_speed: 5.0, required: true }
  feet = levels_by_count(Site { ..sketch.site(:us, 1), gravel: required })
  meters = levels_by_count(Site { ..sketch.site(:si, 0.3048), gravel: required })
  for option in 0..3 {
    for place in 0..3 {
      expect (meters[option][place] / 0.3048).is_near(feet[option][place], 0.01)
    }
  }
}

test "a file with one byte changed is refused, or else solved" (position: u16, byte: u8) {
  var source = copy example.text.bytes
  source[Int(position) % source.size] = if byte < 128 { byte } else { '0' + byte % 10 }
  site = sites.parse(source) catch _ { return }
  for option in Design(site).options {
    expect option.floods.all(flood => flood.field_levels.all(level => level.is_finite()))
  }
}
