// Parts of a site that the tests of several modules share. Their sizes are in whichever units the
// test uses. Whole sites are in site_files.tests.
import json
import ./inlet { Inlet }
import ./opening { Circle, Opening, Rectangle }
import ./outline { Outline }
import ./pipe { Pipe, Trench }
import ./quantities { Coordinate, Dimension, Elevation }
import ./ranges { ZeroTo20 }
import ./section { FloodPlain, Section }

const square_edge = Inlet { form: 1, k: 0.0098, m: 2.0, c: 0.0398, y: 0.67, entrance_loss: 0.5 }
const wingwalls = Inlet { form: 1, k: 0.026, m: 1.0, c: 0.0347, y: 0.81, entrance_loss: 0.4 }

pub fn round_pipe(diameter: Dimension, roughness: F64 = 0.012) -> Pipe {
  opening = Opening.circle(Circle { diameter })
  Pipe { name: "round {F64(diameter)}", opening, wall: 0.1, roughness, inlet: square_edge }
}

pub fn box_pipe(span: Dimension, rise: Dimension) -> Pipe {
  opening = Opening.box(Rectangle { span, rise })
  Pipe {
    name: "box {F64(span)}x{F64(rise)}",
    opening,
    wall: 0.2,
    roughness: 0.012,
    inlet: wingwalls,
  }
}

// A trench that's 30 long, with its outlet at 100.
pub fn trench_from(inlet_invert: Elevation) -> Trench {
  Trench {
    length: 30,
    inlet_invert,
    outlet_invert: 100,
    width: 6,
    spacing: 0.5,
    min_cover: 0.3,
    max_pipes: none,
  }
}

// A level bed, which makes a rectangle with the walls that are assumed at its ends.
pub fn flat(distance: F64, bed: F64, width: F64, roughness: F64 = 0.04) -> Section {
  Section { distance, points: [(0.0, bed), (width, bed)], roughness, flood_plain: none }
}

// Reads a section with these points, in JSON. Its roughness is 0.03, and 0.06 beyond any banks.
pub fn outline_of(points: Str, banks: (F64, F64)? = none) -> Outline {
  plain = banks.map(((left, right)) => {
    ", \"flood_plain\": \{\"left_bank\": {left}, \"right_bank\": {right}, \"roughness\": 0.06}"
  })

  text = "\{\"distance\": 0, \"roughness\": 0.03, \"points\": {points}{plain else ""}}"
  json.decode_strict<Section>(text).outline()
}

// A channel that's 2 wide and 1 deep, between two level fields that are 50 wide, times `scale`.
pub fn valley(distance: F64, bed: F64, scale: F64 = 1.0) -> Section {
  heights = [
    (0.0, 3.0),
    (0.0, 1.0),
    (50.0, 1.0),
    (50.0, 0.0),
    (52.0, 0.0),
    (52.0, 1.0),
    (102.0, 1.0),
    (102.0, 3.0),
  ]
  Section {
    distance,
    points: heights.map(
      ((offset, height)) => (Coordinate(offset * scale), Coordinate(bed + height * scale))
    ),
    roughness: 0.03,
    flood_plain: FloodPlain { left_bank: 50.0 * scale, right_bank: 52.0 * scale, roughness: 0.04 },
  }
}

// A piece of ground: how far it runs, and the height that it ends at. It may be level or upright.
pub data Stretch { run: ZeroTo20, height: ZeroTo20, is_level: Bool }
type Stretches = List<Stretch> where it.size <= 6

// Any ground beside a channel that's 1 wide, with the bank at any of its points or at none.
pub data Terrain { stretches: Stretches, bank: ZeroTo20 }

pub fn Terrain.section(self) -> Section {
  var points: List<(Coordinate, Coordinate)> = [(0.0, 0.0), (1.0, 0.0), (1.0, 0.5)]
  for stretch in @stretches {
    (offset, height) = points[points.size - 1]
    points.push(
      (
        offset + F64(stretch.run * stretch.run) / 4.0,
        if stretch.is_level { height } else { F64(stretch.height) / 10.0 },
      )
    )
  }

  flood_plain = points[1..].get(@bank)
    .map(bank => FloodPlain { left_bank: 0.0, right_bank: bank.0, roughness: 0.06 })
  Section { distance: 0.0, points, roughness: 0.03, flood_plain }
}
