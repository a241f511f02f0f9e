// Which bare pipes are too deep below the bed.
import json
import /src/design { Design }
import /src/fixtures { box_pipe, round_pipe, valley }
import /src/pipe { Trench }
import /src/quantities { Measure }
import /src/ranges { ZeroTo6 }
import /src/report { summary }
import /src/site_files { SiteFile, example }
import /src/stream { Stream }

type Hair = Int where -1 <= it <= 1

// One end of the pipes. A depth is often just a fifth of a rise, or a millionth to either side.
data End { bed: ZeroTo6, depth: ZeroTo6, hair: Hair }

fn End.bed_above(self, datum: Measure) -> Measure { datum + Measure.units(@bed * 70_000) }

fn End.burial(self) -> Measure { Measure.units((@depth - 1) * 100_000 + @hair) }

test "a pipe is an option unless more than a fifth of it is below the bed, at any datum" (
  datum: i16,
  inlet: End,
  outlet: End,
  first: ZeroTo6,
  second: ZeroTo6,
) {
  base = Measure.units(Int(datum) * 130_000)
  (inlet_bed, outlet_bed) = (inlet.bed_above(base), outlet.bed_above(base))
  rises = [first, second].map(size => Measure.units((size + 1) * 500_000))
  var drawn = example.parse()
  drawn.stream = Stream {
    slope: 0.004,
    upstream: [valley(0.0, F64(inlet_bed))],
    downstream: [valley(0.0, F64(outlet_bed))],
  }

  drawn.trench = Trench {
    ..drawn.trench,
    inlet_invert: inlet_bed - inlet.burial(),
    outlet_invert: outlet_bed - outlet.burial(),
    max_pipes: 1,
  }

  drawn.road.elevation = base + 7
  drawn.floods = [drawn.floods[0]]
  drawn.fields = []
  drawn.catalog = [round_pipe(rises[0]), box_pipe(4, rises[1])]

  file = SiteFile { text: json.encode(drawn) }
  is_deep = rises.map(rise => max(inlet.burial(), outlet.burial()) * 5 > rise)
  if is_deep.all(deep => deep) {
    end = if rises.all(rise => inlet.burial() * 5 > rise) { "inlet" } else { "outlet" }
    expect file.mistake().starts_with("trench.{end}_invert: ")
    return
  }

  site = file.parse()
  front = summary(site, Design(site))
  for at, pipe in drawn.catalog {
    expect front.contains("1 x {pipe.name} ") != is_deep[at]
    expect front.contains("Left out: {pipe.name} is too deep below the stream's bed.\n")
      == is_deep[at]
  }
}
