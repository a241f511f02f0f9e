// The site file: all that the engineer enters. Each value is checked by its type as it's read.
import json { Json }
import ./beds { Beds }
import ./fish
import ./gravel { Gravel }
import ./pipe { Pipe, Trench }
import ./quantities { Coordinate, Distance, Elevation, Flow, Name }
import ./road { Road }
import ./stream { Stream }
import ./units { Units }

pub data Site {
  name: Name,
  units: Units,
  stream: Stream,
  road: Road,
  trench: Trench,
  floods: Floods,
  fields: Fields,
  fish: fish.Limits,
  catalog: Catalog,
  gravel: Gravel?,
}

// A flood that's `check_only` is reported, but the fields needn't be spared in it. The others are
// the design floods.
pub data Flood { name: Name, flow: Flow, check_only: Bool = false }

// A field's distance is upstream from the inlet, and its elevation is that of its lowest ground.
pub data Field { name: Name, distance: Distance, elevation: Coordinate }

// Water that's exactly level with a field doesn't flood it.
pub fn Field.is_flooded_at(self, level: F64) -> Bool { not (level <= @elevation) }

type Floods = List<Flood>
  where it.any(flood => not flood.check_only), "needs a flood that isn't check_only",
    Set.of(it.map(flood => flood.name)).size == it.size, "two floods have the same name"

type Fields = List<Field>
  where Set.of(it.map(field => field.name)).size == it.size, "two fields have the same name"

type Catalog = List<Pipe>
  where it.size > 0, "needs at least one pipe",
    Set.of(it.map(pipe => pipe.name)).size == it.size, "two pipes have the same name"

Site is Json

// Says where the mistake in a site file is, and what it is.
pub data Mistake { message: Text }

pub fn Site.beds(self) -> Beds {
  claim identical(result.inlet, @stream.upstream[0].bed())
  claim identical(result.outlet, @stream.downstream[0].bed())

  Beds { inlet: @stream.upstream[0].bed(), outlet: @stream.downstream[0].bed() }
}

// The gravel that's in a sunk pipe.
pub fn Site.sunk_gravel(self) -> read Gravel {
  @gravel else panic("pipes are only sunk at a site with gravel")
}

pub fn Site.requires_gravel(self) -> Bool { @gravel is some(gravel) and gravel.required }

// A bare pipe is worked out as clear of sediment, so one that's too deep would seem to be full of
// slow water, which passes fish.
pub fn Site.is_too_deep(self, pipe: Pipe) -> Bool {
  // No pipe is too deep without a fifth of its rise below the bed, but for a float's rounding.
  spec least = F64(pipe.opening.rise()) / 5.0 - 1e-9
  claim if result {
    @beds().inlet > F64(@trench.inlet_invert) + least
      or @beds().outlet > F64(@trench.outlet_invert) + least
  }

  // Nor is one kept that has more.
  spec most = F64(pipe.opening.rise()) / 5.0 + 1e-9
  claim result
    or (@beds().inlet <= F64(@trench.inlet_invert) + most
      and @beds().outlet <= F64(@trench.outlet_invert) + most)

  beds = @beds()
  pipe.is_too_deep_at(@trench.inlet_invert, beds.inlet)
    or pipe.is_too_deep_at(@trench.outlet_invert, beds.outlet)
}

// Every field is within the survey, the road is above the stream's bed at both ends of the pipes,
// any gravel can run from bed to bed, some pipe isn't too deep unless gravel is required, and the
// weir coefficient suits the units.
pub spec fn Site.parts_agree(self) -> Bool {
  surveyed = @stream.upstream[@stream.upstream.size - 1].distance
  beds = @beds()
  every field in @fields { field.distance <= surveyed }
    and F64(@road.elevation) > beds.inlet
    and F64(@road.elevation) > beds.outlet
    and (@gravel is none or beds.differ_by_less_than(@trench.length))
    and (@requires_gravel() or any pipe in @catalog { not @is_too_deep(pipe) })
    and (@units is :us or (@road.weir_coefficient else @units.weir) <= 2.0)
}

pub fn parse(source: [u8]) -> Site {
  claim if succeeds { result.parts_agree() }

  site = json.decode_strict<Site>(source, accepts_non_finite: false) catch e {
    fail Mistake { message: describe(e, source) }
  }

  site.check_parts_agree()
  site
}

fn describe(error: json.Error, source: [u8]) -> Text {
  message = if error.path.is_empty() { "{error.reason}" } else { "{error.path}: {error.reason}" }
  offset = error.offset else return message
  line = "line {1 + source.first_items(offset).count(byte => byte == '\n')}"

  // Some of the reader's reasons give the line already.
  if message.contains(line) { message } else { "{line}: {message}" }
}

fn Site.check_parts_agree(self) {
  claim succeeds == @parts_agree()

  surveyed = @stream.upstream[@stream.upstream.size - 1].distance
  if @fields.find_where(field => field.distance > surveyed) is some(at) {
    fail Mistake {
      message: "fields[{at}].distance: is beyond the last section upstream, at {surveyed}",
    }
  }

  beds = @beds()

  // This is usually a sign that the road and the stream were surveyed from different datums.
  bed = max(beds.inlet, beds.outlet)
  if F64(@road.elevation) <= bed {
    fail Mistake { message: "road.elevation: must be above the stream's bed, at {bed}" }
  }

  // A coefficient that's meant for feet would lower the headwater.
  if @units is :si and @road.weir_coefficient is some(coefficient) and coefficient > 2.0 {
    fail Mistake { message: "road.weir_coefficient: must be at most 2 in meters" }
  }

  if @gravel is not none and not beds.differ_by_less_than(@trench.length) {
    fail Mistake {
      message: "trench.length: with gravel, the beds at the two ends must differ by less than this",
    }
  }

  if not @requires_gravel() { @check_some_pipe_is_high_enough() }
}

fn Site.check_some_pipe_is_high_enough(self) {
  claim succeeds == any pipe in @catalog { not @is_too_deep(pipe) }

  if @catalog.any(pipe => not @is_too_deep(pipe)) { return }
  beds = @beds()
  (name, bed) = if @catalog.all(pipe => pipe.is_too_deep_at(@trench.inlet_invert, beds.inlet)) {
    ("inlet_invert", beds.inlet)
  } else {
    ("outlet_invert", beds.outlet)
  }

  fail Mistake {
    message: "trench.{name}: puts every pipe too deep below the stream's bed, at {bed}",
  }
}
