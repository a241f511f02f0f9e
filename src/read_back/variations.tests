// Drawn sites that several of these tests share.
import /src/pipe { Pipe, Trench }
import /src/quantities { Elevation }
import /src/ranges { ZeroTo20 }
import /src/site { Field, Site }
import /src/site_files { example }

// Changes to the example, which between them give every verdict.
pub data Variation {
  perch: ZeroTo20,
  tilt: ZeroTo20,
  road: ZeroTo20,
  field: ZeroTo20,
  speed: ZeroTo20,
}

// It has one field, a design flood and a check flood.
pub fn Variation.site(self) -> Site {
  var site = example.parse()
  outlet_invert = Elevation.units(99_400_000 + @perch * 40_000)
  inlet_invert = outlet_invert + Elevation.units(@tilt * 40_000)
  site.trench = Trench { ..site.trench, inlet_invert, outlet_invert, max_pipes: 2 }
  site.road.elevation = inlet_invert + Elevation.units(5_600_000 + @road * 100_000)
  site.floods = [site.floods[1], site.floods[2]]
  site.fields = [Field { name: "hay", distance: 120.0, elevation: 104.0 + F64(@field) / 5.0 }]
  site.fish.max_speed = 2.0 + F64(@speed) / 4.0
  site.catalog = [
    Pipe { ..site.catalog[4], name: "box" },
    Pipe { ..site.catalog[0], name: "round" },
  ]
  site
}
