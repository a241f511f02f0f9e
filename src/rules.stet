// The owner's rules, as claims state them. Nothing here runs: the code that decides each of them is
// elsewhere, and is proved to agree.
import ./conditions { rise_to }
import ./crossing { Crossing }
import ./fish
import ./layout { Layout }
import ./quantities { Flow }
import ./results { FloodResult, LowFlowResult }
import ./site { Site }

// Fish get through at every one of the site's low flows, and up into the stream above the road.
pub spec fn lets_fish_pass(site: Site, low_flows: [LowFlowResult]) -> Bool {
  low_flows.size == site.fish.low_flows.size and every at, low in low_flows {
    fall = site.stream.brink(site.fish.low_flows[at], site.units) - low.passage.headwater.level
    low.passage.flow == site.fish.low_flows[at]
      and fish.can_pass(site.fish, low.passage.profile, fall)
  }
}

// As no design flood rises is the water anywhere in a sunk pipe faster than its gravel can stand.
pub spec fn keeps_gravel(site: Site, layout: Layout, floods: [FloodResult]) -> Bool {
  if layout.sunk is none { return true }
  gravel = site.gravel else return false
  covers(site, floods) and every flood in site.floods {
    flood.check_only
      or never_runs_faster(site, crossing_of(site, layout), floods, flood.flow, gravel.max_speed)
  }
}

// No flood of up to this flow is faster than the limit, at its peak or on its way there.
pub spec fn never_runs_faster(
  site: Site,
  crossing: Crossing,
  floods: [FloodResult],
  flow: F64,
  limit: F64,
) -> Bool {
  covers(site, floods) and every at, flood in site.floods {
    if flood.flow <= flow {
      rises_no_faster(site, crossing, flood.flow, floods[at], limit)
    }
  }
}

// The water is within the limit at this flood's peak, and on its way up from the next smaller one.
pub spec fn rises_no_faster(
  site: Site,
  crossing: Crossing,
  flow: Flow,
  flood: FloodResult,
  limit: F64,
) -> Bool {
  opaque

  rise_to(site, flow).fastest_found(crossing) <= limit
    and every sample in flood.passage.profile.samples { sample.speed <= limit }
}

pub spec fn crossing_of(site: Site, layout: Layout) -> Crossing {
  Crossing {
    conduit: layout.conduit(site),
    count: layout.count,
    road: site.road,
    units: site.units,
  }
}

// There's a result for each of the site's floods, with a water level for each of its fields.
pub spec fn covers(site: Site, floods: [FloodResult]) -> Bool {
  floods.size == site.floods.size and every at in 0..floods.size {
    floods[at].passage.flow == site.floods[at].flow
      and floods[at].field_levels.size == site.fields.size
  }
}

pub spec fn is_spared(site: Site, floods: [FloodResult], field: Int) -> Bool {
  covers(site, floods) and 0 <= field < site.fields.size and every at in 0..site.floods.size {
    site.floods[at].check_only or floods[at].field_levels[field] <= site.fields[field].elevation
  }
}

// In every design flood, the water is no higher than any field.
pub spec fn spares_fields(site: Site, floods: [FloodResult]) -> Bool {
  covers(site, floods) and every field in 0..site.fields.size { is_spared(site, floods, field) }
}

// In every design flood, no water crosses the road, and neither the headwater nor the stream at the
// inlet is higher than the road.
pub spec fn spares_road(site: Site, floods: [FloodResult]) -> Bool {
  road = F64(site.road.elevation)
  covers(site, floods) and every at, flood in site.floods {
    passage = floods[at].passage
    flood.check_only
      or (not (passage.over_road > 0.0)
        and passage.headwater.level <= road
        and floods[at].level_at_road <= road)
  }
}

// The positions of the fields that aren't spared, each once.
pub spec fn flooded_fields(site: Site, floods: [FloodResult]) -> [Int] {
  range_list(0, site.fields.size).filter(field => not is_spared(site, floods, field))
}

// Each field that's lower than the headwater of a design flood counts as flooded.
pub spec fn loses_fields_below_pond(site: Site, floods: [FloodResult]) -> Bool {
  covers(site, floods) and every at, flood in site.floods {
    every field in 0..site.fields.size {
      if not flood.check_only
          and site.fields[field].elevation < floods[at].passage.headwater.level {
        not is_spared(site, floods, field)
      }
    }
  }
}

// In no flood is the pond behind the road lower than the water at a surveyed section below it.
pub spec fn drains_downhill(site: Site, floods: [FloodResult]) -> Bool {
  covers(site, floods) and every at, flood in site.floods {
    every section in site.stream.tailwater(flood.flow, site.units).sections {
      floods[at].passage.headwater.level >= section.level
    }
  }
}
