// What each flood does to the gravel in a sunk pipe.
import ./conditions { Conditions }
import ./crossing { Crossing }
import ./gravel { Gravel }
import ./quantities { Speed }
import ./results { FloodResult }
import ./rules { covers, never_runs_faster, rises_no_faster }
import ./site { Site }

// `speed` is the greatest anywhere in the pipe, at any flow up to the flood's own.
pub data GravelResult { speed: F64, washes_out: Bool }

// Each flood's speed is within a limit just if no water is faster than that as the flood rises.
pub spec fn has_speeds_of(
  results: [GravelResult],
  site: Site,
  crossing: Crossing,
  floods: [FloodResult],
) -> Bool {
  results.size == site.floods.size and every at, flood in site.floods {
    every limit: Speed {
      (results[at].speed <= limit) == never_runs_faster(site, crossing, floods, flood.flow, limit)
    }
  }
}

// They're in the order of the site's floods.
pub fn gravel_results(
  site: Site,
  conditions: Conditions,
  crossing: Crossing,
  gravel: Gravel,
  floods: [FloodResult],
) -> List<GravelResult> {
  proved require conditions.has_rises_of(site), covers(site, floods)

  claim has_speeds_of(result, site, crossing, floods)
  claim every flood in result { flood.washes_out != (flood.speed <= gravel.max_speed) }

  legs = List.filled_by(floods.size, at => Leg {
    to_flow: site.floods[at].flow,
    speed: max(
      conditions.rises[at].fastest_found(crossing),
      floods[at].passage.profile.top_speed(),
    ),
  })

  prove every at, flood in site.floods {
    legs[at].to_flow == flood.flow and every limit: Speed {
      (legs[at].speed <= limit) == rises_no_faster(site, crossing, flood.flow, floods[at], limit)
    }
  }

  site.floods.map(flood => {
    speed = fastest_up_to(flood.flow, legs)
    GravelResult { speed, washes_out: not (speed <= gravel.max_speed) }
  })
}

// The way up to one flood's peak from the next smaller flood, and the greatest speed along it.
data Leg { to_flow: F64, speed: F64 }

fn fastest_up_to(flow: F64, legs: [Leg]) -> F64 {
  claim every limit: Speed {
    (result <= limit) == every leg in legs {
      if leg.to_flow <= flow { leg.speed <= limit }
    }
  }

  var fastest = 0.0
  for leg in legs {
    if leg.to_flow <= flow { fastest = max(fastest, leg.speed) }
  }

  fastest
}
