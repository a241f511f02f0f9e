// What the stream does at each of a site's flows. That's the same for every option.
import ./quantities { Flow, least_flow }
import ./rise { Rise }
import ./side { Place, Side }
import ./site { Site }
import ./stream { Tailwater }

// Its lists are in the order of the site's floods and low flows. Only gravel is judged while a
// flood rises, so a site without gravel has no `rises`.
pub data Conditions {
  floods: List<FloodConditions>,
  rises: List<Rise>,
  low_flows: List<LowFlowConditions>,
}

pub data FloodConditions { tailwater: Tailwater, upstream: Side, inlet: Place, fields: List<Place> }

pub data LowFlowConditions { tailwater: Tailwater, brink: F64 }

// Each flow has the stream at that same flow, and a low flow has the tailwater that fish meet.
pub spec fn Conditions.are_for(self, site: Site) -> Bool {
  @floods.size == site.floods.size
    and @low_flows.size == site.fish.low_flows.size
    and every at, flood in site.floods {
      identical(@floods[at].tailwater, site.stream.tailwater(flood.flow, site.units))
        and @floods[at].tailwater.tops_every_section()
        and identical(@floods[at].upstream, site.stream.upstream_side(flood.flow, site.units))
        and @floods[at].has_places_of(site)
    }
    and (site.gravel is none or @has_rises_of(site))
    and every at, flow in site.fish.low_flows {
      identical(@low_flows[at].tailwater, site.stream.low_tailwater(flow, site.units))
        and identical(@low_flows[at].brink, site.stream.brink(flow, site.units))
    }
}

pub spec fn Conditions.has_rises_of(self, site: Site) -> Bool {
  @rises.size == site.floods.size
    and every at, flood in site.floods { identical(@rises[at], rise_to(site, flood.flow)) }
}

pub spec fn FloodConditions.has_places_of(self, site: Site) -> Bool {
  identical(@inlet, @upstream.place_at(0.0))
    and @fields.size == site.fields.size
    and every at, field in site.fields {
      identical(@fields[at], @upstream.place_at(field.distance))
    }
}

pub fn Conditions.new(site: Site) -> Conditions {
  claim result.are_for(site)

  floods = site.floods.map(flood => {
    upstream = site.stream.upstream_side(flood.flow, site.units)
    fields = site.fields.map(field => upstream.place_at(field.distance))
    tailwater = site.stream.tailwater(flood.flow, site.units)
    FloodConditions { tailwater, upstream, inlet: upstream.place_at(0.0), fields }
  })

  low_flows = site.fish.low_flows.map(flow => LowFlowConditions {
    tailwater: site.stream.low_tailwater(flow, site.units),
    brink: site.stream.brink(flow, site.units),
  })

  rises = if site.gravel is none { [] } else { site.floods.map(flood => rise_to(site, flood.flow)) }
  Conditions { floods, rises, low_flows }
}

// A flood passes through every smaller one, so each only has to be followed up from the next below.
pub fn rise_to(site: Site, flow: Flow) -> Rise {
  below = site.floods.map(flood => flood.flow).filter(other => other < flow).max()
  Rise(site.stream, below else least_flow, flow, site.units)
}
