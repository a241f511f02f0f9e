// Ranks every option for a site, and picks the one to recommend.
import ./assessment { Assessment, assess, has_own_numbers }
import ./conditions { Conditions }
import ./layout {
  Layout, LeftOut, can_be_laid, is_listed_before, is_sunk_or_mostly_above_bed, layouts_for,
  left_out_of,
}
import ./rules {
  drains_downhill, flooded_fields, keeps_gravel, lets_fish_pass, loses_fields_below_pond,
  spares_fields, spares_road,
}
import ./site { Site }

// The options are in order of rank, so a recommended one is the first.
pub data Design { conditions: Conditions, options: List<Assessment>, left_out: List<LeftOut> }

pub fn Design.recommended(self) -> read Assessment? {
  best = try @options.first()
  if best.is_acceptable() { best } else { none }
}

pub table Obstacle | label: Str {
  nothing_fits     | "no pipe in the catalog fits under the road"
  gravel           | "every option that spares the fields and lets fish pass loses its gravel"
  fields_or_fish   | "every option that spares the fields blocks fish"
  fields           | "every option floods a field"
  fish             | "every option blocks fish"
  fields_and_fish  | "every option floods a field and blocks fish"
}

// Why nothing is recommended, in a design where nothing is.
pub fn Design.obstacle(self) -> Obstacle {
  if @options.is_empty() { return :nothing_fits }
  if @options.any(option => option.passes_fish and option.lost_fields.is_empty()) { return :gravel }

  match (
    @options.any(option => option.passes_fish),
    @options.any(option => option.lost_fields.is_empty()),
  ) {
    (true, true) => :fields_or_fish
    (true, false) => :fields
    (false, true) => :fish
    (false, false) => :fields_and_fish
  }
}

// The position of the option that's recommended for a dry road. It has to do all that any
// recommended option does, and those that do are ranked by size.
pub fn Design.find_for_dry_road(self) -> Int? {
  @options.find_where(option => option.is_acceptable() and option.keeps_road_dry)
}

spec fn meets_needs(site: Site, option: Assessment) -> Bool {
  lets_fish_pass(site, option.low_flows)
    and spares_fields(site, option.floods)
    and keeps_gravel(site, option.layout, option.floods)
}

// The first thing in which two options differ decides between them.
spec fn outranks(a: Assessment, b: Assessment) -> Bool {
  if a.passes_fish != b.passes_fish { return a.passes_fish }
  if a.loses_gravel != b.loses_gravel { return b.loses_gravel }
  if a.lost_fields.size != b.lost_fields.size { return a.lost_fields.size < b.lost_fields.size }
  if a.area != b.area { return a.area < b.area }
  if a.layout.count != b.layout.count { return a.layout.count < b.layout.count }
  if a.layout.pipe != b.layout.pipe { return a.layout.pipe < b.layout.pipe }
  (a.layout.sunk else 0) < (b.layout.sunk else 0)
}

// Each option outranks all that follow it, so none is listed twice.
spec fn is_ranked(options: [Assessment]) -> Bool {
  every later in 0..options.size {
    every earlier in 0..later { outranks(options[earlier], options[later]) }
  }
}

pub fn Design.new(site: Site) -> Design {
  // Only a site that has been checked becomes a design.
  proved require site.parts_agree()

  // The options are exactly the layouts that are tried and fit, but for bare ones that are too
  // deep.
  claim every option in result.options { can_be_laid(site, option.layout) }
  claim every layout: Layout {
    if can_be_laid(site, layout) {
      any option in result.options { option.layout == layout }
    }
  }

  // No bare option is half buried.
  claim every option in result.options { is_sunk_or_mostly_above_bed(site, option.layout) }

  // The numbers that an option is judged by are its own.
  claim every option in result.options { has_own_numbers(site, option) }

  // What's recommended never blocks fish, floods a field or loses its gravel.
  claim if result.recommended() is some(chosen) { meets_needs(site, chosen) }

  // Without gravel no pipe is sunk, and if it's required none is bare.
  claim every option in result.options {
    if option.layout.sunk is none { not site.requires_gravel() } else { site.gravel is not none }
  }

  // A field that's under the pond behind the road is never counted as spared.
  claim every option in result.options { loses_fields_below_pond(site, option.floods) }

  // No flood's pond is lower than the stream that it drains into.
  claim every option in result.options { drains_downhill(site, option.floods) }

  // If any option would do, one is recommended, and it's no larger.
  claim every option in result.options {
    if meets_needs(site, option) {
      result.recommended() is some(chosen) and chosen.area <= option.area
    }
  }

  // A road is only called dry if no water is above it.
  claim every option in result.options { option.keeps_road_dry == spares_road(site, option.floods) }

  // What's recommended for a dry road never blocks fish, floods a field or loses its gravel, and
  // has no water over the road.
  claim if result.find_for_dry_road() is some(at) {
    meets_needs(site, result.options[at]) and spares_road(site, result.options[at].floods)
  }

  // If any option would do for a dry road, one is recommended. It's no larger, and ranks no lower.
  claim every at, option in result.options {
    if meets_needs(site, option) and spares_road(site, option.floods) {
      result.find_for_dry_road() is some(chosen)
        and chosen <= at
        and result.options[chosen].area <= option.area
    }
  }

  // They're in order of rank, by verdicts that are true.
  claim is_ranked(result.options)
  claim every option in result.options {
    option.passes_fish == lets_fish_pass(site, option.low_flows)
      and option.loses_gravel != keeps_gravel(site, option.layout, option.floods)
      and option.lost_fields == flooded_fields(site, option.floods)
  }

  conditions = Conditions(site)
  layouts = layouts_for(site)
  var options = layouts.map(layout => assess(site, conditions, layout))
  prove every option in options { has_own_numbers(site, option) }
  rank(edit options)
  Design { conditions, options, left_out: left_out_of(site) }
}

// Options that pass fish come first, and then those that lose no gravel, those that lose fewer
// fields, the smaller, and those with fewer pipes. The sort is stable, so a tie stays in the
// catalog's order, bare first and then by rising percent.
fn rank(edit options: List<Assessment>) {
  proved require every later in 0..options.size {
    every earlier in 0..later {
      is_listed_before(options[earlier].layout, options[later].layout)
    }
  }

  claim is_ranked(options) and is_permutation(options, old options)

  options.sort_by(
    option => (
      not option.passes_fish,
      option.loses_gravel,
      option.lost_fields.size,
      option.area,
      option.layout.count,
    )
  )
}
