// culvert [--profiles] [--dry-road] SITE
//
// Reads a site file, and prints the report. Only this module uses ports.
import cli
import io
import system
import ./design { Design }
import ./report
import ./site as sites

// Finds the water level behind a road culvert, and picks the smallest pipe that spares the fields
// and lets fish pass. Exits with 1 if no option does both.
data Options {
  site: cli.FileOrDash,  // the site's JSON file, or - for standard input
  profiles: Bool,        // also print the water profile along each pipe
  dry_road: Bool,        // also recommend the smallest that keeps the road dry in the design floods
}

Options is cli.Cli { site as "SITE" }

const recommended = 0
const no_recommendation = 1
const bad_input = 2
const output_lost = 3

fn complain(exit_code: u8, message: Str) -> u8 {
  io.report(exit_code, "culvert: {system.unquoted_line(message)}")
}

fn main() -> u8 {
  options = cli.read<Options>("culvert") catch e { return cli.report(e) }
  source = io.reader_or_stdin(options.site.path()).read_all() catch e {
    return complain(bad_input, "{e}")
  }

  site = sites.parse(source) catch mistake { return complain(bad_input, mistake.message) }

  design = Design(site)
  io.with_stdout(add => {
    add(report.summary(site, design, options.dry_road))
    for at, option in design.options {
      add(report.details(site, option, at + 1))
      if options.profiles { add(report.profiles(site, option)) }
    }
  }) catch e {
    return complain(output_lost, "the report is incomplete: {e}")
  }

  if design.recommended() is none { no_recommendation } else { recommended }
}
