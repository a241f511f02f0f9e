// These tests run the real main on a simulated machine.
import server/scenarios { CommandResult, run_command, start_command, write_file }
import ./site_files { SiteFile, case_site, case_text, example }

fn with_tool(scene: fn()) {
  scenarios.run(main, autostart: false, files: [("site.json", example.text)], scene)
}

// Gives the site on standard input.
fn run_on(site: SiteFile, flags: Str = "") -> CommandResult {
  run_command("{flags} -".trim(), input: site.text)
}

const example_report: Str = embed "../examples/miller-lane.txt"

test "the example's report, from a file or from standard input" with scenarios {
  with_tool(() => {
    expect run_command("site.json") == CommandResult { stdout: example_report }
    expect run_on(example) == CommandResult { stdout: example_report }
  })
}

// cases/NAME.json should get the report in NAME.txt, or with --OPTION, the one in NAME.OPTION.txt.
fn expect_report(name: Str, exit_code: u8 = 0, option: Str? = none) {
  (flag, suffix) = if option is some(word) { ("--{word}", ".{word}") } else { ("", "") }
  site = case_site(name)
  expected = CommandResult { exit_code, stdout: case_text("{name}{suffix}.txt") }
  write_file("case.json", site.text)
  expect run_command("{flag} case.json".trim()) == expected
  expect run_on(site, flag) == expected
}

test "inverts that are typed 2 ft too low are refused" with scenarios {
  low_outlet = example.set("trench.outlet_invert", "97.6")
  (site, name, bed) = each(
    (low_outlet.set("trench.inlet_invert", "97.8"), "inlet_invert", "100.2"),
    (low_outlet, "outlet_invert", "100"),
  )
  with_tool(() => {
    expect run_on(site) == CommandResult {
      exit_code: 2,
      stderr: "culvert: trench.{name}: puts every pipe too deep below the stream's bed, at {bed}\n",
    }
  })
}

test "inverts below the channel's bed are refused, though a ditch is as low" with scenarios {
  // Each ditch follows the second point of its section.
  site = example
    .set("trench.inlet_invert", "98.4")
    .set("trench.outlet_invert", "98.2")
    .set("stream.downstream[0].points[1]", "[30, 103.6], [40, 103.5], [45, 98.5], [50, 103.3]")
    .set("stream.upstream[0].points[1]", "[40, 104.4], [60, 104], [65, 98.7], [70, 103.8]")
  with_tool(() => {
    expect run_on(site) == CommandResult {
      exit_code: 2,
      stderr: "culvert: trench.inlet_invert: puts every pipe too deep below the stream's bed, at 100.2\n",
    }
  })
}

test "a pipe is sunk below the channel's bed, and only floods use the ditch" with scenarios {
  with_tool(() => expect_report("ditch-lane"))
}

test "pipes that are too deep are left out, and one that's a fifth below is kept" with scenarios {
  with_tool(() => expect_report("deep-pipes"))
}

test "a fall into the inlet is printed, and blocks fish if it's above the limit" with scenarios {
  (name, exit_code) = each(("inlet-fall", u8(1)), ("slight-inlet-fall", u8(0)))
  with_tool(() => expect_report(name, exit_code))
}

test "fish fall into the inlet from the channel, though a ditch beside it is lower" with scenarios {
  with_tool(() => expect_report("sedge-lane", 1))
}

test "a steep pipe runs fast, and its inlet governs, in either form or mitered" with scenarios {
  with_tool(() => expect_report("quarry-track"))
}

test "a field at a narrows is flooded if it's lower than the pond behind the road" with scenarios {
  with_tool(() => expect_report("narrows"))
}

test "a channel that deepens between two sections doesn't hide a flooded field" with scenarios {
  with_tool(() => expect_report("meadow-lane", 1))
}

test "a pool doesn't lower the water at the fields above it" with scenarios {
  with_tool(() => expect_report("pool-lane"))
}

test "a flood's pond is above the drain that the outlet's ditch opens into" with scenarios {
  with_tool(() => expect_report("fen-lane", 1))
}

test "in meters, a weir coefficient of 2 is used, and the one for feet is refused" with scenarios {
  for_feet = case_site("low-lane").set("road.weir_coefficient", "2.6")
  with_tool(() => {
    expect_report("low-lane")
    expect run_on(for_feet) == CommandResult {
      exit_code: 2,
      stderr: "culvert: road.weir_coefficient: must be at most 2 in meters\n",
    }
  })
}

test "a sunk pipe passes fish on a steep stream, and a check flood's washout is told"
    with scenarios {
  with_tool(() => expect_report("steep-brook"))
}

test "if gravel is required, bare pipes aren't listed and buried inverts are accepted"
    with scenarios {
  optional = case_site("mill-race").rewrite(`, "required": true`, "")
  with_tool(() => {
    expect_report("mill-race")
    expect run_on(optional) == CommandResult {
      exit_code: 2,
      stderr: "culvert: trench.inlet_invert: puts every pipe too deep below the stream's bed, at 100.24\n",
    }
  })
}

test "a sunk pipe that exactly fits is kept, and each that doesn't fit is named" with scenarios {
  with_tool(() => expect_report("sunk-under-low-lane"))
}

test "if only washing out prevents a recommendation, that's the reason" with scenarios {
  with_tool(() => expect_report("alder-beck", 1))
}

test "gravel washes out as a flood rises, though it would stay at the flood's peak" with scenarios {
  with_tool(() => expect_report("rising-flood", 1))
}

test "each check flood that washes the gravel out is told, in the site's order" with scenarios {
  with_tool(() => expect_report("withy-lane"))
}

test "a bare pipe wins a tie, and one that's too deep is still tried sunk" with scenarios {
  with_tool(() => expect_report("flat-drain"))
}

test "a percent above 50 is refused, and so is a pipe that's shorter than the bed's fall"
    with scenarios {
  site = case_site("steep-brook")
  short = site.set("trench.length", "0.4").set("trench.inlet_invert", "100")
  (file, name) =
    each((site.set("gravel.percents", "[20, 51]"), "gravel.percents"), (short, "trench.length"))
  with_tool(() => {
    run = run_on(file)
    expect run.exit_code == 2 and run.stdout == "" and run.stderr.contains(name)
  })
}

test "--profiles follows a sunk option's gravel, and measures depths from it" with scenarios {
  // The box is full, with 2.1 above a bed that's at 100.08.
  full_box = """
    100-year       4.94  stays

    Profile in the 10-year flood:
    From inlet   Level  Depth  Speed
          0.00  102.18   2.10   3.82
    """
  with_tool(() => {
    expect run_on(case_site("sunk-under-low-lane"), "--profiles").stdout.contains(full_box)
  })
}

test "--dry-road also recommends the smallest option that keeps the road dry" with scenarios {
  with_tool(() => expect_report("twin-drains", option: "dry-road"))
}

test "if no option keeps the road dry, --dry-road says so, and still exits with 0" with scenarios {
  with_tool(() => expect_report("low-lane", option: "dry-road"))
}

test "a sunk pipe can keep the road dry, and a check flood may still cross it" with scenarios {
  with_tool(() => expect_report("orchard-track", option: "dry-road"))
}

test "the dry road's paragraph is printed in full for the same option" with scenarios {
  required = case_site("steep-brook").set("gravel.required", "true")
  with_tool(() => {
    expect_report("dairy-lane", option: "dry-road")
    expect run_on(required, "--dry-road")
      == CommandResult { stdout: case_text("steep-brook-required.dry-road.txt") }
  })
}

test "a road isn't dry if the stream stands above it at the inlet" with scenarios {
  with_tool(() => expect_report("hollow-lane", option: "dry-road"))
}

test "a check flood that stands above the road is told, though none of it crosses" with scenarios {
  with_tool(() => expect_report("hollow-lane-check", option: "dry-road"))
}

test "if nothing is recommended or nothing fits, there's none for a dry road either"
    with scenarios {
  name = each("ford-lane", "shallow-lane")
  with_tool(() => expect_report(name, 1, option: "dry-road"))
}

test "with --dry-road, a mistake in the site file is refused as it is without" with scenarios {
  site = case_site("twin-drains").set("road.elevation", "99")
  with_tool(() => {
    run = run_on(site, "--dry-road")
    expect run.exit_code == 2 and run.stdout == "" and run.stderr.contains("road.elevation")
    expect run == run_on(site)
  })
}

test "--dry-road only adds its paragraph, on either side of --profiles" with scenarios {
  name = each("twin-drains", "low-lane", "ford-lane")
  paragraph = case_text("{name}.dry-road.txt").split_text("\n\n").map(part => Text(part))[2]
  site = case_site(name)
  with_tool(() => {
    plain = run_on(site, "--profiles")
    stdout = plain.stdout.replace("\nOptions, each", "\n{paragraph}\n\nOptions, each")
    expect stdout != plain.stdout and stdout.contains("\nProfile in")
    for flags in ["--dry-road --profiles", "--profiles --dry-road"] {
      expect run_on(site, flags) == CommandResult { ..plain, stdout }
    }
  })
}

test "--help describes --dry-road" with scenarios {
  with_tool(() => {
    expect run_command("--help").stdout.contains("--dry-road  also recommend the smallest")
  })
}

test "with no recommendation, it says why and exits with 1" with scenarios {
  no_fish = example.set("fish.min_depth", "2")
  low_box = example.set("trench.max_pipes", "1").set("catalog[4].opening.rise", "2")
  (site, reason) = each(
    (no_fish, "every option blocks fish"),
    (example.set("fields[0].elevation", "103"), "every option floods a field"),
    (no_fish.set("fields[0].elevation", "103"), "every option floods a field and blocks fish"),
    (low_box, "every option that spares the fields blocks fish"),
    (example.set("trench.width", "2"), "no pipe in the catalog fits under the road"),
  )
  with_tool(() => {
    run = run_on(site)
    expect run.exit_code == 1 and not run.stdout.contains("Recommended")
    expect run.stdout.contains("\nNo recommendation: {reason}.\n")
  })
}

test "if one option floods a field and the other blocks fish, both are ranked" with scenarios {
  with_tool(() => expect_report("heron-lane", 1))
}

test "a pipe that doesn't fit is named, with the reason" with scenarios {
  with_tool(() => {
    report = run_on(example.set("trench.width", "7")).stdout
    expect report.contains("Left out: 6 x 4 ft box is too wide for the trench.\n")
    expect report.contains("Left out: 84 in corrugated is too tall")
  })
}

test "a survey that's too low for the water gets a warning" with scenarios {
  low = example
    .set("stream.downstream[0].points[0]", "[0, 103.6]")
    .set("stream.upstream[0].points[0]", "[0, 105]")
  with_tool(() => {
    report = run_on(low).stdout
    expect report.contains("Warning: water rises above an end of the survey at 0 ft downstream.")
    expect report.contains("Warning: water rises above an end of the survey at 0 ft upstream.")
  })
}

test "water above a survey is held by walls, and each such section is named" with scenarios {
  with_tool(() => expect_report("short-survey"))
}

test "--profiles prints the water along each pipe, at every flow" with scenarios {
  // Each pipe of 3 ft carries a third of 160 cfs, and is full.
  full_pipe = """
    Profile in the 25-year flood:
    From inlet   Level  Depth  Speed
          0.00  102.80   3.00   7.55
          4.40  102.78   3.00   7.55
    """
  with_tool(() => {
    report = run_command("--profiles site.json").stdout
    expect report.contains(full_pipe)
    expect report.count("Profile in") == 10 * 3 and report.count("Profile at") == 10 * 2
  })
}

test "--profiles follows the roof of a full pipe, and the surface of a low flow" with scenarios {
  with_tool(() => expect_report("drowned-lane", option: "profiles"))
}

test "a field that's just beyond the survey is refused" with scenarios {
  with_tool(() => {
    expect run_on(case_site("far-field")) == CommandResult {
      exit_code: 2,
      stderr: "culvert: fields[0].distance: is beyond the last section upstream, at 200\n",
    }
  })
}

test "bad input exits with 2, and prints no report" with scenarios {
  with_tool(() => {
    expect run_command("x")
      == CommandResult { exit_code: 2, stderr: "culvert: \"x\": no such file or folder\n" }
    expect run_on(example.set("units", `"metric"`))
      == CommandResult { exit_code: 2, stderr: "culvert: line 3: units: must be si or us\n" }
    expect run_command("").exit_code == 2
    expect run_command("--help").stdout.contains("usage")
  })
}

test "a reader that goes away ends the tool with 141" with scenarios {
  with_tool(() => {
    process = start_command("site.json")
    process.close_output()
    expect process.wait_for_exit(1m) == 141
  })
}
