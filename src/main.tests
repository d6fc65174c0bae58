// These tests run the real main on a simulated machine.
import json
import server/scenarios { CommandResult, run_command, start_command, write_file }
import ./bands { Stock }
import ./body { Body, Degrees, JointRange }
import ./model
import ./printed
import ./samples { one_band }

pub fn with_tool(scene: fn()) {
  scenarios.run(
    main,
    autostart: false,
    files: [("me.json", samples.member_json), ("crew.json", samples.bands_json)],
    scene,
  )
}

fn write_member(member: Body, path: Str = "me.json") { write_file(path, json.encode(member)) }

fn write_bands(stock: Stock) { write_file("crew.json", json.encode(stock)) }

// Their hips bend to 30°, and their knees don't straighten past 90°. So bending the hips lifts the
// shins out, and makes the tuck harder than the goal.
fn member_with_hard_tuck() -> Body {
  var member = samples.member()
  member.ranges.hip.max_deg = 30
  member.ranges.knee.min_deg = 90
  member
}

fn member_with_shoulder(min_deg: Degrees, max_deg: Degrees) -> Body {
  var member = samples.member()
  member.ranges.shoulder = JointRange { min_deg, max_deg }
  member
}

fn member_with_least_hip(min_deg: Degrees) -> Body {
  var member = samples.member()
  member.ranges.hip.min_deg = min_deg
  member
}

fn only_yellow() -> Stock {
  var stock = samples.stock()
  for edit band in stock.bands {
    if band.name != "yellow" { band.owned = 0 }
  }

  stock
}

fn refused(exit_code: u8, message: Str) -> CommandResult {
  CommandResult { exit_code, stderr: "hold-ladder: {message}\n" }
}

const tables = embed "../test/tables/"
const drawings = embed "../test/drawings/"

fn prints_file(folder: [(Str, [u8])], name: Str) -> CommandResult {
  file = folder.first_where(((path, _)) => path == "{name}.txt") else panic("there's such a file")
  CommandResult { stdout: file.1.utf8_lossy() }
}

// A run that succeeds, and prints exactly this file of test/tables/.
fn prints_table(name: Str) -> CommandResult { prints_file(tables, name) }

// A run that succeeds, and prints exactly this file of test/drawings/.
fn prints_drawing(name: Str) -> CommandResult { prints_file(drawings, name) }

test "the drawing shows each pose, its band and the gaps" with scenarios {
  with_tool(() => {
    expect run_command("me.json --bands crew.json --step 35 --angle-step 180 --max-bands 1")
      == prints_drawing("front_lever")
  })
}

test "a back lever and a planche are drawn with bands at the knees and ankles" with scenarios {
  (options, name) = each(
    ("--hold back-lever --loop knees --from 130 --angle-step 90", "back_lever"),
    (
      "--hold planche --loop ankles --anchor-ahead -60 --anchor-up 100 --from 150 --angle-step 180",
      "planche",
    ),
  )
  with_tool(() => {
    expect run_command("me.json --bands crew.json --step 70 --max-bands 1 {options}")
      == prints_drawing(name)
  })
}

test "each style is drawn, and named in its caption" with scenarios {
  with_tool(() => {
    expect run_command(
      "me.json --legs one-leg,half-lay,straddle --from 222 --step 8 --angle-step 90"
    ) == prints_drawing("styles")
  })
}

test "a one-leg pose is drawn with its band on the straight leg" with scenarios {
  with_tool(() => {
    options = "--legs one-leg --loop ankles --from 150 --angle-step 90 --step 40 --max-bands 1"
    expect run_command("me.json --bands crew.json {options}") == prints_drawing("one_leg_by_ankle")
  })
}

test "a table lists each rung, and marks the gaps" with scenarios {
  with_tool(() => {
    expect run_command("me.json --table --step 40 --angle-step 90") == prints_table("gap")
  })
}

test "the heading says how to rig the bands, and why a ladder starts where it does" with scenarios {
  with_tool(() => {
    for (options, line) in [
      ("", "Bands run to the hips from the bar."),
      ("--hold planche", "Bands run to the hips from 120 cm above the bar."),
      ("--loop knees --anchor-up 20 --anchor-ahead -30", "knees from 20 cm above and 30 cm behind"),
      (
        "--hold back-lever",
        "With no band, the tightest tuck is left out: the lean that balances it is outside",
      ),
      (
        "--hold planche --anchor-up 0",
        `The band "red" suits no shape when one is used alone: the bands wouldn't ease`,
      ),
      ("--from 5", "No pose is as easy as 5.0 N·m, so the ladder starts at the easiest."),
      ("--from 0 --max-bands 4", "  2×yellow + 1×red + 1×purple\n"),
    ] {
      expect run_command("me.json --bands crew.json --table {options}").stdout.contains(line)
    }
  })
}

test "the heading only says that a start is too easy if it is" with scenarios {
  with_tool(() => {
    expect run_command("me.json --from 171.3").stdout.contains("No pose is as easy")
    expect not run_command("me.json --from 171.4").stdout.contains("No pose is as easy")
  })
}

// With this anchor, the bands pull the tuck forward into the shoulder's range.
test "the heading doesn't rule out a tuck that the ladder has with bands" with scenarios {
  with_tool(() => {
    options = "--hold back-lever --anchor-ahead 30 --from 0"
    output = run_command("me.json --bands crew.json --table {options}").stdout
    expect printed.table_rungs(output)[0].hip == 130
    expect not output.contains("The tightest tuck is left out:")
  })
}

test "the heading doesn't rule out a band that the ladder uses with another" with scenarios {
  with_tool(() => {
    options = "--hold planche --anchor-up 80 --from 0"
    output = run_command("me.json --bands crew.json --table {options}").stdout
    expect printed.table_rungs(output)[0].bands == "1×red + 1×purple"
    expect not output.contains(`The band "red" suits no shape:`)
  })
}

test "the heading says why a tuck that's no easier than the goal is left out" with scenarios {
  with_tool(() => {
    write_member(member_with_hard_tuck())
    expect run_command("me.json").stdout.contains("left out: it's no easier than the goal.")
  })
}

// With the hips at 120°, the red band would pass 1 cm from the bar's center.
test "a rung's band doesn't run through the bar" with scenarios {
  with_tool(() => {
    expect run_command("me.json --bands crew.json --loop knees --anchor-up 20 --step 7 --table")
      == prints_table("band_near_bar")
  })
}

test "a band that passes clear of the bar is used" with scenarios {
  with_tool(() => {
    expect run_command("me.json --bands crew.json --anchor-up 20 --table")
      == prints_table("band_clear_of_bar")
  })
}

test "a band from overhead that ends above the bar is used" with scenarios {
  with_tool(() => {
    expect run_command("me.json --bands crew.json --hold planche --step 20 --angle-step 30 --table")
      == prints_table("band_from_overhead")
  })
}

// The anchor is overhead, and tucked knees are under the torso.
test "a rung's band doesn't run through the torso" with scenarios {
  with_tool(() => {
    options = "--hold planche --loop knees --from 120 --table"
    expect run_command("me.json --bands crew.json {options}") == prints_table("band_near_torso")
  })
}

test "the heading names a band that would pass through the body in every shape" with scenarios {
  with_tool(() => {
    write_member(member_with_least_hip(100))
    expect run_command("me.json --bands crew.json --hold planche --loop knees").stdout.contains(
      `"yellow" suits no shape when one is used alone: a band would pass through the body.`
    )
  })
}

test "a band that would pass through the body leaves a ladder with no bands" with scenarios {
  with_tool(() => {
    write_member(member_with_least_hip(100))
    write_bands(Stock { bands: [samples.stock().bands[0]] })
    expect run_command("me.json --bands crew.json --hold planche --loop knees --table")
      == prints_table("band_through_body")
  })
}

test "a band that's tied 5 cm from the bar is tied at it" with scenarios {
  with_tool(() => {
    write_bands(only_yellow())
    expect run_command("me.json --bands crew.json --anchor-up 5 --table")
      == prints_table("band_tied_at_bar")
  })
}

// The ladder is the one with no bands, and its heading ends with this band's notice.
fn prints_notice(band: Str, reason: Str) -> CommandResult {
  notice = "The band \"{band}\" suits no shape when one is used alone: {reason}."
  (heading, some(ladder)) =
    prints_table("no_bands").stdout.cut_text("\n\n") else panic("it has both")
  CommandResult { stdout: "{heading}\n{notice}\n\n{ladder}" }
}

test "the heading names a band that would touch the bar in every shape" with scenarios {
  with_tool(() => {
    write_bands(only_yellow())
    expect run_command("me.json --bands crew.json --anchor-up 6 --anchor-ahead 1 --table")
      == prints_notice("yellow", "a band would touch the bar")
  })
}

test "the heading says that a band which is too long would be slack" with scenarios {
  with_tool(() => {
    write_bands(one_band("green", [(104.0, 0.0), (200.0, 30.0)]))
    expect run_command("me.json --bands crew.json --table")
      == prints_notice("green", "a band would be slack")
  })
}

// The goal's shape also balances at about 24°, where the band is overstretched.
test "a band's notice passes over a lean behind the bar, for one that's ahead" with scenarios {
  with_tool(() => {
    write_bands(one_band("green", [(35.0, 0.0), (80.0, 45.0), (200.0, 90.0)]))
    expect run_command("me.json --bands crew.json --anchor-up 140 --anchor-ahead 20 --table")
      == prints_notice("green", "a band would stretch past its last reading")
  })
}

// The band is as stiff as a rope, so the lean at which it goes taut misses the tolerance.
test "a band's notice doesn't pass over a lean ahead of the bar that doesn't balance"
    with scenarios {
  with_tool(() => {
    write_bands(one_band("green", [(110.0, 0.0), (110.001, 40.0)]))
    options = "--loop knees --anchor-up 60 --anchor-ahead -60 --angle-step 180 --table"
    expect run_command("me.json --bands crew.json {options}") == prints_table("rope")
  })
}

test "a start that two styles share is the one that needs no change of style" with scenarios {
  with_tool(() => {
    expect run_command("me.json --legs together,one-leg --from 242 --table")
      == prints_table("shared_start")
  })
}

// The hips at 70° with 2×yellow have rung 11's torque too, and that pose is found first.
test "a tie goes to the least swinging, though the poses share a torque and a style"
    with scenarios {
  with_tool(() => {
    options = "--hold planche --angle-step 10 --step 5 --table"
    expect run_command("me.json --bands crew.json {options}") == prints_table("tie_by_swinging")
  })
}

test "a ladder mixes every style with bands, and changes style seldom" with scenarios {
  with_tool(() => {
    options = "--legs together,one-leg,half-lay,straddle --hold planche --table"
    expect run_command("me.json --bands crew.json {options}") == prints_table("every_style")
  })
}

test "without the tuck, a ladder starts at the easiest style's tightest shape" with scenarios {
  with_tool(() => {
    expect run_command("me.json --legs half-lay,one-leg --hold back-lever --table")
      == prints_table("start_without_tuck")
  })
}

test "a tuck that's no easier than the goal gives way to a half-lay" with scenarios {
  with_tool(() => {
    write_member(member_with_hard_tuck())
    expect run_command("me.json --legs half-lay --table") == prints_table("hard_tuck")
  })
}

test "a tuck that only holds with bands can start a ladder from a torque" with scenarios {
  with_tool(() => {
    options = "--hold back-lever --anchor-ahead 30 --from 0 --max-bands 3 --step 30 --angle-step 45"
    expect run_command("me.json --bands crew.json {options} --table")
      == prints_table("tuck_only_with_bands")
  })
}

test "a loop at the ankles holds a one-leg pose by its straight leg" with scenarios {
  with_tool(() => {
    expect run_command("me.json --bands crew.json --legs one-leg --loop ankles --table")
      == prints_table("one_leg_by_ankle")
  })
}

// Rung 1 has 27.6 N·m on each knee, against 10.9 in the goal.
test "the heading names the rungs that strain a hip or a knee" with scenarios {
  with_tool(() => {
    expect run_command("me.json --bands crew.json --loop ankles --from 30 --table")
      == prints_table("strain")
  })
}

// The looped knee's torque is negative, and the bent one's is positive.
test "one leg's strain isn't hidden by the other's torque" with scenarios {
  with_tool(() => {
    options = "--legs one-leg --loop ankles --from 150 --table"
    expect run_command("me.json --bands crew.json {options}") == prints_table("one_leg_strain")
  })
}

test "a loop at the ankles holds the goal's shape, but no straddle" with scenarios {
  with_tool(() => {
    options = "--legs straddle --loop ankles --from 220 --table"
    expect run_command("me.json --bands crew.json {options}") == prints_table("straddle_by_ankles")
  })
}

test "a half-lay and a straddle keep the bend of a stiff member's goal" with scenarios {
  with_tool(() => {
    var stiff = member_with_least_hip(20)
    stiff.ranges.knee = JointRange { min_deg: 5, max_deg: 100 }
    stiff.ranges.max_spread_deg = 40
    write_member(stiff)
    expect run_command("me.json --legs straddle,half-lay --step 5 --angle-step 20 --table")
      == prints_table("stiff_styles")
  })
}

test "a one-leg pose is left out if its bent leg would touch the bar" with scenarios {
  with_tool(() => {
    var long_thighs = samples.member()
    long_thighs.segments.upper_arm.length_cm = 27.0
    long_thighs.segments.forearm.length_cm = 28.0
    long_thighs.segments.thigh.length_cm = 49.0
    write_member(long_thighs)
    expect run_command("me.json --legs one-leg --table") == prints_table("one_leg_near_bar")
  })
}

test "a straddle needs the member's greatest spread" with scenarios {
  with_tool(() => {
    write_file("me.json", samples.member_json_without_spread)
    expect run_command("me.json --legs together,straddle --table")
      == refused(2, `me.json: "ranges.max_spread_deg": is needed for a straddle`)
  })
}

test "no other style needs the member's greatest spread" with scenarios {
  with_tool(() => {
    write_file("no_spread.json", samples.member_json_without_spread)
    for options in [
      "--legs one-leg",
      "--legs together,one-leg --from 242",
      "--legs half-lay,one-leg --hold back-lever",
      "--bands crew.json --legs one-leg --loop ankles",
      "--from-pose together:80",
      "--bands crew.json --from-pose together:97",
      "--legs together,one-leg --from-pose together:60",
      "--legs together,one-leg --hold back-lever --from-pose one-leg:100",
      "--legs half-lay --from-pose half-lay:110 --angle-step 30",
    ] {
      outcome = run_command("no_spread.json {options} --table")
      expect outcome.exit_code == 0 and outcome == run_command("me.json {options} --table")
    }
  })
}

test "an unknown or empty style exits with 2" with scenarios {
  with_tool(() => {
    for styles in ["", ",", "one-leg,", ",one-leg", "together,,straddle", "one_leg", "Straddle"] {
      expect run_command("me.json --legs={styles}") == refused(
        2,
        "--legs must be a comma-separated list of together, one-leg, half-lay or straddle (see --help)",
      )
    }
  })
}

test "the order of the styles and any repeats make no difference" with scenarios {
  with_tool(() => {
    options = "me.json --bands crew.json --from 0 --step 3 --table"
    outcome = run_command("{options} --legs together,one-leg,half-lay,straddle")
    expect outcome.exit_code == 0
    expect run_command("{options} --legs straddle,half-lay,straddle,one-leg,together") == outcome
  })
}

test "listing only together adds a column to the same ladder" with scenarios {
  with_tool(() => {
    named = run_command("me.json --bands crew.json --table --legs together").stdout
    expect named.contains("Rung      Legs  Hip°")
    expect named.replace("      Legs", "").replace("  together", "")
      == run_command("me.json --bands crew.json --table").stdout
  })
}

test "a ladder starts from a named pose that's between two rungs" with scenarios {
  with_tool(() => {
    expect run_command("me.json --from-pose together:80 --table")
      == prints_table("named_between_rungs")
  })
}

test "the rungs above a named pose use bands, but not in its shape" with scenarios {
  with_tool(() => {
    expect run_command("me.json --bands crew.json --from-pose together:97 --table")
      == prints_table("named_with_bands")
  })
}

test "a named pose is rung 1, though another with its torque needs no change of style"
    with scenarios {
  with_tool(() => {
    expect run_command("me.json --legs together,one-leg --from-pose together:60 --table")
      == prints_table("named_shared_torque")
  })
}

test "the heading still says that the tuck is left out when a pose is named" with scenarios {
  with_tool(() => {
    options = "--legs together,one-leg --hold back-lever --from-pose one-leg:100 --table"
    expect run_command("me.json {options}") == prints_table("named_without_tuck")
  })
}

test "a named straddle's spread needn't be a multiple of the angle step" with scenarios {
  with_tool(() => {
    options = "--legs half-lay,straddle --hold planche --from-pose straddle:48 --table"
    expect run_command("me.json --bands crew.json {options}") == prints_table("named_straddle")
  })
}

test "a named half-lay's angle is its knees'" with scenarios {
  with_tool(() => {
    expect run_command("me.json --legs half-lay --from-pose half-lay:110 --angle-step 30 --table")
      == prints_table("named_half_lay")
  })
}

test "naming the goal gives one rung, though its style isn't listed" with scenarios {
  with_tool(() => {
    write_member(member_with_least_hip(20))
    expect run_command("me.json --bands crew.json --legs one-leg --from-pose together:20 --table")
      == prints_table("named_goal")
  })
}

test "a pose that's named in any other form exits with 2" with scenarios {
  with_tool(() => {
    for value in [
      "90", "", ":", "together", "together:", ":90", "tuck:90", "Together:90", "one_leg:90",
      "together:0", "together:181", "together:-5", "together:+90", "together:90.0", "together:90°",
      "together:90:1", "together,one-leg:90", "together:99999999999999999999",
    ] {
      expect run_command("me.json --from-pose={value} --table") == refused(
        2,
        "--from-pose must be STYLE:ANGLE, with together, one-leg, half-lay or straddle and whole "
          + "degrees from 1 to 180 (see --help)",
      )
    }
  })
}

test "a ladder can't start from both a pose and a torque" with scenarios {
  with_tool(() => {
    expect run_command("me.json --from-pose together:90 --from 200 --table")
      == refused(2, "--from and --from-pose can't both be given (see --help)")
  })
}

test "a pose that the ladder can't start from exits with 2, and says why" with scenarios {
  with_tool(() => {
    write_member(member_with_least_hip(20), "stiff.json")
    write_file("no_spread.json", samples.member_json_without_spread)
    var pike = samples.member()
    pike.ranges.knee.max_deg = 0
    write_member(pike, "pike.json")
    for (options, named, why) in [
      ("me.json", "straddle:40", "its style isn't listed in --legs"),
      ("me.json --legs one-leg", "together:80", "its style isn't listed in --legs"),
      ("me.json --table", "together:131", "it's outside the hips' range (-10° to 130°)"),
      ("me.json", "together:180", "it's outside the hips' range (-10° to 130°)"),
      ("stiff.json --legs one-leg", "one-leg:19", "it's outside the hips' range (20° to 130°)"),
      ("me.json --legs half-lay", "half-lay:141", "it's outside the knees' range (0° to 140°)"),
      ("me.json --legs straddle", "straddle:91", "it's wider than the legs spread (up to 50°)"),
      (
        "no_spread.json --legs straddle --table",
        "straddle:40",
        `no_spread.json: "ranges.max_spread_deg": is needed for a straddle`,
      ),
      (
        "stiff.json --legs half-lay",
        "half-lay:10",
        "a half-lay's knees have to bend more than the goal's",
      ),
      (
        "me.json --hold back-lever",
        "together:130",
        "the lean that balances it is outside the shoulder's range "
          + "(it needs -65.9°, and the range is -60° to 180°)",
      ),
      ("pike.json", "together:115", "the body would touch the bar"),
      ("me.json", "together:1", "it's no easier than the goal"),
    ] {
      expect run_command("{options} --from-pose {named}")
        == refused(2, "the ladder can't start from --from-pose {named}: {why}")
    }
  })
}

test "a goal that can't be held exits with 1, whatever pose is named" with scenarios {
  with_tool(() => {
    write_member(member_with_shoulder(-40, 180), "stiff.json")
    unnamed = run_command("stiff.json --hold back-lever")
    expect unnamed.exit_code == 1
    for named in ["together:80", "together:131", "straddle:40"] {
      expect run_command("stiff.json --hold back-lever --from-pose {named}") == unnamed
    }
  })
}

test "the summary counts the rungs and the gaps" with scenarios {
  with_tool(() => {
    for (options, summary) in [
      ("--from 999", "\n1 rung, no gaps.\n"),
      ("--angle-step 90", "\n3 rungs, 2 gaps above 10.0 N·m."),
    ] {
      expect run_command("me.json {options}").stdout.contains(summary)
    }
  })
}

test "at the finest angle step, the summary suggests more styles" with scenarios {
  with_tool(() => {
    expect run_command("me.json --legs straddle --angle-step 1 --step 20 --table")
      == prints_table("advice_styles")
  })
}

test "at the finest angle step and in every style, it only suggests more bands" with scenarios {
  with_tool(() => {
    write_bands(one_band("purple", [(35.0, 0.0), (50.0, 14.0), (80.0, 27.0), (110.0, 37.0)]))
    options = "--legs together,one-leg,half-lay,straddle --loop ankles --angle-step 1 --step 20"
    expect run_command("me.json --bands crew.json {options} --from 100 --table")
      == prints_table("advice_bands")
  })
}

// The list always has a repeat, so that its length doesn't say if a style is missing.
test "the summary's advice can always be followed" (legs: model.Styles) with scenarios {
  with_tool(() => {
    for styles in [legs + [legs[0]], legs + model.Style.all] {
      options = "me.json --legs {styles.map(style => style.option).join(",")} --step 0.1 --table"
      can_add_style = Set.of(styles).size < 4
      for angle_step in [1, 2, 180] {
        can_go_finer = run_command("{options} --angle-step {angle_step - 1}").exit_code == 0
        advice = if can_go_finer {
          "A smaller --angle-step or more bands"
        } else if can_add_style {
          "More bands or more styles in --legs"
        } else {
          "More bands"
        }

        expect run_command("{options} --angle-step {angle_step}").stdout
          .ends_with(" N·m. {advice} may help.\n")
      }
    }
  })
}

test "a reader that stops early, as head does, ends the command quietly" with scenarios {
  with_tool(() => {
    process = start_command("me.json")
    process.close_output()
    expect process.wait_for_exit(5s) == 141
    expect process.stderr() == ""
  })
}

test "the help goes to standard output" with scenarios {
  with_tool(() => {
    outcome = run_command("--help")
    expect outcome.exit_code == 0 and outcome.stderr == ""
    expect outcome.stdout.starts_with("usage: hold-ladder [options] MEMBER\n")
    expect outcome.stdout.contains("\n  --from-pose STYLE:ANGLE ")
    expect outcome.stdout.ends_with("\n  -h, --help\n")
  })
}

test "a goal that can't be held exits with 1" with scenarios {
  with_tool(() => {
    write_member(member_with_shoulder(-40, 180), "stiff.json")
    expect run_command("stiff.json --hold back-lever") == refused(
      1,
      "the goal can't be held: the lean that balances it is outside the shoulder's range "
        + "(it needs -49.6°, and the range is -40° to 180°)",
    )
  })
}

test "a goal that's a tenth of a degree out of range is refused, with the numbers" with scenarios {
  with_tool(() => {
    var member = member_with_shoulder(-50, 180)
    member.segments.shin.length_cm = 37.0
    write_member(member)
    expect run_command("me.json --hold back-lever --table") == refused(
      1,
      "the goal can't be held: the lean that balances it is outside the shoulder's range "
        + "(it needs -50.1°, and the range is -50° to 180°)",
    )
  })
}

test "the heading says how much extension the tuck needs" with scenarios {
  with_tool(() => {
    expect run_command("me.json --hold back-lever --table") == prints_table("tuck_needs_extension")
  })
}

test "the heading says how much flexion the tuck needs" with scenarios {
  with_tool(() => {
    write_member(member_with_shoulder(-60, 60))
    expect run_command("me.json --angle-step 30 --table") == prints_table("tuck_needs_flexion")
  })
}

test "a band's notice doesn't say what the shoulder needs" with scenarios {
  with_tool(() => {
    write_member(member_with_shoulder(-60, 50))
    expect run_command("me.json --bands crew.json --hold planche").stdout
      .contains("is used alone: the lean that balances it is outside the shoulder's range.\n")
  })
}

test "a mistake in a file or an option exits with 2" with scenarios {
  with_tool(() => {
    torso_in_meters = samples.member_json.replace(`"length_cm": 51`, `"length_cm": 0.51`)
    write_file("meters.json", torso_in_meters)
    write_file("debt.json", samples.bands_json.replace(`"owned": 2`, `"owned": -2`))
    expect run_command("nobody.json") == refused(2, `"nobody.json": no such file or folder`)
    expect run_command("meters.json")
      == refused(2, `meters.json: "segments.torso.length_cm": must be 5 to 100`)
    expect run_command("me.json --bands debt.json")
      == refused(2, `debt.json: "bands[0].owned": must be at least 0, and not too large`)
    expect run_command("me.json --step 0") == refused(2, "--step: must be above 0 (see --help)")
    expect run_command("me.json --angle-step 0").exit_code == 2
  })
}
