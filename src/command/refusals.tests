// The runs that exit with 1 or 2, and what they say.
import server/scenarios { CommandResult, run_command, write_file }
import ../main { with_tool, write_member }
import ../samples { member_with_least_hip, member_with_shoulder }

fn refused(exit_code: u8, message: Str) -> CommandResult {
  CommandResult { exit_code, stderr: "hold-ladder: {message}\n" }
}

test "a goal that can't be held exits with 1" with scenarios {
  with_tool(() => {
    write_member(member_with_shoulder(-40, 180), "stiff.json")
    expect run_command("stiff.json --hold back-lever") == refused(
      1,
      "the goal can't be held: the lean that balances it is outside the shoulder's range "
        + "(it needs -49.6°, and the range is -40° to 180°)",
    )
  })
}

test "a goal that's a tenth of a degree out of range is refused, with the numbers" with scenarios {
  with_tool(() => {
    var member = member_with_shoulder(-50, 180)
    member.segments.shin.length_cm = 37.0
    write_member(member)
    expect run_command("me.json --hold back-lever --table") == refused(
      1,
      "the goal can't be held: the lean that balances it is outside the shoulder's range "
        + "(it needs -50.1°, and the range is -50° to 180°)",
    )
  })
}

test "a goal that can't be held exits with 1, whatever pose is named" with scenarios {
  with_tool(() => {
    write_member(member_with_shoulder(-40, 180), "stiff.json")
    unnamed = run_command("stiff.json --hold back-lever")
    expect unnamed.exit_code == 1
    for named in ["together:80", "together:131", "straddle:40"] {
      expect run_command("stiff.json --hold back-lever --from-pose {named}") == unnamed
    }
  })
}

test "a mistake in a file or an option exits with 2" with scenarios {
  with_tool(() => {
    torso_in_meters = samples.member_json.replace(`"length_cm": 51`, `"length_cm": 0.51`)
    write_file("meters.json", torso_in_meters)
    write_file("debt.json", samples.bands_json.replace(`"owned": 2`, `"owned": -2`))
    expect run_command("nobody.json") == refused(2, `"nobody.json": no such file or folder`)
    expect run_command("meters.json")
      == refused(2, `meters.json: "segments.torso.length_cm": must be 5 to 100`)
    expect run_command("me.json --bands debt.json")
      == refused(2, `debt.json: "bands[0].owned": must be at least 0, and not too large`)
    expect run_command("me.json --step 0") == refused(2, "--step: must be above 0 (see --help)")
    expect run_command("me.json --angle-step 0").exit_code == 2
  })
}

test "a straddle needs the member's greatest spread" with scenarios {
  with_tool(() => {
    write_file("me.json", samples.member_json_without_spread)
    expect run_command("me.json --legs together,straddle --table")
      == refused(2, `me.json: "ranges.max_spread_deg": is needed for a straddle`)
  })
}

test "an unknown or empty style exits with 2" with scenarios {
  with_tool(() => {
    for styles in ["", ",", "one-leg,", ",one-leg", "together,,straddle", "one_leg", "Straddle"] {
      expect run_command("me.json --legs={styles}") == refused(
        2,
        "--legs must be a comma-separated list of together, one-leg, half-lay or straddle (see --help)",
      )
    }
  })
}

test "a pose that's named in any other form exits with 2" with scenarios {
  with_tool(() => {
    for value in [
      "90", "", ":", "together", "together:", ":90", "tuck:90", "Together:90", "one_leg:90",
      "together:0", "together:181", "together:-5", "together:+90", "together:90.0", "together:90°",
      "together:90:1", "together,one-leg:90", "together:99999999999999999999",
    ] {
      expect run_command("me.json --from-pose={value} --table") == refused(
        2,
        "--from-pose must be STYLE:ANGLE, with together, one-leg, half-lay or straddle and whole "
          + "degrees from 1 to 180 (see --help)",
      )
    }
  })
}

test "a ladder can't start from both a pose and a torque" with scenarios {
  with_tool(() => {
    expect run_command("me.json --from-pose together:90 --from 200 --table")
      == refused(2, "--from and --from-pose can't both be given (see --help)")
  })
}

test "a pose that the ladder can't start from exits with 2, and says why" with scenarios {
  with_tool(() => {
    write_member(member_with_least_hip(20), "stiff.json")
    write_file("no_spread.json", samples.member_json_without_spread)
    var pike = samples.member()
    pike.ranges.knee.max_deg = 0
    write_member(pike, "pike.json")
    for (options, named, why) in [
      ("me.json", "straddle:40", "its style isn't listed in --legs"),
      ("me.json --legs one-leg", "together:80", "its style isn't listed in --legs"),
      ("me.json --table", "together:131", "it's outside the hips' range (-10° to 130°)"),
      ("me.json", "together:180", "it's outside the hips' range (-10° to 130°)"),
      ("stiff.json --legs one-leg", "one-leg:19", "it's outside the hips' range (20° to 130°)"),
      ("me.json --legs half-lay", "half-lay:141", "it's outside the knees' range (0° to 140°)"),
      ("me.json --legs straddle", "straddle:91", "it's wider than the legs spread (up to 50°)"),
      (
        "no_spread.json --legs straddle --table",
        "straddle:40",
        `no_spread.json: "ranges.max_spread_deg": is needed for a straddle`,
      ),
      (
        "stiff.json --legs half-lay",
        "half-lay:10",
        "a half-lay's knees have to bend more than the goal's",
      ),
      (
        "me.json --hold back-lever",
        "together:130",
        "the lean that balances it is outside the shoulder's range "
          + "(it needs -65.9°, and the range is -60° to 180°)",
      ),
      ("pike.json", "together:115", "the body would touch the bar"),
      ("me.json", "together:1", "it's no easier than the goal"),
    ] {
      expect run_command("{options} --from-pose {named}")
        == refused(2, "the ladder can't start from --from-pose {named}: {why}")
    }
  })
}
