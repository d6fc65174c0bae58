// Which poses become rungs, for each rig and style.
import server/scenarios { run_command, write_file }
import ../body { JointRange }
import ../main { prints_table, with_tool, write_bands, write_member }
import ../samples { member_with_least_hip, only_yellow }

// With the hips at 120°, the red band would pass 1 cm from the bar's center.
test "a rung's band doesn't run through the bar" with scenarios {
  with_tool(() => {
    expect run_command("me.json --bands crew.json --loop knees --anchor-up 20 --step 7 --table")
      == prints_table("band_near_bar")
  })
}

test "a band that passes clear of the bar is used" with scenarios {
  with_tool(() => {
    expect run_command("me.json --bands crew.json --anchor-up 20 --table")
      == prints_table("band_clear_of_bar")
  })
}

test "a band from overhead that ends above the bar is used" with scenarios {
  with_tool(() => {
    expect run_command("me.json --bands crew.json --hold planche --step 20 --angle-step 30 --table")
      == prints_table("band_from_overhead")
  })
}

// The anchor is overhead, and tucked knees are under the torso.
test "a rung's band doesn't run through the torso" with scenarios {
  with_tool(() => {
    options = "--hold planche --loop knees --from 120 --table"
    expect run_command("me.json --bands crew.json {options}") == prints_table("band_near_torso")
  })
}

test "a band that's tied 5 cm from the bar is tied at it" with scenarios {
  with_tool(() => {
    write_bands(only_yellow())
    expect run_command("me.json --bands crew.json --anchor-up 5 --table")
      == prints_table("band_tied_at_bar")
  })
}

// The hips at 70° with 2×yellow have rung 11's torque too, and that pose is found first.
test "a tie goes to the least swinging, though the poses share a torque and a style"
    with scenarios {
  with_tool(() => {
    options = "--hold planche --angle-step 10 --step 5 --table"
    expect run_command("me.json --bands crew.json {options}") == prints_table("tie_by_swinging")
  })
}

test "a ladder mixes every style with bands, and changes style seldom" with scenarios {
  with_tool(() => {
    options = "--legs together,one-leg,half-lay,straddle --hold planche --table"
    expect run_command("me.json --bands crew.json {options}") == prints_table("every_style")
  })
}

test "a loop at the ankles holds a one-leg pose by its straight leg" with scenarios {
  with_tool(() => {
    expect run_command("me.json --bands crew.json --legs one-leg --loop ankles --table")
      == prints_table("one_leg_by_ankle")
  })
}

test "a loop at the ankles holds the goal's shape, but no straddle" with scenarios {
  with_tool(() => {
    options = "--legs straddle --loop ankles --from 220 --table"
    expect run_command("me.json --bands crew.json {options}") == prints_table("straddle_by_ankles")
  })
}

test "a half-lay and a straddle keep the bend of a stiff member's goal" with scenarios {
  with_tool(() => {
    var stiff = member_with_least_hip(20)
    stiff.ranges.knee = JointRange { min_deg: 5, max_deg: 100 }
    stiff.ranges.max_spread_deg = 40
    write_member(stiff)
    expect run_command("me.json --legs straddle,half-lay --step 5 --angle-step 20 --table")
      == prints_table("stiff_styles")
  })
}

test "a one-leg pose is left out if its bent leg would touch the bar" with scenarios {
  with_tool(() => {
    var long_thighs = samples.member()
    long_thighs.segments.upper_arm.length_cm = 27.0
    long_thighs.segments.forearm.length_cm = 28.0
    long_thighs.segments.thigh.length_cm = 49.0
    write_member(long_thighs)
    expect run_command("me.json --legs one-leg --table") == prints_table("one_leg_near_bar")
  })
}

test "no other style needs the member's greatest spread" with scenarios {
  with_tool(() => {
    write_file("no_spread.json", samples.member_json_without_spread)
    for options in [
      "--legs one-leg",
      "--legs together,one-leg --from 242",
      "--legs half-lay,one-leg --hold back-lever",
      "--bands crew.json --legs one-leg --loop ankles",
      "--from-pose together:80",
      "--bands crew.json --from-pose together:97",
      "--legs together,one-leg --from-pose together:60",
      "--legs together,one-leg --hold back-lever --from-pose one-leg:100",
      "--legs half-lay --from-pose half-lay:110 --angle-step 30",
    ] {
      outcome = run_command("no_spread.json {options} --table")
      expect outcome.exit_code == 0 and outcome == run_command("me.json {options} --table")
    }
  })
}

test "the order of the styles and any repeats make no difference" with scenarios {
  with_tool(() => {
    options = "me.json --bands crew.json --from 0 --step 3 --table"
    outcome = run_command("{options} --legs together,one-leg,half-lay,straddle")
    expect outcome.exit_code == 0
    expect run_command("{options} --legs straddle,half-lay,straddle,one-leg,together") == outcome
  })
}

test "listing only together adds a column to the same ladder" with scenarios {
  with_tool(() => {
    named = run_command("me.json --bands crew.json --table --legs together").stdout
    expect named.contains("Rung      Legs  Hip°")
    expect named.replace("      Legs", "").replace("  together", "")
      == run_command("me.json --bands crew.json --table").stdout
  })
}
