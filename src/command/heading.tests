// What the heading says of the rig, the start, the bands and any strain.
import server/scenarios { CommandResult, run_command }
import ../bands { Stock }
import ../main { prints_table, with_tool, write_bands, write_member }
import ../printed
import ../samples {
  member_with_hard_tuck, member_with_least_hip, member_with_shoulder, one_band, only_yellow,
}

test "the heading says how to rig the bands, and why a ladder starts where it does" with scenarios {
  with_tool(() => {
    for (options, line) in [
      ("", "Bands run to the hips from the bar."),
      ("--hold planche", "Bands run to the hips from 120 cm above the bar."),
      ("--loop knees --anchor-up 20 --anchor-ahead -30", "knees from 20 cm above and 30 cm behind"),
      (
        "--hold back-lever",
        "With no band, the tightest tuck is left out: the lean that balances it is outside",
      ),
      (
        "--hold planche --anchor-up 0",
        `The band "red" suits no shape when one is used alone: the bands wouldn't ease`,
      ),
      ("--from 5", "No pose is as easy as 5.0 N·m, so the ladder starts at the easiest."),
      ("--from 0 --max-bands 4", "  2×yellow + 1×red + 1×purple\n"),
    ] {
      expect run_command("me.json --bands crew.json --table {options}").stdout.contains(line)
    }
  })
}

test "the heading only says that a start is too easy if it is" with scenarios {
  with_tool(() => {
    expect run_command("me.json --from 171.3").stdout.contains("No pose is as easy")
    expect not run_command("me.json --from 171.4").stdout.contains("No pose is as easy")
  })
}

// With this anchor, the bands pull the tuck forward into the shoulder's range.
test "the heading doesn't rule out a tuck that the ladder has with bands" with scenarios {
  with_tool(() => {
    options = "--hold back-lever --anchor-ahead 30 --from 0"
    output = run_command("me.json --bands crew.json --table {options}").stdout
    expect printed.table_rungs(output)[0].hip == 130
    expect not output.contains("The tightest tuck is left out:")
  })
}

test "the heading says why a tuck that's no easier than the goal is left out" with scenarios {
  with_tool(() => {
    write_member(member_with_hard_tuck())
    expect run_command("me.json").stdout.contains("left out: it's no easier than the goal.")
  })
}

test "the heading says how much extension the tuck needs" with scenarios {
  with_tool(() => {
    expect run_command("me.json --hold back-lever --table") == prints_table("tuck_needs_extension")
  })
}

test "the heading says how much flexion the tuck needs" with scenarios {
  with_tool(() => {
    write_member(member_with_shoulder(-60, 60))
    expect run_command("me.json --angle-step 30 --table") == prints_table("tuck_needs_flexion")
  })
}

test "the heading doesn't rule out a band that the ladder uses with another" with scenarios {
  with_tool(() => {
    options = "--hold planche --anchor-up 80 --from 0"
    output = run_command("me.json --bands crew.json --table {options}").stdout
    expect printed.table_rungs(output)[0].bands == "1×red + 1×purple"
    expect not output.contains(`The band "red" suits no shape:`)
  })
}

// The ladder is the one with no bands, and its heading ends with this band's notice.
fn prints_notice(band: Str, reason: Str) -> CommandResult {
  notice = "The band \"{band}\" suits no shape when one is used alone: {reason}."
  (heading, some(ladder)) =
    prints_table("no_bands").stdout.cut_text("\n\n") else panic("it has both")
  CommandResult { stdout: "{heading}\n{notice}\n\n{ladder}" }
}

test "the heading names a band that would touch the bar in every shape" with scenarios {
  with_tool(() => {
    write_bands(only_yellow())
    expect run_command("me.json --bands crew.json --anchor-up 6 --anchor-ahead 1 --table")
      == prints_notice("yellow", "a band would touch the bar")
  })
}

test "the heading says that a band which is too long would be slack" with scenarios {
  with_tool(() => {
    write_bands(one_band("green", [(104.0, 0.0), (200.0, 30.0)]))
    expect run_command("me.json --bands crew.json --table")
      == prints_notice("green", "a band would be slack")
  })
}

test "the heading names a band that would pass through the body in every shape" with scenarios {
  with_tool(() => {
    write_member(member_with_least_hip(100))
    expect run_command("me.json --bands crew.json --hold planche --loop knees").stdout.contains(
      `"yellow" suits no shape when one is used alone: a band would pass through the body.`
    )
  })
}

test "a band that would pass through the body leaves a ladder with no bands" with scenarios {
  with_tool(() => {
    write_member(member_with_least_hip(100))
    write_bands(Stock { bands: [samples.stock().bands[0]] })
    expect run_command("me.json --bands crew.json --hold planche --loop knees --table")
      == prints_table("band_through_body")
  })
}

// The goal's shape also balances at about 24°, where the band is overstretched.
test "a band's notice passes over a lean behind the bar, for one that's ahead" with scenarios {
  with_tool(() => {
    write_bands(one_band("green", [(35.0, 0.0), (80.0, 45.0), (200.0, 90.0)]))
    expect run_command("me.json --bands crew.json --anchor-up 140 --anchor-ahead 20 --table")
      == prints_notice("green", "a band would stretch past its last reading")
  })
}

// The band is as stiff as a rope, so the lean at which it goes taut misses the tolerance.
test "a band's notice doesn't pass over a lean ahead of the bar that doesn't balance"
    with scenarios {
  with_tool(() => {
    write_bands(one_band("green", [(110.0, 0.0), (110.001, 40.0)]))
    options = "--loop knees --anchor-up 60 --anchor-ahead -60 --angle-step 180 --table"
    expect run_command("me.json --bands crew.json {options}") == prints_table("rope")
  })
}

test "a band's notice doesn't say what the shoulder needs" with scenarios {
  with_tool(() => {
    write_member(member_with_shoulder(-60, 50))
    expect run_command("me.json --bands crew.json --hold planche").stdout
      .contains("is used alone: the lean that balances it is outside the shoulder's range.\n")
  })
}

// Rung 1 has 27.6 N·m on each knee, against 10.9 in the goal.
test "the heading names the rungs that strain a hip or a knee" with scenarios {
  with_tool(() => {
    expect run_command("me.json --bands crew.json --loop ankles --from 30 --table")
      == prints_table("strain")
  })
}

// The looped knee's torque is negative, and the bent one's is positive.
test "one leg's strain isn't hidden by the other's torque" with scenarios {
  with_tool(() => {
    options = "--legs one-leg --loop ankles --from 150 --table"
    expect run_command("me.json --bands crew.json {options}") == prints_table("one_leg_strain")
  })
}
