// These tests run the real main on a simulated machine.
import json
import server/scenarios { CommandResult, run_command, start_command, write_file }
import ./bands { Stock }
import ./body { Body, Degrees, JointRange }
import ./model { Case, TooClose }
import ./printed
import ./samples { one_band }
import ./sketch

fn with_tool(scene: fn()) {
  scenarios.run(
    main,
    autostart: false,
    files: [("me.json", samples.member_json), ("crew.json", samples.bands_json)],
    scene,
  )
}

fn write_member(member: Body, path: Str = "me.json") { write_file(path, json.encode(member)) }

fn write_bands(stock: Stock) { write_file("crew.json", json.encode(stock)) }

// Their hips bend to 30°, and their knees don't straighten past 90°. So bending the hips lifts the
// shins out, and makes the tuck harder than the goal.
fn member_with_hard_tuck() -> Body {
  var member = samples.member()
  member.ranges.hip.max_deg = 30
  member.ranges.knee.min_deg = 90
  member
}

fn member_with_shoulder(min_deg: Degrees, max_deg: Degrees) -> Body {
  var member = samples.member()
  member.ranges.shoulder = JointRange { min_deg, max_deg }
  member
}

fn member_with_least_hip(min_deg: Degrees) -> Body {
  var member = samples.member()
  member.ranges.hip.min_deg = min_deg
  member
}

fn only_yellow() -> Stock {
  var stock = samples.stock()
  for edit band in stock.bands {
    if band.name != "yellow" { band.owned = 0 }
  }

  stock
}

fn refused(exit_code: u8, message: Str) -> CommandResult {
  CommandResult { exit_code, stderr: "hold-ladder: {message}\n" }
}

const front_lever_drawing: Str = embed "../test/front_lever.txt"
const back_lever_drawing: Str = embed "../test/back_lever.txt"
const planche_drawing: Str = embed "../test/planche.txt"
const styles_drawing: Str = embed "../test/styles.txt"

test "the drawing shows each pose, its band and the gaps" with scenarios {
  with_tool(() => {
    expect run_command("me.json --bands crew.json --step 35 --angle-step 180 --max-bands 1")
      == CommandResult { stdout: front_lever_drawing }
  })
}

test "a back lever and a planche are drawn with bands at the knees and ankles" with scenarios {
  (options, drawn) = each(
    ("--hold back-lever --loop knees --from 130 --angle-step 90", back_lever_drawing),
    (
      "--hold planche --loop ankles --anchor-ahead -60 --anchor-up 100 --from 150 --angle-step 180",
      planche_drawing,
    ),
  )
  with_tool(() => {
    expect run_command("me.json --bands crew.json --step 70 --max-bands 1 {options}")
      == CommandResult { stdout: drawn }
  })
}

test "each style is drawn, and named in its caption" with scenarios {
  with_tool(() => {
    expect run_command(
      "me.json --legs one-leg,half-lay,straddle --from 222 --step 8 --angle-step 90"
    ) == CommandResult { stdout: styles_drawing }
  })
}

test "a table lists each rung, and marks the gaps" with scenarios {
  expected = """
    Front lever for 70.0 kg, in steps of up to 40.0 N·m
    Torques are for both sides together. Lean is the arms' angle from the vertical.

    Rung  Hip°  Knee°  Lean°  Shoulder   Jump       Elbow    Hip  Knee  Bands
       1   130    130   24.1     171.4      -        90.4  -17.7  21.7  none
       2    90     90   30.2     210.9  +39.5       111.1   21.7  21.7  none
       3     0      0   40.4     272.3  +61.4  GAP  143.7   83.1  21.7  none

    3 rungs, 1 gap above 40.0 N·m. A smaller --angle-step or more bands may help.

    """
  with_tool(() => {
    expect run_command("me.json --table --step 40 --angle-step 90")
      == CommandResult { stdout: expected }
  })
}

test "the heading says how to rig the bands, and why a ladder starts where it does" with scenarios {
  with_tool(() => {
    for (options, line) in [
      ("", "Bands run to the hips from the bar."),
      ("--hold planche", "Bands run to the hips from 120 cm above the bar."),
      ("--loop knees --anchor-up 20 --anchor-ahead -30", "knees from 20 cm above and 30 cm behind"),
      (
        "--hold back-lever",
        "With no band, the tightest tuck is left out: the lean that balances it is outside",
      ),
      (
        "--hold planche --anchor-up 0",
        `The band "red" suits no shape when one is used alone: the bands wouldn't ease`,
      ),
      ("--from 5", "No pose is as easy as 5.0 N·m, so the ladder starts at the easiest."),
      ("--from 0 --max-bands 4", "  2×yellow + 1×red + 1×purple\n"),
    ] {
      expect run_command("me.json --bands crew.json --table {options}").stdout.contains(line)
    }
  })
}

test "the heading only says that a start is too easy if it is" with scenarios {
  with_tool(() => {
    expect run_command("me.json --from 171.3").stdout.contains("No pose is as easy")
    expect not run_command("me.json --from 171.4").stdout.contains("No pose is as easy")
  })
}

// With this anchor, the bands pull the tuck forward into the shoulder's range.
test "the heading doesn't rule out a tuck that the ladder has with bands" with scenarios {
  with_tool(() => {
    options = "--hold back-lever --anchor-ahead 30 --from 0"
    output = run_command("me.json --bands crew.json --table {options}").stdout
    expect printed.table_rungs(output)[0].hip == 130
    expect not output.contains("The tightest tuck is left out:")
  })
}

test "the heading doesn't rule out a band that the ladder uses with another" with scenarios {
  with_tool(() => {
    options = "--hold planche --anchor-up 80 --from 0"
    output = run_command("me.json --bands crew.json --table {options}").stdout
    expect printed.table_rungs(output)[0].bands == "1×red + 1×purple"
    expect not output.contains(`The band "red" suits no shape:`)
  })
}

test "the heading says why a tuck that's no easier than the goal is left out" with scenarios {
  with_tool(() => {
    write_member(member_with_hard_tuck())
    expect run_command("me.json").stdout.contains("left out: it's no easier than the goal.")
  })
}

// With the hips at 120°, the red band would pass 1 cm from the bar's center.
test "a rung's band doesn't run through the bar" with scenarios {
  expected = """
    Front lever for 70.0 kg, in steps of up to 7.0 N·m
    Torques are for both sides together. Lean is the arms' angle from the vertical.
    Bands run to the knees from 20 cm above the bar.

    Rung  Hip°  Knee°  Lean°  Shoulder  Jump       Elbow    Hip  Knee  Bands
       1   130    130   24.1     171.4     -        90.4  -17.7  21.7  none
       2     0      0   37.6     175.2  +3.8        93.4   38.7  21.7  1×red
       3   120    120   25.4     180.2  +5.0        95.1   -9.0  21.7  none
       4   105    105   27.5     187.2  +7.0        98.9    5.7  21.7  1×purple
       5   105    105   27.6     191.8  +4.6       101.3    5.8  21.7  1×red
       6    75     75   31.8     196.1  +4.3       103.8   22.9  21.7  1×yellow + 1×red
       7    75     75   32.0     202.9  +6.8       107.3   26.2  21.7  1×red
       8    90     90   30.1     209.3  +6.4       110.4   21.2  21.7  1×yellow
       9    75     75   32.4     215.4  +6.1       113.7   32.2  21.7  2×yellow
      10    75     75   32.5     221.2  +5.8       116.8   34.9  21.7  1×yellow
      11    75     75   32.7     226.8  +5.6       119.6   37.6  21.7  none
      12    60     60   34.8     230.0  +3.2       121.4   46.2  21.7  1×yellow
      13    45     45   36.8     239.2  +9.2  GAP  126.3   56.8  21.7  1×yellow
      14    60     60   35.1     241.6  +2.4       127.5   52.4  21.7  none
      15    15     15   39.4     248.4  +6.8       131.2   70.1  21.7  1×yellow
      16    45     45   37.3     254.3  +5.9       134.1   65.1  21.7  none
      17    30     30   39.0     264.1  +9.8  GAP  139.2   74.9  21.7  none
      18    15     15   40.1     270.2  +6.1       142.4   81.0  21.7  none
      19     0      0   40.4     272.3  +2.1       143.7   83.1  21.7  none

    19 rungs, 2 gaps above 7.0 N·m. A smaller --angle-step or more bands may help.

    """
  with_tool(() => {
    expect run_command("me.json --bands crew.json --loop knees --anchor-up 20 --step 7 --table")
      == CommandResult { stdout: expected }
  })
}

test "a band that passes clear of the bar is used" with scenarios {
  expected = """
    Front lever for 70.0 kg, in steps of up to 10.0 N·m
    Torques are for both sides together. Lean is the arms' angle from the vertical.
    Bands run to the hips from 20 cm above the bar.

    Rung  Hip°  Knee°  Lean°  Shoulder   Jump       Elbow    Hip  Knee  Bands
       1   130    130   24.1     171.4      -        90.4  -17.7  21.7  none
       2   120    120   25.4     180.2   +8.8        95.1   -9.0  21.7  none
       3    60     60   34.4     188.4   +8.2       100.0   52.4  21.7  1×red
       4   105    105   27.7     195.0   +6.6       102.8    5.8  21.7  none
       5    45     45   36.7     202.7   +7.7       107.4   65.1  21.7  1×red
       6    90     90   30.2     210.9   +8.2       111.1   21.7  21.7  none
       7    15     15   39.6     220.7   +9.8       116.8   81.0  21.7  1×red
       8    45     45   37.0     228.6   +7.9       120.8   65.1  21.7  2×yellow
       9    30     30   38.7     239.0  +10.4  GAP  126.3   74.9  21.7  2×yellow
      10    15     15   39.8     245.5   +6.5       129.8   81.0  21.7  2×yellow
      11    45     45   37.3     254.3   +8.8       134.1   65.1  21.7  none
      12    30     30   39.0     264.1   +9.8       139.2   74.9  21.7  none
      13     0      0   40.4     272.3   +8.2       143.7   83.1  21.7  none

    13 rungs, 1 gap above 10.0 N·m. A smaller --angle-step or more bands may help.

    """
  with_tool(() => {
    expect run_command("me.json --bands crew.json --anchor-up 20 --table")
      == CommandResult { stdout: expected }
  })
}

test "a band from overhead that ends above the bar is used" with scenarios {
  expected = """
    Planche for 70.0 kg, in steps of up to 20.0 N·m
    Torques are for both sides together. Lean is the arms' angle from the vertical.
    Bands run to the hips from 120 cm above the bar.

    Rung  Hip°  Knee°  Lean°  Shoulder   Jump    Elbow    Hip  Knee  Bands
       1   130    130   24.1     171.4      -     90.4  -17.7  21.7  none
       2   120    120   25.4     180.2   +8.8     95.1   -9.0  21.7  none
       3    90     90   28.9     199.7  +19.5    105.2   21.7  21.7  1×yellow
       4    90     90   30.2     210.9  +11.2    111.1   21.7  21.7  none
       5    60     60   34.1     229.7  +18.8    121.2   52.4  21.7  1×yellow
       6    60     60   35.1     241.6  +11.9    127.5   52.4  21.7  none
       7     0      0   39.7     259.5  +17.9    136.9   83.1  21.7  1×yellow
       8     0      0   40.4     272.3  +12.8    143.7   83.1  21.7  none

    8 rungs, no gaps.

    """
  with_tool(() => {
    expect run_command("me.json --bands crew.json --hold planche --step 20 --angle-step 30 --table")
      == CommandResult { stdout: expected }
  })
}

// The anchor is overhead, and tucked knees are under the torso.
test "a rung's band doesn't run through the torso" with scenarios {
  expected = """
    Planche for 70.0 kg, in steps of up to 10.0 N·m
    Torques are for both sides together. Lean is the arms' angle from the vertical.
    Bands run to the knees from 120 cm above the bar.
    The band "purple" suits no shape when one is used alone: it only balances with the shoulders behind the bar.
    No pose is as easy as 120.0 N·m, so the ladder starts at the easiest.

    Rung  Hip°  Knee°  Lean°  Shoulder  Jump    Elbow    Hip  Knee  Bands
       1    60     60   17.3     151.0     -     79.4   51.0  21.7  1×yellow + 1×red
       2    45     45   15.9     158.1  +7.1     82.8   51.3  21.7  1×yellow + 1×red
       3    60     60   22.0     165.1  +7.0     87.1   48.1  21.7  1×red
       4   130    130   24.1     171.4  +6.3     90.4  -17.7  21.7  none
       5   120    120   25.4     180.2  +8.8     95.1   -9.0  21.7  none
       6     0      0   20.5     190.0  +9.8     99.8   45.5  21.7  1×red
       7    60     60   29.1     198.1  +8.1    104.7   47.7  21.7  2×yellow
       8    45     45   30.0     207.7  +9.6    109.6   54.8  21.7  2×yellow
       9    90     90   30.2     210.9  +3.2    111.1   21.7  21.7  none
      10    60     60   32.3     218.9  +8.0    115.6   49.5  21.7  1×yellow
      11    75     75   32.7     226.8  +7.9    119.6   37.6  21.7  none
      12    45     45   33.8     229.9  +3.1    121.4   59.3  21.7  1×yellow
      13    30     30   35.0     238.9  +9.0    126.1   66.7  21.7  1×yellow
      14    15     15   35.8     245.2  +6.3    129.4   71.1  21.7  1×yellow
      15    45     45   37.3     254.3  +9.1    134.1   65.1  21.7  none
      16    30     30   39.0     264.1  +9.8    139.2   74.9  21.7  none
      17     0      0   40.4     272.3  +8.2    143.7   83.1  21.7  none

    17 rungs, no gaps.

    """
  with_tool(() => {
    options = "--hold planche --loop knees --from 120 --table"
    expect run_command("me.json --bands crew.json {options}") == CommandResult { stdout: expected }
  })
}

test "the heading names a band that would pass through the body in every shape" with scenarios {
  with_tool(() => {
    write_member(member_with_least_hip(100))
    expect run_command("me.json --bands crew.json --hold planche --loop knees").stdout.contains(
      `"yellow" suits no shape when one is used alone: a band would pass through the body.`
    )
  })
}

test "a band that's tied 5 cm from the bar is tied at it" with scenarios {
  expected = """
    Front lever for 70.0 kg, in steps of up to 10.0 N·m
    Torques are for both sides together. Lean is the arms' angle from the vertical.
    Bands run to the hips from 5 cm above the bar.

    Rung  Hip°  Knee°  Lean°  Shoulder   Jump    Elbow    Hip  Knee  Bands
       1   130    130   24.1     171.4      -     90.4  -17.7  21.7  none
       2   120    120   25.4     180.2   +8.8     95.1   -9.0  21.7  none
       3    90     90   30.1     190.2  +10.0    100.4   21.7  21.7  2×yellow
       4   105    105   27.7     195.0   +4.8    102.8    5.8  21.7  none
       5    90     90   30.1     200.6   +5.6    105.9   21.7  21.7  1×yellow
       6    75     75   32.6     206.9   +6.3    109.4   37.6  21.7  2×yellow
       7    75     75   32.7     216.9  +10.0    114.4   37.6  21.7  1×yellow
       8    75     75   32.7     226.8   +9.9    119.6   37.6  21.7  none
       9    60     60   35.1     232.1   +5.3    122.5   52.4  21.7  1×yellow
      10    60     60   35.1     241.6   +9.5    127.5   52.4  21.7  none
      11    45     45   37.3     245.2   +3.6    129.3   65.1  21.7  1×yellow
      12    45     45   37.3     254.3   +9.1    134.1   65.1  21.7  none
      13    30     30   39.0     264.1   +9.8    139.2   74.9  21.7  none
      14     0      0   40.4     272.3   +8.2    143.7   83.1  21.7  none

    14 rungs, no gaps.

    """
  with_tool(() => {
    write_bands(only_yellow())
    expect run_command("me.json --bands crew.json --anchor-up 5 --table")
      == CommandResult { stdout: expected }
  })
}

test "the heading names a band that would touch the bar in every shape" with scenarios {
  expected = """
    Front lever for 70.0 kg, in steps of up to 10.0 N·m
    Torques are for both sides together. Lean is the arms' angle from the vertical.
    The band "yellow" suits no shape when one is used alone: a band would touch the bar.

    Rung  Hip°  Knee°  Lean°  Shoulder   Jump       Elbow    Hip  Knee  Bands
       1   130    130   24.1     171.4      -        90.4  -17.7  21.7  none
       2   120    120   25.4     180.2   +8.8        95.1   -9.0  21.7  none
       3   105    105   27.7     195.0  +14.8  GAP  102.8    5.8  21.7  none
       4    90     90   30.2     210.9  +15.9  GAP  111.1   21.7  21.7  none
       5    75     75   32.7     226.8  +15.9  GAP  119.6   37.6  21.7  none
       6    60     60   35.1     241.6  +14.8  GAP  127.5   52.4  21.7  none
       7    45     45   37.3     254.3  +12.7  GAP  134.1   65.1  21.7  none
       8    30     30   39.0     264.1   +9.8       139.2   74.9  21.7  none
       9     0      0   40.4     272.3   +8.2       143.7   83.1  21.7  none

    9 rungs, 5 gaps above 10.0 N·m. A smaller --angle-step or more bands may help.

    """
  with_tool(() => {
    write_bands(only_yellow())
    expect run_command("me.json --bands crew.json --anchor-up 6 --anchor-ahead 1 --table")
      == CommandResult { stdout: expected }
  })
}

test "the heading says that a band which is too long would be slack" with scenarios {
  expected = """
    Front lever for 70.0 kg, in steps of up to 10.0 N·m
    Torques are for both sides together. Lean is the arms' angle from the vertical.
    The band "green" suits no shape when one is used alone: a band would be slack.

    Rung  Hip°  Knee°  Lean°  Shoulder   Jump       Elbow    Hip  Knee  Bands
       1   130    130   24.1     171.4      -        90.4  -17.7  21.7  none
       2   120    120   25.4     180.2   +8.8        95.1   -9.0  21.7  none
       3   105    105   27.7     195.0  +14.8  GAP  102.8    5.8  21.7  none
       4    90     90   30.2     210.9  +15.9  GAP  111.1   21.7  21.7  none
       5    75     75   32.7     226.8  +15.9  GAP  119.6   37.6  21.7  none
       6    60     60   35.1     241.6  +14.8  GAP  127.5   52.4  21.7  none
       7    45     45   37.3     254.3  +12.7  GAP  134.1   65.1  21.7  none
       8    30     30   39.0     264.1   +9.8       139.2   74.9  21.7  none
       9     0      0   40.4     272.3   +8.2       143.7   83.1  21.7  none

    9 rungs, 5 gaps above 10.0 N·m. A smaller --angle-step or more bands may help.

    """
  with_tool(() => {
    write_bands(one_band("green", [(104.0, 0.0), (200.0, 30.0)]))
    expect run_command("me.json --bands crew.json --table") == CommandResult { stdout: expected }
  })
}

// The goal's shape also balances at about 24°, where the band is overstretched.
test "a band's notice passes over a lean behind the bar, for one that's ahead" with scenarios {
  expected = """
    Front lever for 70.0 kg, in steps of up to 10.0 N·m
    Torques are for both sides together. Lean is the arms' angle from the vertical.
    The band "green" suits no shape when one is used alone: a band would stretch past its last reading.

    Rung  Hip°  Knee°  Lean°  Shoulder   Jump       Elbow    Hip  Knee  Bands
       1   130    130   24.1     171.4      -        90.4  -17.7  21.7  none
       2   120    120   25.4     180.2   +8.8        95.1   -9.0  21.7  none
       3   105    105   27.7     195.0  +14.8  GAP  102.8    5.8  21.7  none
       4    90     90   30.2     210.9  +15.9  GAP  111.1   21.7  21.7  none
       5    75     75   32.7     226.8  +15.9  GAP  119.6   37.6  21.7  none
       6    60     60   35.1     241.6  +14.8  GAP  127.5   52.4  21.7  none
       7    45     45   37.3     254.3  +12.7  GAP  134.1   65.1  21.7  none
       8    30     30   39.0     264.1   +9.8       139.2   74.9  21.7  none
       9     0      0   40.4     272.3   +8.2       143.7   83.1  21.7  none

    9 rungs, 5 gaps above 10.0 N·m. A smaller --angle-step or more bands may help.

    """
  with_tool(() => {
    write_bands(one_band("green", [(35.0, 0.0), (80.0, 45.0), (200.0, 90.0)]))
    expect run_command("me.json --bands crew.json --anchor-up 140 --anchor-ahead 20 --table")
      == CommandResult { stdout: expected }
  })
}

test "a start that two styles share is the one that needs no change of style" with scenarios {
  expected = """
    Front lever for 70.0 kg, in steps of up to 10.0 N·m
    Torques are for both sides together. Lean is the arms' angle from the vertical.

    Rung      Legs  Hip°  Knee°  Lean°  Shoulder  Jump    Elbow   Hip  Knee  Bands
       1   one-leg    90     90   35.1     241.6     -    127.5  52.4  21.7  none
       2   one-leg    75     75   36.5     249.5  +7.9    131.5  60.4  21.7  none
       3   one-leg    60     60   37.7     256.9  +7.4    135.6  67.8  21.7  none
       4   one-leg    45     45   38.8     263.3  +6.4    139.0  74.1  21.7  none
       5  together     0      0   40.4     272.3  +9.0    143.7  83.1  21.7  none

    5 rungs, no gaps.

    """
  with_tool(() => {
    expect run_command("me.json --legs together,one-leg --from 242 --table")
      == CommandResult { stdout: expected }
  })
}

// The hips at 70° with 2×yellow have rung 11's torque too, and that pose is found first.
test "a tie goes to the least swinging, though the poses share a torque and a style"
    with scenarios {
  expected = """
    Planche for 70.0 kg, in steps of up to 5.0 N·m
    Torques are for both sides together. Lean is the arms' angle from the vertical.
    Bands run to the hips from 120 cm above the bar.

    Rung  Hip°  Knee°  Lean°  Shoulder  Jump       Elbow    Hip  Knee  Bands
       1   130    130   24.1     171.4     -        90.4  -17.7  21.7  none
       2     0      0   26.8     172.2  +0.8        91.0   83.1  21.7  1×purple
       3    70     70   26.1     177.2  +5.0        93.6   42.7  21.7  1×yellow + 1×red
       4   120    120   25.4     180.2  +3.0        95.1   -9.0  21.7  none
       5    60     60   28.3     185.8  +5.6  GAP   98.1   52.4  21.7  1×yellow + 1×red
       6   110    110   26.9     189.9  +4.1       100.1    0.7  21.7  none
       7    50     50   30.3     193.4  +3.5       102.2   61.2  21.7  1×yellow + 1×red
       8    60     60   30.1     196.1  +2.7       103.5   52.4  21.7  1×red
       9   100    100   28.5     200.2  +4.1       105.6   11.1  21.7  none
      10    50     50   31.9     204.0  +3.8       107.8   61.2  21.7  1×red
      11    20     20   34.5     208.9  +4.9       110.5   79.4  21.7  1×yellow + 1×red
      12    10     10   35.2     211.2  +2.3       111.7   82.2  21.7  1×yellow + 1×red
      13    30     30   34.9     216.1  +4.9       114.2   74.9  21.7  1×red
      14    70     70   32.4     220.2  +4.1       116.2   42.7  21.7  1×yellow
      15    80     80   31.9     221.5  +1.3       116.7   32.4  21.7  none
      16    50     50   34.6     226.5  +5.0       119.4   61.2  21.7  2×yellow
      17    60     60   34.1     229.7  +3.2       121.2   52.4  21.7  1×yellow
      18    40     40   36.0     233.6  +3.9       123.3   68.8  21.7  2×yellow
      19    50     50   35.6     238.3  +4.7       125.8   61.2  21.7  1×yellow
      20    60     60   35.1     241.6  +3.3       127.5   52.4  21.7  none
      21    40     40   37.0     245.6  +4.0       129.6   68.8  21.7  1×yellow
      22    50     50   36.6     250.4  +4.8       132.1   61.2  21.7  none
      23    30     30   38.1     251.6  +1.2       132.9   74.9  21.7  1×yellow
      24    20     20   39.0     256.0  +4.4       135.0   79.4  21.7  1×yellow
      25     0      0   39.7     259.5  +3.5       136.9   83.1  21.7  1×yellow
      26    30     30   39.0     264.1  +4.6       139.2   74.9  21.7  none
      27    20     20   39.8     268.6  +4.5       141.6   79.4  21.7  none
      28     0      0   40.4     272.3  +3.7       143.7   83.1  21.7  none

    28 rungs, 1 gap above 5.0 N·m. A smaller --angle-step or more bands may help.

    """
  with_tool(() => {
    options = "--hold planche --angle-step 10 --step 5 --table"
    expect run_command("me.json --bands crew.json {options}") == CommandResult { stdout: expected }
  })
}

test "a ladder mixes every style with bands, and changes style seldom" with scenarios {
  expected = """
    Planche for 70.0 kg, in steps of up to 10.0 N·m
    Torques are for both sides together. Lean is the arms' angle from the vertical.
    Bands run to the hips from 120 cm above the bar.

    Rung      Legs  Hip°  Knee°  Lean°  Shoulder   Jump    Elbow    Hip   Knee  Bands
       1  together   130    130   24.1     171.4      -     90.4  -17.7   21.7  none
       2  together   120    120   25.4     180.2   +8.8     95.1   -9.0   21.7  none
       3  half-lay     0    140   28.5     189.2   +9.0     99.8   44.8  -16.6  1×red
       4  half-lay     0    105   30.8     199.2  +10.0    105.1   55.8   -5.6  1×red
       5  half-lay     0     75   33.2     209.2  +10.0    110.5   67.0    5.6  1×red
       6  half-lay     0     45   35.3     217.7   +8.5    115.1   76.8   15.4  1×red
       7   one-leg   120    120   32.6     226.2   +8.5    119.3   37.1   21.7  none
       8   one-leg   105    105   33.8     233.6   +7.4    123.3   44.5   21.7  none
       9   one-leg    90     90   35.1     241.6   +8.0    127.5   52.4   21.7  none
      10   one-leg    75     75   36.5     249.5   +7.9    131.5   60.4   21.7  none
      11   one-leg    60     60   37.7     256.9   +7.4    135.6   67.8   21.7  none
      12   one-leg    45     45   38.8     263.3   +6.4    139.0   74.1   21.7  none
      13  together     0      0   40.4     272.3   +9.0    143.7   83.1   21.7  none

    13 rungs, no gaps.

    """
  with_tool(() => {
    options = "--legs together,one-leg,half-lay,straddle --hold planche --table"
    expect run_command("me.json --bands crew.json {options}") == CommandResult { stdout: expected }
  })
}

test "without the tuck, a ladder starts at the easiest style's tightest shape" with scenarios {
  expected = """
    Back lever for 70.0 kg, in steps of up to 10.0 N·m
    Torques are for both sides together. Lean is the arms' angle from the vertical.
    With no band, the tightest tuck is left out: the lean that balances it is outside the shoulder's range (it needs -65.9°, and the range is -60° to 180°).

    Rung      Legs  Hip°  Knee°  Lean°  Shoulder  Jump    Elbow   Hip  Knee  Bands
       1   one-leg   130    130   31.9     221.8     -    117.0  32.7  21.7  none
       2   one-leg   120    120   32.6     226.2  +4.4    119.3  37.1  21.7  none
       3   one-leg   105    105   33.8     233.6  +7.4    123.3  44.5  21.7  none
       4   one-leg    90     90   35.1     241.6  +8.0    127.5  52.4  21.7  none
       5   one-leg    75     75   36.5     249.5  +7.9    131.5  60.4  21.7  none
       6   one-leg    60     60   37.7     256.9  +7.4    135.6  67.8  21.7  none
       7   one-leg    45     45   38.8     263.3  +6.4    139.0  74.1  21.7  none
       8  together     0      0   40.4     272.3  +9.0    143.7  83.1  21.7  none

    8 rungs, no gaps.

    """
  with_tool(() => {
    expect run_command("me.json --legs half-lay,one-leg --hold back-lever --table")
      == CommandResult { stdout: expected }
  })
}

test "a loop at the ankles holds a one-leg pose by its straight leg" with scenarios {
  expected = """
    Front lever for 70.0 kg, in steps of up to 10.0 N·m
    Torques are for both sides together. Lean is the arms' angle from the vertical.
    Bands run to the ankles from the bar.

    Rung      Legs  Hip°  Knee°  Lean°  Shoulder  Jump    Elbow    Hip  Knee  Bands
       1  together   130    130   24.1     171.4     -     90.4  -17.7  21.7  none
       2   one-leg   105    105   33.8     179.0  +7.6     95.1   10.2   4.6  2×yellow
       3   one-leg    90     90   35.1     187.8  +8.8     99.8   18.7   4.8  2×yellow
       4   one-leg    75     75   36.5     196.7  +8.9    104.3   27.2   5.1  2×yellow
       5   one-leg   105    105   33.8     206.3  +9.6    109.2   27.3  13.1  1×yellow
       6   one-leg    90     90   35.1     214.7  +8.4    113.6   35.5  13.3  1×yellow
       7   one-leg   130    130   31.9     221.8  +7.1    117.0   32.7  21.7  none
       8   one-leg   120    120   32.6     226.2  +4.4    119.3   37.1  21.7  none
       9   one-leg   105    105   33.8     233.6  +7.4    123.3   44.5  21.7  none
      10   one-leg    90     90   35.1     241.6  +8.0    127.5   52.4  21.7  none
      11   one-leg    75     75   36.5     249.5  +7.9    131.5   60.4  21.7  none
      12   one-leg    60     60   37.7     256.9  +7.4    135.6   67.8  21.7  none
      13   one-leg    45     45   38.8     263.3  +6.4    139.0   74.1  21.7  none
      14  together     0      0   40.4     272.3  +9.0    143.7   83.1  21.7  none

    14 rungs, no gaps.

    """
  with_tool(() => {
    expect run_command("me.json --bands crew.json --legs one-leg --loop ankles --table")
      == CommandResult { stdout: expected }
  })
}

// Rung 1 has 27.6 N·m on each knee, against 10.9 in the goal.
test "the heading names the rungs that strain a hip or a knee" with scenarios {
  expected = """
    Front lever for 70.0 kg, in steps of up to 10.0 N·m
    Torques are for both sides together. Lean is the arms' angle from the vertical.
    Bands run to the ankles from the bar.
    Rungs where a hip or a knee carries over 5 N·m more than in the goal: 1, 2, 3, 4.

    Rung  Hip°  Knee°  Lean°  Shoulder   Jump       Elbow     Hip   Knee  Bands
       1     0      0   40.4      27.0      -        17.2   -70.8  -55.3  1×yellow + 1×purple
       2    75     75   32.7      31.8   +4.8        19.1  -128.4   -2.7  1×red + 1×purple
       3    90     90   30.2      43.2  +11.4  GAP   24.6  -118.4   -1.6  1×red + 1×purple
       4     0      0   40.4      52.0   +8.8        30.1   -55.2  -47.4  1×purple
       5   120    120   25.4      58.6   +6.6        32.4   -90.3  -12.2  1×red + 1×purple
       6   130    130   24.1      66.9   +8.3        36.5   -77.2  -16.2  1×red + 1×purple
       7    75     75   32.7      76.6   +9.7        42.2   -90.2    2.9  1×yellow + 1×purple
       8    45     45   37.3      83.9   +7.3        46.2   -70.7   -7.4  1×purple
       9    75     75   32.7      91.6   +7.7        49.9   -77.5    4.8  1×purple
      10   130    130   24.1      98.3   +6.7        52.7   -59.4   -4.9  1×purple
      11   130    130   24.1     132.2  +33.9  GAP   70.2   -40.1    7.5  1×yellow + 1×red
      12   130    130   24.1     140.1   +7.9        74.2   -35.6   10.3  1×red
      13   120    120   25.4     143.7   +3.6        76.3   -33.4   11.5  1×red
      14   105    105   27.7     151.7   +8.0        80.4   -27.8   13.6  1×red
      15    90     90   30.2     159.8   +8.1        84.8   -21.0   14.6  1×red
      16   130    130   24.1     163.6   +3.8        86.4   -22.2   18.9  1×yellow
      17   130    130   24.1     171.4   +7.8        90.4   -17.7   21.7  none
      18   120    120   25.4     180.2   +8.8        95.1    -9.0   21.7  none
      19    90     90   30.2     185.3   +5.1        97.9     0.4   18.2  2×yellow
      20   105    105   27.7     195.0   +9.7       102.8     5.8   21.7  none
      21    90     90   30.2     198.1   +3.1       104.5    11.1   19.9  1×yellow
      22    60     60   35.1     207.2   +9.1       109.8    23.7   16.9  2×yellow
      23    45     45   37.3     216.2   +9.0       114.4    34.7   15.2  2×yellow
      24    60     60   35.1     224.4   +8.2       118.6    38.1   19.3  1×yellow
      25    75     75   32.7     226.8   +2.4       119.6    37.6   21.7  none
      26    45     45   37.3     235.2   +8.4       124.2    49.9   18.5  1×yellow
      27    60     60   35.1     241.6   +6.4       127.5    52.4   21.7  none
      28    15     15   40.1     247.2   +5.6       130.5    65.2   15.7  1×yellow
      29    45     45   37.3     254.3   +7.1       134.1    65.1   21.7  none
      30    30     30   39.0     264.1   +9.8       139.2    74.9   21.7  none
      31     0      0   40.4     272.3   +8.2       143.7    83.1   21.7  none

    31 rungs, 2 gaps above 10.0 N·m. A smaller --angle-step or more bands may help.

    """
  with_tool(() => {
    expect run_command("me.json --bands crew.json --loop ankles --from 30 --table")
      == CommandResult { stdout: expected }
  })
}

// The looped knee's torque is negative, and the bent one's is positive.
test "one leg's strain isn't hidden by the other's torque" with scenarios {
  expected = """
    Front lever for 70.0 kg, in steps of up to 10.0 N·m
    Torques are for both sides together. Lean is the arms' angle from the vertical.
    Bands run to the ankles from the bar.
    Rungs where a hip or a knee carries over 5 N·m more than in the goal: 1, 2, 3, 4.

    Rung      Legs  Hip°  Knee°  Lean°  Shoulder  Jump    Elbow   Hip   Knee  Bands
       1   one-leg    15     15   40.3     149.5     -     80.2   5.7  -16.5  1×yellow + 1×red
       2   one-leg    60     60   37.7     156.7  +7.2     84.0   4.9   -9.7  1×red
       3   one-leg    45     45   38.8     164.6  +7.9     88.1  12.2   -9.3  1×red
       4   one-leg    30     30   39.7     170.7  +6.1     91.2  17.8   -8.9  1×red
       5   one-leg   105    105   33.8     179.0  +8.3     95.1  10.2    4.6  2×yellow
       6   one-leg    90     90   35.1     187.8  +8.8     99.8  18.7    4.8  2×yellow
       7   one-leg    75     75   36.5     196.7  +8.9    104.3  27.2    5.1  2×yellow
       8   one-leg   105    105   33.8     206.3  +9.6    109.2  27.3   13.1  1×yellow
       9   one-leg    90     90   35.1     214.7  +8.4    113.6  35.5   13.3  1×yellow
      10   one-leg   130    130   31.9     221.8  +7.1    117.0  32.7   21.7  none
      11   one-leg   120    120   32.6     226.2  +4.4    119.3  37.1   21.7  none
      12   one-leg   105    105   33.8     233.6  +7.4    123.3  44.5   21.7  none
      13   one-leg    90     90   35.1     241.6  +8.0    127.5  52.4   21.7  none
      14   one-leg    75     75   36.5     249.5  +7.9    131.5  60.4   21.7  none
      15   one-leg    60     60   37.7     256.9  +7.4    135.6  67.8   21.7  none
      16   one-leg    45     45   38.8     263.3  +6.4    139.0  74.1   21.7  none
      17  together     0      0   40.4     272.3  +9.0    143.7  83.1   21.7  none

    17 rungs, no gaps.

    """
  with_tool(() => {
    options = "--legs one-leg --loop ankles --from 150 --table"
    expect run_command("me.json --bands crew.json {options}") == CommandResult { stdout: expected }
  })
}

test "a loop at the ankles holds the goal's shape, but no straddle" with scenarios {
  expected = """
    Front lever for 70.0 kg, in steps of up to 10.0 N·m
    Torques are for both sides together. Lean is the arms' angle from the vertical.
    Bands run to the ankles from the bar.

    Rung          Legs  Hip°  Knee°  Lean°  Shoulder   Jump       Elbow   Hip  Knee  Bands
       1      together     0      0   40.4     175.7      -        93.9  22.5  -8.6  1×red
       2      together     0      0   40.4     222.3  +46.6  GAP  118.0  51.8   6.0  2×yellow
       3  straddle 50°     0      0   35.3     242.6  +20.3  GAP  128.0  53.4  14.0  none
       4  straddle 45°     0      0   36.2     247.9   +5.3       130.8  58.8  15.4  none
       5  straddle 30°     0      0   38.5     261.1  +13.2  GAP  137.7  72.0  18.8  none
       6  straddle 15°     0      0   39.9     269.5   +8.4       142.2  80.3  21.0  none
       7      together     0      0   40.4     272.3   +2.8       143.7  83.1  21.7  none

    7 rungs, 3 gaps above 10.0 N·m. A smaller --angle-step or more bands may help.

    """
  with_tool(() => {
    options = "--legs straddle --loop ankles --from 220 --table"
    expect run_command("me.json --bands crew.json {options}") == CommandResult { stdout: expected }
  })
}

test "a half-lay and a straddle keep the bend of a stiff member's goal" with scenarios {
  expected = """
    Front lever for 70.0 kg, in steps of up to 5.0 N·m
    Torques are for both sides together. Lean is the arms' angle from the vertical.

    Rung          Legs  Hip°  Knee°  Lean°  Shoulder   Jump       Elbow    Hip  Knee  Bands
       1      together   130    100   23.7     168.5      -        88.8  -20.7  18.8  none
       2  straddle 40°    20     20   36.6     250.0  +81.5  GAP  131.7   60.8  16.6  none
       3      half-lay    20    100   36.7     250.6   +0.6       132.1   61.5   3.8  none
       4      half-lay    20     80   37.9     257.7   +7.1  GAP  135.9   68.6  10.9  none
       5      half-lay    20     60   38.9     263.5   +5.8  GAP  138.9   74.3  16.6  none
       6      half-lay    20     40   39.5     267.3   +3.8       141.1   78.1  20.4  none
       7      together    20     20   39.8     268.6   +1.3       141.6   79.4  21.7  none

    7 rungs, 3 gaps above 5.0 N·m. A smaller --angle-step or more bands may help.

    """
  with_tool(() => {
    var stiff = member_with_least_hip(20)
    stiff.ranges.knee = JointRange { min_deg: 5, max_deg: 100 }
    stiff.ranges.max_spread_deg = 40
    write_member(stiff)
    expect run_command("me.json --legs straddle,half-lay --step 5 --angle-step 20 --table")
      == CommandResult { stdout: expected }
  })
}

test "a one-leg pose is left out if its bent leg would touch the bar" with scenarios {
  expected = """
    Front lever for 70.0 kg, in steps of up to 10.0 N·m
    Torques are for both sides together. Lean is the arms' angle from the vertical.

    Rung      Legs  Hip°  Knee°  Lean°  Shoulder   Jump       Elbow    Hip  Knee  Bands
       1  together   130    130   27.4     165.9      -        86.4  -23.3  21.7  none
       2   one-leg   130    130   38.3     223.4  +57.5  GAP  116.3   34.2  21.7  none
       3   one-leg    90     90   43.0     245.9  +22.5  GAP  128.0   56.7  21.7  none
       4   one-leg    75     75   45.0     254.9   +9.0       132.7   65.8  21.7  none
       5   one-leg    60     60   46.9     263.4   +8.5       137.2   74.2  21.7  none
       6   one-leg    45     45   48.6     270.6   +7.2       141.0   81.4  21.7  none
       7   one-leg    30     30   50.0     276.2   +5.6       143.8   87.0  21.7  none
       8  together     0      0   51.1     280.9   +4.7       146.4   91.7  21.7  none

    8 rungs, 2 gaps above 10.0 N·m. A smaller --angle-step or more bands may help.

    """
  with_tool(() => {
    var long_thighs = samples.member()
    long_thighs.segments.upper_arm.length_cm = 27.0
    long_thighs.segments.forearm.length_cm = 28.0
    long_thighs.segments.thigh.length_cm = 49.0
    write_member(long_thighs)
    expect run_command("me.json --legs one-leg --table") == CommandResult { stdout: expected }
  })
}

test "a straddle needs the member's greatest spread" with scenarios {
  with_tool(() => {
    write_file("me.json", samples.member_json_without_spread)
    expect run_command("me.json --legs together,straddle --table")
      == refused(2, `me.json: "ranges.max_spread_deg": is needed for a straddle`)
  })
}

test "no other style needs the member's greatest spread" with scenarios {
  with_tool(() => {
    write_file("no_spread.json", samples.member_json_without_spread)
    for options in [
      "--legs one-leg",
      "--legs together,one-leg --from 242",
      "--legs half-lay,one-leg --hold back-lever",
      "--bands crew.json --legs one-leg --loop ankles",
      "--from-pose together:80",
      "--bands crew.json --from-pose together:97",
      "--legs together,one-leg --from-pose together:60",
      "--legs together,one-leg --hold back-lever --from-pose one-leg:100",
      "--legs half-lay --from-pose half-lay:110 --angle-step 30",
    ] {
      outcome = run_command("no_spread.json {options} --table")
      expect outcome.exit_code == 0 and outcome == run_command("me.json {options} --table")
    }
  })
}

test "an unknown or empty style exits with 2" with scenarios {
  with_tool(() => {
    for styles in ["", ",", "one-leg,", ",one-leg", "together,,straddle", "one_leg", "Straddle"] {
      expect run_command("me.json --legs={styles}") == refused(
        2,
        "--legs must be a comma-separated list of together, one-leg, half-lay or straddle (see --help)",
      )
    }
  })
}

test "the order of the styles and any repeats make no difference" with scenarios {
  with_tool(() => {
    options = "me.json --bands crew.json --from 0 --step 3 --table"
    outcome = run_command("{options} --legs together,one-leg,half-lay,straddle")
    expect outcome.exit_code == 0
    expect run_command("{options} --legs straddle,half-lay,straddle,one-leg,together") == outcome
  })
}

test "listing only together adds a column to the same ladder" with scenarios {
  with_tool(() => {
    named = run_command("me.json --bands crew.json --table --legs together").stdout
    expect named.contains("Rung      Legs  Hip°")
    expect named.replace("      Legs", "").replace("  together", "")
      == run_command("me.json --bands crew.json --table").stdout
  })
}

test "a ladder starts from a named pose that's between two rungs" with scenarios {
  expected = """
    Front lever for 70.0 kg, in steps of up to 10.0 N·m
    Torques are for both sides together. Lean is the arms' angle from the vertical.

    Rung  Hip°  Knee°  Lean°  Shoulder   Jump       Elbow   Hip  Knee  Bands
       1    80     80   31.9     221.5      -       116.7  32.4  21.7  none
       2    75     75   32.7     226.8   +5.3       119.6  37.6  21.7  none
       3    60     60   35.1     241.6  +14.8  GAP  127.5  52.4  21.7  none
       4    45     45   37.3     254.3  +12.7  GAP  134.1  65.1  21.7  none
       5    30     30   39.0     264.1   +9.8       139.2  74.9  21.7  none
       6     0      0   40.4     272.3   +8.2       143.7  83.1  21.7  none

    6 rungs, 2 gaps above 10.0 N·m. A smaller --angle-step or more bands may help.

    """
  with_tool(() => {
    expect run_command("me.json --from-pose together:80 --table")
      == CommandResult { stdout: expected }
  })
}

test "the rungs above a named pose use bands, but not in its shape" with scenarios {
  expected = """
    Front lever for 70.0 kg, in steps of up to 10.0 N·m
    Torques are for both sides together. Lean is the arms' angle from the vertical.
    Bands run to the hips from the bar.

    Rung  Hip°  Knee°  Lean°  Shoulder  Jump    Elbow   Hip  Knee  Bands
       1    97     97   29.0     203.4     -    107.2  14.2  21.7  none
       2    90     90   30.2     210.9  +7.5    111.1  21.7  21.7  none
       3    75     75   32.7     218.1  +7.2    115.1  37.6  21.7  1×yellow
       4    75     75   32.7     226.8  +8.7    119.6  37.6  21.7  none
       5    60     60   35.1     233.3  +6.5    123.2  52.4  21.7  1×yellow
       6    60     60   35.1     241.6  +8.3    127.5  52.4  21.7  none
       7    45     45   37.3     246.4  +4.8    130.0  65.1  21.7  1×yellow
       8    45     45   37.3     254.3  +7.9    134.1  65.1  21.7  none
       9    30     30   39.0     264.1  +9.8    139.2  74.9  21.7  none
      10     0      0   40.4     272.3  +8.2    143.7  83.1  21.7  none

    10 rungs, no gaps.

    """
  with_tool(() => {
    expect run_command("me.json --bands crew.json --from-pose together:97 --table")
      == CommandResult { stdout: expected }
  })
}

test "a named pose is rung 1, though another with its torque needs no change of style"
    with scenarios {
  expected = """
    Front lever for 70.0 kg, in steps of up to 10.0 N·m
    Torques are for both sides together. Lean is the arms' angle from the vertical.

    Rung      Legs  Hip°  Knee°  Lean°  Shoulder  Jump    Elbow   Hip  Knee  Bands
       1  together    60     60   35.1     241.6     -    127.5  52.4  21.7  none
       2   one-leg    75     75   36.5     249.5  +7.9    131.5  60.4  21.7  none
       3   one-leg    60     60   37.7     256.9  +7.4    135.6  67.8  21.7  none
       4   one-leg    45     45   38.8     263.3  +6.4    139.0  74.1  21.7  none
       5  together     0      0   40.4     272.3  +9.0    143.7  83.1  21.7  none

    5 rungs, no gaps.

    """
  with_tool(() => {
    expect run_command("me.json --legs together,one-leg --from-pose together:60 --table")
      == CommandResult { stdout: expected }
  })
}

test "the heading still says that the tuck is left out when a pose is named" with scenarios {
  expected = """
    Back lever for 70.0 kg, in steps of up to 10.0 N·m
    Torques are for both sides together. Lean is the arms' angle from the vertical.
    With no band, the tightest tuck is left out: the lean that balances it is outside the shoulder's range (it needs -65.9°, and the range is -60° to 180°).

    Rung      Legs  Hip°  Knee°  Lean°  Shoulder  Jump    Elbow   Hip  Knee  Bands
       1   one-leg   100    100   34.3     236.3     -    124.5  47.1  21.7  none
       2   one-leg    90     90   35.1     241.6  +5.3    127.5  52.4  21.7  none
       3   one-leg    75     75   36.5     249.5  +7.9    131.5  60.4  21.7  none
       4   one-leg    60     60   37.7     256.9  +7.4    135.6  67.8  21.7  none
       5   one-leg    45     45   38.8     263.3  +6.4    139.0  74.1  21.7  none
       6  together     0      0   40.4     272.3  +9.0    143.7  83.1  21.7  none

    6 rungs, no gaps.

    """
  with_tool(() => {
    options = "--legs together,one-leg --hold back-lever --from-pose one-leg:100 --table"
    expect run_command("me.json {options}") == CommandResult { stdout: expected }
  })
}

test "a named straddle's spread needn't be a multiple of the angle step" with scenarios {
  expected = """
    Planche for 70.0 kg, in steps of up to 10.0 N·m
    Torques are for both sides together. Lean is the arms' angle from the vertical.

    Rung          Legs  Hip°  Knee°  Lean°  Shoulder  Jump    Elbow   Hip  Knee  Bands
       1  straddle 48°     0      0   35.7     244.8     -    129.0  55.6  14.5  none
       2      half-lay     0     90   36.6     250.6  +5.8    132.3  61.4   0.0  none
       3      half-lay     0     75   37.6     256.2  +5.6    135.1  67.0   5.6  none
       4      half-lay     0     45   39.3     265.9  +9.7    140.3  76.8  15.4  none
       5      together     0      0   40.4     272.3  +6.4    143.7  83.1  21.7  none

    5 rungs, no gaps.

    """
  with_tool(() => {
    options = "--legs half-lay,straddle --hold planche --from-pose straddle:48 --table"
    expect run_command("me.json --bands crew.json {options}") == CommandResult { stdout: expected }
  })
}

test "a named half-lay's angle is its knees'" with scenarios {
  expected = """
    Front lever for 70.0 kg, in steps of up to 10.0 N·m
    Torques are for both sides together. Lean is the arms' angle from the vertical.

    Rung      Legs  Hip°  Knee°  Lean°  Shoulder   Jump       Elbow   Hip  Knee  Bands
       1  half-lay     0    110   35.4     243.1      -       128.2  54.0  -7.4  none
       2  half-lay     0     90   36.6     250.6   +7.5       132.3  61.4   0.0  none
       3  half-lay     0     60   38.5     261.4  +10.8  GAP  137.9  72.3  10.9  none
       4  half-lay     0     30   39.9     269.4   +8.0       142.1  80.2  18.8  none
       5  together     0      0   40.4     272.3   +2.9       143.7  83.1  21.7  none

    5 rungs, 1 gap above 10.0 N·m. A smaller --angle-step or more bands may help.

    """
  with_tool(() => {
    expect run_command("me.json --legs half-lay --from-pose half-lay:110 --angle-step 30 --table")
      == CommandResult { stdout: expected }
  })
}

test "a pose that's named in any other form exits with 2" with scenarios {
  with_tool(() => {
    for value in [
      "90", "", ":", "together", "together:", ":90", "tuck:90", "Together:90", "one_leg:90",
      "together:0", "together:181", "together:-5", "together:+90", "together:90.0", "together:90°",
      "together:90:1", "together,one-leg:90", "together:99999999999999999999",
    ] {
      expect run_command("me.json --from-pose={value} --table") == refused(
        2,
        "--from-pose must be STYLE:ANGLE, with together, one-leg, half-lay or straddle and whole "
          + "degrees from 1 to 180 (see --help)",
      )
    }
  })
}

test "a ladder can't start from both a pose and a torque" with scenarios {
  with_tool(() => {
    expect run_command("me.json --from-pose together:90 --from 200 --table")
      == refused(2, "--from and --from-pose can't both be given (see --help)")
  })
}

test "a pose that the ladder can't start from exits with 2, and says why" with scenarios {
  with_tool(() => {
    write_member(member_with_least_hip(20), "stiff.json")
    write_file("no_spread.json", samples.member_json_without_spread)
    var pike = samples.member()
    pike.ranges.knee.max_deg = 0
    write_member(pike, "pike.json")
    for (options, named, why) in [
      ("me.json", "straddle:40", "its style isn't listed in --legs"),
      ("me.json --legs one-leg", "together:80", "its style isn't listed in --legs"),
      ("me.json", "together:180", "it's outside the hips' range (-10° to 130°)"),
      ("stiff.json --legs one-leg", "one-leg:19", "it's outside the hips' range (20° to 130°)"),
      ("me.json --legs half-lay", "half-lay:141", "it's outside the knees' range (0° to 140°)"),
      ("me.json --legs straddle", "straddle:91", "it's wider than the legs spread (up to 50°)"),
      (
        "no_spread.json --legs straddle",
        "straddle:40",
        `no_spread.json: "ranges.max_spread_deg": is needed for a straddle`,
      ),
      (
        "stiff.json --legs half-lay",
        "half-lay:10",
        "a half-lay's knees have to bend more than the goal's",
      ),
      (
        "me.json --hold back-lever",
        "together:130",
        "the lean that balances it is outside the shoulder's range "
          + "(it needs -65.9°, and the range is -60° to 180°)",
      ),
      ("pike.json", "together:115", "the body would touch the bar"),
      ("me.json", "together:1", "it's no easier than the goal"),
    ] {
      expect run_command("{options} --from-pose {named}")
        == refused(2, "the ladder can't start from --from-pose {named}: {why}")
    }
  })
}

test "a goal that can't be held exits with 1, whatever pose is named" with scenarios {
  with_tool(() => {
    write_member(member_with_shoulder(-40, 180), "stiff.json")
    unnamed = run_command("stiff.json --hold back-lever")
    expect unnamed.exit_code == 1
    for named in ["together:80", "together:131", "straddle:40"] {
      expect run_command("stiff.json --hold back-lever --from-pose {named}") == unnamed
    }
  })
}

test "the summary counts the rungs and the gaps" with scenarios {
  with_tool(() => {
    for (options, summary) in [
      ("--from 999", "\n1 rung, no gaps.\n"),
      ("--angle-step 90", "\n3 rungs, 2 gaps above 10.0 N·m."),
    ] {
      expect run_command("me.json {options}").stdout.contains(summary)
    }
  })
}

test "at the finest angle step, the summary suggests more styles" with scenarios {
  expected = """
    Front lever for 70.0 kg, in steps of up to 20.0 N·m
    Torques are for both sides together. Lean is the arms' angle from the vertical.

    Rung          Legs  Hip°  Knee°  Lean°  Shoulder   Jump       Elbow    Hip  Knee  Bands
       1      together   130    130   24.1     171.4      -        90.4  -17.7  21.7  none
       2  straddle 50°     0      0   35.3     242.6  +71.2  GAP  128.0   53.4  14.0  none
       3  straddle 35°     0      0   37.8     257.3  +14.7       135.7   68.1  17.8  none
       4      together     0      0   40.4     272.3  +15.0       143.7   83.1  21.7  none

    4 rungs, 1 gap above 20.0 N·m. More bands or more styles in --legs may help.

    """
  with_tool(() => {
    expect run_command("me.json --legs straddle --angle-step 1 --step 20 --table")
      == CommandResult { stdout: expected }
  })
}

test "at the finest angle step and in every style, it only suggests more bands" with scenarios {
  expected = """
    Front lever for 70.0 kg, in steps of up to 20.0 N·m
    Torques are for both sides together. Lean is the arms' angle from the vertical.
    Bands run to the ankles from the bar.

    Rung      Legs  Hip°  Knee°  Lean°  Shoulder   Jump       Elbow    Hip  Knee  Bands
       1  together   130    130   24.1      98.3      -        52.7  -59.4  -4.9  1×purple
       2  together   130    130   24.1     171.4  +73.1  GAP   90.4  -17.7  21.7  none
       3  together   112    112   26.6     187.9  +16.5        99.0   -1.3  21.7  none
       4  together    96     96   29.1     204.5  +16.6       108.0   15.3  21.7  none
       5  together    80     80   31.9     221.5  +17.0       116.7   32.4  21.7  none
       6  together    63     63   34.7     238.8  +17.3       125.8   49.6  21.7  none
       7  together    43     43   37.5     255.8  +17.0       135.0   66.6  21.7  none
       8  together     0      0   40.4     272.3  +16.5       143.7   83.1  21.7  none

    8 rungs, 1 gap above 20.0 N·m. More bands may help.

    """
  with_tool(() => {
    write_bands(one_band("purple", [(35.0, 0.0), (50.0, 14.0), (80.0, 27.0), (110.0, 37.0)]))
    options = "--legs together,one-leg,half-lay,straddle --loop ankles --angle-step 1 --step 20"
    expect run_command("me.json --bands crew.json {options} --from 100 --table")
      == CommandResult { stdout: expected }
  })
}

// The list always has a repeat, so that its length doesn't say if a style is missing.
test "the summary's advice can always be followed" (legs: model.Styles) with scenarios {
  with_tool(() => {
    for styles in [legs + [legs[0]], legs + model.Style.all] {
      options = "me.json --legs {styles.map(style => style.option).join(",")} --step 0.1 --table"
      can_add_style = Set.of(styles).size < 4
      for angle_step in [1, 2, 180] {
        can_go_finer = run_command("{options} --angle-step {angle_step - 1}").exit_code == 0
        advice = if can_go_finer {
          "A smaller --angle-step or more bands"
        } else if can_add_style {
          "More bands or more styles in --legs"
        } else {
          "More bands"
        }

        expect run_command("{options} --angle-step {angle_step}").stdout
          .ends_with(" N·m. {advice} may help.\n")
      }
    }
  })
}

test "a reader that stops early, as head does, ends the command quietly" with scenarios {
  with_tool(() => {
    process = start_command("me.json")
    process.close_output()
    expect process.wait_for_exit(5s) == 141
    expect process.stderr() == ""
  })
}

test "the help goes to standard output" with scenarios {
  with_tool(() => {
    outcome = run_command("--help")
    expect outcome.exit_code == 0 and outcome.stderr == ""
    expect outcome.stdout.starts_with("usage: hold-ladder [options] MEMBER\n")
    expect outcome.stdout.contains("\n  --from-pose STYLE:ANGLE ")
    expect outcome.stdout.ends_with("\n  -h, --help\n")
  })
}

test "a goal that can't be held exits with 1" with scenarios {
  with_tool(() => {
    write_member(member_with_shoulder(-40, 180), "stiff.json")
    expect run_command("stiff.json --hold back-lever") == refused(
      1,
      "the goal can't be held: the lean that balances it is outside the shoulder's range "
        + "(it needs -49.6°, and the range is -40° to 180°)",
    )
  })
}

test "a goal that's a tenth of a degree out of range is refused, with the numbers" with scenarios {
  with_tool(() => {
    var member = member_with_shoulder(-50, 180)
    member.segments.shin.length_cm = 37.0
    write_member(member)
    expect run_command("me.json --hold back-lever --table") == refused(
      1,
      "the goal can't be held: the lean that balances it is outside the shoulder's range "
        + "(it needs -50.1°, and the range is -50° to 180°)",
    )
  })
}

test "the heading says how much extension the tuck needs" with scenarios {
  expected = """
    Back lever for 70.0 kg, in steps of up to 10.0 N·m
    Torques are for both sides together. Lean is the arms' angle from the vertical.
    With no band, the tightest tuck is left out: the lean that balances it is outside the shoulder's range (it needs -65.9°, and the range is -60° to 180°).

    Rung  Hip°  Knee°  Lean°  Shoulder   Jump       Elbow   Hip  Knee  Bands
       1    90     90   30.2     210.9      -       111.1  21.7  21.7  none
       2    75     75   32.7     226.8  +15.9  GAP  119.6  37.6  21.7  none
       3    60     60   35.1     241.6  +14.8  GAP  127.5  52.4  21.7  none
       4    45     45   37.3     254.3  +12.7  GAP  134.1  65.1  21.7  none
       5    30     30   39.0     264.1   +9.8       139.2  74.9  21.7  none
       6     0      0   40.4     272.3   +8.2       143.7  83.1  21.7  none

    6 rungs, 3 gaps above 10.0 N·m. A smaller --angle-step or more bands may help.

    """
  with_tool(() => {
    expect run_command("me.json --hold back-lever --table") == CommandResult { stdout: expected }
  })
}

test "the heading says how much flexion the tuck needs" with scenarios {
  expected = """
    Front lever for 70.0 kg, in steps of up to 10.0 N·m
    Torques are for both sides together. Lean is the arms' angle from the vertical.
    With no band, the tightest tuck is left out: the lean that balances it is outside the shoulder's range (it needs 65.9°, and the range is -60° to 60°).

    Rung  Hip°  Knee°  Lean°  Shoulder   Jump       Elbow   Hip  Knee  Bands
       1    90     90   30.2     210.9      -       111.1  21.7  21.7  none
       2    60     60   35.1     241.6  +30.7  GAP  127.5  52.4  21.7  none
       3    30     30   39.0     264.1  +22.5  GAP  139.2  74.9  21.7  none
       4     0      0   40.4     272.3   +8.2       143.7  83.1  21.7  none

    4 rungs, 2 gaps above 10.0 N·m. A smaller --angle-step or more bands may help.

    """
  with_tool(() => {
    write_member(member_with_shoulder(-60, 60))
    expect run_command("me.json --angle-step 30 --table") == CommandResult { stdout: expected }
  })
}

test "a band's notice doesn't say what the shoulder needs" with scenarios {
  with_tool(() => {
    write_member(member_with_shoulder(-60, 50))
    expect run_command("me.json --bands crew.json --hold planche").stdout
      .contains("is used alone: the lean that balances it is outside the shoulder's range.\n")
  })
}

test "a mistake in a file or an option exits with 2" with scenarios {
  with_tool(() => {
    torso_in_meters = samples.member_json.replace(`"length_cm": 51`, `"length_cm": 0.51`)
    write_file("meters.json", torso_in_meters)
    write_file("debt.json", samples.bands_json.replace(`"owned": 2`, `"owned": -2`))
    expect run_command("nobody.json") == refused(2, `"nobody.json": no such file or folder`)
    expect run_command("meters.json")
      == refused(2, `meters.json: "segments.torso.length_cm": must be 5 to 100`)
    expect run_command("me.json --bands debt.json")
      == refused(2, `debt.json: "bands[0].owned": must be at least 0, and not too large`)
    expect run_command("me.json --step 0") == refused(2, "--step: must be above 0 (see --help)")
    expect run_command("me.json --angle-step 0").exit_code == 2
  })
}

fn run_case(sample: Case, flags: Str = "") -> CommandResult {
  write_file("me.json", sample.member_json())
  write_file("crew.json", sample.bands_json())
  run_command("me.json --bands crew.json {sample.options()} {flags}")
}

test "every printed rung keeps the rules, by a separate model" (sample: Case) with scenarios {
  with_tool(() => {
    outcome = run_case(sample, "--table")
    if outcome.exit_code != 1 { sample.check_rungs(printed.table_rungs(outcome.stdout)) }
    has_goal = sample.has_goal() catch TooClose(_) { return }
    expect outcome.exit_code == (if has_goal { 0 } else { 1 })
  })
}

test "the model finds no pose that was wrongly left out" (sample: Case) with scenarios {
  with_tool(() => {
    outcome = run_case(sample, "--table")
    if outcome.exit_code == 1 { return }
    sample.check_nothing_left_out(printed.table_rungs(outcome.stdout)) catch TooClose(_) {}
  })
}

fn check_notices(sample: Case) {
  outcome = run_case(sample, "--table")
  if outcome.exit_code == 1 { return }
  due = sample.notices() catch TooClose(_) { return }
  expect printed.notices(outcome.stdout) == due
}

test "the model agrees with any notices" (sample: Case) with scenarios {
  with_tool(() => check_notices(sample))
}

test "the model agrees with the notices, wherever strong bands are tied" with scenarios {
  (hold, loop_at) = (each(model.Hold.all), each(model.Loop.all))
  sample = Case.with_strong_bands(hold, loop_at, each(-50, 0, 50), each(0, 40, 80, 120))
  with_tool(() => check_notices(sample))
}

test "the model agrees with why a band is no use, wherever it's tied" with scenarios {
  sample = Case.typical(each(model.Hold.all), each(model.Loop.all))
    .with_unsuited_bands()
    .tied_at(each(-50, 20, 90), each(-50, 40, 130))
  with_tool(() => check_notices(sample))
}

fn check_strain(sample: Case) {
  (drawn, tabled) = (run_case(sample), run_case(sample, "--table"))
  if tabled.exit_code == 1 { return }
  due = sample.strained_rungs(printed.table_rungs(tabled.stdout))
  expect printed.strained_rungs(tabled.stdout) == due
  expect printed.strained_rungs(drawn.stdout) == due
}

test "the model agrees with which rungs strain a hip or a knee" (sample: Case) with scenarios {
  with_tool(() => check_strain(sample) catch TooClose(_) {})
}

test "the model agrees with the strain in each style, for each hold and loop" with scenarios {
  sample = Case.typical(each(model.Hold.all), each(model.Loop.all))
    .with_legs([each(model.Style.all)])
    .tied_at(each(-50, 0), each(0, 130))
  with_tool(() => check_strain(sample))
}

fn check_needs(sample: Case) {
  outcome = run_case(sample, "--table")
  sample.check_goal_need(printed.shoulder_need(outcome.stderr, "the goal can't be held"))
  if outcome.exit_code == 1 { return }
  sample.check_tuck_need(printed.shoulder_need(outcome.stdout, "the tightest tuck is left out"))
}

test "the model agrees with what a stiff shoulder is said to need" (drawn: Case) with scenarios {
  with_tool(() => {
    for sample in [drawn, drawn.with_stiffness(30)] {
      check_needs(sample) catch TooClose(_) {}
    }
  })
}

test "the model agrees with a ladder of bands for each hold and loop" with scenarios {
  sample = Case.typical(each(model.Hold.all), each(model.Loop.all))
  with_tool(() => {
    rungs = printed.table_rungs(run_case(sample, "--table").stdout)
    expect rungs.any(rung => rung.bands != "none") and rungs.any(rung => rung.is_gap)
    sample.check_rungs(rungs)
    sample.check_nothing_left_out(rungs)
  })
}

test "the model agrees with a ladder whose bands line up with the bar" with scenarios {
  (hold, loop_at) = (each(model.Hold.all), each(model.Loop.all))
  sample = Case.tied_beyond_bar(hold, loop_at, each(-10.0, 4.0, 6.0, 30.0))
  with_tool(() => {
    output = run_case(sample, "--table").stdout
    rungs = printed.table_rungs(output)
    sample.check_rungs(rungs)
    sample.check_nothing_left_out(rungs)
    expect printed.notices(output) == sample.notices()
  })
}

// Bent knees are under the torso in these holds, so an anchor's side decides if a band crosses it.
test "the model agrees with a ladder whose bands may have the body in their way" with scenarios {
  (hold, loop_at) = (each(model.Hold.back_lever, model.Hold.planche), each(model.Loop.all))
  sample = Case.typical(hold, loop_at).tied_at(each(-50, 10, 70), each(0, 130))
  with_tool(() => {
    output = run_case(sample, "--table").stdout
    rungs = printed.table_rungs(output)
    sample.check_rungs(rungs)
    sample.check_nothing_left_out(rungs)
    expect printed.notices(output) == sample.notices()
  })
}

test "the model agrees with a ladder in each style, for each hold and loop" with scenarios {
  style = each(model.Style.one_leg, model.Style.half_lay, model.Style.straddle)
  sample = Case.typical(each(model.Hold.all), each(model.Loop.all)).with_legs([style])
  with_tool(() => {
    output = run_case(sample, "--table").stdout
    rungs = printed.table_rungs(output)
    expect rungs.any(rung => rung.legs is some(legs) and legs.starts_with(style.option))
    sample.check_nothing_left_out(rungs)
    expect printed.notices(output) == sample.notices()
    check_drawing(sample)
  })
}

test "the model agrees with any ladder that has every style on offer" (drawn: Case) with scenarios {
  sample = drawn.with_legs(copy model.Style.all[..])
  with_tool(() => {
    outcome = run_case(sample, "--table")
    if outcome.exit_code == 1 { return }
    rungs = printed.table_rungs(outcome.stdout)
    sample.check_rungs(rungs)
    sample.check_nothing_left_out(rungs) catch TooClose(_) {}
  })
}

test "the model finds no better ladder among many ties, with the bands in either order"
    with scenarios {
  tied = Case.with_ties(each(model.Hold.all), step: each(1, 4), from: each(0, 190))
  with_tool(() => {
    for sample in [tied, tied.with_bands_reversed()] {
      sample.check_nothing_left_out(printed.table_rungs(run_case(sample, "--table").stdout))
    }
  })
}

test "a stiff band's poses aren't left out" with scenarios {
  sample = Case.with_stiff_band()
  with_tool(() => {
    sample.check_nothing_left_out(printed.table_rungs(run_case(sample, "--table").stdout))
  })
}

fn check_drawing(sample: Case, named: model.Named? = none) {
  start = named?.option() else ""
  (drawn, tabled) = (run_case(sample, start), run_case(sample, "{start} --table"))
  expect drawn.exit_code == tabled.exit_code
  if drawn.exit_code == 1 { return }

  panels = printed.panels(drawn.stdout)
  rungs = panels.map(panel => panel.rung)
  expect rungs == printed.table_rungs(tabled.stdout)
  sample.check_rungs(rungs, named)
  sample.check_captions(panels)
  sketch.check_pictures(panels.map(panel => panel.picture), rungs.map(rung => sample.outline(rung)))
}

test "the model agrees with any drawing" (sample: Case) with scenarios {
  with_tool(() => check_drawing(sample))
}

test "the model agrees with the drawing for each hold and loop" with scenarios {
  sample = Case.typical(each(model.Hold.all), each(model.Loop.all))
  with_tool(() => check_drawing(sample))
}

fn check_named_start(sample: Case, named: model.Named) {
  outcome = run_case(sample, "{named.option()} --table")
  expected = if not sample.has_goal() { 1 } else if sample.can_start_from(named) { 0 } else { 2 }
  expect outcome.exit_code == expected
  if expected == 2 {
    expect outcome.stdout == "" and outcome.stderr.contains("{named.option()}: ")
    sample.check_named_need(named, printed.shoulder_need(outcome.stderr, named.option()))
  }

  if expected != 0 { return }
  sample.check_nothing_left_out(printed.table_rungs(outcome.stdout), named)
  expect printed.notices(outcome.stdout) == sample.notices()
  check_drawing(sample, named)
}

test "the model agrees with the ladder from any named pose, or with its refusal" (
  drawn: Case,
  named: model.Named,
) with scenarios {
  with_tool(() => {
    for sample in [drawn, drawn.with_legs([named.style, :together])] {
      check_named_start(sample.without_from(), named) catch TooClose(_) {}
    }
  })
}

test "the model agrees with a ladder from a pose of each style, for each hold" with scenarios {
  named = model.Named { style: each(model.Style.all), angle: 83 }
  sample =
    Case.typical(each(model.Hold.all), :hips).with_legs(copy model.Style.all[..]).without_from()
  expect sample.can_start_from(named)
  with_tool(() => check_named_start(sample, named))
}

test "the model agrees with what a stiff shoulder needs for a named pose" with scenarios {
  named = model.Named { style: :together, angle: 123 }
  sample = Case.typical(each(model.Hold.all), :hips).with_stiffness(30).without_from()
  expect sample.has_goal() and not sample.can_start_from(named)
  with_tool(() => check_named_start(sample, named))
}
