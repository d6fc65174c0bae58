// Runs the command on the model's cases, and expects the model to agree with what it prints.
// The model is the rest of this folder, and shares no code with the program.
import server/scenarios { CommandResult, run_command, write_file }
import ../main { with_tool }
import ../printed { Table }
import ./cases { Case, Hold, Loop, Named, Style }
import ./choice
import ./messages
import ./physics { TooClose }
import ./rungs
import ./search
import ./sketch

fn run_case(sample: Case, named: Named? = none, as_table: Bool = true) -> CommandResult {
  write_file("me.json", sample.member_json())
  write_file("crew.json", sample.bands_json())
  flags = "{named?.option() else ""} {if as_table { "--table" } else { "" }}"
  run_command("me.json --bands crew.json {sample.options()} {flags}")
}

// It's none if the goal can't be held.
fn table_for(sample: Case, named: Named? = none) -> Table? {
  outcome = run_case(sample, named)
  if outcome.exit_code == 1 { none } else { printed.read_table(outcome.stdout) }
}

// For a case that may have no ladder, or be so near a limit that rounding decides.
fn check_if_decided(sample: Case, check: fn(Table) fails TooClose) {
  with_tool(() => {
    shown = table_for(sample) else return
    check(shown) catch TooClose(_) {}
  })
}

// For a case that has to have a ladder. Returns its rungs.
fn check_ladder(sample: Case, named: Named? = none) -> List<printed.Rung> {
  shown = table_for(sample, named) else panic("this case has a ladder")
  rungs.check_rungs(sample, shown.rungs, named)
  choice.check_nothing_left_out(sample, shown.rungs, named)
  expect shown.notices == messages.notices(sample)
  shown.rungs
}

// The rungs.

test "every printed rung keeps the rules, by a separate model" (sample: Case) with scenarios {
  with_tool(() => {
    outcome = run_case(sample)
    if outcome.exit_code != 1 {
      rungs.check_rungs(sample, printed.table_rungs(outcome.stdout))
    }

    has_goal = search.has_goal(sample) catch TooClose(_) { return }
    expect outcome.exit_code == (if has_goal { 0 } else { 1 })
  })
}

test "the model finds no pose that was wrongly left out" (sample: Case) with scenarios {
  check_if_decided(sample, shown => choice.check_nothing_left_out(sample, shown.rungs))
}

test "the model agrees with any ladder that has every style on offer" (drawn: Case) with scenarios {
  sample = drawn.with_legs(copy Style.all[..])
  check_if_decided(sample, shown => {
    rungs.check_rungs(sample, shown.rungs)
    choice.check_nothing_left_out(sample, shown.rungs)
  })
}

test "the model agrees with a ladder of bands for each hold and loop" with scenarios {
  sample = Case.typical(each(Hold.all), each(Loop.all))
  with_tool(() => {
    ladder = check_ladder(sample)
    expect ladder.any(rung => rung.bands != "none") and ladder.any(rung => rung.is_gap)
  })
}

test "the model agrees with a ladder whose bands line up with the bar" with scenarios {
  sample = Case.tied_beyond_bar(each(Hold.all), each(Loop.all), each(-10.0, 4.0, 6.0, 30.0))
  with_tool(() => { _ = check_ladder(sample) })
}

// Bent knees are under the torso in these holds, so an anchor's side decides if a band crosses it.
test "the model agrees with a ladder whose bands may have the body in their way" with scenarios {
  sample = Case.typical(each(Hold.back_lever, Hold.planche), each(Loop.all))
    .tied_at(each(-50, 10, 70), each(0, 130))
  with_tool(() => { _ = check_ladder(sample) })
}

test "the model agrees with a ladder in each style, for each hold and loop" with scenarios {
  style = each(Style.one_leg, Style.half_lay, Style.straddle)
  sample = Case.typical(each(Hold.all), each(Loop.all)).with_legs([style])
  with_tool(() => {
    ladder = check_ladder(sample)
    expect ladder.any(rung => rung.legs is some(legs) and legs.starts_with(style.option))
    check_drawing(sample)
  })
}

test "the model finds no better ladder among many ties, with the bands in either order"
    with scenarios {
  tied = Case.with_ties(each(Hold.all), step: each(1, 4), from: each(0, 190))
  with_tool(() => {
    for sample in [tied, tied.with_bands_reversed()] { _ = check_ladder(sample) }
  })
}

test "a stiff band's poses aren't left out" with scenarios {
  with_tool(() => { _ = check_ladder(Case.with_stiff_band()) })
}

// The heading and the refusals.

fn check_notices(sample: Case) {
  check_if_decided(sample, shown => { expect shown.notices == messages.notices(sample) })
}

test "the model agrees with any notices" (sample: Case) with scenarios { check_notices(sample) }

test "the model agrees with the notices, wherever strong bands are tied" with scenarios {
  (hold, loop_at) = (each(Hold.all), each(Loop.all))
  check_notices(Case.with_strong_bands(hold, loop_at, each(-50, 0, 50), each(0, 40, 80, 120)))
}

test "the model agrees with why a band is no use, wherever it's tied" with scenarios {
  sample = Case.typical(each(Hold.all), each(Loop.all))
    .with_unsuited_bands()
    .tied_at(each(-50, 20, 90), each(-50, 40, 130))
  check_notices(sample)
}

fn check_strain(sample: Case, shown: Table) {
  due = messages.strained_rungs(sample, shown.rungs)
  expect shown.strained_rungs == due
  expect printed.strained_rungs(run_case(sample, as_table: false).stdout) == due
}

test "the model agrees with which rungs strain a hip or a knee" (sample: Case) with scenarios {
  check_if_decided(sample, shown => check_strain(sample, shown))
}

test "the model agrees with the strain in each style, for each hold and loop" with scenarios {
  sample = Case.typical(each(Hold.all), each(Loop.all))
    .with_legs([each(Style.all)])
    .tied_at(each(-50, 0), each(0, 130))
  with_tool(() => check_strain(sample, table_for(sample) else panic("this case has a ladder")))
}

fn check_needs(sample: Case) {
  outcome = run_case(sample)
  messages.check_goal_need(sample, printed.shoulder_need(outcome.stderr, "the goal can't be held"))
  if outcome.exit_code == 1 { return }
  messages.check_tuck_need(
    sample,
    printed.shoulder_need(outcome.stdout, "the tightest tuck is left out"),
  )
}

test "the model agrees with what a stiff shoulder is said to need" (drawn: Case) with scenarios {
  with_tool(() => {
    for sample in [drawn, drawn.with_stiffness(30)] {
      check_needs(sample) catch TooClose(_) {}
    }
  })
}

// The drawing.

fn check_drawing(sample: Case, named: Named? = none) {
  (drawn, tabled) = (run_case(sample, named, as_table: false), run_case(sample, named))
  expect drawn.exit_code == tabled.exit_code
  if drawn.exit_code == 1 { return }

  panels = printed.panels(drawn.stdout)
  ladder = panels.map(panel => panel.rung)
  expect ladder == printed.table_rungs(tabled.stdout)
  rungs.check_rungs(sample, ladder, named)
  rungs.check_captions(sample, panels)
  sketch.check_pictures(sample, panels)
}

test "the model agrees with any drawing" (sample: Case) with scenarios {
  with_tool(() => check_drawing(sample))
}

test "the model agrees with the drawing for each hold and loop" with scenarios {
  sample = Case.typical(each(Hold.all), each(Loop.all))
  with_tool(() => check_drawing(sample))
}

// A named start.

fn check_named_start(sample: Case, named: Named) {
  outcome = run_case(sample, named)
  expected = if not search.has_goal(sample) {
    1
  } else if search.can_start_from(sample, named) {
    0
  } else {
    2
  }

  expect outcome.exit_code == expected
  if expected == 2 {
    expect outcome.stdout == "" and outcome.stderr.contains("{named.option()}: ")
    messages.check_named_need(sample, named, printed.shoulder_need(outcome.stderr, named.option()))
  }

  if expected != 0 { return }
  _ = check_ladder(sample, named)
  check_drawing(sample, named)
}

test "the model agrees with the ladder from any named pose, or with its refusal" (
  drawn: Case,
  named: Named,
) with scenarios {
  with_tool(() => {
    for sample in [drawn, drawn.with_legs([named.style, :together])] {
      check_named_start(sample.without_from(), named) catch TooClose(_) {}
    }
  })
}

test "the model agrees with a ladder from a pose of each style, for each hold" with scenarios {
  named = Named { style: each(Style.all), angle: 83 }
  sample = Case.typical(each(Hold.all), :hips).with_legs(copy Style.all[..]).without_from()
  expect search.can_start_from(sample, named)
  with_tool(() => check_named_start(sample, named))
}

test "the model agrees with what a stiff shoulder needs for a named pose" with scenarios {
  named = Named { style: :together, angle: 123 }
  sample = Case.typical(each(Hold.all), :hips).with_stiffness(30).without_from()
  expect search.has_goal(sample) and not search.can_start_from(sample, named)
  with_tool(() => check_named_start(sample, named))
}
