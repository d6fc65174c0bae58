// Runs the command on the model's cases, and expects the model to agree with what it prints.
import server/scenarios { CommandResult, run_command, write_file }
import ../main { with_tool }
import ../model { Case, TooClose }
import ../printed
import ../sketch

fn run_case(sample: Case, flags: Str = "") -> CommandResult {
  write_file("me.json", sample.member_json())
  write_file("crew.json", sample.bands_json())
  run_command("me.json --bands crew.json {sample.options()} {flags}")
}

test "every printed rung keeps the rules, by a separate model" (sample: Case) with scenarios {
  with_tool(() => {
    outcome = run_case(sample, "--table")
    if outcome.exit_code != 1 { sample.check_rungs(printed.table_rungs(outcome.stdout)) }
    has_goal = sample.has_goal() catch TooClose(_) { return }
    expect outcome.exit_code == (if has_goal { 0 } else { 1 })
  })
}

test "the model finds no pose that was wrongly left out" (sample: Case) with scenarios {
  with_tool(() => {
    outcome = run_case(sample, "--table")
    if outcome.exit_code == 1 { return }
    sample.check_nothing_left_out(printed.table_rungs(outcome.stdout)) catch TooClose(_) {}
  })
}

fn check_notices(sample: Case) {
  outcome = run_case(sample, "--table")
  if outcome.exit_code == 1 { return }
  due = sample.notices() catch TooClose(_) { return }
  expect printed.notices(outcome.stdout) == due
}

test "the model agrees with any notices" (sample: Case) with scenarios {
  with_tool(() => check_notices(sample))
}

test "the model agrees with the notices, wherever strong bands are tied" with scenarios {
  (hold, loop_at) = (each(model.Hold.all), each(model.Loop.all))
  sample = Case.with_strong_bands(hold, loop_at, each(-50, 0, 50), each(0, 40, 80, 120))
  with_tool(() => check_notices(sample))
}

test "the model agrees with why a band is no use, wherever it's tied" with scenarios {
  sample = Case.typical(each(model.Hold.all), each(model.Loop.all))
    .with_unsuited_bands()
    .tied_at(each(-50, 20, 90), each(-50, 40, 130))
  with_tool(() => check_notices(sample))
}

fn check_strain(sample: Case) {
  (drawn, tabled) = (run_case(sample), run_case(sample, "--table"))
  if tabled.exit_code == 1 { return }
  due = sample.strained_rungs(printed.table_rungs(tabled.stdout))
  expect printed.strained_rungs(tabled.stdout) == due
  expect printed.strained_rungs(drawn.stdout) == due
}

test "the model agrees with which rungs strain a hip or a knee" (sample: Case) with scenarios {
  with_tool(() => check_strain(sample) catch TooClose(_) {})
}

test "the model agrees with the strain in each style, for each hold and loop" with scenarios {
  sample = Case.typical(each(model.Hold.all), each(model.Loop.all))
    .with_legs([each(model.Style.all)])
    .tied_at(each(-50, 0), each(0, 130))
  with_tool(() => check_strain(sample))
}

fn check_needs(sample: Case) {
  outcome = run_case(sample, "--table")
  sample.check_goal_need(printed.shoulder_need(outcome.stderr, "the goal can't be held"))
  if outcome.exit_code == 1 { return }
  sample.check_tuck_need(printed.shoulder_need(outcome.stdout, "the tightest tuck is left out"))
}

test "the model agrees with what a stiff shoulder is said to need" (drawn: Case) with scenarios {
  with_tool(() => {
    for sample in [drawn, drawn.with_stiffness(30)] {
      check_needs(sample) catch TooClose(_) {}
    }
  })
}

test "the model agrees with a ladder of bands for each hold and loop" with scenarios {
  sample = Case.typical(each(model.Hold.all), each(model.Loop.all))
  with_tool(() => {
    rungs = printed.table_rungs(run_case(sample, "--table").stdout)
    expect rungs.any(rung => rung.bands != "none") and rungs.any(rung => rung.is_gap)
    sample.check_rungs(rungs)
    sample.check_nothing_left_out(rungs)
  })
}

test "the model agrees with a ladder whose bands line up with the bar" with scenarios {
  (hold, loop_at) = (each(model.Hold.all), each(model.Loop.all))
  sample = Case.tied_beyond_bar(hold, loop_at, each(-10.0, 4.0, 6.0, 30.0))
  with_tool(() => {
    output = run_case(sample, "--table").stdout
    rungs = printed.table_rungs(output)
    sample.check_rungs(rungs)
    sample.check_nothing_left_out(rungs)
    expect printed.notices(output) == sample.notices()
  })
}

// Bent knees are under the torso in these holds, so an anchor's side decides if a band crosses it.
test "the model agrees with a ladder whose bands may have the body in their way" with scenarios {
  (hold, loop_at) = (each(model.Hold.back_lever, model.Hold.planche), each(model.Loop.all))
  sample = Case.typical(hold, loop_at).tied_at(each(-50, 10, 70), each(0, 130))
  with_tool(() => {
    output = run_case(sample, "--table").stdout
    rungs = printed.table_rungs(output)
    sample.check_rungs(rungs)
    sample.check_nothing_left_out(rungs)
    expect printed.notices(output) == sample.notices()
  })
}

test "the model agrees with a ladder in each style, for each hold and loop" with scenarios {
  style = each(model.Style.one_leg, model.Style.half_lay, model.Style.straddle)
  sample = Case.typical(each(model.Hold.all), each(model.Loop.all)).with_legs([style])
  with_tool(() => {
    output = run_case(sample, "--table").stdout
    rungs = printed.table_rungs(output)
    expect rungs.any(rung => rung.legs is some(legs) and legs.starts_with(style.option))
    sample.check_nothing_left_out(rungs)
    expect printed.notices(output) == sample.notices()
    check_drawing(sample)
  })
}

test "the model agrees with any ladder that has every style on offer" (drawn: Case) with scenarios {
  sample = drawn.with_legs(copy model.Style.all[..])
  with_tool(() => {
    outcome = run_case(sample, "--table")
    if outcome.exit_code == 1 { return }
    rungs = printed.table_rungs(outcome.stdout)
    sample.check_rungs(rungs)
    sample.check_nothing_left_out(rungs) catch TooClose(_) {}
  })
}

test "the model finds no better ladder among many ties, with the bands in either order"
    with scenarios {
  tied = Case.with_ties(each(model.Hold.all), step: each(1, 4), from: each(0, 190))
  with_tool(() => {
    for sample in [tied, tied.with_bands_reversed()] {
      sample.check_nothing_left_out(printed.table_rungs(run_case(sample, "--table").stdout))
    }
  })
}

test "a stiff band's poses aren't left out" with scenarios {
  sample = Case.with_stiff_band()
  with_tool(() => {
    sample.check_nothing_left_out(printed.table_rungs(run_case(sample, "--table").stdout))
  })
}

fn check_drawing(sample: Case, named: model.Named? = none) {
  start = named?.option() else ""
  (drawn, tabled) = (run_case(sample, start), run_case(sample, "{start} --table"))
  expect drawn.exit_code == tabled.exit_code
  if drawn.exit_code == 1 { return }

  panels = printed.panels(drawn.stdout)
  rungs = panels.map(panel => panel.rung)
  expect rungs == printed.table_rungs(tabled.stdout)
  sample.check_rungs(rungs, named)
  sample.check_captions(panels)
  sketch.check_pictures(panels.map(panel => panel.picture), rungs.map(rung => sample.outline(rung)))
}

test "the model agrees with any drawing" (sample: Case) with scenarios {
  with_tool(() => check_drawing(sample))
}

test "the model agrees with the drawing for each hold and loop" with scenarios {
  sample = Case.typical(each(model.Hold.all), each(model.Loop.all))
  with_tool(() => check_drawing(sample))
}

fn check_named_start(sample: Case, named: model.Named) {
  outcome = run_case(sample, "{named.option()} --table")
  expected = if not sample.has_goal() { 1 } else if sample.can_start_from(named) { 0 } else { 2 }
  expect outcome.exit_code == expected
  if expected == 2 {
    expect outcome.stdout == "" and outcome.stderr.contains("{named.option()}: ")
    sample.check_named_need(named, printed.shoulder_need(outcome.stderr, named.option()))
  }

  if expected != 0 { return }
  sample.check_nothing_left_out(printed.table_rungs(outcome.stdout), named)
  expect printed.notices(outcome.stdout) == sample.notices()
  check_drawing(sample, named)
}

test "the model agrees with the ladder from any named pose, or with its refusal" (
  drawn: Case,
  named: model.Named,
) with scenarios {
  with_tool(() => {
    for sample in [drawn, drawn.with_legs([named.style, :together])] {
      check_named_start(sample.without_from(), named) catch TooClose(_) {}
    }
  })
}

test "the model agrees with a ladder from a pose of each style, for each hold" with scenarios {
  named = model.Named { style: each(model.Style.all), angle: 83 }
  sample =
    Case.typical(each(model.Hold.all), :hips).with_legs(copy model.Style.all[..]).without_from()
  expect sample.can_start_from(named)
  with_tool(() => check_named_start(sample, named))
}

test "the model agrees with what a stiff shoulder needs for a named pose" with scenarios {
  named = model.Named { style: :together, angle: 123 }
  sample = Case.typical(each(model.Hold.all), :hips).with_stiffness(30).without_from()
  expect sample.has_goal() and not sample.can_start_from(named)
  with_tool(() => check_named_start(sample, named))
}
