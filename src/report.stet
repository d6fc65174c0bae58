// Puts a plan into words.
import unicode
import ./bands { Stock }
import ./body { JointRange }
import ./figure
import ./ladder { Rung }
import ./naming
import ./plan { Plan, Request }
import ./poses
import ./starts
import ./statics { Setup }
import ./strain

pub fn heading(setup: Setup, request: Request, plan: Plan) -> Text {
  mass = setup.body.segments.total_kg().to_fixed(1)
  var text = "{setup.hold.title} for {mass} kg, in steps of up to {request.step} N·m\n"
  text += "Torques are for both sides together. Lean is the arms' angle from the vertical.\n"
  if plan.rungs.any(rung => rung.pose.stance.has_bands()) {
    text += "Bands run to the {setup.rig.loop_at.name} from {anchor(setup.rig.anchor)}.\n"
  }

  if plan.tuck_refusal is some(refusal) {
    text += "With no band, the tightest tuck is left out: {explain_start(setup, refusal)}.\n"
  }

  for misfit in plan.misfits {
    text += "The band \"{misfit.name}\" suits no shape when one is used alone: "
      + "{reason(misfit.refusal)}.\n"
  }

  if request.start is :torque(start) and plan.rungs[0].pose.effort() > start {
    text += "No pose is as easy as {start} N·m, so the ladder starts at the easiest.\n"
  }

  strained = strain.strained_rungs(setup, plan.rungs).map(number => "{number}")
  if not strained.is_empty() {
    text += "Rungs where a hip or a knee carries over {strain.margin_nm} N·m more than in the goal: "
      + "{strained.join(", ")}.\n"
  }

  text
}

table reason(refusal: poses.Refusal) -> Str {
  :cant_be_looped    => "a loop can't hold spread legs"
  :unbalanced        => "no lean balances it"
  :leans_back        => "it only balances with the shoulders behind the bar"
  :shoulder_range(_) => "the lean that balances it is outside the shoulder's range"
  :hits_bar          => "the body would touch the bar"
  :overstretched     => "a band would stretch past its last reading"
  :slack             => "a band would be slack"
  :no_help           => "the bands wouldn't ease the shoulders"
  :no_effort         => "the shoulders would have nothing to hold"
  :band_crosses_body => "a band would pass through the body"
  :band_hits_bar     => "a band would touch the bar"
}

// The reason, with the numbers if the shoulder's range is at fault.
pub fn explain(setup: Setup, refusal: poses.Refusal) -> Text {
  :shoulder_range(needed) = refusal else return reason(refusal)
  "{reason(refusal)} (it needs {needed}°, and the range is {span(setup.body.ranges.shoulder)})"
}

pub fn explain_start(setup: Setup, refusal: starts.Refusal) -> Text {
  match refusal {
    :no_shape(why) => explain_name(why)
    :not_held(why) => explain(setup, why)
    :too_hard => "it's no easier than the goal"
  }
}

table explain_name(refusal: naming.Refusal) -> Text {
  :unlisted_style     => "its style isn't listed in --legs"
  :hip_range(range)   => "it's outside the hips' range ({span(range)})"
  :knee_range(range)  => "it's outside the knees' range ({span(range)})"
  :spread_range(most) => "it's wider than the legs spread (up to {most}°)"
  :knees_too_straight => "a half-lay's knees have to bend more than the goal's"
}

fn span(range: JointRange) -> Text { "{range.min_deg}° to {range.max_deg}°" }

fn anchor(point: figure.Point) -> Text {
  offsets = [offset(point.y, "above", "below"), offset(point.x, "ahead of", "behind")].filter_map(
    words => words
  )
  if offsets.is_empty() { "the bar" } else { "{offsets.join(" and ")} the bar" }
}

fn offset(meters: F64, positive: Str, negative: Str) -> Text? {
  if meters == 0.0 { return none }
  "{(meters.abs() * 100.0).to_fixed(0)} cm {if meters > 0.0 { positive } else { negative }}"
}

pub fn summary(rungs: [Rung], request: Request) -> Text {
  gaps = rungs.count(rung => rung.is_gap)
  count = rungs.size.with_noun("rung", "rungs")
  if gaps == 0 { return "{count}, no gaps.\n" }
  "{count}, {gaps.with_noun("gap", "gaps")} above {request.step} N·m. {advice(request)}\n"
}

fn advice(request: Request) -> Str {
  if request.angle_step > 1 { return "A smaller --angle-step or more bands may help." }
  if figure.Style.all.all(style => request.styles.has(style)) { return "More bands may help." }
  "More bands or more styles in --legs may help."
}

pub fn rung_table(stock: Stock, rungs: [Rung], names_legs: Bool) -> Text {
  var rows: List<List<Text>> = [
    ["Rung", "Hip°", "Knee°", "Lean°", "Shoulder", "Jump", "", "Elbow", "Hip", "Knee", "Bands"],
  ]
  for at, rung in rungs {
    pose = rung.pose
    rows.push([
      "{at + 1}",
      "{pose.stance.shape.bend.hip}",
      "{pose.stance.shape.bend.knee}",
      "{pose.lean}",
      "{pose.torques.shoulder}",
      if at == 0 { "-" } else { "+{jump_to(rungs, at)}" },
      if rung.is_gap { "GAP" } else { "" },
      "{pose.torques.elbow}",
      "{pose.torques.hip}",
      "{pose.torques.knee}",
      band_list(stock, pose.stance.counts),
    ])
  }

  if names_legs {
    rows[0].insert(1, "Legs")
    for at, rung in rungs { rows[at + 1].insert(1, legs(rung.pose.stance.shape)) }
  }

  unicode.format_table(rows, List.filled(rows[0].size - 1, unicode.Align.right))
}

pub fn legs(shape: figure.Shape) -> Text {
  title = shape.style().title
  if shape.legs is :straddle(spread) { "{title} {spread}°" } else { title }
}

pub fn jump_to(rungs: [Rung], at: Int) -> poses.Torque {
  rungs[at].pose.effort() - rungs[at - 1].pose.effort()
}

pub fn band_list(stock: Stock, counts: bands.Counts) -> Text {
  var used = List<Text>()
  for i, count in counts {
    if count > 0 { used.push("{count}×{stock.bands[i].name}") }
  }

  if used.is_empty() { "none" } else { used.join(" + ") }
}
