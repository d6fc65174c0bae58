// Draws a ladder for a terminal, with the first rung at the bottom and the goal at the top.
import vectors { vec2 }
import ./canvas { Canvas, Spot, whole_dots }
import ./figure { Figure, Point, bar }
import ./ladder { Rung }
import ./poses { Pose }
import ./report
import ./statics { Setup }

// In characters. With its caption, a rung fits in 80 columns.
const picture_columns = 40
const max_picture_rows = 12

const margin_dots = 2.5

// The part of the world that's shown. All rungs share one, so that the bar stays put.
data View { center: Point, dots_per_meter: F64, rows: Size }

fn View.around(points: [Point], min_rows: Size) -> View {
  var low = bar, high = bar
  for point in points {
    low = low.min(point)
    high = high.max(point)
  }

  size = high - low
  room = vec2(F64(2 * picture_columns), F64(4 * max_picture_rows)) - 2.0 * margin_dots
  dots_per_meter = min(room.x / size.x, room.y / size.y)
  rows = whole_dots((size.y * dots_per_meter + 2.0 * margin_dots) / 4.0)
  View { center: low.mix(high, 0.5), dots_per_meter, rows: max(rows, min_rows) }
}

fn View.spot(self, point: Point) -> Spot {
  offset = (point - @center) * @dots_per_meter
  vec2(F64(picture_columns) + offset.x, F64(2 * @rows) - offset.y)
}

// The rest of the way from the shoulder to the crown is neck.
fn head_radius(figure: Figure) -> F64 { 0.35 * (figure.crown.x - figure.shoulder.x) }

fn figure_of(setup: Setup, pose: Pose) -> Figure { setup.figure(pose.stance.shape, F64(pose.lean)) }

fn extremes(figure: Figure) -> List<Point> {
  head = vec2(0.0, head_radius(figure))
  [
    figure.crown + head,
    figure.crown - head,
    figure.hip,
    figure.knee,
    figure.ankle,
    figure.other_knee,
    figure.other_ankle,
  ]
}

fn picture(setup: Setup, pose: Pose, view: View) -> List<Text> {
  figure = figure_of(setup, pose)
  var canvas = Canvas(picture_columns, view.rows)
  radius = head_radius(figure)
  neck = figure.crown - vec2(2.0 * radius, 0.0)
  for (from, to) in [
    (bar, figure.shoulder),
    (neck, figure.hip),
    (figure.hip, figure.knee),
    (figure.knee, figure.ankle),
    (figure.hip, figure.other_knee),
    (figure.other_knee, figure.other_ankle),
  ] {
    canvas.line(view.spot(from), view.spot(to))
  }

  // A second line thickens the torso, on the side of the chest.
  chest = vec2(0.0, -setup.hold.chest_side)
  canvas.line(view.spot(figure.shoulder) + chest, view.spot(figure.hip) + chest)
  canvas.circle(view.spot(neck.mix(figure.crown, 0.5)), radius * view.dots_per_meter)
  for ring in [0.5, 1.4] { canvas.circle(view.spot(bar), ring) }
  if pose.stance.has_bands() {
    canvas.line(view.spot(figure.at(setup.rig.loop_at)), view.spot(setup.rig.anchor), spacing: 2)
  }

  canvas.lines()
}

fn caption(setup: Setup, rungs: [Rung], at: Int, names_legs: Bool) -> List<Text> {
  pose = rungs[at].pose
  shape = pose.stance.shape
  jump = if at == 0 { "" } else { " (+{report.jump_to(rungs, at)})" }
  var lines: List<Text> = [
    "Shoulder {pose.torques.shoulder} N·m{jump}",
    "Elbow {pose.torques.elbow}, hip {pose.torques.hip}, knee {pose.torques.knee}",
    "Lean {pose.lean}°, shoulder at {setup.hold.shoulder_angle(pose.lean)}°",
  ]
  if names_legs { lines.push("Legs: {report.legs(shape)}") }
  lines.push(
    if shape.legs is :one_leg(_) {
      "Bent hip at {shape.bend.hip}°, knee at {shape.bend.knee}°"
    } else {
      "Hips at {shape.bend.hip}°, knees at {shape.bend.knee}°"
    }
  )

  lines.push("Bands: {report.band_list(setup.stock, pose.stance.counts)}")
  if pose.stance.has_bands() {
    assist = statics.assist(setup, pose.stance.counts, figure_of(setup, pose))
    lines.push("Pull {assist.pull_kg.to_fixed(1)} kg at {assist.length_cm.to_fixed(0)} cm")
  }

  lines
}

// Fills the space between the rails, with the label in the middle.
fn across(label: Str, fill: Str) -> Text {
  room = picture_columns - label.char_count() - 2
  "{fill.repeat(room / 2)} {label} {fill.repeat(room - room / 2)}"
}

pub fn draw(setup: Setup, rungs: [Rung], names_legs: Bool) -> Text {
  captions = List.filled_by(rungs.size, at => caption(setup, rungs, at, names_legs))
  view = View.around(
    rungs.flat_map(rung => extremes(figure_of(setup, rung.pose))),
    min_rows: captions.map(lines => lines.size).max() else panic("a ladder has a rung"),
  )
  var text = ""
  for at, rung in reverse rungs {
    for row, dots in picture(setup, rung.pose, view) {
      text += if captions[at].get(row) is some(words) { "║{dots}║ {words}\n" } else { "║{dots}║\n" }
    }

    label = if at == rungs.size - 1 { "Rung {at + 1}, the goal" } else { "Rung {at + 1}" }
    text += "╠{across(label, "═")}╣\n"
    if rung.is_gap {
      text += "╎{across("GAP of {report.jump_to(rungs, at)} N·m", " ")}╎\n"
    }
  }

  text
}
