// Compares the dots of each printed figure with where the model puts the body and the band.
import math { tau }
import vectors { vec2 }
import ../printed { Panel, Picture, Rung }
import ./cases { Case, Link }
import ./limits { distance_to_line }
import ./physics { Place, Skeleton }
import ./rungs { pose_on }

// In dots. Wherever a pen lands, the middle of the dot that it makes is this near.
const blur = 0.71

// What a rung's figure should show, in centimeters.
data Outline {
  side: Skeleton,
  other_side: Skeleton,
  head: Place,
  head_radius: F64,
  faces_up: Bool,
  band: (Place, Place)?,  // its ends, on the body and at the anchor
}

fn outline_of(sample: Case, rung: Rung) -> Outline {
  side = physics.skeleton(sample, pose_on(rung))
  other = physics.skeleton(sample, physics.other_side(sample, pose_on(rung)))
  Outline {
    side,
    other_side: other,
    head: side.at(:shoulder) + vec2(0.65 * F64(sample.head_cm), 0.0),
    head_radius: 0.35 * F64(sample.head_cm),
    faces_up: sample.hold == :front_lever,
    band: if rung.bands == "none" {
      none
    } else {
      (other.at(sample.loop_at.joint), physics.anchor(sample))
    },
  }
}

// In dots. The pen lands at least once in every `spacing` rows or columns.
data Stroke { from: Place, to: Place, spacing: F64 = 1.0 }

// All figures share a scale, at which they fit 75 dots by 43, and are centered together.
data Frame { center: Place, dots_per_cm: F64, size: Place }

fn Frame.around(outlines: [Outline], size: Place) -> Frame {
  var low = vec2(0.0, 0.0), high = vec2(0.0, 0.0)
  for outline in outlines {
    to_corner = vec2(outline.head_radius, outline.head_radius)
    for place in outline.side.places[..]
        + outline.other_side.places
        + [outline.head - to_corner, outline.head + to_corner] {
      low = low.min(place)
      high = high.max(place)
    }
  }

  dots_per_cm = min(75.0 / (high.x - low.x), 43.0 / (high.y - low.y))
  expect size.x == 80.0 and size.y >= (high.y - low.y) * dots_per_cm + 4.0  // No figure is cropped.
  Frame { center: (low + high) / 2.0, dots_per_cm, size }
}

fn Frame.spot(self, place: Place) -> Place {
  @size / 2.0 + vec2(place.x - @center.x, @center.y - place.y) * @dots_per_cm
}

fn ring(center: Place, radius: F64) -> List<Stroke> {
  corners = List.filled_by(129, at => {
    angle = tau * F64(at) / 128.0
    center + vec2(angle.cos(), angle.sin()) * radius
  })

  List.filled_by(128, at => Stroke { from: corners[at], to: corners[at + 1] })
}

fn Frame.stroke(self, side: Skeleton, link: Link) -> Stroke {
  Stroke { from: @spot(side.at(link.near)), to: @spot(side.at(link.far)) }
}

fn Frame.strokes(self, outline: Outline) -> List<Stroke> {
  bar = @spot(vec2(0.0, 0.0))
  head = @spot(outline.head)
  radius = outline.head_radius * @dots_per_cm
  chest = vec2(0.0, if outline.faces_up { -1.0 } else { 1.0 })

  var strokes = List<Stroke>()
  for link in Link.all { strokes.push(@stroke(outline.side, link)) }
  for link in [Link.thigh, Link.shin] { strokes.push(@stroke(outline.other_side, link)) }
  torso = @stroke(outline.side, :torso)
  strokes.push(Stroke { from: torso.from + chest, to: torso.to + chest })
  strokes.push(Stroke { from: @spot(outline.side.at(:shoulder)), to: head - vec2(radius, 0.0) })
  if outline.band is some((looped, anchor)) {
    strokes.push(Stroke { from: @spot(looped), to: @spot(anchor), spacing: 2.0 })
  }

  strokes + ring(head, radius) + ring(bar, 0.5) + ring(bar, 1.4)
}

fn check_is_inked(stroke: Stroke, picture: Picture) {
  steps = (stroke.to - stroke.from).length().ceil().to_int() else panic("it's finite")
  for at in 0..steps {
    spot = stroke.to.mix(stroke.from, F64(at) / F64(steps))

    // Only a band reaches the edge, where it's cropped.
    if not (2.0 <= spot.x <= picture.size.x - 2.0 and 2.0 <= spot.y <= picture.size.y - 2.0) {
      continue
    }

    expect picture.dots.any(dot => (dot - spot).length() <= blur * (1.0 + stroke.spacing))
  }
}

// Expects ink all along each stroke, and nowhere else.
pub fn check_pictures(sample: Case, panels: [Panel]) {
  pictures = panels.map(panel => panel.picture)
  outlines = panels.map(panel => outline_of(sample, panel.rung))
  frame = Frame.around(outlines, pictures[0].size)
  for at, picture in pictures {
    expect picture.size == frame.size
    strokes = frame.strokes(outlines[at])
    for stroke in strokes { check_is_inked(stroke, picture) }
    for dot in picture.dots {
      expect strokes.any(stroke => distance_to_line(dot, stroke.from, stroke.to) <= blur)
    }
  }
}
