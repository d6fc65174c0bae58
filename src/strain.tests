import ./figure { Bend, Legs, Shape }
import ./samples { shape_of }
import ./statics { Stance }

test "a hip or a knee is strained above 5.0 N·m more than in the goal, and not at it" {
  goal = Peaks { hip: 41.6, knee: 10.9 }
  expect not Peaks { hip: 46.6, knee: 15.9 }.is_strained(goal)
  expect Peaks { hip: 46.7, knee: 0 }.is_strained(goal)
  expect Peaks { hip: 0, knee: 16.0 }.is_strained(goal)
}

// The anchor is 80 cm straight above the ankles, where the red band lifts 12 kg. In kg·m, a
// straight leg weighs 4.23830 at the hip and 1.10747 at the knee, and the band takes off 10.32 and
// 5.16. So a leg that has half of it is left with -0.92170 and -1.47253.
test "two legs share a loop's pull, and one leg has it all, worked by hand" {
  var setup = samples.setup(:planche)
  setup.rig.loop_at = :ankles
  setup.rig.anchor.x = 0.32 - 1.37
  setup.rig.anchor.y = 0.64 * 0.75.sqrt() + 0.8
  straight = Bend { hip: 0, knee: 0 }
  (legs, red, peaks): (Legs, Size, Peaks) = each(
    (:together, 0, Peaks { hip: 41.6, knee: 10.9 }),
    (:together, 1, Peaks { hip: 9.0, knee: 14.4 }),
    (:one_leg(straight), 1, Peaks { hip: 59.6, knee: 39.7 }),
  )
  pose = Pose {
    stance: Stance { shape: shape_of(0, 0, legs), counts: [0, red, 0] },
    lean: 30,
    torques: poses.Torques { shoulder: 0, elbow: 0, hip: 0, knee: 0 },
  }

  expect Peaks.of(setup, pose) == peaks
}
