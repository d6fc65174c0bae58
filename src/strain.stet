// Finds the rungs that ask much more of a hip or a knee than the goal does.
import ./ladder { Rung }
import ./poses { Pose, Torque, rounded }
import ./statics { Moments, Setup }

pub const margin_nm = 5

// The most that either hip and either knee carry, without sign.
data Peaks { hip: Torque, knee: Torque }

fn Peaks.of(setup: Setup, pose: Pose) -> Peaks {
  Moments { leg, other_leg, .. } = statics.moments(setup, pose.stance, F64(pose.lean))
  Peaks {
    hip: rounded(max(leg.hip.abs(), other_leg.hip.abs())),
    knee: rounded(max(leg.knee.abs(), other_leg.knee.abs())),
  }
}

fn Peaks.is_strained(self, goal: Peaks) -> Bool {
  @hip - goal.hip > margin_nm or @knee - goal.knee > margin_nm
}

// Returns their numbers, which start from 1, in rising order.
pub fn strained_rungs(setup: Setup, rungs: [Rung]) -> List<Int> {
  goal = Peaks.of(setup, rungs[rungs.size - 1].pose)
  var numbers = List<Int>()
  for at, rung in rungs {
    if Peaks.of(setup, rung.pose).is_strained(goal) { numbers.push(at + 1) }
  }

  numbers
}
