// Checks that the printed ladder is the best that could be chosen.
import ../printed { Rung }
import ./cases { Case, Named, Style }
import ./physics { Pose }
import ./rungs { pose_on }
import ./search { Held }

// Finds every pose that can be held, and expects that none of them would make a better ladder.
pub fn check_nothing_left_out(sample: Case, rungs: [Rung], named: Named? = none) {
  held = candidates(sample, named)
  ladder = rungs.map(rung => Held { pose: pose_on(rung), effort: rung.torques.shoulder })
  goal = ladder[ladder.size - 1]
  check_fewest_bands(ladder, held)

  starts = starts(sample, held, goal, named)
  expect starts.has(ladder[0])

  if ladder.size == 1 { return }
  above = held.filter(other => ladder[0].effort < other.effort < goal.effort)
  rising = starts + above.sorted_by(other => other.effort) + [goal]
  expect gaps(sample, ladder) == gaps(sample, rising)
  expect cost_of(sample, ladder) == least_cost(sample, rising)
}

// A named pose comes first, and takes the place of all those that aren't harder.
fn candidates(sample: Case, named: Named?) -> List<Held> {
  held = search.all_held(sample)
  start = search.named_start(sample, named else return held) else panic("the ladder starts from it")
  [start][..] + held.filter(other => other.effort > start.effort)
}

// Each rung can be held, and no pose of its style has its torque with fewer bands.
fn check_fewest_bands(ladder: [Held], held: [Held]) {
  for rung in ladder {
    expect held.has(rung)
    rivals = held.filter(
      other => other.effort == rung.effort and other.pose.shape.style == rung.pose.shape.style
    )
    expect rivals.all(rival => rival.pose.used.sum() >= rung.pose.used.sum())
  }
}

// The poses that a ladder may start from, which all have one torque.
fn starts(sample: Case, held: [Held], goal: Held, named: Named?) -> List<Held> {
  if named is not none { return [held[0]] }
  if sample.from is some(torque) { return hardest_within(held, min(10 * torque, goal.effort)) }

  plain = held.filter(other => other.pose.used == [0, 0])
  if plain[0].pose.shape == physics.tuck(sample) and plain[0].effort < goal.effort {
    return [plain[0]]
  }

  tightest = Style.all.filter_map(
    style => plain.first_where(other => other.pose.shape.style == style)?.effort
  )
  hardest_within(held, min(tightest.min() else panic("the goal has no band"), goal.effort))
}

// The hardest poses that are no harder than this, or else the easiest.
fn hardest_within(held: [Held], most: Int) -> List<Held> {
  efforts = held.map(other => other.effort).sorted()
  chosen = efforts.last_where(effort => effort <= most) else efforts[0]
  held.filter(other => other.effort == chosen)
}

// The torques on either side of each jump that's above the step.
fn gaps(sample: Case, rising: [Held]) -> List<(Int, Int)> {
  List
    .filled_by(rising.size - 1, at => (rising[at].effort, rising[at + 1].effort))
    .filter(((low, high)) => high - low > 10 * sample.step)
}

// In the order that they count: the rungs, bands and changes of style in total, the swinging of
// both hips, and the squares of the jumps.
type Cost = (Int, Int, Int)

fn first_cost(start: Pose) -> Cost { (1 + start.used.sum(), 0, 0) }

fn cost_after(sample: Case, cost: Cost, from: Held, to: Held, is_last: Bool) -> Cost {
  changes = if is_last or from.pose.shape.style == to.pose.shape.style { 0 } else { 1 }
  (before, after) = (physics.other_side(sample, from.pose), physics.other_side(sample, to.pose))
  swing =
    (to.pose.shape.hip - from.pose.shape.hip).abs() + (after.shape.hip - before.shape.hip).abs()
  jump = to.effort - from.effort
  (cost.0 + 1 + to.pose.used.sum() + changes, cost.1 + swing, cost.2 + jump * jump)
}

fn cost_of(sample: Case, ladder: [Held]) -> Cost {
  var cost = first_cost(ladder[0].pose)
  for at in 1..ladder.size {
    cost = cost_after(sample, cost, ladder[at - 1], ladder[at], at == ladder.size - 1)
  }

  cost
}

// Of any ladder from one of the easiest poses to the last. It works upward, unlike the program.
fn least_cost(sample: Case, rising: [Held]) -> Cost {
  var to_reach = List<Cost>()
  for at, held in rising {
    var ways = List<Cost>()
    if held.effort == rising[0].effort { ways.push(first_cost(held.pose)) }
    just_below = rising[..at].last_where(lower => lower.effort < held.effort)?.effort
    for from, lower in rising[..at] {
      if 0 < held.effort - lower.effort <= 10 * sample.step or lower.effort == just_below {
        ways.push(cost_after(sample, to_reach[from], lower, held, at == rising.size - 1))
      }
    }

    to_reach.push(ways.min() else panic("a pose is easiest, or has one below"))
  }

  to_reach[rising.size - 1]
}
