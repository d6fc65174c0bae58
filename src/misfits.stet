// Finds the bands that the heading has a notice for.
import ./bands { Counts }
import ./figure { Shape }
import ./poses { Refusal }
import ./rules { legs_fit }
import ./statics { Setup, Stance }

// A band that makes no pose by itself, with the reason that it doesn't in the goal's shape.
pub data Misfit { name: Text, refusal: Refusal }

pub fn find(setup: Setup, offered: [Shape], goal: Shape) -> List<Misfit> {
  proved require legs_fit(setup.body.ranges, goal)
  proved require every shape in offered { legs_fit(setup.body.ranges, shape) }

  var found = List<Misfit>()
  for i, band in setup.stock.bands {
    if band.owned == 0 { continue }
    var alone = setup.stock.none_used()
    alone[i] = 1
    _ = poses.solve(setup, Stance { shape: goal, counts: copy alone }) catch refusal {
      if not suits_any(setup, offered, alone) { found.push(Misfit { name: band.name, refusal }) }
    }
  }

  found
}

fn suits_any(setup: Setup, offered: [Shape], counts: Counts) -> Bool {
  proved require every shape in offered { legs_fit(setup.body.ranges, shape) }
  proved require setup.stock.covers(counts)

  for shape in offered {
    _ = poses.solve(setup, Stance { shape, counts: copy counts }) catch _ { continue }
    return true
  }

  false
}
