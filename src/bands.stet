// The crew's elastic bands, and the ways to choose some of them.
part proofs/bands

import json { Json }
import unicode
import ./rules

pub type StretchCm = F64 where 1.0 <= it <= 1000.0, "must be 1 to 1000"
pub type PullKg = F64 where 0.0 <= it <= 1000.0, "must be 0 to 1000"

// What a luggage scale reads when the band's two ends are this far apart.
pub data Reading { length_cm: StretchCm, pull_kg: PullKg }

pub data Band { name: Text, owned: Size, curve: List<Reading> }
  where is_readable(name), "needs a name that can be printed",
    curve.size >= 2, "needs two readings or more",
    curve[0].pull_kg == 0.0, "needs a first reading with no pull, where the band goes taut",
    is_rising(curve), "needs readings that get longer, and never pull less"

// A band that was listed twice could be used twice over.
pub data Stock { bands: List<Band> } where has_distinct_names(bands), "two bands have the same name"

pub Stock is Json

// How many of each band are in use, in the stock's order.
pub type Counts = List<Size>

pub fn read(source: [u8]) -> Stock { json.decode_strict<Stock>(source) }

// The name without its spaces and invisible characters.
fn visible_part(name: Str) -> Text {
  unicode.split_where(name, c => c.is_space() or unicode.is_default_ignorable(c)).join("")
}

fn is_readable(name: Str) -> Bool {
  not visible_part(name).is_empty() and not name.chars.any(c => c.is_unsafe_to_print())
}

fn is_rising(curve: [Reading]) -> Bool {
  every i in 1..curve.size {
    curve[i - 1].length_cm < curve[i].length_cm and curve[i - 1].pull_kg <= curve[i].pull_kg
  }
}

fn has_distinct_names(bands: [Band]) -> Bool {
  Set.of(bands.map(band => unicode.name_key(visible_part(band.name)))).size == bands.size
}

pub fn Band.longest_cm(self) -> F64 { @curve[@curve.size - 1].length_cm }

// Joins the readings with straight lines. Past the last one the pull stays level, which only serves
// to keep the search for a lean continuous, since a pose that stretches a band so far is refused.
pub fn Band.pull_kg(self, length_cm: F64) -> F64 {
  claim identical(result, rules.curve_kg(@curve, length_cm))

  after = @curve.partition_point(reading => reading.length_cm < length_cm)
  if after == 0 { return 0.0 }
  low = @curve[after - 1]
  high = @curve.get(after) else return low.pull_kg
  share = (length_cm - low.length_cm) / (high.length_cm - low.length_cm)
  low.pull_kg + share * (high.pull_kg - low.pull_kg)
}

// Bands that are used together hang side by side, so their pulls add up.
pub fn Stock.pull_kg(self, counts: Counts, length_cm: F64) -> F64 {
  claim identical(result, rules.pull_kg(self, counts, counts.size, length_cm))

  var total = 0.0
  for i, count in counts {
    if count > 0 { total += F64(count) * @bands[i].pull_kg(length_cm) }
  }

  total
}

fn Band.steepest_kg_per_cm(self) -> F64 {
  var steepest = 0.0
  for i in 1..@curve.size {
    (low, high) = (@curve[i - 1], @curve[i])
    steepest = max(steepest, (high.pull_kg - low.pull_kg) / (high.length_cm - low.length_cm))
  }

  steepest
}

// Together, these bands never gain more than this for a centimeter of stretch.
pub fn Stock.steepest_kg_per_cm(self, counts: Counts) -> F64 {
  var total = 0.0
  for i, count in counts {
    if count > 0 { total += F64(count) * @bands[i].steepest_kg_per_cm() }
  }

  total
}

pub spec fn Stock.covers(self, counts: [Size]) -> Bool {
  counts.size == @bands.size and every i in 0..counts.size { counts[i] <= @bands[i].owned }
}

pub fn Stock.none_used(self) -> Counts {
  claim @covers(result) and rules.has_no_band(result) and result.sum() == 0

  List.filled(@bands.size, 0)
}

pub spec fn Stock.allows(self, counts: [Size], at_once: Int) -> Bool {
  @covers(counts) and counts.sum() <= at_once
}

// The order of an odometer, whose first wheel turns fastest.
pub spec fn comes_before(early: [Size], late: [Size]) -> Bool {
  early.size == late.size and any i in 0..early.size { is_ahead_at(early, late, i) }
}

spec fn is_ahead_at(early: [Size], late: [Size], wheel: Int) -> Bool {
  0 <= wheel < early.size
    and early.size == late.size
    and early[wheel] < late[wheel]
    and every i in wheel + 1..early.size { early[i] == late[i] }
}

// Moves on to the next choice of at most `at_once` bands, as an odometer does. Starting from
// `none_used`, it visits each choice once, and then returns false.
pub fn Stock.next_choice(self, edit counts: Counts, at_once: Size) -> Bool {
  proved require @covers(counts)
  claim @covers(counts)
  claim if (old counts).sum() <= at_once { counts.sum() <= at_once }
  claim if result { comes_before(old counts, counts) }
  claim every other: Counts {
    if @allows(other, at_once) and comes_before(old counts, other) {
      result and (counts == other or comes_before(counts, other))
    }
  }

  spec before = counts
  var in_use = counts.sum()
  for i, band in @bands {
    // These say why it works: the wheels before this one are cleared, and none of them had room.
    invariant counts.size == before.size
    invariant every j in 0..i { counts[j] == 0 }
    invariant every j in i..counts.size { counts[j] == before[j] }
    invariant in_use == counts.sum()
    invariant in_use == before[i..].sum()
    invariant every other: Counts {
      every wheel in 0..i {
        not (@allows(other, at_once) and is_ahead_at(before, other, wheel))
      }
    }

    prove every other: Counts {
      if is_ahead_at(before, other, i) { in_use < other.sum() }
    } by {
      ahead_uses_more(before, other, i)
    }

    if counts[i] < band.owned and in_use < at_once {
      counts[i] += 1
      prove every other: Counts {
        every wheel in i..counts.size {
          if is_ahead_at(before, other, wheel) { counts == other or comes_before(counts, other) }
        }
      } by {
        turn_skips_nothing(before, counts, i, other, wheel)
      }

      return true
    }

    in_use -= counts[i]
    counts[i] = 0
  }

  false
}
