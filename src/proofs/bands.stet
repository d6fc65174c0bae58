// Lemmas for the proof that `next_choice` passes over no choice of bands.
part of bands

pub proof fn fewer_comes_first(early: [Size], late: [Size]) {
  require early.size == late.size, every i in 0..early.size { early[i] <= late[i] }
  claim early == late or comes_before(early, late)

  if early.size > 0 {
    last = early.size - 1
    if not is_ahead_at(early, late, last) { fewer_comes_first(early[..last], late[..last]) }
  }
}

proof fn ahead_uses_more(early: [Size], late: [Size], wheel: Int) {
  require is_ahead_at(early, late, wheel)
  claim early[wheel..].sum() < late.sum()

  prove early[wheel..].sum() == early[wheel] + early[wheel + 1..].sum()
}

// Turning the first wheel that has room, and clearing those before it, passes over no choice.
proof fn turn_skips_nothing(before: [Size], after: [Size], turned: Int, other: [Size], wheel: Int) {
  require is_ahead_at(before, other, wheel), 0 <= turned <= wheel
  require is_ahead_at(before, after, turned), after[turned] == before[turned] + 1
  require every i in 0..turned { after[i] == 0 }
  claim after == other or comes_before(after, other)

  if not is_ahead_at(after, other, wheel) { fewer_comes_first(after, other) }
}
