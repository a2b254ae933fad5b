fn shift(name: Str, from: Minute, until: Minute) -> rota.Shift {
  rota.Shift { name, span: Span { from, until } }
}

// Gives out windows until there's no room, and returns the minute that each one opens.
fn openings(staff: Rota, length: Int, busy: Span = Span { from: 0, until: 0 }) -> List<Minute> {
  chances = Chances { from: 0, by_minute: List.filled_by(100, minute => not busy.has(minute)) }
  var reserved = List<Span>()
  while choose(staff, reserved, chances, 0, length) is some(slot) { reserved.push(slot.reserved) }
  reserved.map(span => span.from)
}

expect minutes_to_reserve(4m) == 6
expect minutes_to_reserve(241s) == 7
expect minutes_to_reserve(0s) == 1

test "each receptionist takes one window at a time, and none too near closing" {
  staff = Rota { shifts: [shift("ann", 0, 40), shift("bo", 0, 12)], closures: [] }
  expect openings(staff, 6) == [0, 0, 6, 6, 12, 18, 24]
}

test "windows keep clear of a closure" {
  staff = Rota { shifts: [shift("ann", 0, 60)], closures: [Span { from: 22, until: 40 }] }
  expect openings(staff, 6) == [0, 6, 40]
}

test "a window needs a minute in which its caller would be answered, even if that's its last" {
  staff = Rota { shifts: [shift("ann", 0, 60)], closures: [] }
  expect openings(staff, 6, busy: Span { from: 1, until: 40 }) == [0, 31, 37, 43]
}

test "calls that are longer than a window still get windows, further apart" {
  expect openings(Rota { shifts: [shift("ann", 0, 100)], closures: [] }, 30) == [0, 30, 60]
}

test "a desk with nobody on its rota has no windows" {
  expect openings(Rota { shifts: [], closures: [] }, 6) == []
}
