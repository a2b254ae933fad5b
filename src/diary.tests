const code: Code = "7KQM2XPD9FHT"

fn request(ticket: Ticket, earliest: Minute) -> Request {
  shift = rota.Shift { name: "ann", span: Span { from: 0, until: 60 } }
  Request { ticket, code, staff: Rota { shifts: [shift], closures: [] }, earliest, length: 6 }
}

// Returns whether the rules allow this edit, when ticket 1 has a window from minute 5 to minute 15.
fn is_allowed(now: Minute, make_edit: fn(edit Booking)) -> Bool {
  var before = Diary {}
  var booking = before.book(request(1, 5), 0)
  var after = copy before, tx = saved_state.fake_tx("", minutes.start_of(now))
  make_edit(edit booking)
  after.bookings.put(1, booking)
  tx.skip_proof()
  saved_state.run_rules(before, after, edit tx)
  tx.broken_rule is none
}

test "a window can't be changed until it's over" {
  expect not is_allowed(14, booking => { booking.slot.window.from += 1 })
  expect not is_allowed(14, booking => { booking.code = "000000000000" })
  expect is_allowed(15, booking => { booking.slot.window.until += 20 })
}

test "a caller who asks again gets the same window, until they have missed it" {
  var diary = Diary {}
  expect diary.book(request(1, 5), 0).slot.window == Span { from: 5, until: 15 }
  expect diary.book(request(1, 19), 14).slot.window == Span { from: 5, until: 15 }
  expect diary.book(request(1, 20), 15).slot.window == Span { from: 20, until: 30 }
  expect diary.book(request(2, 45), 15) fails :no_window
}

test "the call length is the average of the last twenty, none counting for more than an hour" {
  var diary = Diary {}
  expect diary.call_length() == 4m
  diary.record(1, :served(9h), 0)
  diary.record(2, :served(-1s), 0)
  expect diary.call_length() == (4m * 19 + 1h) / 20
  for ticket in 3..23 { diary.record(ticket, :served(1m), 0) }
  expect diary.call_length() == 1m
}
