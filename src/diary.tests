const code: Code = "7KQM2XPD9FHT"

pub fn empty() -> Diary { Diary {} }

fn request(ticket: Ticket, earliest: Minute) -> Request {
  shift = rota.Shift { name: "ann", span: Span { from: 0, until: 60 } }
  staff = Rota { shifts: [shift], closures: [] }
  chances = Chances { from: 0, by_minute: List.filled(60, true) }
  Request { ticket, code, staff, chances, earliest, length: 6 }
}

// Ticket 1 has a window from minute 5 to minute 15.
fn diary_with_window() -> Diary {
  var diary = Diary {}
  _ = diary.book(request(1, 5), 0)
  diary
}

fn request_within(from: Minute, until: Minute) -> Request {
  Request { ..request(1, 5), hours: Span { from, until } }
}

// Ticket 1 has traded that window for one from minute 20 to minute 30.
fn diary_after_trade(now: Minute) -> Diary {
  var diary = diary_with_window()
  _ = diary.book(request_within(20, 40), now)
  diary
}

// Returns whether the rules allow this change to `diary_with_window`.
fn is_change_allowed(now: Minute, make_change: fn(edit Diary)) -> Bool {
  diary_with_window().allows(now, make_change)
}

fn Diary.allows(self, now: Minute, make_change: fn(edit Diary)) -> Bool {
  var after = copy self, tx = saved_state.fake_tx("", minutes.start_of(now))
  make_change(edit after)
  tx.skip_proof()
  saved_state.run_rules(self, after, edit tx)
  tx.broken_rule is none
}

fn is_allowed(now: Minute, make_edit: fn(edit Booking)) -> Bool {
  is_change_allowed(now, diary => {
    _ = diary.bookings.update(1, booking => make_edit(edit booking))
  })
}

test "a window can't be changed until it's over, except by a trade" {
  expect not is_allowed(14, booking => { booking.slot.window.from += 1 })
  expect is_allowed(15, booking => { booking.slot.window.until += 20 })

  now = each(4, 14)
  expect is_change_allowed(now, diary => { _ = diary.book(request_within(20, 40), now) })

  // One trade doesn't excuse a later change.
  expect not diary_after_trade(now).allows(now, diary => {
    _ = diary.bookings.update(1, booking => { booking.slot.window.until += 1 })
  })
}

test "a trade only puts off a caller's first window if that has yet to open" {
  expect diary_after_trade(4).bookings.get(1)?.first_window_start() == 20
  expect diary_after_trade(each(5, 14, 15)).bookings.get(1)?.first_window_start() == 5
  expect not is_allowed(5, booking => {
    booking.trades += 1
    booking.slot.window = Span { from: 20, until: 30 }
  })
}

test "a caller's code can never be changed" {
  expect not is_allowed(each(0, 14, 15, 15 + 7 * 24 * 60), booking => {
    booking.code = "000000000000"
  })
}

test "a code can't be removed until it has been used, or a week has passed" {
  for now in [0, 14, 15, 15 + 7 * 24 * 60 - 1] {
    expect not is_change_allowed(now, diary => { diary.bookings.remove(1) })
    expect is_change_allowed(now, diary => diary.record_all([(1, Entry { served_for: 3m })], now))
  }

  expect is_change_allowed(15 + 7 * 24 * 60, diary => { diary.bookings.remove(1) })
}

test "a window can't be marked as kept before it opens" {
  expect not is_allowed(4, booking => { booking.was_kept = true })
  expect is_allowed(5, booking => { booking.was_kept = true })
}

test "a place that was kept can't be taken away" {
  var kept = diary_with_window()
  kept.record_all([(1, Entry { kept_window_at: 5 })], 5)
  expect not kept.allows(each(5, 15, 99), diary => {
    _ = diary.bookings.update(1, booking => { booking.was_kept = false })
  })
}

test "news of a window that was kept still counts once that window has been replaced" {
  var diary = diary_with_window()
  _ = diary.book(request(1, 20), 15)
  now = each(19, 20)
  diary.record_all([(1, Entry { kept_window_at: 4 })], now)
  expect diary.find_code(code)?.1.was_kept == false
  diary.record_all([(1, Entry { kept_window_at: each(5, 14) })], now)
  expect diary.find_code(code)?.1.was_kept == true
}

test "news that a window was kept while its trade was being saved counts, even after another" {
  var diary = diary_after_trade(4)
  if each(false, true) { _ = diary.book(request_within(35, 50), 6) }
  diary.record_all([(1, Entry { kept_window_at: 4 })], 7)
  expect diary.find_code(code)?.1.was_kept == false

  news = [(1, Entry { kept_window_at: 5 })]
  expect diary.allows(7, after => after.record_all(news, 7))
  diary.record_all(news, 7)
  expect diary.bookings.get(1) is some(booking)
    and booking.was_kept
    and booking.first_window_start() == 5
}

test "a silent turn counts once, however often it's saved, and can't be taken back" {
  var diary = diary_with_window()
  for silent_turns in [1, 1, 0] { diary.record_all([(1, Entry { silent_turns })], 5) }
  expect diary.find_code(code)?.1.silent_turns == 1
  expect not diary.allows(15, after => {
    _ = after.bookings.update(1, booking => { booking.silent_turns = 0 })
  })
}

test "a caller who asks again gets the same window, until they have missed it" {
  var diary = Diary {}
  expect diary.book(request(1, 5), 0).slot.window == Span { from: 5, until: 15 }
  expect diary.book(request(1, 19), 14).slot.window == Span { from: 5, until: 15 }
  expect diary.book(request(1, 20), 15).slot.window == Span { from: 20, until: 30 }
  expect diary.book(request(2, 45), 15) fails :no_window
}

test "a full diary refuses a new caller, but still replaces a window that's missed or traded" {
  var diary = diary_with_window()
  slot = Slot { window: Span { from: 100, until: 110 }, reserved: Span { from: 100, until: 106 } }
  for ticket in 2..=10_000 {
    diary.bookings.put(ticket, Booking { code: ticket.zero_pad(12), slot })
  }

  expect diary.book(request(10_001, 20), 15) fails :no_window
  expect diary.book(request(1, 20), 15).slot.window == Span { from: 20, until: 30 }
  expect diary.book(request_within(35, 50), 15).slot.window == Span { from: 35, until: 45 }
}

test "the call length is the average of the last twenty, none counting for more than an hour" {
  var diary = Diary {}
  expect diary.call_length() == 4m
  diary.record(1, Entry { served_for: 9h }, 0)
  diary.record(2, Entry { served_for: -1s }, 0)
  expect diary.call_length() == (4m * 19 + 1h) / 20
  for ticket in 3..23 { diary.record(ticket, Entry { served_for: 1m }, 0) }
  expect diary.call_length() == 1m
}
