import ../line { holder, returner }

test "of callers who have all had no reply, the first in line is put back first" {
  now = Moment.epoch()
  var line = Line()
  sent = Reading { date: now, ticks: Clock.monotonic() }
  for caller in [
    holder(1),
    holder(4),
    Caller { ..holder(3), is_urgent: true },
    returner(2, :on_time),
  ] {
    _ = line.answer_next("desk-{caller.ticket}", now)
    _ = line.join(caller, now)
    line.hear_caller(caller.ticket, sent)
  }

  expect find_unanswered_call(line.calls, Reading { ..sent, date: now + 119s }) is none
  for ticket in [2, 3, 1, 4] {
    expect find_unanswered_call(line.calls, Reading { ..sent, date: now + 2m })?.caller.ticket
      == ticket
    _ = line.remove_caller(ticket)
  }
}
