const now = Moment.epoch()

fn holder(ticket: Ticket) -> Caller { Caller { ticket, place: ticket } }

fn Line.with_waiting(callers: [Caller]) -> Line {
  var line = Line()
  for caller in callers { expect line.join(caller, now) is none }
  line
}

// Answers everyone, and returns their tickets in that order.
fn Line.answer_all(edit self, minute: Minute = 0) -> List<Ticket> {
  var tickets = List<Ticket>()
  while @answer_next("ann", minutes.start_of(minute)) is some(call) {
    tickets.push(call.caller.ticket)
    expect @remove_caller(call.caller.ticket) == call
  }

  tickets
}

test "holders are answered in the order of their first calls" {
  var line = Line.with_waiting([holder(2), holder(3), holder(1)])
  expect line.remove_caller(2) is none
  expect line.answer_all() == [1, 3]
}

test "a caller goes to the receptionist who has been ready longest" {
  var line = Line()
  for name in ["bo", "cy", "ann"] { expect line.answer_next(name, now) is none }
  expect line.remove_receptionist("cy") is none
  expect line.join(holder(1), now)?.receptionist == "bo"
  expect line.join(holder(2), now)?.receptionist == "ann"
  expect line.join(holder(3), now) is none
  expect line.remove_receptionist("ann")?.caller == holder(2)
}

test "a window includes its first minute, and ends as its last one does" {
  window = Span { from: 10, until: 20 }
  expect [9, 10, 19, 20].map(minute => timing_of(window, minute))
    == [:early, :on_time, :on_time, :late]
}

test "a returner's place depends on when they come back" {
  window = Span { from: 10, until: 20 }
  line = Line.with_waiting([
    holder(4),
    Caller.returning(1, :late, window, 5),
    Caller.returning(2, :early, window, 6),
    Caller.returning(3, :on_time, window, 7),
    holder(8),
  ])
  var before_window = copy line, in_window = copy line
  expect before_window.answer_all(minute: 9) == [3, 4, 1, 2, 8]
  expect in_window.answer_all(minute: 10) == [2, 3, 4, 1, 8]
}

test "a ready receptionist is still ready after someone else's caller hangs up" {
  var line = Line()
  for name in ["ann", "bo"] { expect line.answer_next(name, now) is none }
  expect line.join(holder(1), now)?.receptionist == "ann"
  expect line.remove_caller(1)?.receptionist == "ann"
  expect line.join(holder(2), now)?.receptionist == "bo"
}

test "a window goes to the caller who asked for it, even if they have just been answered" {
  var line = Line.with_waiting([holder(1), holder(2), holder(3)])
  _ = line.answer_next("ann", now)
  line.expect_at(3, 30)
  line.expect_at(1, 10)
  expect line.waiting.map(caller => caller.due) == [none, 30]
  expect line.call_of_caller(1)?.caller.due == 10
}
