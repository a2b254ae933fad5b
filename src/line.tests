const now = Moment.epoch()

fn holder(ticket: Ticket) -> Caller { Caller { ticket } }

fn Line.with_waiting(callers: [Caller]) -> Line {
  var line = Line()
  for caller in callers { expect line.join(caller, now) is none }
  line
}

// Answers everyone, and returns their tickets in that order.
fn Line.answer_all(edit self) -> List<Ticket> {
  var tickets = List<Ticket>()
  while @answer_next("ann", now) is some(call) {
    tickets.push(call.caller.ticket)
    expect @remove_caller(call.caller.ticket) == call
  }

  tickets
}

test "holders are answered in the order of their first calls" {
  var line = Line.with_waiting([holder(2), holder(3), holder(1)])
  expect line.remove_caller(2) is none
  expect line.answer_all() == [1, 3]
}

test "a caller goes to the receptionist who has been ready longest" {
  var line = Line()
  for name in ["bo", "cy", "ann"] { expect line.answer_next(name, now) is none }
  expect line.remove_receptionist("cy") is none
  expect line.join(holder(1), now)?.receptionist == "bo"
  expect line.join(holder(2), now)?.receptionist == "ann"
  expect line.join(holder(3), now) is none
  expect line.remove_receptionist("ann")?.caller == holder(2)
}
