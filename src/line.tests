import ./forecast

const now = Moment.epoch()

pub fn holder(ticket: Ticket) -> Caller { Caller { ticket, place: ticket } }

fn Line.with_waiting(callers: [Caller]) -> Line {
  var line = Line()
  for caller in callers { expect line.join(caller, now) is none }
  line
}

// Answers everyone, and returns their tickets in that order.
fn Line.answer_all(edit self, minute: Minute = 0) -> List<Ticket> {
  var tickets = List<Ticket>()
  while @answer_next("ann", minutes.start_of(minute)) is some(call) {
    tickets.push(call.caller.ticket)
    expect @remove_caller(call.caller.ticket) == call
  }

  tickets
}

test "holders are answered in the order of their first calls" {
  var line = Line.with_waiting([holder(2), holder(3), holder(1)])
  expect line.remove_caller(2) is none
  expect line.answer_all() == [1, 3]
}

test "a caller goes to the receptionist who has been ready longest" {
  var line = Line()
  for name in ["bo", "cy", "ann"] { expect line.answer_next(name, now) is none }
  expect line.remove_receptionist("cy") is none
  expect line.join(holder(1), now)?.receptionist == "bo"
  expect line.join(holder(2), now)?.receptionist == "ann"
  expect line.join(holder(3), now) is none
  expect line.remove_receptionist("ann")?.caller == holder(2)
}

test "a window includes its first minute, and ends as its last one does" {
  window = Span { from: 10, until: 20 }
  expect [9, 10, 19, 20].map(minute => timing_of(window, minute))
    == [:early, :on_time, :on_time, :late]
}

test "a returner's place depends on when they come back" {
  window = Span { from: 10, until: 20 }
  line = Line.with_waiting([
    holder(4),
    Caller.returning(1, :late, window, 5),
    Caller.returning(2, :early, window, 6),
    Caller.returning(3, :on_time, window, 7),
    holder(8),
  ])
  var before_window = copy line, in_window = copy line
  expect before_window.answer_all(minute: 9) == [3, 4, 1, 2, 8]
  expect in_window.answer_all(minute: 10) == [2, 3, 4, 1, 8]
}

test "a ready receptionist is still ready after someone else's caller hangs up" {
  var line = Line()
  for name in ["ann", "bo"] { expect line.answer_next(name, now) is none }
  expect line.join(holder(1), now)?.receptionist == "ann"
  expect line.remove_caller(1)?.receptionist == "ann"
  expect line.join(holder(2), now)?.receptionist == "bo"
}

test "a window goes to the caller who asked for it, even if they have just been answered" {
  var line = Line.with_waiting([holder(1), holder(2), holder(3)])
  _ = line.answer_next("ann", now)
  line.expect_at(3, 30)
  line.expect_at(1, 10)
  expect line.waiting.map(caller => caller.due) == [none, 30]
  expect line.call_of_caller(1)?.caller.due == 10
}

// ## Urgent callers

pub fn returner(ticket: Ticket, timing: Timing, back_of_line: Int = 99) -> Caller {
  Caller.returning(ticket, timing, Span { from: 10, until: 20 }, back_of_line)
}

fn Line.with_urgent(callers: [Caller], urgent: [Ticket]) -> Line {
  var line = Line.with_waiting(callers)
  for ticket in urgent { line.mark_urgent(ticket) }
  line
}

fn order_with_urgent(callers: [Caller], urgent: [Ticket], minute: Minute = 0) -> List<Ticket> {
  var line = Line.with_urgent(callers, urgent)
  line.answer_all(minute)
}

test "urgent callers go ahead of holders, in the order that they would have had" {
  callers = [holder(2), holder(3), holder(4), returner(1, :late)]
  expect order_with_urgent(callers, [1, 4, 3, 4]) == [3, 4, 1, 2]
}

test "an on-time returner moves up with a later caller who is urgent, but not an earlier one" {
  callers = [holder(1), holder(2), returner(3, :on_time), holder(4), returner(5, :on_time)]
  expect order_with_urgent(callers, [4]) == [3, 4, 1, 2, 5]
  expect order_with_urgent(callers, [2]) == [2, 1, 3, 4, 5]
  expect order_with_urgent(callers, [2, 5]) == [2, 3, 5, 1, 4]
}

test "an early returner can be passed until their window opens" {
  callers = [holder(1), holder(3), returner(2, :early)]
  expect order_with_urgent(callers, [3], minute: 9) == [3, 1, 2]
  expect order_with_urgent(callers, [3], minute: 10) == [2, 3, 1]
}

test "a late returner who is urgent passes an on-time one who first called after them" {
  callers = [returner(2, :on_time), holder(3), returner(1, :late, back_of_line: 4), holder(5)]
  expect order_with_urgent(callers, [1]) == [1, 2, 3, 5]
  expect order_with_urgent(callers, [1, 5]) == [1, 2, 5, 3]
  expect order_with_urgent(callers, [1, 3]) == [2, 3, 1, 5]
}

test "a window's opening leaves its caller urgent, and makes them on time" {
  var line =
    Line.with_urgent([holder(1), returner(2, :early), holder(3), returner(4, :early, 98)], [4])
  expect line.open_windows(10) == [2, 4]
  expect line.answer_all(minute: 30) == [2, 4, 1, 3]
}

data Sketch { timing: Timing?, is_urgent: Bool, rejoined_after: u8 }

// Each caller has a different ticket and place, as on the switchboard.
fn Line.from_sketches(sketches: [Sketch]) -> Line {
  Line.with_waiting(List.filled_by(sketches.size, i => {
    sketch = sketches[i]
    ticket = i * sketches.size * 2
    back_of_line = ticket + Int(sketch.rejoined_after % 8) * sketches.size * 2 + i + 1
    caller = sketch.timing.map(timing => returner(ticket, timing, back_of_line)) else holder(ticket)
    Caller { ..caller, is_urgent: sketch.is_urgent }
  }))
}

test "positions are the order of answering, and URGENT never makes its caller's worse" (
  sketches: List<Sketch>,
  has_opened: Bool,
) {
  minute: Minute = if has_opened { 10 } else { 9 }
  line = Line.from_sketches(sketches.first_items(12))
  var emptied = copy line
  for at, ticket in emptied.answer_all(minute) {
    expect position(line.sort_keys(minute), ticket) == at + 1
    var marked = copy line
    marked.mark_urgent(ticket)
    expect position(marked.sort_keys(minute), ticket) is some(now_at) and now_at <= at + 1
  }
}

test "the forecast answers callers in the line's order, even as their windows open" (
  sketches: List<Sketch>,
) {
  var line = Line.from_sketches(sketches.first_items(12)), arrivals = List<forecast.Arrival>()
  for caller in line.waiting {
    for minute in [7, 10] {
      arrivals.push(forecast.Arrival {
        ticket: caller.ticket,
        rank: caller.rank(minute),
        at: minutes.start_of(minute),
        is_on_time: caller.is_on_time(minute),
        is_urgent: caller.is_urgent,
      })
    }
  }

  var clock = minutes.start_of(7)
  desk = forecast.Desk { now: clock, staffing: [1; 12], call_length: 1m, calls_began: [] }
  times = forecast.answer_times(desk, arrivals)
  while line.answer_next("ann", clock) is some(call) {
    expect times.get(call.caller.ticket) == clock
    _ = line.remove_receptionist("ann")
    clock += 1m
  }
}
