// Proofs about the line. Nothing here runs in the server.
part of line

// ## Rules that compare two lines
//
// Nothing calls these two functions, which exist to be proved. A claim can't edit a line, so each
// makes the change to a copy and returns whether its rule held. `claim result` says it always does.

// **Saying URGENT** never puts a caller further back.
pub fn urgent_is_no_worse(line: Line, ticket: Ticket, now: Minute) -> Bool {
  claim result

  var marked = copy line
  marked.mark_urgent(ticket)
  before = line.sort_keys(now)
  after = marked.sort_keys(now)
  at = line.waiting.find_where(caller => caller.ticket == ticket) else return true
  proof tickets_differ(line.waiting)
  proof nobody_overtakes(line.waiting, marked.waiting, before, after, at, now)
  position(before, ticket) is some(was) and position(after, ticket) is some(moved) and moved <= was
}

// **Positions.** Number 1 is answered next, and everyone else then moves up by one.
pub fn position_is_order(line: Line, ticket: Ticket, name: Str, now: Moment) -> Bool {
  require not line.has_receptionist(name)
  claim result

  minute = minutes.of(now)
  var rest = copy line
  answered = rest.answer_next(name, now)?.caller.ticket
  before = line.sort_keys(minute)
  after = rest.sort_keys(minute)
  proof tickets_differ(line.waiting)
  at = line.waiting.find_where(caller => caller.ticket == ticket) else return true
  next = line.waiting.find_where(caller => caller.ticket == answered) else return false
  proof rest_keep_keys(line.waiting, before, after, next, minute)
  proof one_fewer_ahead(before, next, at)
  was = position(before, ticket) else return false
  if answered == ticket { was == 1 } else { was > 1 and position(after, ticket) == was - 1 }
}

// ## Lemmas

spec fn are_keys(keys: [SortKey], callers: [Caller], now: Minute) -> Bool {
  keys.size == callers.size
    and every at, caller in callers { caller.has_key(keys[at], callers, now) }
}

proof fn lowest_key(callers: [Caller], keys: [SortKey], next: Int, now: Minute) {
  require are_keys(keys, callers, now), 0 <= next < keys.size
  require every at in 0..keys.size { not (keys[at] < keys[next]) }

  spec first = callers[next]
  claim every other in callers {
    if other.is_on_time(now) { first.ticket <= other.ticket }
  }

  claim if any other in callers { other.is_urgent } { not keys[next].is_ordinary }
  claim every other in callers {
    if other.is_urgent { keys[next].rank <= other.rank(now) }
  }

  claim every other in callers {
    if keys[next].is_ordinary { first.rank(now) <= other.rank(now) }
  }
}

spec fn have_different_tickets(callers: [Caller]) -> Bool {
  every i, one in callers {
    every j, other in callers { i == j or one.ticket != other.ticket }
  }
}

proof fn tickets_differ(callers: [Caller]) {
  require every ticket: Ticket { callers.count(caller => caller.ticket == ticket) <= 1 }
  claim have_different_tickets(callers)

  prove every i in 0..callers.size {
    every j in i + 1..callers.size { callers[i].ticket != callers[j].ticket }
  } by {
    spec ticket = callers[i].ticket
    count_join(callers[..j], callers[j..], caller => caller.ticket == ticket)
  }
}

proof fn nobody_overtakes(
  callers: [Caller],
  marked: [Caller],
  before: [SortKey],
  after: [SortKey],
  at: Int,
  now: Minute,
) {
  require 0 <= at < callers.size, have_different_tickets(callers), marked.size == callers.size
  require every i, was in callers {
    marked[i] == if i == at { Caller { ..was, is_urgent: true } } else { was }
  }

  require are_keys(before, callers, now), are_keys(after, marked, now)
  claim every i in 0..callers.size {
    if after[i] < after[at] { before[i] < before[at] }
  }
}

proof fn rest_keep_keys(
  callers: [Caller],
  before: [SortKey],
  after: [SortKey],
  next: Int,
  now: Minute,
) {
  require 0 <= next < callers.size, are_keys(before, callers, now)
  require are_keys(after, callers[..next] + callers[next + 1..], now)
  require every at in 0..before.size { not (before[at] < before[next]) }
  claim after == before[..next] + before[next + 1..]
}

proof fn one_fewer_ahead(keys: [SortKey], next: Int, at: Int) {
  require 0 <= next < keys.size, 0 <= at < keys.size
  claim ahead_of(keys[at], keys)
    == ahead_of(keys[at], keys[..next] + keys[next + 1..]) + Int(keys[next] < keys[at])
}

pub proof fn in_one_call(calls: [Call], call: Call) {
  require calls.has(call), calls.count(each => each.caller.ticket == call.caller.ticket) <= 1
  claim every other in calls { other == call or other.caller.ticket != call.caller.ticket }
}

pub proof fn takes_one_call(calls: [Call], call: Call) {
  require calls.has(call), calls.count(each => each.receptionist == call.receptionist) <= 1
  claim every other in calls { other == call or other.receptionist != call.receptionist }
}
