// The waiting line: who is on the phone, and how they join, are answered and leave. line/order.stet
// says who goes first, and line/proofs.stet has the longer proofs.
part line/order, line/proofs

import ./minutes { Minute, Span }
import ./stopwatch { Reading }

// Tickets are numbered in the order of first calls, and a caller is known by theirs.
pub type Ticket = Int

// `place` is the caller's ticket, unless they came back outside their window, when it's the ticket
// that a new caller would have had. `due` is when their window opens, if that's still to come.
pub data Caller {
  ticket: Ticket,
  place: Int,
  due: Minute? = none,
  has_kept_window: Bool = false,
  is_urgent: Bool = false,
} where ticket <= place and (place == ticket or not has_kept_window)

pub type Timing = early | on_time | late

pub fn timing_of(window: Span, now: Minute) -> Timing {
  claim (result is :on_time) == (window.from <= now < window.until)
  claim (result is :early) == (now < window.from)

  if now < window.from { :early } else if now < window.until { :on_time } else { :late }
}

pub fn Caller.returning(ticket: Ticket, timing: Timing, window: Span, back_of_line: Int) -> Caller {
  require ticket < back_of_line
  claim result.ticket == ticket and not result.is_urgent
  claim result.has_kept_window == (timing is :on_time)
  claim result.place == if timing is :on_time { ticket } else { back_of_line }
  claim every now: Minute {
    result.is_owed_their_place(now)
      == (timing is :on_time or (timing is :early and now >= window.from))
  }

  match timing {
    :early => Caller { ticket, place: back_of_line, due: window.from }
    :on_time => Caller { ticket, place: ticket, has_kept_window: true }
    :late => Caller { ticket, place: back_of_line }
  }
}

pub data Call {
  caller: Caller,
  receptionist: Text,
  began: Moment,
  first_message: Reading? = none,  // the caller's
  has_receptionist_spoken: Bool = false,
}

pub fn Call.has_caller_spoken(self) -> Bool { @first_message is not none }

// `ready` has the receptionists who have asked for a caller, with the longest wait first.
pub type Line {
  pub readonly waiting: List<Caller> = [],
  pub readonly ready: List<Text> = [],
  pub readonly calls: List<Call> = [],
}
  // **No idling.** A ready receptionist never waits while someone is on the line.
  claim @waiting.is_empty() or @ready.is_empty()

  // **Privacy.** Nobody is in two conversations, or is waiting for one while in another.
  claim every ticket: Ticket {
    @waiting.count(caller => caller.ticket == ticket)
        + @calls.count(call => call.caller.ticket == ticket)
      <= 1
  }
  claim every name: Text {
    @ready.count(each => each == name) + @calls.count(call => call.receptionist == name) <= 1
  }

  // Nobody drops out of the line, or stops being ready for a caller, because of someone else.
  claim every method except [remove_receptionist] {
    every name in old @ready { @has_receptionist(name) }
  }
  claim every method except [remove_caller] {
    every caller in old @waiting { @has_caller(caller.ticket) }
  }

pub fn Line.new() -> Line {
  claim result.waiting.is_empty() and result.ready.is_empty() and result.calls.is_empty()

  Line {}
}

// ## Callers

pub fn Line.has_caller(self, ticket: Ticket) -> Bool {
  claim result
    == ((any caller in @waiting { caller.ticket == ticket })
      or (any call in @calls { call.caller.ticket == ticket }))

  @waiting.any(caller => caller.ticket == ticket)
    or @calls.any(call => call.caller.ticket == ticket)
}

// This caller is waiting or in a call, with just this place and window.
pub spec fn Line.holds(self, caller: Caller) -> Bool {
  @waiting.has(caller) or any call in @calls { call.caller == caller }
}

pub fn Line.call_of_caller(self, ticket: Ticket) -> Call? {
  claim match result {
    some(call) => @calls.has(call) and call.caller.ticket == ticket
    none => every call in @calls { call.caller.ticket != ticket }
  }

  @calls.first_where(call => call.caller.ticket == ticket)
}

// Returns the call, if a receptionist was ready for it.
pub fn Line.join(edit self, caller: Caller, now: Moment) -> Call? {
  require not @has_caller(caller.ticket)
  claim (result is none) == old @ready.is_empty()
  claim if result is none {
    @waiting == old @waiting + [caller] and @ready == old @ready and @calls == old @calls
  }

  // They go to whoever has been ready longest, and the others are still ready.
  claim if result is some(call) {
    call == Call { caller, receptionist: call.receptionist, began: now }
      and old @ready == [call.receptionist] + @ready
      and @calls == old @calls + [call]
      and old @waiting.is_empty()
      and @waiting.is_empty()
  }

  if @ready.is_empty() {
    @waiting.push(caller)
    return none
  }

  call = Call { caller, receptionist: @ready.remove(0), began: now }
  @calls.push(call)
  call
}

// Returns the call that this ended, if they were in one.
pub fn Line.remove_caller(edit self, ticket: Ticket) -> Call? {
  // Someone who has hung up can't be given to a receptionist, and everyone else keeps their place.
  claim not @has_caller(ticket)
  claim @waiting == (old @waiting).filter(caller => caller.ticket != ticket)
  claim @calls == (old @calls).filter(call => call.caller.ticket != ticket)
  claim @ready == old @ready
  claim result == old @call_of_caller(ticket)

  @waiting.retain(caller => caller.ticket != ticket)
  ended = @call_of_caller(ticket)
  @calls.retain(call => call.caller.ticket != ticket)
  ended
}

// Does nothing unless the caller is waiting.
pub fn Line.mark_urgent(edit self, ticket: Ticket) {
  claim @waiting.size == old @waiting.size and @calls == old @calls and @ready == old @ready
  claim every at, was in old @waiting {
    @waiting[at] == if was.ticket == ticket { Caller { ..was, is_urgent: true } } else { was }
  }

  @waiting = @waiting.map(caller => Caller {
    ..caller,
    is_urgent: caller.is_urgent or caller.ticket == ticket,
  })
}

// Returns the line as if this caller hadn't said URGENT.
pub fn Line.without_urgency_of(self, ticket: Ticket) -> Line {
  claim result.waiting.size == @waiting.size and result.calls == @calls
  claim every at, was in @waiting {
    result.waiting[at]
      == if was.ticket == ticket { Caller { ..was, is_urgent: false } } else { was }
  }

  waiting = @waiting.map(caller => Caller {
    ..caller,
    is_urgent: caller.is_urgent and caller.ticket != ticket,
  })

  Line { ..self, waiting }
}

pub fn Line.with_nobody_urgent(self) -> Line {
  claim result.waiting.size == @waiting.size and result.calls == @calls
  claim every at, was in @waiting { result.waiting[at] == Caller { ..was, is_urgent: false } }

  Line { ..self, waiting: @waiting.map(caller => Caller { ..caller, is_urgent: false }) }
}

// Records a window that a caller was given while on the line.
pub fn Line.expect_at(edit self, ticket: Ticket, opens: Minute) {
  // The window goes to this caller, whether they're waiting or in a call, and to nobody else.
  claim @waiting.size == old @waiting.size and @calls.size == old @calls.size
  claim every at, was in old @waiting { @waiting[at] == was.expected_at(ticket, opens) }
  claim every at, was in old @calls {
    @calls[at] == Call { ..was, caller: was.caller.expected_at(ticket, opens) }
  }

  claim @ready == old @ready

  @waiting = @waiting.map(caller => caller.expected_at(ticket, opens))
  @calls = @calls.map(call => Call { ..call, caller: call.caller.expected_at(ticket, opens) })
}

fn Caller.expected_at(self, ticket: Ticket, opens: Minute) -> Caller {
  claim result == Caller { ..self, due: result.due }
  claim result.due == if @ticket == ticket { some(opens) } else { @due }

  if @ticket == ticket { Caller { ..self, due: opens } } else { self }
}

// Returns the callers whose windows have opened since the last call, whether they're waiting or in
// a conversation. They have their place from then on.
pub fn Line.open_windows(edit self, now: Minute) -> List<Ticket> {
  claim @waiting.size == old @waiting.size and @calls.size == old @calls.size
  claim every at, was in old @waiting { @waiting[at] == was.as_of(now) }
  claim every at, was in old @calls { @calls[at] == Call { ..was, caller: was.caller.as_of(now) } }
  claim @ready == old @ready
  claim every ticket: Ticket { result.has(ticket) == (old self).has_due(ticket, now) }

  waiting = @waiting.filter(caller => caller.is_due(now)).map(caller => caller.ticket)
  talking = @calls.filter(call => call.caller.is_due(now)).map(call => call.caller.ticket)
  @waiting = @waiting.map(caller => caller.as_of(now))
  @calls = @calls.map(call => Call { ..call, caller: call.caller.as_of(now) })
  waiting + talking
}

pub spec fn Line.has_due(self, ticket: Ticket, now: Minute) -> Bool {
  (any caller in @waiting { caller.ticket == ticket and caller.is_due(now) })
    or (any call in @calls { call.caller.ticket == ticket and call.caller.is_due(now) })
}

fn Caller.as_of(self, now: Minute) -> Caller {
  claim result.ticket == @ticket and result.rank(now) == @rank(now)

  // A window that has yet to open is still expected, and one that has opened isn't reported twice.
  claim if @due is some(opens) and opens <= now { result.due is none } else { result == self }
  claim result.is_on_time(now) == @is_on_time(now) and result.is_urgent == @is_urgent

  if @is_due(now) {
    Caller { ..self, place: @ticket, due: none, has_kept_window: true }
  } else {
    self
  }
}

// ## Receptionists

pub fn Line.has_receptionist(self, name: Str) -> Bool {
  claim result
    == ((any each in @ready { each == name }) or (any call in @calls { call.receptionist == name }))

  @ready.any(each => each == name) or @calls.any(call => call.receptionist == name)
}

pub fn Line.call_of_receptionist(self, name: Str) -> Call? {
  claim match result {
    some(call) => @calls.has(call) and call.receptionist == name
    none => every call in @calls { call.receptionist != name }
  }

  @calls.first_where(call => call.receptionist == name)
}

// Gives a receptionist the next caller, or has them wait for one.
pub fn Line.answer_next(edit self, name: Str, now: Moment) -> Call? {
  require not @has_receptionist(name)
  claim (result is none) == old @waiting.is_empty()
  claim if result is none {
    @ready == old @ready + [name] and @waiting.is_empty() and @calls == old @calls
  }

  claim if result is some(call) {
    (old @waiting).has(call.caller)
      and call == Call { caller: call.caller, receptionist: name, began: now }
      and @calls == old @calls + [call]
      and @ready == old @ready
  }

  // The lowest rank goes first, among urgent callers and among the rest. Only an urgent caller, or
  // someone whom they can't pass, goes out of that order.
  spec minute = minutes.of(now)
  claim if result is some(call) {
    every other in old @waiting {
      call.caller.rank(minute) <= other.rank(minute)
        or (call.caller.is_urgent and not other.is_urgent)
        or (not call.caller.is_urgent and (old self).holds_up_urgent(call.caller, minute))
    }
  }

  // **Urgent callers.** They only wait for each other, and for those whom they can't pass.
  claim if result is some(call) and any other in old @waiting { other.is_urgent } {
    call.caller.is_urgent or (old self).holds_up_urgent(call.caller, minute)
  }

  // Everyone else stays in line as they were.
  claim if result is some(call) {
    every other in old @waiting { other == call.caller or @waiting.has(other) }
  }

  claim every other in @waiting { (old @waiting).has(other) }

  // It's the caller with the lowest key who leaves the line.
  claim if result is some(call) {
    before = (old self).sort_keys(minute)
    any next, caller in old @waiting {
      caller == call.caller
        and @waiting == (old @waiting)[..next] + (old @waiting)[next + 1..]
        and every at in 0..before.size { not (before[at] < before[next]) }
    }
  }

  // **Keeping your place.** Nobody is answered ahead of someone who first called before them, and
  // has returned within their window. The same goes for a holder, unless someone else is urgent.
  claim if result is some(call) {
    every other in old @waiting {
      if other.is_on_time(minute) { call.caller.ticket <= other.ticket }
    }
  }

  claim if result is some(call) {
    every other in old @waiting {
      if other.is_owed_their_place(minute) {
        call.caller.ticket <= other.ticket
          or (not other.is_urgent
            and (call.caller.is_urgent or (old self).holds_up_urgent(call.caller, minute)))
      }
    }
  }

  keys = @sort_keys(minutes.of(now))
  next = keys.find_min_by(key => key) else {
    @ready.push(name)
    return none
  }

  proof lowest_key(@waiting, keys, next, minute)
  call = Call { caller: @waiting.remove(next), receptionist: name, began: now }
  @calls.push(call)
  call
}

// Returns the call that this ended, if they were in one.
pub fn Line.remove_receptionist(edit self, name: Str) -> Call? {
  claim not @has_receptionist(name)
  claim @waiting == old @waiting
  claim @ready == (old @ready).filter(each => each != name)
  claim @calls == (old @calls).filter(call => call.receptionist != name)
  claim result == old @call_of_receptionist(name)
  claim if result is some(call) { not @has_caller(call.caller.ticket) }

  @ready.retain(each => each != name)
  ended = @call_of_receptionist(name)
  proof if ended is some(call) { in_one_call(@calls, call) }
  @calls.retain(call => call.receptionist != name)
  ended
}

// ## Conversations

pub fn Line.hear_caller(edit self, ticket: Ticket, now: Reading) {
  claim @waiting == old @waiting and @ready == old @ready and @calls.size == old @calls.size
  claim every at, was in old @calls {
    @calls[at]
      == if was.caller.ticket == ticket and was.first_message is none {
        Call { ..was, first_message: now }
      } else {
        was
      }
  }

  @calls = @calls.map(call => Call {
    ..call,
    first_message: if call.caller.ticket == ticket {
      some(call.first_message else now)
    } else {
      call.first_message
    },
  })
}

pub fn Line.hear_receptionist(edit self, name: Str) {
  claim @waiting == old @waiting and @ready == old @ready and @calls.size == old @calls.size
  claim every at, was in old @calls {
    @calls[at]
      == if was.receptionist == name { Call { ..was, has_receptionist_spoken: true } } else { was }
  }

  @calls = @calls.map(call => Call {
    ..call,
    has_receptionist_spoken: call.has_receptionist_spoken or call.receptionist == name,
  })
}
