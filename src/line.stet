// The waiting line: who is on the phone, and who is answered next.

// Tickets are numbered in the order of first calls, and a caller is known by theirs.
pub type Ticket = Int

pub data Caller { ticket: Ticket }
pub data Call { caller: Caller, receptionist: Text, began: Moment }

// `ready` has the receptionists who have asked for a caller, with the longest wait first.
pub type Line {
  pub readonly waiting: List<Caller> = [],
  pub readonly ready: List<Text> = [],
  pub readonly calls: List<Call> = [],
}
  // **No idling.** A ready receptionist never waits while someone is on the line.
  claim @waiting.is_empty() or @ready.is_empty()

  // **Privacy.** Nobody is in two conversations, or is waiting for one while in another.
  claim every ticket: Ticket {
    @waiting.count(caller => caller.ticket == ticket)
        + @calls.count(call => call.caller.ticket == ticket)
      <= 1
  }
  claim every name: Text {
    @ready.count(each => each == name) + @calls.count(call => call.receptionist == name) <= 1
  }

pub fn Line.new() -> Line { Line {} }

// ## Callers

pub fn Line.has_caller(self, ticket: Ticket) -> Bool {
  @waiting.any(caller => caller.ticket == ticket)
    or @calls.any(call => call.caller.ticket == ticket)
}

pub fn Line.call_of_caller(self, ticket: Ticket) -> Call? {
  @calls.first_where(call => call.caller.ticket == ticket)
}

// Returns the call, if a receptionist was ready for it.
pub fn Line.join(edit self, caller: Caller, now: Moment) -> Call? {
  require not @has_caller(caller.ticket)
  claim match result {
    some(call) =>
      call.caller == caller and old @waiting.is_empty() and @calls == old @calls + [call]
    none => @waiting == old @waiting + [caller]
  }

  if @ready.is_empty() {
    @waiting.push(caller)
    return none
  }

  call = Call { caller, receptionist: @ready.remove(0), began: now }
  @calls.push(call)
  call
}

// Returns the call that this ended, if they were in one.
pub fn Line.remove_caller(edit self, ticket: Ticket) -> Call? {
  // Someone who has hung up can't be given to a receptionist, and everyone else keeps their place.
  claim not @has_caller(ticket)
  claim @waiting == (old @waiting).filter(caller => caller.ticket != ticket)

  @waiting.retain(caller => caller.ticket != ticket)
  ended = @call_of_caller(ticket)
  @calls.retain(call => call.caller.ticket != ticket)
  ended
}

// Returns 1 for the caller who would be answered next.
pub fn Line.position(self, ticket: Ticket) -> Int? {
  caller = try @waiting.first_where(each => each.ticket == ticket)
  1 + @waiting.count(other => other.ticket < caller.ticket)
}

// ## Receptionists

pub fn Line.has_receptionist(self, name: Str) -> Bool {
  @ready.any(each => each == name) or @calls.any(call => call.receptionist == name)
}

pub fn Line.call_of_receptionist(self, name: Str) -> Call? {
  @calls.first_where(call => call.receptionist == name)
}

// Gives a receptionist the next caller, or has them wait for one.
pub fn Line.answer_next(edit self, name: Str, now: Moment) -> Call? {
  require not @has_receptionist(name)
  claim (result is none) == old @waiting.is_empty()
  claim if result is some(call) {
    (old @waiting).has(call.caller) and @calls == old @calls + [call]
  }

  claim if result is some(call) {
    every other in old @waiting { call.caller.ticket <= other.ticket }
  }

  next = @waiting.find_min_by(caller => caller.ticket) else {
    @ready.push(name)
    return none
  }

  call = Call { caller: @waiting.remove(next), receptionist: name, began: now }
  @calls.push(call)
  call
}

// Returns the call that this ended, if they were in one.
pub fn Line.remove_receptionist(edit self, name: Str) -> Call? {
  claim not @has_receptionist(name)
  claim @waiting == old @waiting

  @ready.retain(each => each != name)
  ended = @call_of_receptionist(name)
  @calls.retain(call => call.receptionist != name)
  ended
}
