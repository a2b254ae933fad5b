// The waiting line: who is on the phone, and who is answered next.

// Tickets are numbered in the order of first calls, and a caller is known by theirs.
pub type Ticket = Int

pub data Caller { ticket: Ticket }

pub type Line { pub readonly waiting: List<Caller> = [] }

pub fn Line.new() -> Line { Line {} }

pub fn Line.join(edit self, caller: Caller) { @waiting.push(caller) }

pub fn Line.remove_caller(edit self, ticket: Ticket) {
  @waiting.retain(caller => caller.ticket != ticket)
}

// Returns 1 for the caller who would be answered next.
pub fn Line.position(self, ticket: Ticket) -> Int? {
  caller = try @waiting.first_where(each => each.ticket == ticket)
  1 + @waiting.count(other => other.ticket < caller.ticket)
}
