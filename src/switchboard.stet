// Everyone who is connected now, and what each has yet to be told. None of it is saved.
import shared_state { SharedState }
import ./line { Caller, Line, Ticket }

pub shared port Live = SharedState<Switchboard>

pub type Switchboard { pub readonly line: Line = Line(), next_number: Int = 1 }

pub fn new() -> SharedState<Switchboard> { shared_state.new(Switchboard {}) }

fn Switchboard.draw_number(edit self) -> Int {
  @next_number += 1
  @next_number - 1
}

pub fn Switchboard.call(edit self) -> Ticket {
  ticket = @draw_number()
  _ = @line.join(Caller { ticket })
  ticket
}

pub fn Switchboard.hang_up(edit self, ticket: Ticket) { _ = @line.remove_caller(ticket) }
