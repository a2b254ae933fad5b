// A caller can have errands on several connections at once. They take turns, so that each finds the
// diary and the line as the last one left them.
import tasks
import ./line { Ticket }
import ./notices { Refusal }

const turn_ended = tasks.Notify.new()

shared port Busy = Callers { begin, end }
type Callers { tickets: Set<Ticket> = Set() }

default Busy = Callers {}

// A turn lasts until it's dropped.
pub unique type Turn { ticket: Ticket } cleanup Busy.end(ticket)

fn Callers.begin(edit self, ticket: Ticket) -> Turn? {
  if @tickets.add(ticket) { Turn { ticket } } else { none }
}

fn Callers.end(edit self, ticket: Ticket) {
  @tickets.swap_remove(ticket)
  turn_ended.derive(ticket).wake_all()
}

// Fails if the task is canceled first.
pub fn wait_for(ticket: Ticket) -> Turn {
  :ok(turn) =
    turn_ended.derive(ticket).wait_for_item(() => Busy.begin(ticket)) else fail Refusal.try_later
  turn
}
