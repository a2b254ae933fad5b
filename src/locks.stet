// A caller can have errands on several connections at once. Each takes the caller's lock, so that
// it finds the diary and the line as the last one left them.
import tasks
import ./line { Ticket }
import ./notices { Refusal }

const lock_released = tasks.Notify.new()

shared port Locked = Callers { acquire, release }
type Callers { tickets: Set<Ticket> = Set() }

default Locked = Callers {}

// A lock is held until it's dropped.
pub unique type Lock { ticket: Ticket } cleanup Locked.release(ticket)

fn Callers.acquire(edit self, ticket: Ticket) -> Lock? {
  if @tickets.add(ticket) { Lock { ticket } } else { none }
}

fn Callers.release(edit self, ticket: Ticket) {
  @tickets.swap_remove(ticket)
  lock_released.derive(ticket).wake_all()
}

// Fails if the task is canceled first.
pub fn wait_for(ticket: Ticket) -> Lock {
  :ok(lock) = lock_released.derive(ticket).wait_for_item(() => Locked.acquire(ticket))
    else fail Refusal.try_later
  lock
}
