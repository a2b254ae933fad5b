// What the desk saves to disk, and the rules that every change to it has to follow.
import server/saved_state
import server/store
import ./codes { Code }
import ./line { Ticket }
import ./minutes { Minute, Span }
import ./notices { Refusal }
import ./rota { Rota }
import ./windows { Slot }

const max_bookings = 10_000

pub data Booking { code: Code, slot: Slot }

pub data BookingIndexes { code: store.Index<Text> }

pub BookingIndexes is store.Indexes<Ticket, Booking> {
  fn add_keys(edit self, _ticket: Ticket, booking: Booking) { @code.add_unique(booking.code) }
}

pub type Diary {
  pub readonly bookings: store.Table<Ticket, Booking, store.InMemory, BookingIndexes> =
    store.Table(),
}

pub Diary is store.Tables

pub const database = saved_state.Database<Diary>.new()

pub Diary is saved_state.Stored {
  // This runs after every change, and nothing is saved if the rule is broken.
  fn rules(before: Diary, after: Diary, edit tx: saved_state.Tx) {
    now = minutes.of(tx.now)
    windows_stay = after.bookings.all_changes(
      before.bookings,
      (_, old_row, new_row) => match (old_row, new_row) {
        (some(was), some(booking)) =>
          (booking.code == was.code and booking.slot == was.slot) or now >= was.slot.window.until
        else => true
      },
    )
    kept_windows_stay =
      tx.keeps_rule("a window can't be changed or replaced before it's over", windows_stay)
    proved require kept_windows_stay
  }
}

// Anyone who calls after a restart has to get a later ticket than this.
pub fn Diary.last_ticket(self) -> Ticket {
  @bookings.all().reversed().limit(1).keys().first() else 0
}

pub fn Diary.find_code(self, code: Code) -> (Ticket, Booking)? {
  @bookings.find(it => it.code, code)
}

pub fn Diary.reserved_time(self) -> List<Span> {
  @bookings.all().values().map(booking => booking.slot.reserved)
}

// Returns a caller's booking, unless its window is over.
pub fn Diary.current_booking(self, ticket: Ticket, now: Minute) -> Booking? {
  booking = try @bookings.get(ticket)
  if now < booking.slot.window.until { booking } else { none }
}

// What it takes to give a caller a window.
pub data Request { ticket: Ticket, code: Code, staff: Rota, earliest: Minute, length: Int }

// Gives the caller a window, in place of any that they've missed. If they still have one, it
// stands.
pub fn Diary.book(edit self, request: Request, now: Minute) -> Booking {
  claim if succeeds { @bookings.row(request.ticket) == result }
  claim @bookings.differs_only_at(old @bookings, request.ticket)
  claim if succeeds and old @current_booking(request.ticket, now) is none {
    windows.has_room(request.staff, old @reserved_time(), result.slot.window.from, request.length)
  }

  if @current_booking(request.ticket, now) is some(booking) { return booking }
  if @bookings.size() >= max_bookings { fail Refusal.no_window }
  slot = windows.choose(request.staff, @reserved_time(), request.earliest, request.length)
    else fail Refusal.no_window
  booking = Booking { code: request.code, slot }
  @bookings.put(request.ticket, booking)
  booking
}
