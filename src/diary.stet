// What the desk saves to disk. diary/save_rules.stet has the rules that every change has to follow.
part diary/booking, diary/save_rules

import server/saved_state
import server/store
import ./codes { Code }
import ./forecast { Chances }
import ./line { Ticket }
import ./minutes { Minute, Span }
import ./notices { Refusal }
import ./rota { Rota }
import ./windows { Slot }

const max_bookings = 10_000
const minutes_to_keep_code = 7 * 24 * 60  // after its latest window ends

const max_silent_turns = 2  // The first may have been a bad line.

const recent_call_count = 20
const first_guess_at_call_length = 4m

// A call that's left open over lunch counts as this long, so it can't use up the afternoon's
// windows.
const longest_call_counted = 1h

pub data Absence { back: Minute }

// What has happened to a caller on the line. `silent_turns` includes those that were saved before,
// so none counts twice if a save is repeated.
pub data Entry {
  kept_window_at: Minute? = none,  // diary/booking.stet explains this
  silent_turns: Int = 0,
  served_for: Duration? = none,
}

pub fn Entry.uses_up_code(self) -> Bool {
  claim result == (@served_for is not none or @silent_turns >= 2)

  @served_for is not none or @silent_turns >= max_silent_turns
}

pub data BookingIndexes { code: store.Index<Text> }

pub BookingIndexes is store.Indexes<Ticket, Booking> {
  fn add_keys(edit self, _ticket: Ticket, booking: Booking) { @code.add_unique(booking.code) }
}

pub type Diary {
  pub readonly bookings: store.Table<Ticket, Booking, store.InMemory, BookingIndexes> =
    store.Table(),
  pub absences: store.Table<Text, Absence> = store.Table(),  // by the receptionist's name
  recent_calls: List<Duration> = [],

  // The codes that the latest entries or CANCEL used up. The rules let no other code go before its
  // time.
  just_used: List<Code> = [],
}

pub Diary is store.Tables

pub const database = saved_state.Database<Diary>.new()

// ## Windows

// Anyone who calls after a restart has to get a later ticket than this.
pub fn Diary.last_ticket(self) -> Ticket {
  claim every ticket: Ticket { @bookings.row(ticket) is none or ticket <= result }

  @bookings.all().reversed().limit(1).keys().first() else 0
}

pub fn Diary.find_code(self, code: Code) -> (Ticket, Booking)? {
  // A code leads to the booking that has it, and to no other.
  claim match result {
    some((ticket, booking)) => @bookings.row(ticket) == booking and booking.code == code
    none => every ticket: Ticket { @bookings.row(ticket)?.code != code }
  }

  @bookings.find(it => it.code, code)
}

pub fn Diary.code_of(self, ticket: Ticket) -> Code? {
  claim result == @bookings.row(ticket)?.code

  @bookings.get(ticket)?.code
}

// The time that's taken, for a caller who wants a window. If they give hours, their own is free.
pub fn Diary.reserved_time(self, ticket: Ticket, hours: Span?) -> List<Span> {
  claim result == @bookings.entries()
    .filter(((owner, _)) => hours is none or owner != ticket)
    .map(((_, booking)) => booking.slot.reserved)

  @bookings.all().to_list().filter_map(((owner, booking)) => {
    if hours is none or owner != ticket { booking.slot.reserved } else { none }
  })
}

// Returns a caller's booking, unless its window is over or is outside the hours that they give.
pub fn Diary.current_booking(self, ticket: Ticket, hours: Span?, now: Minute) -> Booking? {
  claim result == match (@bookings.row(ticket), hours) {
    (some(booking), none) if now < booking.slot.window.until => some(booking)
    (some(booking), some(free))
      if now < booking.slot.window.until <= free.until and free.from <= booking.slot.window.from =>
        some(booking)
    else => none
  }

  booking = try @bookings.get(ticket)
  if hours is some(free) and not booking.slot.window.is_within(free) { return none }
  if now < booking.slot.window.until { booking } else { none }
}

// What it takes to give a caller a window. `code` is for one who has none yet.
pub data Request {
  ticket: Ticket,
  code: Code,
  staff: Rota,
  chances: Chances,
  earliest: Minute,
  length: Int,
  hours: Span? = none,  // when the caller is free, if they said
}

fn Request.first_start(self) -> Minute {
  claim result == if @hours is some(free) and free.from > @earliest { free.from } else { @earliest }

  max(@earliest, @hours?.from else @earliest)
}

spec fn Request.can_open(self, taken: [Span], opens: Int) -> Bool {
  windows.has_room(@staff, taken, opens, @length) and windows.is_answered(@chances, opens)
}

// This may end after the caller's hours do.
pub fn Diary.first_slot(self, request: Request) -> Slot? {
  reserved = @reserved_time(request.ticket, request.hours)
  windows.choose(request.staff, reserved, request.chances, request.first_start(), request.length)
}

// No window fits the caller's hours. `opens` is the first that could, from the start of them.
pub data NotFree { opens: Minute }

// Gives the caller a window, in place of any that's over or is outside their hours. If they have
// any other, it stands.
pub fn Diary.book(edit self, request: Request, now: Minute) -> Booking {
  spec current = (old self).current_booking(request.ticket, request.hours, now)
  spec taken = (old self).reserved_time(request.ticket, request.hours)
  claim if succeeds { @bookings.row(request.ticket) == result }
  claim @bookings.differs_only_at(old @bookings, request.ticket)
  claim if fails { identical(self, old self) }
  claim if current is some(booking) { succeeds and result == booking }
  claim if succeeds and current is none {
    request.can_open(taken, result.slot.window.from)
      and result.slot.reserved.from == result.slot.window.from
      and result.slot.reserved.until == result.slot.window.from + request.length
  }

  claim if succeeds and current is none {
    result.slot.window.from >= request.earliest
      and result.slot.window.until == result.slot.window.from + 10
  }

  claim if succeeds and request.hours is some(free) {
    free.from <= result.slot.window.from and result.slot.window.until <= free.until
  }

  // It's the earliest that can open, and so is the one that's named when none fits their hours.
  claim if succeeds and current is none {
    every opens in request.first_start()..result.slot.window.from {
      not request.can_open(taken, opens)
    }
  }

  claim if fails NotFree { opens: next } {
    request.hours is some(free)
      and next >= max(request.earliest, free.from)
      and next + 10 > free.until
      and request.can_open(taken, next)
      and every opens in request.first_start()..next { not request.can_open(taken, opens) }
  }

  // Taking another window changes nothing else about a caller. It becomes their first just if they
  // traded that one before it opened.
  claim if succeeds and current is none {
    match (old @bookings).row(request.ticket) {
      some(was) => {
        is_trade = now < was.slot.window.until
        never_opened = is_trade and now < was.first_window_start() and not was.was_kept
        result.code == was.code
          and result.was_kept == was.was_kept
          and result.silent_turns == was.silent_turns
          and result.can_be_kept_from() == min(was.can_be_kept_from(), result.first_window_start())
          and result.trades == was.trades + (if is_trade { 1 } else { 0 })
          and result.first_window_start()
            == if never_opened { result.slot.window.from } else { was.first_window_start() }
      }
      none => result == Booking { code: request.code, slot: result.slot }
    }
  }

  // Nobody is refused while there's room for their code, and a window for them within 20 days.
  claim if fails
      and (old @bookings.has(request.ticket) or old @bookings.size() < 10_000)
      and request.length <= 90 {
    every opens in request.first_start()..request.first_start() + 20 * 24 * 60 {
      (request.hours is some(free) and opens + 10 > free.until)
        or not request.can_open(taken, opens)
    }
  }

  if @current_booking(request.ticket, request.hours, now) is some(booking) { return booking }
  if @bookings.size() >= max_bookings and not @bookings.has(request.ticket) {
    fail Refusal.no_window
  }

  slot = @first_slot(request) else fail Refusal.no_window
  if request.hours is some(free) and not slot.window.is_within(free) {
    fail NotFree { opens: slot.window.from }
  }

  booking = match @bookings.get(request.ticket) {
    some(earlier) => earlier.with_slot(slot, now)
    none => Booking { code: request.code, slot }
  }

  @bookings.put(request.ticket, booking)
  booking
}

// Uses up a code at its caller's request, which frees its window's time.
pub fn Diary.cancel(edit self, code: Code) {
  claim fails == ((old self).find_code(code) is none)
  claim every ticket: Ticket {
    @bookings.row(ticket) == match (old @bookings).row(ticket) {
      some(was) if was.code != code => some(was)
      else => none
    }
  }

  (ticket, _) = @find_code(code) else fail Refusal.bad_code
  @just_used = [code]
  @bookings.remove(ticket)
}

pub fn Diary.expired_tickets(self, now: Minute) -> List<Ticket> {
  claim every ticket: Ticket {
    result.has(ticket)
      == (@bookings.row(ticket) is some(booking) and now >= booking.slot.window.until + 7 * 24 * 60)
  }

  @bookings.all().to_list().filter_map(((ticket, booking)) => {
    if now >= booking.slot.window.until + minutes_to_keep_code { ticket } else { none }
  })
}

pub fn Diary.remove_expired(edit self, now: Minute) {
  claim every ticket: Ticket {
    @bookings.row(ticket) == match (old @bookings).row(ticket) {
      some(was) => if now < was.slot.window.until + 7 * 24 * 60 { some(was) } else { none }
      none => none
    }
  }

  expired = @expired_tickets(now)
  for done, ticket in expired {
    invariant every other: Ticket {
      @bookings.row(other)
        == if expired[..done].has(other) { none } else { (old @bookings).row(other) }
    }

    @bookings.remove(ticket)
  }
}

// ## Calls

pub fn Diary.record_all(edit self, entries: [(Ticket, Entry)], now: Minute) {
  // Only a caller who has been served, or has had two silent turns, loses their code.
  claim every ticket: Ticket {
    (@bookings.row(ticket) is none)
      == ((old @bookings).row(ticket) is none
        or any each in entries { each.0 == ticket and each.1.uses_up_code() })
  }

  claim every ticket: Ticket { @accounts_for((old @bookings).row(ticket), ticket, now) }

  @just_used.clear()
  for (ticket, entry) in entries { @record(ticket, entry, now) }
}

// A ticket's booking is as it was, unless its code has just been used, its window has been kept or
// it has had a silent turn.
spec fn Diary.accounts_for(self, old_row: Booking?, ticket: Ticket, now: Minute) -> Bool {
  match (old_row, @bookings.row(ticket)) {
    (some(was), some(booking)) => booking == Booking {
      ..was,
      was_kept: booking.was_kept,
      first_opened: booking.first_opened,
      silent_turns: booking.silent_turns,
    }
      and ((booking.was_kept == was.was_kept and booking.first_opened == was.first_opened)
        or (booking.was_kept
          and was.can_be_kept_from()
            <= booking.first_window_start()
            <= min(now, was.first_window_start())))
      and booking.silent_turns >= was.silent_turns
    (some(was), none) => @just_used.has(was.code)
    (none, new_row) => new_row is none
  }
}

fn Diary.record(edit self, ticket: Ticket, entry: Entry, now: Minute) {
  claim @bookings.differs_only_at(old @bookings, ticket)
  claim @bookings.row(ticket) == match (old @bookings).row(ticket) {
    some(was) if not entry.uses_up_code() => some(Booking {
      ..was,
      was_kept: was.was_kept
        or (entry.kept_window_at is some(at) and min(at, now) >= was.can_be_kept_from()),
      first_opened: match entry.kept_window_at {
        some(at) if was.can_be_kept_from() <= min(at, now) < was.first_window_start() =>
          some(min(at, now))
        else => was.first_opened
      },
      silent_turns: max(was.silent_turns, entry.silent_turns),
    })
    else => none
  }

  // Silent turns don't count toward the average call.
  claim if entry.served_for is none { @recent_calls == old @recent_calls }

  if not entry.uses_up_code() {
    // Since the entry was made, the clock may have been set back.
    kept_window_at = entry.kept_window_at.map(at => min(at, now))
    _ = @bookings.update(ticket, booking => {
      booking = booking.with_kept_window(kept_window_at)
      booking.silent_turns = max(booking.silent_turns, entry.silent_turns)
    })

    return
  }

  if @bookings.get(ticket) is some(booking) { @just_used.push(booking.code) }
  @bookings.remove(ticket)
  length = entry.served_for else return
  if length < 0s { return }  // The clock was set back.
  @recent_calls.push(min(length, longest_call_counted))
  if @recent_calls.size > recent_call_count { _ = @recent_calls.remove(0) }
}

// The average of the recent calls. A guess stands in for those that a new desk has yet to take.
pub fn Diary.call_length(self) -> Duration {
  var total = first_guess_at_call_length * (recent_call_count - @recent_calls.size)
  for length in @recent_calls { total += length }
  total / recent_call_count
}
