// Everyone who is connected now, and what each has yet to be told. It's kept in memory, so calls go
// on even if the disk fails. Only a connection's own task writes to its socket, so a slow reader
// delays nobody else.
part switchboard/time_limits

import shared_state { SharedState, Table, Tx, Visitor }
import tasks
import ./codes { Code }
import ./diary { Booking, Diary, Entry }
import ./line { Call, Caller, Line, Ticket, Timing, timing_of }
import ./minutes { Minute, Span }
import ./notices { Ending, Message, Notice, Refusal }
import ./stopwatch { Reading }

const max_waiting = 1_000

// A message is refused while its reader is this far behind, so nobody can be flooded off the line.
const max_unread_notices = 32

// A receptionist who goes this long without a caller, and without asking for one, has stepped away.
const longest_break = 5m

const notice_added = tasks.Notify.new()

pub type Party = caller(Ticket) | receptionist(Text)

// One connection of a party's. If they connect again, the new session takes over from the old.
pub data Session { party: Party, id: Int }

data Phone {
  session_id: Int,
  outbox: List<Notice> = [],
  last_worked: Moment,  // when the session began, or a receptionist last finished a call or paused
}

fn Phone.deliver(edit self, edit tx: Tx, notice: Notice) {
  @outbox.push(notice)
  tx.wake_all(notice_added.derive(@session_id))
}

pub shared port Live = SharedState<Switchboard>

pub type Switchboard {
  pub readonly line: Line = Line(),
  phones: Table<Party, Phone> = Table(),
  unsaved: Table<Ticket, Entry> = Table(),  // what has yet to be written in the diary
  next_number: Int,
}
  // **No idling.** Everyone in the line is connected, so nobody is put through to someone absent.
  claim every caller in @line.waiting { @phones.has(:caller(caller.ticket)) }
  claim every name in @line.ready { @phones.has(:receptionist(name)) }
  claim every call in @line.calls {
    @phones.has(:caller(call.caller.ticket)) and @phones.has(:receptionist(call.receptionist))
  }

  // Someone who was told READY stays so until they get a caller, unless they themselves leave off.
  claim every method except [hang_up, pause, sign_in] {
    every name in old @line.ready { @line.has_receptionist(name) }
  }

  // **Keeping your place.** Numbers only go up, so a new one is behind everyone in the line.
  claim every caller in @line.waiting { caller.place < @next_number }
  claim every call in @line.calls { call.caller.place < @next_number }
  claim every method { @next_number >= old @next_number }

  // Only these count a window as kept, and each claims when.
  claim every method except [come_back, open_windows] {
    every ticket: Ticket {
      @entry_of(ticket).kept_window_at is none
        or @entry_of(ticket).kept_window_at == (old self).entry_of(ticket).kept_window_at
    }
  }

  // Nothing else costs a waiting caller their place, and each of these claims what it does to it.
  claim every method except [hang_up, mark_urgent, give_window, open_windows, dismiss_canceler] {
    every caller in old @line.waiting { @line.holds(caller) }
  }

  // **One conversation for a code.** A caller whose code is used up is out of the line. That's
  // remembered until it has been saved, as are silent turns, and only a call's end changes either.
  claim every ticket: Ticket {
    if @unsaved.get(ticket) is some(entry) and entry.uses_up_code() {
      ticket < @next_number and not @line.has_caller(ticket)
    }
  }
  claim every method except [
    mark_saved,
    finish,
    end_call,
    end_silent_call,
    end_silent_calls,
    hang_up,
    dismiss_canceler,
  ] {
    every ticket: Ticket {
      @entry_of(ticket).served_for == (old self).entry_of(ticket).served_for
        and @entry_of(ticket).silent_turns == (old self).entry_of(ticket).silent_turns
    }
  }

  // **Privacy.** Only these two hand anyone a message or a code, and each claims who gets it.
  claim every method except [say, give_window] {
    every party: Party {
      every notice in @outbox_of(party) {
        not notice.is_private() or (old self).outbox_of(party).has(notice)
      }
    }
  }

spec fn Switchboard.outbox_of(self, party: Party) -> [Notice] {
  phone = @phones.get(party) else return []
  phone.outbox
}

fn Switchboard.visit_tables(edit self, edit visitor: Visitor) {
  @phones.visit(edit visitor)
  @unsaved.visit(edit visitor)
}

pub fn new(last_ticket: Ticket) -> SharedState<Switchboard> {
  shared_state.new(Switchboard { next_number: last_ticket + 1 }, Switchboard.visit_tables)
}

// Tickets and sessions are numbered from the same sequence.
fn Switchboard.draw_number(edit self) -> Int {
  @next_number += 1
  @next_number - 1
}

// ## Sessions

// This is woken when the session has something to collect.
pub fn Session.bell(self) -> tasks.Notify { notice_added.derive(@id) }

fn Switchboard.open_session(edit self, edit tx: Tx, party: Party) -> Session {
  claim result == Session { party, id: old @next_number } and @next_number == old @next_number + 1
  claim every each: Party {
    @session_of(each) == if each == party { some(result.id) } else { (old self).session_of(each) }
  }

  claim @line == old @line and identical(@unsaved, old @unsaved)

  if @phones.get(party) is some(replaced) { tx.wake_all(notice_added.derive(replaced.session_id)) }
  session = Session { party, id: @draw_number() }
  @phones.put(party, Phone { session_id: session.id, last_worked: Clock.now() })
  session
}

pub fn Switchboard.is_current(self, session: Session) -> Bool {
  claim result == (@session_of(session.party) == session.id)

  @phones.get(session.party)?.session_id == session.id
}

spec fn Switchboard.session_of(self, party: Party) -> Int? { @phones.get(party)?.session_id }

spec fn Switchboard.has_same_sessions(self, before: Switchboard) -> Bool {
  @next_number == before.next_number
    and every party: Party { @session_of(party) == before.session_of(party) }
}

pub fn Switchboard.tell(edit self, edit tx: Tx, party: Party, notice: Notice) {
  proved require not notice.is_private()
  claim @has_same_sessions(old self) and @line == old @line and identical(@unsaved, old @unsaved)

  if edit @phones.get_to_edit(party) is some(phone) { phone.deliver(edit tx, notice) }
}

pub fn Switchboard.has_notices(self, session: Session) -> Bool {
  not @is_current(session) or not @phones.at(session.party).outbox.is_empty()
}

pub fn Switchboard.collect_notices(edit self, session: Session) -> List<Notice> {
  // A connection gets its own party's notices, once, and none after it has been replaced.
  claim if old @is_current(session) {
    result == (old self).outbox_of(session.party) and @outbox_of(session.party).is_empty()
  } else {
    result == [:goodbye(:replaced)] and identical(self, old self)
  }

  claim every party: Party {
    party == session.party or @outbox_of(party) == (old self).outbox_of(party)
  }

  if not @is_current(session) { return [:goodbye(:replaced)] }
  replace(edit @phones.at_to_edit(session.party).outbox, [])
}

// A call that's cut off by a shutdown doesn't count against its caller's code.
pub fn Switchboard.hang_up(
  edit self,
  edit tx: Tx,
  session: Session,
  is_shutdown: Bool,
  saved: Diary,
) {
  claim if old @is_current(session) {
    not @phones.has(session.party)
  } else {
    identical(self, old self)
  }

  claim every caller in old @line.waiting {
    session.party == :caller(caller.ticket) or @line.holds(caller)
  }

  claim every name in old @line.ready {
    session.party == :receptionist(name) or @line.has_receptionist(name)
  }

  // A caller whose receptionist is cut off is back in line with the place and window that they had.
  claim if session.party is :receptionist(name) and not is_shutdown {
    if old @line.call_of_receptionist(name) is some(call) { @line.holds(call.caller) }
  }

  // It only counts against the code of a caller who is leaving a call.
  claim every ticket: Ticket {
    if session.party == :caller(ticket)
        and old @is_current(session)
        and not is_shutdown
        and old @line.call_of_caller(ticket) is some(call) {
      @has_counted(call, old self, saved)
    } else {
      @entry_of(ticket) == (old self).entry_of(ticket)
    }
  }

  if not @is_current(session) { return }
  ended = match session.party {
    :caller(ticket) => @line.remove_caller(ticket)
    :receptionist(name) => @line.remove_receptionist(name)
  }

  @phones.remove(session.party)
  call = ended else return
  if is_shutdown { return }
  match session.party {
    :caller(_) => @finish(edit tx, call, :hung_up, saved)
    :receptionist(_) => @put_back(edit tx, call.caller)
  }
}

// ## Callers

// New callers leave a third of the listener's connections for receptionists and returners.
pub fn Switchboard.call(edit self, edit tx: Tx, max_connections: Int) -> Session {
  claim fails == (old @line.waiting.size >= min(1_000, max_connections / 3 * 2))
  claim if succeeds {
    @is_current(result)
      and result.party == :caller(old @next_number)
      and @line.holds(Caller { ticket: old @next_number, place: old @next_number })
  }

  if @line.waiting.size >= min(max_waiting, max_connections / 3 * 2) { fail Refusal.full }
  ticket = @draw_number()
  session = @open_session(edit tx, :caller(ticket))
  @join_line(edit tx, Caller { ticket, place: ticket })
  session
}

// A connection can die without the server's knowing. So if this caller seems to be on the line
// still, the new connection takes their place there.
pub fn Switchboard.come_back(
  edit self,
  edit tx: Tx,
  ticket: Ticket,
  booking: Booking,
  now: Minute,
) -> Session {
  claim fails == (old self).entry_of(ticket).uses_up_code()
  claim if succeeds { @is_current(result) and result.party == :caller(ticket) }

  // Someone who is in their window, or has kept one, has the place of their first call. Anyone else
  // goes to the back, and if they're early, is due when it opens.
  spec has_place = booking.slot.window.from <= now < booking.slot.window.until
    or booking.was_kept
    or ((old self).entry_of(ticket).kept_window_at is some(at) and at >= booking.can_be_kept_from())
  claim if succeeds and not old @line.has_caller(ticket) {
    any caller: Caller {
      @line.holds(caller)
        and caller.ticket == ticket
        and caller.has_kept_window == has_place
        and not caller.is_urgent
        and if has_place {
          caller.place == ticket
        } else {
          caller.place >= old @next_number
            and caller.due
              == if now < booking.slot.window.from { some(booking.slot.window.from) } else { none }
        }
    }
  }

  claim if old @line.has_caller(ticket) { @line == old @line }
  claim if succeeds {
    @entry_of(ticket).kept_window_at
      == if has_place { some(now) } else { (old self).entry_of(ticket).kept_window_at }
  }

  entry = @unsaved.get(ticket) else Entry {}
  if entry.uses_up_code() { fail Refusal.bad_code }
  window = booking.slot.window
  was_kept = booking.with_kept_window(entry.kept_window_at).was_kept
  timing: Timing = if was_kept { :on_time } else { timing_of(window, now) }
  if timing is :on_time { @unsaved.put(ticket, Entry { ..entry, kept_window_at: now }) }

  session = @open_session(edit tx, :caller(ticket))
  if not @line.has_caller(ticket) {
    @tell(edit tx, session.party, :returned(timing))
    returner = Caller.returning(ticket, timing, window, back_of_line: @draw_number())
    @join_line(edit tx, returner)

    // This is the caller that the claim speaks of.
    prove @line.holds(returner) and returner.has_kept_window == has_place
    return session
  }

  @tell(edit tx, session.party, :resumed)
  call = @line.call_of_caller(ticket) else return session
  @tell(edit tx, session.party, :connected(call.receptionist))
  session
}

pub fn Switchboard.mark_urgent(edit self, ticket: Ticket) {
  // This marks one caller, if they're waiting. It ends no conversation, and costs nobody a place.
  claim @line.calls == old @line.calls
  claim every was in old @line.waiting {
    @line.waiting.has(if was.ticket == ticket { Caller { ..was, is_urgent: true } } else { was })
  }

  @line.mark_urgent(ticket)
}

pub fn Switchboard.give_window(edit self, edit tx: Tx, ticket: Ticket, code: Code, window: Span) {
  // The code goes to this caller, if they're still connected, and to nobody else.
  claim every party: Party {
    if party == :caller(ticket) and old @phones.has(party) {
      @outbox_of(party) == (old self).outbox_of(party) + [:window(code, window)]
    } else {
      @outbox_of(party) == (old self).outbox_of(party)
    }
  }

  claim every was in old @line.waiting {
    @line.waiting.has(if was.ticket == ticket { Caller { ..was, due: window.from } } else { was })
  }

  claim every was in old @line.calls {
    @line.holds(
      if was.caller.ticket == ticket {
        Caller { ..was.caller, due: window.from }
      } else {
        was.caller
      }
    )
  }

  @line.expect_at(ticket, window.from)
  edit phone = @phones.get_to_edit(:caller(ticket)) else return
  phone.deliver(edit tx, :window(code, window))
}

pub fn Switchboard.open_windows(edit self, edit tx: Tx, now: Minute) {
  claim every was in old @line.waiting {
    any caller in @line.waiting {
      caller.ticket == was.ticket
        and caller.rank(now) == was.rank(now)
        and caller.is_on_time(now) == was.is_on_time(now)
        and caller.is_urgent == was.is_urgent
    }
  }

  // A window that has yet to open is still expected.
  claim every was in old @line.waiting {
    if was.due is some(opens) and now < opens { @line.waiting.has(was) }
  }

  // A window is kept by being on the line once it has opened, whether waiting or talking.
  claim every ticket: Ticket {
    @entry_of(ticket)
      == if (old @line).has_due(ticket, now) {
        Entry { ..(old self).entry_of(ticket), kept_window_at: now }
      } else {
        (old self).entry_of(ticket)
      }
  }

  opened = @line.open_windows(now)
  for done, ticket in opened {
    invariant every each: Ticket {
      @entry_of(each)
        == if opened[..done].has(each) {
          Entry { ..(old self).entry_of(each), kept_window_at: now }
        } else {
          (old self).entry_of(each)
        }
    }

    entry = @unsaved.get(ticket) else Entry {}
    @unsaved.put(ticket, Entry { ..entry, kept_window_at: now })
    if @line.call_of_caller(ticket) is none { @tell(edit tx, :caller(ticket), :returned(:on_time)) }
  }
}

// A code that's used up may still be in the diary, so only the switchboard knows to refuse it.
pub fn Switchboard.cancel_refusal(self, ticket: Ticket) -> Refusal? {
  claim (result is none)
    == (@line.call_of_caller(ticket) is none and not @entry_of(ticket).uses_up_code())

  if @line.call_of_caller(ticket) is not none { return :talking }
  if @unsaved.get(ticket) is some(entry) and entry.uses_up_code() { :bad_code } else { none }
}

// Says goodbye to a caller whose CANCEL has been saved, if they're connected. They may have been
// answered while it waited for the disk.
pub fn Switchboard.dismiss_canceler(edit self, edit tx: Tx, ticket: Ticket, saved: Diary) {
  claim not @line.has_caller(ticket)
  claim every caller in old @line.waiting { caller.ticket == ticket or @line.holds(caller) }
  claim every each: Ticket {
    if each == ticket and old @line.call_of_caller(ticket) is some(call) {
      @has_counted(call, old self, saved)
    } else {
      @entry_of(each) == (old self).entry_of(each)
    }
  }

  ended = @line.remove_caller(ticket)
  @tell(edit tx, :caller(ticket), :goodbye(:canceled))
  if ended is some(call) { @finish(edit tx, call, :hung_up, saved) }
}

fn Switchboard.join_line(edit self, edit tx: Tx, caller: Caller) {
  proved require @phones.has(:caller(caller.ticket)) and caller.place < @next_number
  proved require not @entry_of(caller.ticket).uses_up_code()
  claim @line.holds(caller)
  claim every name: Text {
    @line.has_receptionist(name) == old @line.has_receptionist(name)
  }

  claim every call in old @line.calls { @line.calls.has(call) }
  claim @new_calls_are_unspoken(old self)
  claim @has_same_sessions(old self) and identical(@unsaved, old @unsaved)

  // allow(slow-guard): one pass over the line is cheap beside a forecast
  if @line.join(caller, Clock.now()) is some(call) { @introduce(edit tx, call) }
}

// For a caller whose receptionist has left their call.
fn Switchboard.put_back(edit self, edit tx: Tx, caller: Caller) {
  proved require @phones.has(:caller(caller.ticket)) and caller.place < @next_number
  proved require not @entry_of(caller.ticket).uses_up_code()
  claim @line.holds(caller)
  claim every name: Text {
    @line.has_receptionist(name) == old @line.has_receptionist(name)
  }

  claim every call in old @line.calls { @line.calls.has(call) }
  claim @new_calls_are_unspoken(old self)
  claim @has_same_sessions(old self) and identical(@unsaved, old @unsaved)

  @tell(edit tx, :caller(caller.ticket), :dropped)
  @join_line(edit tx, caller)
}

spec fn Switchboard.new_calls_are_unspoken(self, before: Switchboard) -> Bool {
  every call in @line.calls { before.line.calls.has(call) or not call.has_caller_spoken() }
}

fn Switchboard.introduce(edit self, edit tx: Tx, call: Call) {
  claim @has_same_sessions(old self) and @line == old @line and identical(@unsaved, old @unsaved)

  @tell(edit tx, :caller(call.caller.ticket), :connected(call.receptionist))
  @tell(
    edit tx,
    :receptionist(call.receptionist),
    :caller(call.caller.ticket, call.caller.is_urgent),
  )
}

// ## Receptionists

pub fn Switchboard.sign_in(edit self, edit tx: Tx, name: Str) -> Session {
  claim every other in old @line.ready { other == name or @line.ready.has(other) }
  claim @line.calls == old @line.calls

  session = @open_session(edit tx, :receptionist(name))
  @tell(edit tx, session.party, :welcome(name))
  if @line.call_of_receptionist(name) is some(call) {
    @tell(edit tx, session.party, :caller(call.caller.ticket, call.caller.is_urgent))
  } else {
    @pause(name)
  }

  session
}

// A receptionist asks for each caller. If one were put through as soon as another hung up, they
// could be sent a message that was meant for the one before.
pub fn Switchboard.answer_next(edit self, edit tx: Tx, name: Str) {
  // Unless they're still in a call, they get a caller or are ready for one.
  claim fails == (old @line.call_of_receptionist(name) is not none)
  claim if succeeds { @line.has_receptionist(name) }

  @pause(name)

  // allow(slow-guard): there are only a few receptionists
  match @line.answer_next(name, Clock.now()) {
    some(call) => @introduce(edit tx, call)
    none => @tell(edit tx, :receptionist(name), :ready)
  }
}

pub fn Switchboard.pause(edit self, name: Str) {
  claim every other in old @line.ready { other == name or @line.ready.has(other) }

  if @line.call_of_receptionist(name) is not none { fail Refusal.talking }
  _ = @line.remove_receptionist(name)
  @phones.at_to_edit(:receptionist(name)).last_worked = Clock.now()
}

fn Switchboard.is_at_desk(self, name: Str, now: Moment) -> Bool {
  phone = @phones.get(:receptionist(name)) else return false
  @line.has_receptionist(name) or now - phone.last_worked < longest_break
}

// What a forecast needs to know about this moment.
pub data Snapshot { line: Line, at_desk: List<Text> }

pub fn Switchboard.snapshot(self, receptionists: [Text], now: Moment) -> Snapshot {
  Snapshot { line: @line, at_desk: receptionists.filter(name => @is_at_desk(name, now)) }
}

// ## Conversations

pub fn Switchboard.say(edit self, edit tx: Tx, speaker: Party, message: Message, now: Reading) {
  // A message reaches someone who is in a call with its speaker, as it was said, and nobody else.
  claim if succeeds {
    any listener: Party {
      (old self).are_talking(speaker, listener)
        and @outbox_of(listener) == (old self).outbox_of(listener) + [:said(message)]
        and every other: Party {
          other == listener or @outbox_of(other) == (old self).outbox_of(other)
        }
    }
  }

  // It changes nothing in the line but who has spoken, and only a caller's first message is timed.
  claim @line.waiting == old @line.waiting and @line.ready == old @line.ready
  claim @line.calls.size == old @line.calls.size
  claim if succeeds {
    every at, was in old @line.calls {
      @line.calls[at]
        == if speaker == :caller(was.caller.ticket) and was.first_message is none {
          Call { ..was, first_message: now }
        } else if speaker == :receptionist(was.receptionist) {
          Call { ..was, has_receptionist_spoken: true }
        } else {
          was
        }
    }
  }

  claim if fails { identical(self, old self) }

  // It's only refused outside a call, or while its reader is far behind.
  claim if fails :not_talking {
    every other: Party { not @are_talking(speaker, other) }
  }

  claim if fails and not fails :not_talking {
    any listener: Party {
      @are_talking(speaker, listener) and @outbox_of(listener).size >= 32
    }
  }

  listener: Party = match speaker {
    :caller(ticket) =>
      :receptionist((@line.call_of_caller(ticket) else fail Refusal.not_talking).receptionist)
    :receptionist(name) =>
      :caller((@line.call_of_receptionist(name) else fail Refusal.not_talking).caller.ticket)
  }

  if @phones.at(listener).outbox.size >= max_unread_notices { fail Refusal.too_fast }
  match speaker {
    :caller(ticket) => @line.hear_caller(ticket, now)
    :receptionist(name) => @line.hear_receptionist(name)
  }

  @phones.at_to_edit(listener).deliver(edit tx, :said(message))
}

spec fn Switchboard.are_talking(self, one: Party, other: Party) -> Bool {
  any call in @line.calls {
    (one == :caller(call.caller.ticket) and other == :receptionist(call.receptionist))
      or (other == :caller(call.caller.ticket) and one == :receptionist(call.receptionist))
  }
}

pub fn Switchboard.end_call(edit self, edit tx: Tx, name: Str, saved: Diary) {
  claim fails == (old @line.call_of_receptionist(name) is none)
  claim every ticket: Ticket {
    if old @line.call_of_receptionist(name) is some(call) and call.caller.ticket == ticket {
      @has_counted(call, old self, saved)
    } else {
      @entry_of(ticket) == (old self).entry_of(ticket)
    }
  }

  call = @line.call_of_receptionist(name) else fail Refusal.not_talking
  _ = @line.remove_receptionist(name)
  @tell(edit tx, :caller(call.caller.ticket), :goodbye(:done))
  @finish(edit tx, call, :done, saved)
}

// Until their first window opens, a caller's silence costs them nothing. They may have been
// answered just as they were leaving with their code.
fn Switchboard.finish(edit self, edit tx: Tx, call: Call, ending: Ending, saved: Diary) {
  proved require call.caller.ticket < @next_number and not @line.has_caller(call.caller.ticket)
  claim @has_same_sessions(old self) and @line == old @line
  claim every ticket: Ticket {
    if ticket == call.caller.ticket {
      is_entry_after(call, (old self).entry_of(ticket), @entry_of(ticket), saved)
    } else {
      @entry_of(ticket) == (old self).entry_of(ticket)
    }
  }

  entry = @unsaved.get(call.caller.ticket) else Entry {}
  if call.has_caller_spoken() {
    @unsaved.put(call.caller.ticket, Entry { ..entry, served_for: Clock.now() - call.began })
  } else if saved.bookings.get(call.caller.ticket) is some(booking)
      and minutes.of(call.began)
        >= booking.with_kept_window(entry.kept_window_at).first_window_start() {
    silent_turns = max(entry.silent_turns, booking.silent_turns) + 1
    @unsaved.put(call.caller.ticket, Entry { ..entry, silent_turns })
  }

  @release_receptionist(edit tx, call, ending)
}

fn Switchboard.release_receptionist(edit self, edit tx: Tx, call: Call, ending: Ending) {
  claim @has_same_sessions(old self) and @line == old @line and identical(@unsaved, old @unsaved)

  @phones.at_to_edit(:receptionist(call.receptionist)).last_worked = Clock.now()
  @tell(edit tx, :receptionist(call.receptionist), :ended(ending))
}

// ## The diary

spec fn Switchboard.entry_of(self, ticket: Ticket) -> Entry { @unsaved.get(ticket) else Entry {} }

// **Silent turns.** A call in which its caller spoke uses up their code. Any other is one more
// silent turn, if it began once their first window had opened.
spec fn is_entry_after(call: Call, was: Entry, entry: Entry, saved: Diary) -> Bool {
  if call.has_caller_spoken() {
    return entry.served_for is not none and entry == Entry { ..was, served_for: entry.served_for }
  }

  match saved.bookings.row(call.caller.ticket) {
    some(booking)
      if call.began.seconds() >= 60 * booking.first_window_start()
        or (was.kept_window_at is some(at)
          and at >= booking.can_be_kept_from()
          and call.began.seconds() >= 60 * at) => entry
            == Entry { ..was, silent_turns: max(was.silent_turns, booking.silent_turns) + 1 }
    else => entry == was
  }
}

spec fn Switchboard.has_counted(self, call: Call, before: Switchboard, saved: Diary) -> Bool {
  ticket = call.caller.ticket
  is_entry_after(call, before.entry_of(ticket), @entry_of(ticket), saved)
}

pub fn Switchboard.unsaved_entries(self) -> List<(Ticket, Entry)> {
  claim every each in result { @entry_of(each.0) == each.1 }

  @unsaved.keys().map(ticket => (ticket, @unsaved.at(ticket)))
}

// A caller may have a newer entry by the time that these are on disk.
pub fn Switchboard.mark_saved(edit self, entries: [(Ticket, Entry)]) {
  claim every ticket: Ticket {
    @unsaved.get(ticket) == match (old @unsaved).get(ticket) {
      some(entry) if not entries.has((ticket, entry)) => some(entry)
      else => none
    }
  }

  for (ticket, entry) in entries {
    if @unsaved.get(ticket) == entry { @unsaved.remove(ticket) }
  }
}
