// Carries out commands. A reply goes through the party's outbox, to keep its order among notices.
import error
import shared_state
import tasks
import server/listener
import server/rules
import server/saved_state
import ./codes { Code }
import ./commands { AbsenceMinutes, Command }
import ./diary { Booking, database, Diary }
import ./line { Ticket }
import ./locks
import ./minutes { Span }
import ./notices { Notice, Refusal }
import ./outlook { Outlook }
import ./plan { Plan }
import ./quotas { Quota }
import ./stopwatch
import ./switchboard { Live, Party, Session, Snapshot, Switchboard }

// ## Coming and going

pub fn call(max_connections: Int) -> Session {
  shared_state.change(Live, (board, tx) => board.call(edit tx, max_connections))
}

pub fn come_back(typed_code: Str) -> Session {
  // **Only my code claims my place.**
  claim before Switchboard.come_back(_, _, ticket, booking, _) {
    any Diary.find_code(_, code) returned some(found) {
      codes.parse(typed_code) == code and found == (ticket, booking)
    }
  }

  code = codes.parse(typed_code) else fail Refusal.bad_code
  (ticket, booking) = database.state().find_code(code) else fail Refusal.bad_code
  now = minutes.of(Clock.now())
  shared_state.change(Live, (board, tx) => board.come_back(edit tx, ticket, booking, now))
}

pub fn sign_in(name: Str) -> Session {
  shared_state.change(Live, (board, tx) => board.sign_in(edit tx, name))
}

pub fn is_current(session: Session) -> Bool {
  claim Switchboard.is_current(session: session) returned result

  shared_state.read(Live, board => board.is_current(session))
}

pub fn hang_up(session: Session) {
  is_shutdown = listener.is_stopping()
  saved = database.state()
  shared_state.change(Live, (board, tx) => board.hang_up(edit tx, session, is_shutdown, saved))
}

// Tells a caller where they stand, unless they were answered at once.
pub fn greet(staff_plan: Plan, ticket: Ticket) {
  if current_outlook(staff_plan).status_of(ticket) is some(status) { tell(:caller(ticket), status) }
}

pub fn update_holders(staff_plan: Plan) {
  current = current_outlook(staff_plan)
  shared_state.change(Live, (board, tx) => {
    for caller in current.line.waiting {
      status = current.status_of(caller.ticket) else panic("this caller is waiting")
      board.tell(edit tx, :caller(caller.ticket), status)
    }
  })
}

// ## Commands

// `command` is none for a line that isn't one.
pub fn run(staff_plan: Plan, quota: Quota, party: Party, command: Command?) {
  // Nobody speaks or acts for anyone else, and only a receptionist works the desk.
  claim before Switchboard.say(_, _, speaker, message, _) {
    speaker == party and command == :say(message)
  }

  claim before Switchboard.give_window(_, _, ticket, _, _) { party == :caller(ticket) }
  claim before Switchboard.mark_urgent(_, ticket) {
    party == :caller(ticket) and command == :urgent
  }

  claim before cancel_own(ticket) { party == :caller(ticket) and command == :cancel }
  claim never uses cancel except [cancel_own]
  claim before Switchboard.answer_next(_, _, name) { party == :receptionist(name) }
  claim before Switchboard.pause(_, name) { party == :receptionist(name) }
  claim before Switchboard.end_call(_, _, name, _) { party == :receptionist(name) }
  claim before report_absence(_, _, _) { party is :receptionist(_) }

  // Only an errand waits for the disk.
  claim before saved_state.Database.change { command is some(given) and given.saves() }

  dispatch(staff_plan, quota, party, command) catch e {
    match e {
      Refusal(refusal) => tell(party, explain(party, refusal))
      diary.NotFree(refusal) => tell(party, :not_free(refusal.opens))
    }
  }
}

// The reply to an errand whose connection's last one is still waiting for the disk.
pub fn refusal_while_saving(party: Party, command: Command) -> Notice {
  if command is :absent(_, _) { return :refused(:try_later) }  // even a caller's (see NOTES.md)
  explain(party, refusal_of(party, command) else :try_later)
}

// This is the one place that says who may give each command. It doesn't wait, so a talker is
// refused at once, whatever their hours or their code, and however slow the disk is.
fn refusal_of(party: Party, command: Command) -> Refusal? {
  match (party, command) {
    (:caller(ticket), :later(_) | :cancel | :cancel_code(_)) if is_talking(ticket) => :talking
    (_, :quit | :say(_) | :status) => none
    (:caller(_), :urgent | :later(_) | :cancel) => none
    (:receptionist(_), :next | :pause | :end | :absent(_, _)) => none
    else => :bad_command
  }
}

// In a conversation, a line that isn't a command was probably meant as a message.
fn explain(party: Party, refusal: Refusal) -> Notice {
  claim not result.is_private()

  if refusal is :bad_command and is_in_call(party) { :not_sent } else { :refused(refusal) }
}

// Changes the diary. If that can't be saved, whoever asked for it is told to try later.
inline fn save<T: Copy + Owned, E: Copy + Owned>(change: saved_state.Edit<Diary, T, E>) -> T {
  database.change(rules.no_caller(), change) catch error.Error(failure) {
    Log.line("can't save a change: {failure}")
    fail Refusal.try_later
  }
}

fn dispatch(staff_plan: Plan, quota: Quota, party: Party, given: Command?) {
  command = given else fail Refusal.bad_command
  if refusal_of(party, command) is some(refusal) { fail refusal }
  match (party, command) {
    (_, :quit) => tell(party, :goodbye(:quit))
    (_, :say(message)) => {
      now = stopwatch.now()
      shared_state.change(Live, (board, tx) => board.say(edit tx, party, message, now))
      tell(party, :ok)
    }
    (:caller(ticket), :status) => tell_status(staff_plan, ticket)
    (:caller(ticket), :urgent) => {
      shared_state.change(Live, (board, _) => board.mark_urgent(ticket))
      tell_status(staff_plan, ticket)
    }
    (:caller(ticket), :later(hours)) => give_window(staff_plan, quota, ticket, hours)
    (:caller(ticket), :cancel) => cancel_own(ticket)
    (:receptionist(name), :next) =>
      shared_state.change(Live, (board, tx) => board.answer_next(edit tx, name))
    (:receptionist(name), :pause) => {
      shared_state.change(Live, (board, _) => board.pause(name))
      tell(party, :ok)
    }
    (:receptionist(name), :end) => {
      saved = database.state()
      shared_state.change(Live, (board, tx) => board.end_call(edit tx, name, saved))
    }
    (:receptionist(_), :status) =>
      tell(party, current_outlook(staff_plan).summary(database.state()))
    (:receptionist(_), :absent(name, length)) => {
      report_absence(staff_plan, name, length)
      tell(party, :ok)
    }
    else => panic("refusal_of allows no other command")
  }
}

fn tell(party: Party, notice: Notice) {
  proved require not notice.is_private()

  shared_state.change(Live, (board, tx) => board.tell(edit tx, party, notice))
}

fn tell_status(staff_plan: Plan, ticket: Ticket) {
  tell(:caller(ticket), current_outlook(staff_plan).status_of(ticket) else fail Refusal.talking)
}

fn is_talking(ticket: Ticket) -> Bool {
  shared_state.read(Live, board => board.line.call_of_caller(ticket) is not none)
}

fn is_in_call(party: Party) -> Bool {
  match party {
    :caller(ticket) => is_talking(ticket)
    :receptionist(name) =>
      shared_state.read(Live, board => board.line.call_of_receptionist(name) is not none)
  }
}

fn snapshot(staff_plan: Plan) -> Snapshot {
  now = Clock.now()
  shared_state.read(Live, board => board.snapshot(staff_plan.receptionists, now))
}

fn current_outlook(staff_plan: Plan) -> Outlook {
  Outlook(staff_plan, database.state(), snapshot(staff_plan), Clock.now())
}

// A new report replaces the last, so a length of 0 says that they're back.
fn report_absence(staff_plan: Plan, name: Str, length: AbsenceMinutes) {
  if not staff_plan.receptionists.has(name) { fail Refusal.no_such_name }
  save((saved, tx) => {
    saved.absences.put(name, diary.Absence { back: minutes.of(tx.now) + length })
  })
}

// ## LATER

// A caller's LATER, with the line as it was once they had their lock.
data Later { staff_plan: read Plan, live: read Snapshot, ticket: Ticket, hours: Span? }

// The caller stays in line until they hang up, so they lose nothing by seeing the window first.
// They only see it once it's on disk.
fn give_window(staff_plan: Plan, quota: Quota, ticket: Ticket, typed_hours: Text?) {
  claim before outlook.book_window(_, _, _, booked, drawn, _, _) {
    booked == ticket and codes.draw returned drawn
  }

  claim before Switchboard.give_window(_, _, told, code, window) {
    any saved_state.Database<Diary>.change<Booking>(_, _) returned saved {
      told == ticket and code == saved.code and window == saved.slot.window
    }
  }

  hours = read_hours(staff_plan, typed_hours)
  _lock = locks.wait_for(ticket)

  // They weren't talking when they asked, but may have been answered during that wait.
  live = snapshot(staff_plan)
  if not live.line.waiting.any(caller => caller.ticket == ticket) { fail Refusal.talking }
  show_window(ticket, settle_window(Later { staff_plan, live, ticket, hours }, quota))
}

fn read_hours(staff_plan: Plan, typed_hours: Text?) -> Span? {
  typed_hours.map(text => staff_plan.parse_free_time(text, Clock.now()) else fail Refusal.bad_time)
}

// Repeats the window that a caller has, if it suits them, and otherwise books a new one.
fn settle_window(later: Later, quota: Quota) -> Booking {
  now = minutes.of(Clock.now())
  if database.state().current_booking(later.ticket, later.hours, now) is not none {
    save_window(later)
  } else if database.state().bookings.has(later.ticket) {
    // Someone who has a code can be back on another connection before their next window is saved.
    tasks.uncanceled(forever, () => save_within_quota(later, quota))
  } else {
    save_within_quota(later, quota)
  }
}

fn save_within_quota(later: Later, quota: Quota) -> Booking {
  share = quota.take_share() else return refuse_over_quota(later)
  save_window(later) catch diary.NotFree(refusal) {
    share.give_back()  // It takes no quota to hear that some hours aren't free.
    fail refusal
  }
}

fn save_window(later: Later) -> Booking {
  code = codes.draw()
  save((saved, tx) => later.book(edit saved, code, tx.now))
}

// This always fails. Hours that aren't free get `not_free` even over the quota, and only trying to
// book them shows that. So it does try, and if that works it fails the change, which saves nothing.
fn refuse_over_quota(later: Later) -> Booking {
  if later.hours is none { fail Refusal.too_many }
  code = codes.draw()
  save((saved, tx) => {
    _ = later.book(edit saved, code, tx.now)
    fail Refusal.too_many
  })
}

fn Later.book(self, edit saved: Diary, code: Code, now: Moment) -> Booking {
  outlook.book_window(@staff_plan, edit saved, @live, @ticket, code, @hours, now)
}

fn show_window(ticket: Ticket, booking: Booking) {
  shared_state.change(Live, (board, tx) => {
    // Their old window may have opened since the last look at the clock.
    board.open_windows(edit tx, minutes.of(Clock.now()))
    board.give_window(edit tx, ticket, booking.code, booking.slot.window)
  })
}

// ## CANCEL

// Returns the only reply to a first line of CANCEL, whose sender never joins the line.
pub fn cancel_by_code(typed_code: Str) -> Notice {
  // **Only I can give up my window,** and I'm only told that it's canceled once it is.
  claim before cancel(ticket, canceled) {
    codes.parse(typed_code) == canceled
      and any Diary.find_code(_, code) returned some(found) {
        code == canceled and found.0 == ticket
      }
  }

  claim if result is not :refused(_) { cancel returned _ }

  code = codes.parse(typed_code) else return :refused(:bad_code)
  (ticket, _) = database.state().find_code(code) else return :refused(:bad_code)
  if refusal_of(:caller(ticket), :cancel) is some(refusal) { return :refused(refusal) }
  cancel(ticket, code) catch refusal { return :refused(refusal) }
  :goodbye(:canceled)
}

fn cancel_own(ticket: Ticket) {
  claim before cancel(canceled, code) {
    canceled == ticket
      and any Diary.code_of(_, owner) returned some(own) { owner == ticket and own == code }
  }

  cancel(ticket, database.state().code_of(ticket) else fail Refusal.bad_code)
}

// The caller stays in line until it's on disk, so they lose nothing if it can't be saved.
fn cancel(ticket: Ticket, code: Code) {
  claim before Diary.cancel(_, canceled) { canceled == code }
  claim before Switchboard.dismiss_canceler(_, _, dismissed, _) {
    dismissed == ticket and (Diary.cancel returned _) and (saved_state.Database.change returned _)
  }

  claim if succeeds {
    (Diary.cancel returned _) and (saved_state.Database.change returned _)
  }

  _lock = locks.wait_for(ticket)

  // They weren't talking when they asked, but may have been answered during that wait.
  if shared_state.read(Live, board => board.cancel_refusal(ticket)) is some(refusal) {
    fail refusal
  }

  // Even if this connection goes, another may be waiting with the same code.
  tasks.uncanceled(forever, () => { save((saved, _) => saved.cancel(code)) })

  saved = database.state()
  shared_state.change(Live, (board, tx) => board.dismiss_canceler(edit tx, ticket, saved))
}
