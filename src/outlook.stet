// Puts the plan, the diary and the line together into a picture of the time ahead. It's worked out
// afresh for each use, so it always reflects the latest events.
import ./codes { Code }
import ./diary { Booking, Diary }
import ./forecast { Arrival, Chances }
import ./line { Line, Ticket, SortKey }
import ./minutes { Minute, Span }
import ./notices { Notice, Refusal }
import ./plan { Plan }
import ./rota { Rota }
import ./switchboard { Snapshot }
import ./windows

const min_notice_minutes = 5  // It isn't worth hanging up for less.

// Someone who is missing from their shift, with no word of why, is expected in this long.
const unexplained_absence_minutes = 30

pub type Outlook {
  now: Moment,
  pub readonly line: Line,
  sort_keys: List<SortKey>,
  staff: Rota,
  is_closed: Bool,
  answer_times: Map<Ticket, Moment>,
  desk: forecast.Desk,
  arrivals: List<Arrival>,
}

pub fn Outlook.new(staff_plan: Plan, saved: Diary, live: Snapshot, now: Moment) -> Outlook {
  claim result.now == now and result.desk.call_length == saved.call_length()
  claim every minute: Int {
    result.staff.staff_at(minute) <= staff_plan.rota(minutes.of(now)).staff_at(minute)
  }

  minute = minutes.of(now)
  planned = staff_plan.rota(minute)
  staff = expected_staff(planned, saved, live.at_desk, minute)
  desk = forecast.Desk {
    now,
    staffing: staff.staffing(minute),
    call_length: saved.call_length(),
    calls_began: live.line.calls.map(call => call.began),
  }

  arrivals = expected_arrivals(saved, live.line, now)
  Outlook {
    now,
    line: live.line,
    sort_keys: live.line.sort_keys(minute),
    staff,
    is_closed: planned.names_on_duty(minute).is_empty(),
    answer_times: forecast.answer_times(desk, arrivals),
    desk,
    arrivals,
  }
}

// Someone who helps out beyond the plan isn't counted on.
fn expected_staff(planned: Rota, saved: Diary, at_desk: [Text], now: Minute) -> Rota {
  claim every minute: Int { result.staff_at(minute) <= planned.staff_at(minute) }

  var staff = copy planned
  for (name, absence) in saved.absences.all().to_list() { staff.remove_absent(name, absence.back) }

  for name in staff.names_on_duty(now) {
    if not at_desk.has(name) { staff.remove_absent(name, now + unexplained_absence_minutes) }
  }

  staff
}

// Someone with a window is expected as it opens, and then at any moment until it's over.
fn expected_arrivals(saved: Diary, line: Line, now: Moment) -> List<Arrival> {
  var arrivals = line.waiting.map(caller => Arrival {
    ticket: caller.ticket,
    rank: caller.rank(minutes.of(now)),
    at: now,
    is_on_time: caller.is_on_time(minutes.of(now)),
    is_urgent: caller.is_urgent,
  })

  urgent = Set.of(line.waiting.filter(caller => caller.is_urgent).map(caller => caller.ticket))
  for row in saved.bookings.all() {
    ticket = row.key()
    window = row.value().slot.window
    if minutes.of(now) >= window.until or line.call_of_caller(ticket) is not none { continue }
    arrivals.push(Arrival {
      ticket,
      rank: ticket,
      at: minutes.start_of(window.from),
      is_on_time: true,
      is_urgent: urgent.has(ticket),
    })
  }

  arrivals
}

// Returns none unless the caller is waiting.
pub fn Outlook.status_of(self, ticket: Ticket) -> Notice? {
  position = try line.position(@sort_keys, ticket)
  wait_minutes = @answer_times.get(ticket).map(at => (at - @now).round_up(1m) / 1m)
  :holding(position, wait_minutes, @is_closed)
}

// Gives a caller a window, unless they still have one that suits them. `hours` is when they're
// free, if they said. The first claims go by the plan itself, whatever the forecast says.
pub fn book_window(
  staff_plan: Plan,
  edit saved: Diary,
  live: Snapshot,
  ticket: Ticket,
  code: Code,
  hours: Span?,
  now: Moment,
) -> Booking {
  spec planned = staff_plan.rota(minutes.of(now))
  spec current = (old saved).current_booking(ticket, hours, minutes.of(now))
  spec taken = (old saved).reserved_time(ticket, hours)
  claim if succeeds { saved.bookings.row(ticket) == result }
  claim saved.bookings.differs_only_at(old saved.bookings, ticket)
  claim if current is some(booking) { succeeds and result == booking }

  // **Capacity.** There's a planned receptionist to spare in each minute that the window reserves.
  claim if succeeds and current is none {
    result.slot.reserved.from == result.slot.window.from
      and result.slot.reserved.from < result.slot.reserved.until
      and every minute in result.slot.reserved.from..result.slot.reserved.until {
        taken.count(span => span.from <= minute < span.until) < planned.staff_at(minute)
      }
  }

  // It reserves an average call and half as long again, which leaves room for people who hold.
  spec call_length = (old saved).call_length()
  claim if succeeds and current is none and 0s <= call_length <= 24h {
    2 * (result.slot.reserved.until - result.slot.reserved.from) * 60_000 >= 3 * call_length.ms()
  }

  // **Closures.** Whenever in their window the caller rings, the desk is open and staffed.
  claim if succeeds and current is none {
    every minute in result.slot.window.from..result.slot.window.until {
      planned.staff_at(minute) > 0
    }
  }

  // They have ten minutes, beginning at least five full minutes from now.
  claim if succeeds and current is none {
    60_000_000 * result.slot.window.from >= now.micros() + 5 * 60_000_000
      and result.slot.window.until == result.slot.window.from + 10
  }

  // **An answer.** If they hung up now and returned as it opened, the forecast would answer them.
  claim if succeeds and current is none {
    has_urgent = live.line.waiting.any(caller => caller.is_urgent and caller.ticket != ticket)
    line = if has_urgent {
      live.line.without_urgency_of(ticket)
    } else {
      live.line.with_nobody_urgent()
    }

    chances = Outlook(staff_plan, old saved, Snapshot { ..live, line }, now).chances_of(ticket)
    windows.is_answered(chances, result.slot.window.from)
  }

  // **Urgent callers.** No forecast that a window goes by knows that its caller said URGENT.
  claim before Outlook.new(_, _, seen, _) {
    every caller in seen.line.waiting { caller.ticket != ticket or not caller.is_urgent }
  }

  // Nor does it open before they'd have been answered if nobody had said it.
  claim if succeeds and current is none {
    nobody_urgent = Snapshot { ..live, line: live.line.with_nobody_urgent() }
    Outlook(staff_plan, old saved, nobody_urgent, now).answer_times.get(ticket) is some(answered)
      and 60_000_000 * result.slot.window.from >= answered.micros()
  }

  // **Your hours.** A window lies wholly within the hours that were asked for.
  claim if succeeds and hours is some(free) {
    free.from <= result.slot.window.from and result.slot.window.until <= free.until
  }

  // **Trading.** It takes hours to give up a window that isn't over, and a refusal changes nothing.
  claim if fails { identical(saved, old saved) }
  claim if (old saved).bookings.row(ticket) is some(was)
      and minutes.of(now) < was.slot.window.until
      and hours is none {
    saved.bookings.row(ticket) == was
  }

  if saved.current_booking(ticket, hours, minutes.of(now)) is some(booking) { return booking }

  // Other people's urgency can put a window off. It can't bring one forward, though it can move a
  // returner up the line.
  nobody_urgent = Snapshot { ..live, line: live.line.with_nobody_urgent() }
  var request = Outlook(staff_plan, saved, nobody_urgent, now).request_for(ticket, code, hours)
    else fail Refusal.no_window
  if live.line.waiting.any(caller => caller.is_urgent and caller.ticket != ticket) {
    soonest = saved.first_slot(request) else fail Refusal.no_window
    others_urgent = Snapshot { ..live, line: live.line.without_urgency_of(ticket) }
    request = Outlook(staff_plan, saved, others_urgent, now).request_for(ticket, code, hours)
      else fail Refusal.no_window
    request.earliest = max(request.earliest, soonest.window.from)
  }

  saved.book(request, minutes.of(now))
}

// A window opens no sooner than its caller would have been answered by holding, so that taking one
// isn't a way to jump the line. Returns none if that's beyond the horizon.
fn Outlook.request_for(self, ticket: Ticket, code: Code, hours: Span?) -> diary.Request? {
  answered = minutes.at_or_after(try @answer_times.get(ticket))
  diary.Request {
    ticket,
    code,
    staff: @staff,
    chances: @chances_of(ticket),
    earliest: max(answered, minutes.at_or_after(@now) + min_notice_minutes),
    length: windows.minutes_to_reserve(@desk.call_length),
    hours,
  }
}

fn Outlook.chances_of(self, ticket: Ticket) -> Chances {
  forecast.chances(@desk, @arrivals, ticket)
}

// What a receptionist is told about the desk.
pub fn Outlook.summary(self, saved: Diary) -> Notice {
  minute = minutes.of(@now)
  :desk(notices.Summary {
    waiting: @line.waiting.size,
    windows: saved.bookings.all().values().count(booking => minute < booking.slot.window.until),
    staff: @staff.names_on_duty(minute).size,
    call_seconds: @desk.call_length.seconds(),
  })
}
