// Puts the plan, the diary and the line together into a picture of the time ahead. It's worked out
// afresh for each use, so it always reflects the latest events.
import ./codes { Code }
import ./diary { Diary }
import ./forecast { Arrival }
import ./line { Line, Ticket }
import ./minutes
import ./notices { Notice }
import ./plan { Plan }
import ./rota { Rota }
import ./windows

const min_notice_minutes = 5  // It isn't worth hanging up for less.

pub type Outlook {
  now: Moment,
  staff: Rota,
  call_length: Duration,
  is_closed: Bool,
  answer_times: Map<Ticket, Moment>,
}

pub fn Outlook.new(staff_plan: Plan, saved: Diary, line: Line, now: Moment) -> Outlook {
  minute = minutes.of(now)
  staff = staff_plan.rota(minute)
  desk = forecast.Desk {
    now,
    staffing: staff.staffing(minute),
    call_length: saved.call_length(),
    calls_began: line.calls.map(call => call.began),
  }

  Outlook {
    now,
    staff,
    call_length: desk.call_length,
    is_closed: desk.staffing[0] == 0,
    answer_times: forecast.answer_times(desk, expected_arrivals(saved, line, now)),
  }
}

// Someone with a window is expected as it opens, and then at any moment until it's over.
fn expected_arrivals(saved: Diary, line: Line, now: Moment) -> List<Arrival> {
  var arrivals = line.waiting.map(caller => Arrival {
    ticket: caller.ticket,
    rank: caller.rank(minutes.of(now)),
    at: now,
  })

  for row in saved.bookings.all() {
    ticket = row.key()
    window = row.value().slot.window
    if minutes.of(now) >= window.until or line.call_of_caller(ticket) is not none { continue }
    arrivals.push(Arrival { ticket, rank: ticket, at: minutes.start_of(window.from) })
  }

  arrivals
}

// Returns none unless the caller is waiting.
pub fn Outlook.status_of(self, line: Line, ticket: Ticket) -> Notice? {
  position = try line.position(ticket, minutes.of(@now))
  wait_minutes = @answer_times.get(ticket).map(at => (at - @now).round_up(1m) / 1m)
  :holding(position, wait_minutes, @is_closed)
}

// A window opens no sooner than its caller would have been answered by holding, so that taking one
// isn't a way to jump the line. Returns none if that's beyond the horizon.
pub fn Outlook.request_for(self, ticket: Ticket, code: Code) -> diary.Request? {
  answered = minutes.of((try @answer_times.get(ticket)).round_up(1m))
  diary.Request {
    ticket,
    code,
    staff: @staff,
    earliest: max(answered, minutes.of(@now) + min_notice_minutes),
    length: windows.minutes_to_reserve(@call_length),
  }
}
