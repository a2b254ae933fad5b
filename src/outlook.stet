// Puts the plan and the line together into a picture of the time ahead. It's worked out afresh for
// each use, so it always reflects the latest events.
import ./forecast { Arrival }
import ./line { Line, Ticket }
import ./minutes
import ./notices { Notice }
import ./plan { Plan }

const usual_call_length = 4m

pub type Outlook { now: Moment, is_closed: Bool, answer_times: Map<Ticket, Moment> }

pub fn Outlook.new(staff_plan: Plan, line: Line, now: Moment) -> Outlook {
  minute = minutes.of(now)
  desk = forecast.Desk {
    now,
    staffing: staff_plan.rota(minute).staffing(minute),
    call_length: usual_call_length,
    calls_began: line.calls.map(call => call.began),
  }

  arrivals =
    line.waiting.map(caller => Arrival { ticket: caller.ticket, rank: caller.ticket, at: now })
  Outlook {
    now,
    is_closed: desk.staffing[0] == 0,
    answer_times: forecast.answer_times(desk, arrivals),
  }
}

// Returns none unless the caller is waiting.
pub fn Outlook.status_of(self, line: Line, ticket: Ticket) -> Notice? {
  position = try line.position(ticket)
  wait_minutes = @answer_times.get(ticket).map(at => (at - @now).round_up(1m) / 1m)
  :holding(position, wait_minutes, @is_closed)
}
