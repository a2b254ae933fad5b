import random
import time
import zone
import ./line { Caller }

// The shifts are short, so that a backlog runs over a break and into the next day.
const short_days = "mon-sun 08:00-08:50 ann bo\nmon-sun 09:10-10:00 ann"
const names: List<Text> = ["ann", "bo"]

// A desk that's driven without a server, so that a test can see what it expects.
data Practice {
  staff_plan: Plan,
  now: Moment,
  saved: Diary,
  line: Line = Line(),
  at_desk: List<Text> = names,
  count: Int = 0,
}

fn Practice.new(usual_call: Duration) -> Practice {
  now = time.parse("2030-01-07T07:55:00Z") else panic("a bad time")
  var saved = diary.empty()
  saved.record_all(List.filled(20, (0, diary.Entry { served_for: usual_call })), minutes.of(now))
  Practice { staff_plan: plan.parse(short_days, names, zone.Zone.new_utc()), now, saved }
}

fn Practice.desk(self) -> forecast.Desk {
  minute = minutes.of(@now)
  forecast.Desk {
    now: @now,
    staffing: expected_staff(@staff_plan.rota(minute), @saved, @at_desk, minute).staffing(minute),
    call_length: @saved.call_length(),
    calls_began: @line.calls.map(call => call.began),
  }
}

// Tries each minute in turn against NOTES.md's rules, and plays out the caller's return at it.
fn Practice.plain_opening(self, line: Line, ticket: Ticket, hours: Span?, from: Minute) -> Minute {
  desk = @desk()
  start = minutes.of(@now)
  holding = expected_arrivals(@saved, line, @now)
  answered = forecast.answer_times(desk, holding)[ticket]
  others = holding.filter(arrival => arrival.ticket != ticket)
  taken = @saved.reserved_time(ticket, hours)
  length = windows.minutes_to_reserve(desk.call_length)
  for opens in max(from, minutes.at_or_after(max(answered, @now + 5m)))..start + 14 * 24 * 60 {
    staffing = desk.staffing[opens - start..][..10 + length]
    if staffing.has(0) { continue }
    if any i in 0..length { taken.count(span => span.has(opens + i)) >= staffing[i] } { continue }
    back = Arrival { ticket, rank: ticket, at: minutes.start_of(opens), is_on_time: true }
    if forecast.answer_times(desk, others + [back])[ticket] < back.at + 10m { return opens }
  }

  panic("the desk is booked for two weeks")
}

fn Practice.ask_for_window(edit self, ticket: Ticket, hours: Span?) {
  if @saved.current_booking(ticket, hours, minutes.of(@now)) is not none { return }
  nobody_urgent = @plain_opening(@line.with_nobody_urgent(), ticket, hours, hours?.from else 0)
  opens = @plain_opening(@line.without_urgency_of(ticket), ticket, hours, nobody_urgent)

  live = Snapshot { line: @line, at_desk: @at_desk }
  booking = book_window(
    @staff_plan,
    edit @saved,
    live,
    ticket,
    ticket.zero_pad(12),
    hours,
    @now,
  ) catch diary.NotFree(refusal) {
    expect refusal.opens == opens and hours is some(free) and opens + 10 > free.until
    return
  }

  expect booking.slot.window.from == opens
  @line.expect_at(ticket, opens)
}

fn Practice.take_step(edit self, edit rng: random.Rng) {
  @count += 1
  minute = minutes.of(@now)
  someone = rng.choice(@line.waiting)?.ticket
  name = names[rng.below(2)]
  match rng.below(20) {
    0..=9 => {
      _ = @line.join(Caller { ticket: @count, place: @count }, @now)
      if rng.below(4) == 0 { return }
      @ask_for_window(@count, none)
      _ = @line.remove_caller(@count)
    }
    10..=11 => if someone is some(ticket) {
      from = minute + rng.below(90)
      @ask_for_window(ticket, Span { from, until: from + 10 + rng.below(30) })
    }
    12..=13 => if rng.choice(@saved.bookings.all().to_list()) is some((ticket, booking)) {
      if @line.has_caller(ticket) { return }
      timing = line.timing_of(booking.slot.window, minute)
      _ = @line.join(Caller.returning(ticket, timing, booking.slot.window, @count), @now)
    }
    14..=15 => if someone is some(ticket) { @line.mark_urgent(ticket) }
    16 => @saved.absences.put(name, diary.Absence { back: minute + rng.below(120) })
    17 => @at_desk = names.filter(_ => rng.below(3) > 0)
    18 => {
      _ = @line.remove_receptionist(name)
      if someone is not none { _ = @line.answer_next(name, @now) }
    }
    else => @now += 1s * rng.below(900)
  }
}

test "a new window is the earliest that keeps the rules and in which its caller would be answered" (
  seed: u64,
) {
  set_time_limit(120s)
  var rng = random.new(seed)
  var practice = Practice(30s + 1s * rng.below(900))
  for _ in 0..40 { practice.take_step(edit rng) }
}
