// The staffing plan, which has weekly shifts and dated closures in the practice's local time:
//
//     mon-fri 08:00-12:30 ann bo
//     closed 2027-01-18
//     closed 2027-01-20 14:00-15:00
import time
import zone { Zone }
import ./minutes { Minute, Span }
import ./rota { Rota, Shift }

const day_names: [Str] = ["mon", "tue", "wed", "thu", "fri", "sat", "sun"]
const minutes_per_day = 24 * 60
const max_days_ahead = 14  // for the hours that a caller asks for

// Minutes on the wall clock since midnight.
data Hours { from: Int, until: Int } where 0 <= from < until <= minutes_per_day

data WeeklyShift { name: Text, weekday: Int, hours: Hours }  // Monday is 1.
data Closure { date: time.Date, hours: Hours }

pub type Plan {
  pub readonly zone: Zone,
  pub readonly receptionists: List<Text>,
  shifts: List<WeeklyShift> = [],
  closures: List<Closure> = [],
}

pub table Mistake | advice: Literal {
  form            | "write DAYS HOURS NAME…, or closed DATE, with or without HOURS"
  days            | "write days as in mon, mon-fri or mon,wed-fri"
  hours           | "write hours as in 08:00-12:30, within one day"
  date            | "write a date as in 2027-01-18"
  stranger        | "this names someone who has no token in TOKENS"
  overlap         | "this gives someone two shifts at once"
}

pub data BadPlan { line_number: Int, mistake: Mistake }

pub BadPlan is Shown {
  fn text(self) -> LogLine { "line {@line_number} of the plan: {@mistake.advice}" }
}

// ## Reading

pub fn parse(text: Str, receptionists: [Text], take local_zone: Zone) -> Plan {
  var plan = Plan { zone: local_zone, receptionists }
  for index, line in text.lines() {
    plan.add(line.cut('#').0.words().list()) catch mistake {
      fail BadPlan { line_number: index + 1, mistake }
    }
  }

  plan
}

fn Plan.add(edit self, words: [Str]) {
  match words {
    [] => {}
    ["closed", date] => @add_closure(date, Hours { from: 0, until: minutes_per_day })
    ["closed", date, hours] => @add_closure(date, parse_hours(hours) else fail Mistake.hours)
    [days, range, _, ..] => {
      weekdays = parse_weekdays(days) else fail Mistake.days
      hours = parse_hours(range) else fail Mistake.hours
      if not words[2..].all(name => @receptionists.has(name)) { fail Mistake.stranger }
      for weekday in weekdays {
        for name in words[2..] { @add_shift(WeeklyShift { name, weekday, hours }) }
      }
    }
    else => fail Mistake.form
  }
}

fn Plan.add_closure(edit self, date: Str, hours: Hours) {
  @closures.push(Closure { date: time.Date.parse(date) else fail Mistake.date, hours })
}

// Someone with two shifts at once would be counted as two receptionists.
fn Plan.add_shift(edit self, take shift: WeeklyShift) {
  for other in @shifts {
    is_same_day = other.name == shift.name and other.weekday == shift.weekday
    if is_same_day and other.hours.overlaps(shift.hours) { fail Mistake.overlap }
  }

  @shifts.push(shift)
}

fn Hours.overlaps(self, other: Hours) -> Bool { @from < other.until and other.from < @until }

fn parse_weekdays(text: Str) -> List<Int>? {
  var weekdays = List<Int>()
  for range in text.split(',') {
    (first_name, last_name) = range.cut('-')
    first = try day_names.find(first_name)
    last = try day_names.find(last_name else first_name)
    if last < first { return none }
    for index in first..=last { weekdays.push(index + 1) }
  }

  weekdays
}

fn parse_hours(text: Str) -> Hours? {
  (start, end) = text.cut('-')
  from = try parse_time(start)
  until = try parse_time(try end)
  if from < until { Hours { from, until } } else { none }
}

fn parse_time(text: Str) -> Int? {
  if text == "24:00" { return minutes_per_day }
  if text.size != "HH:MM".size { return none }
  clock = try time.TimeOfDay.parse(text)
  clock.hour * 60 + clock.minute
}

// ## A caller's hours

// Reads when a caller is free, as in 12:30-13:15, tue 12:30-13:15 or 2030-01-08 12:30-13:15.
pub fn Plan.parse_free_time(self, text: Str, now: Moment) -> Span? {
  today = @zone.to_local(now).date
  match text.words().list() {
    [hours] => @span_on(today, try parse_hours(hours))
    [day, hours] => @span_on(try parse_day(day, today), try parse_hours(hours))
    else => none
  }
}

// A day's name means the next such day, counting today.
fn parse_day(text: Str, today: time.Date) -> time.Date? {
  if day_names.find(text.lower_ascii()) is some(index) {
    return today.plus_days((index + 1 - today.weekday()).floor_mod(7))
  }

  date = try time.Date.parse(text)
  if 0 <= date.day_number() - today.day_number() <= max_days_ahead { date } else { none }
}

// ## Laying it out in real time

// The rota covers every minute from `now` to the horizon.
pub fn Plan.rota(self, now: Minute) -> Rota {
  // Every closure on those dates is in the rota, however many a day has.
  claim every closure in @closures {
    if @dates_from(now).has(closure.date) {
      result.closures.has(@span_on(closure.date, closure.hours))
        and if @second_pass(closure) is some(span) { result.closures.has(span) }
    }
  }

  // Shifts are only laid out on the same dates, so none is on a day whose closures were left out.
  claim result.shifts == @dates_from(now).flat_map(date => @shifts_on(date))

  dates = @dates_from(now)
  closures = @closures.filter(closure => dates.has(closure.date))
  Rota {
    shifts: dates.flat_map(date => @shifts_on(date)),
    closures: closures.map(closure => @span_on(closure.date, closure.hours))
      + closures.filter_map(closure => @second_pass(closure)),
  }
}

// The dates from today's to the horizon's, with yesterday's for when the clocks go back over
// midnight, and an extra one for when they go forward.
fn Plan.dates_from(self, now: Minute) -> List<time.Date> {
  today = @zone.to_local(minutes.start_of(now)).date
  List.filled_by(
    rota.horizon_days + 3,
    index => today.plus_days(index - 1) else panic("the year is between 0 and 10000"),
  )
}

fn Plan.shifts_on(self, date: time.Date) -> List<Shift> {
  planned = @shifts.filter(shift => shift.weekday == date.weekday())
  planned.map(shift => Shift { name: shift.name, span: @span_on(date, shift.hours) })
}

fn Plan.span_on(self, date: time.Date, hours: Hours) -> Span {
  Span { from: @minute_on(date, hours.from), until: @minute_on(date, hours.until) }
}

// A closure that ends in the hour that the clocks repeat has to close the desk a second time.
fn Plan.second_pass(self, closure: Closure) -> Span? {
  :ambiguous(first, second) = @moments_on(closure.date, closure.hours.until) else return none
  went_back = @zone.next_change(first) else panic("the clocks go back after `first`")
  until = minutes.of(second)
  length = closure.hours.until - closure.hours.from
  Span { from: max(minutes.of(went_back), until - length), until }
}

// Returns the first minute at which the wall clock shows this time or a later one. So shifts that
// are apart on the clock stay apart on the day that it changes.
fn Plan.minute_on(self, date: time.Date, since_midnight: Int) -> Minute {
  minutes.of(match @moments_on(date, since_midnight) {
    :unique(moment) | :ambiguous(moment, _) => moment
    :skipped(before, _) => @zone.next_change(before) else panic("the clocks jump after `before`")
  })
}

fn Plan.moments_on(self, date: time.Date, since_midnight: Int) -> zone.LocalResult {
  wall = date.start_of_day() + 1m * since_midnight
  @zone.to_moment(zone.LocalTime { date: time.date(wall), time: time.time_of_day(wall) })
}
