const names: List<Text> = ["ann", "bo", "cy"]

fn berlin() -> Zone {
  zone.parse_posix("CET-1CEST,M3.5.0,M10.5.0/3") else panic("a bad zone")
}

fn minute(text: Str) -> Minute { minutes.of(time.parse(text) else panic("a bad time")) }

fn staff_at(text: Str, moment: Str) -> Int {
  parse(text, names, berlin()).rota(minute(moment) - 24 * 60).staffing(minute(moment))[0]
}

test "shifts repeat each week in local time, and closures override them" {
  text = """
    # 2027-01-11 is a Monday.
    mon-fri 08:00-12:30 ann
    mon,wed-thu 08:00-10:00 bo cy  # the busy mornings

    closed 2027-01-18
    closed 2027-01-13 09:00-09:30
    """
  for (moment, staff) in [
    ("11T07:59", 0),
    ("11T08:00", 3),
    ("11T10:00", 1),
    ("11T12:29", 1),
    ("11T12:30", 0),
    ("12T08:00", 1),
    ("13T09:29", 0),
    ("13T09:30", 3),
    ("16T09:00", 0),
    ("18T09:00", 0),
    ("25T09:00", 3),
  ] {
    expect staff_at(text, "2027-01-{moment}:00+01:00") == staff
  }

  expect staff_at(text, "2027-07-05T08:00:00+02:00") == 3
}

test "back-to-back shifts neither overlap nor leave a gap when the clocks change" {
  text = "mon-sun 00:00-02:30 ann\nmon-sun 02:30-03:10 ann\nmon-sun 03:10-24:00 ann"
  now = minute(each("2027-03-20T23:59:00+01:00", "2027-10-24T00:00:00+02:00"))
  expect parse(text, names, berlin()).rota(now).staffing(now).all(staff => staff == 1)
}

test "a day can have several closures, in any order, and they may overlap" {
  text = """
    mon 08:00-17:00 ann
    closed 2027-01-11 15:00-16:00
    closed 2027-01-11 09:00-10:00
    closed 2027-01-11 09:30-11:00
    """
  for (clock, staff) in [("08:59", 1), ("09:00", 0), ("10:59", 0), ("11:00", 1), ("15:00", 0)] {
    expect staff_at(text, "2027-01-11T{clock}:00+01:00") == staff
  }
}

// ## Against a plain reading of the plan

type Who = ann | bo
type Weekday = Int where 0 <= it < 7  // Monday is 0.
type Day = Int where 0 <= it < 24     // counted from Monday, 4 January 2027

// Half hours since midnight, with the two ends in either order.
type Mark = Int where 0 <= it <= 48
type PlanLine = shift(Who, Weekday, Mark, Mark) | closed(Day, Mark, Mark) | closed_all_day(Day)
type PlanLines = List<PlanLine> where it.size <= 12

fn hours_text(one: Mark, other: Mark) -> Text {
  [min(one, other), max(one, other)]
    .map(mark => "{(mark / 2).zero_pad(2)}:{mark % 2 * 3}0")
    .join("-")
}

fn PlanLine.written(self) -> Text {
  match self {
    :shift(who, weekday, one, other) => "{day_names[weekday]} {hours_text(one, other)} {who.name}"
    :closed(day, one, other) => "closed 2027-01-{(4 + day).zero_pad(2)} {hours_text(one, other)}"
    :closed_all_day(day) => "closed 2027-01-{(4 + day).zero_pad(2)}"
  }
}

fn PlanLine.covers(self, day: Int, mark: Int) -> Bool {
  match self {
    :shift(_, weekday, one, other) => day % 7 == weekday and (one <= mark) != (other <= mark)
    :closed(on, one, other) => day == on and (one <= mark) != (other <= mark)
    :closed_all_day(on) => day == on
  }
}

// Only an empty stretch, or a second shift for someone at the same time, is a mistake.
fn PlanLine.can_follow(self, earlier: [PlanLine]) -> Bool {
  if self is :shift(_, _, one, other) | :closed(_, one, other) and one == other { return false }
  :shift(who, weekday, _, _) = self else return true
  own_shifts = earlier.filter(line => line is :shift(owner, _, _, _) and owner == who)
  every mark in 0..48 {
    not (@covers(weekday, mark) and own_shifts.any(line => line.covers(weekday, mark)))
  }
}

test "a rota has just the staff that the plan's lines give, up to the horizon" (
  drawn: PlanLines,
  start: Mark,
) {
  var text = "mon-sun 00:00-24:00 cy", lines = List<PlanLine>()
  for line in drawn {
    longer = "{text}\n{line.written()}"
    if not line.can_follow(lines) {
      expect parse(longer, names, berlin()) fails BadPlan { .. }
      continue
    }

    text = longer
    lines.push(line)
  }

  now = minute("2027-01-04T00:00:00+01:00") + 30 * start
  staffing = parse(text, names, berlin()).rota(now).staffing(now)
  for step in 0..21 * 48 {
    covering = lines.filter(line => line.covers((start + step) / 48, (start + step) % 48))
    staff = if covering.all(line => line is :shift(_, _, _, _)) { 1 + covering.size } else { 0 }
    expect staffing[30 * step] == staff and staffing[30 * step + 29] == staff
  }
}

// ## When the clocks change

// Times here are in half hours from the midnight that begins 5 January. The clocks show UTC until
// `change`, and then jump.
data Night { change: Int, jump: Int }

fn minute_at(step: Int) -> Minute { minute("2027-01-05T00:00:00Z") + 30 * step }

fn Night.clock_at(self, step: Int) -> Int {
  if step < @change { step } else { step + @jump }
}

fn Night.plan_with_closure(self, from: Int, until: Int) -> Plan {
  after = zone.Offset { seconds: 1_800 * @jump, name: "NEW" }
  local_zone = Zone.from_changes(zone.Offset { seconds: 0, name: "OLD" }, [
    (minutes.start_of(minute_at(@change)), after),
  ])

  // A closure that runs past midnight takes two lines.
  var text = "mon-sun 00:00-24:00 ann"
  if from < 0 {
    text.add("\n{PlanLine.closed(0, 48 + from, 48 + min(until, 0)).written()}")
  }

  if until > 0 {
    text.add("\n{PlanLine.closed(1, max(from, 0), until).written()}")
  }

  parse(text, names, local_zone)
}

test "however the clocks change, the desk is closed whenever they show a time in a closure" {
  night = Night { change: each(-1..=4), jump: each(-4, -2, -1, 1, 2) }
  for from in -5..6 {
    for until in from + 1..=6 {
      plan = night.plan_with_closure(from, until)
      var latest_shown = -8
      for step in -8..12 {
        // It doesn't reopen, either, until the clocks have shown the closure's end.
        latest_shown = max(latest_shown, night.clock_at(step))
        is_closed = from <= night.clock_at(step) < until or from <= latest_shown < until
        for lead in [1, 48] {
          laid_out = plan.rota(minute_at(step - lead))
          for at in [0, 29] {
            expect laid_out.names_on_duty(minute_at(step) + at).is_empty() == is_closed
          }
        }
      }
    }
  }
}

// ## A caller's hours

fn free_time(text: Str, now: Str) -> Span? {
  parse("", names, berlin()).parse_free_time(text, minutes.start_of(minute(now)))
}

// It's a Wednesday in Berlin, but still Tuesday in UTC.
const wednesday = "2030-01-09T00:30:00+01:00"

test "a caller's hours are local, and are today's unless they name a day or a date" {
  for (day, date) in [
    ("", "09"),
    ("wed", "09"),
    ("THU", "10"),
    ("Sun", "13"),
    ("mon", "14"),
    ("tue", "15"),
    ("2030-01-09", "09"),
    ("2030-01-23", "23"),
  ] {
    from = minute("2030-01-{date}T12:30:00+01:00")
    expect free_time("{day}  12:30-13:15", wednesday) == Span { from, until: from + 45 }
  }

  expect free_time("00:00-24:00", wednesday)?.until == minute("2030-01-10T00:00:00+01:00")
}

test "anything else isn't a time, and nor is a date that's past or over 14 days off" {
  for text in [
    "",
    "2pm",
    "tue",
    "12:30",
    "9:00-10:00",
    "14:00-14:00",
    "15:00-14:00",
    "23:00-24:01",
    "12:30 - 13:15",
    "12:30-13:15 tue",
    "mon-fri 12:30-13:15",
    "tuesday 12:30-13:15",
    "tue 12:30-13:15 please",
    "2030-01-08 12:30-13:15",
    "2030-01-24 12:30-13:15",
    "2030-02-30 12:30-13:15",
    "9999-12-31 23:00-24:00",
  ] {
    expect free_time(text, wednesday) is none
  }
}

test "when the clocks change, a caller's hours are laid out just as a shift's are" {
  now = each("2027-03-27T12:00:00+01:00", "2027-10-30T12:00:00+02:00")
  text = "sun {each("01:00-02:30", "02:10-02:50", "02:30-04:00", "00:00-24:00")}"
  shifts = parse("{text} ann", names, berlin()).rota(minute(now)).shifts
  expect free_time(text, now) == shifts[0].span
}

// ## Mistakes

test "a mistake is reported with its line" {
  cases: List<(Text, Mistake)> = [
    ("mon 08:00-12:00", :form),
    ("fri-mon 08:00-12:00 bo", :days),
    ("monday 08:00-12:00 bo", :days),
    ("mon 12:00-08:00 bo", :hours),
    ("mon 08:00-24:01 bo", :hours),
    ("closed 2027-02-30", :date),
    ("mon 08:00-12:00 bob", :stranger),
    ("mon-tue 11:59-13:00 ann", :overlap),
    ("wed 08:00-12:00 bo bo", :overlap),
  ]
  for (line, mistake) in cases {
    _ = parse("tue 08:00-12:00 ann\n{line}", names, berlin()) catch e {
      expect e == BadPlan { line_number: 2, mistake }
      continue
    }

    panic("a bad plan was accepted")
  }
}
