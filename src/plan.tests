const names: List<Text> = ["ann", "bo", "cy"]

fn berlin() -> Zone {
  zone.parse_posix("CET-1CEST,M3.5.0,M10.5.0/3") else panic("a bad zone")
}

fn minute(text: Str) -> Minute { minutes.of(time.parse(text) else panic("a bad time")) }

fn staff_at(text: Str, moment: Str) -> Int {
  parse(text, names, berlin()).rota(minute(moment) - 24 * 60).staffing(minute(moment))[0]
}

test "shifts repeat each week in local time, and closures override them" {
  text = """
    # 2027-01-11 is a Monday.
    mon-fri 08:00-12:30 ann
    mon,wed-thu 08:00-10:00 bo cy  # the busy mornings

    closed 2027-01-18
    closed 2027-01-13 09:00-09:30
    """
  for (moment, staff) in [
    ("11T07:59", 0),
    ("11T08:00", 3),
    ("11T10:00", 1),
    ("11T12:29", 1),
    ("11T12:30", 0),
    ("12T08:00", 1),
    ("13T09:29", 0),
    ("13T09:30", 3),
    ("16T09:00", 0),
    ("18T09:00", 0),
    ("25T09:00", 3),
  ] {
    expect staff_at(text, "2027-01-{moment}:00+01:00") == staff
  }

  expect staff_at(text, "2027-07-05T08:00:00+02:00") == 3
}

test "back-to-back shifts neither overlap nor leave a gap when the clocks change" {
  text = "mon-sun 00:00-02:30 ann\nmon-sun 02:30-03:10 ann\nmon-sun 03:10-24:00 ann"
  now = minute(each("2027-03-20T23:59:00+01:00", "2027-10-24T00:00:00+02:00"))
  expect parse(text, names, berlin()).rota(now).staffing(now).all(staff => staff == 1)
}

test "a mistake is reported with its line" {
  cases: List<(Text, Mistake)> = [
    ("mon 08:00-12:00", :form),
    ("fri-mon 08:00-12:00 bo", :days),
    ("monday 08:00-12:00 bo", :days),
    ("mon 12:00-08:00 bo", :hours),
    ("mon 08:00-24:01 bo", :hours),
    ("closed 2027-02-30", :date),
    ("mon 08:00-12:00 bob", :stranger),
    ("mon-tue 11:59-13:00 ann", :overlap),
    ("wed 08:00-12:00 bo bo", :overlap),
  ]
  for (line, mistake) in cases {
    _ = parse("tue 08:00-12:00 ann\n{line}", names, berlin()) catch e {
      expect e == BadPlan { line_number: 2, mistake }
      continue
    }

    panic("a bad plan was accepted")
  }
}
