// Shifts and windows are measured in whole minutes.

// The number of minutes since the start of 1970, in UTC.
pub type Minute = Int

// A span includes `from`, but not `until`.
pub data Span { from: Minute, until: Minute }

pub fn of(moment: Moment) -> Minute {
  claim 60 * result <= moment.seconds() < 60 * (result + 1)

  moment.seconds().floor_div(60)
}

// Returns the first minute that begins at this moment or later.
pub fn at_or_after(moment: Moment) -> Minute {
  claim 60_000_000 * (result - 1) < moment.micros() <= 60_000_000 * result

  moment.micros().ceil_div(60_000_000)
}

pub fn start_of(minute: Minute) -> Moment { Moment.from_seconds(minute * 60) }

pub fn Span.has(self, minute: Minute) -> Bool { @from <= minute < @until }

pub fn Span.is_within(self, outer: Span) -> Bool { outer.from <= @from and @until <= outer.until }

// Counts the spans that cover each of the `size` minutes that begin at `from`.
pub fn tally(spans: [Span], from: Minute, size: Size) -> List<Int> {
  claim result.size == size
  claim every i in 0..size {
    result[i] == spans.count(span => span.from <= from + i < span.until)
  }

  var counts = List.filled(size, 0)
  for span in spans {
    for i in max(span.from - from, 0)..min(span.until - from, size) { counts[i] += 1 }
  }

  counts
}

expect tally([Span { from: 0, until: 12 }, Span { from: 11, until: 99 }], 10, 3) == [1, 2, 1]
