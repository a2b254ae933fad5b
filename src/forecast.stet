// Estimates when each caller will be answered, by playing the line forward with calls of the usual
// length.
import ./line { Ticket }
import ./minutes

// From `at` on, this caller is expected to be waiting. Someone whose window is going to open has an
// arrival for before then, and another for after.
pub data Arrival {
  ticket: Ticket,
  rank: Int,
  at: Moment,
  is_on_time: Bool = false,
  is_urgent: Bool = false,
}

pub data Desk {
  now: Moment,
  staffing: List<Int>,  // for each minute, beginning with this one
  call_length: Duration,
  calls_began: List<Moment>,  // for each call in progress
}

// A caller is left out if they won't be answered before `staffing` ends.
pub fn answer_times(desk: Desk, arrivals: [Arrival]) -> Map<Ticket, Moment> {
  var coming = Heap.of(copy arrivals, comes_sooner), waiting = Waiting {}
  var answered = Map<Ticket, Moment>(), clock = desk.now

  // A call that has overrun is still expected to take a little longer.
  var call_ends =
    desk.calls_began.map(began => max(began + desk.call_length, desk.now + desk.call_length / 4))

  while not (coming.is_empty() and waiting.all.is_empty()) {
    minute = minutes.of(clock)
    staff = desk.staffing.get(minute - minutes.of(desk.now)) else break
    while coming.peek() is some(arrival) and arrival.at <= clock {
      waiting.add(arrival)
      coming.pop(comes_sooner)
    }

    call_ends.retain(end => end > clock)
    while call_ends.size < staff and waiting.pop(answered) is some(next) {
      if answered.has(next.ticket) { continue }
      answered[next.ticket] = clock
      call_ends.push(clock + desk.call_length)
    }

    // Windows open and shifts change only on the minute, so nothing happens before this.
    clock = minutes.start_of(minute + 1)
    if call_ends.min() is some(end) { clock = min(clock, end) }
  }

  answered
}

// An arrival can be in several of these, and is only popped from one at a time.
data Waiting {
  all: Heap<Arrival> = Heap(),
  urgent: Heap<Arrival> = Heap(),
  on_time: Heap<Arrival> = Heap(),  // their ranks are their tickets
}

fn Waiting.add(edit self, arrival: Arrival) {
  @all.push(arrival, ranks_higher)
  if arrival.is_urgent { @urgent.push(arrival, ranks_higher) }
  if arrival.is_on_time { @on_time.push(arrival, ranks_higher) }
}

// This goes in the order of the line's turns, but may return someone who has been answered already.
fn Waiting.pop(edit self, answered: Map<Ticket, Moment>) -> Arrival? {
  while @urgent.peek() is some(first) and answered.has(first.ticket) { @urgent.pop(ranks_higher) }
  first = @urgent.peek() else return @all.pop(ranks_higher)
  if @on_time.peek() is some(returner) and returner.ticket < first.ticket {
    return @on_time.pop(ranks_higher)
  }

  @urgent.pop(ranks_higher)
}

fn comes_sooner(a: Arrival, b: Arrival) -> Bool { a.at < b.at }
fn ranks_higher(a: Arrival, b: Arrival) -> Bool { a.rank < b.rank }
