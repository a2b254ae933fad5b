// Estimates when each caller will be answered, by playing the line forward with calls of the usual
// length.
import ./line { Ticket }
import ./minutes

// From `at` on, this caller is expected to be waiting, and the lowest rank is answered first.
// Someone whose rank is going to improve has an arrival for each.
pub data Arrival { ticket: Ticket, rank: Int, at: Moment }

pub data Desk {
  now: Moment,
  staffing: List<Int>,  // for each minute, beginning with this one
  call_length: Duration,
  calls_began: List<Moment>,  // for each call in progress
}

// A caller is left out if they won't be answered before `staffing` ends.
pub fn answer_times(desk: Desk, arrivals: [Arrival]) -> Map<Ticket, Moment> {
  var coming = Heap.of(copy arrivals, comes_sooner), waiting = Heap<Arrival>()
  var answered = Map<Ticket, Moment>(), clock = desk.now

  // A call that has overrun is still expected to take a little longer.
  var call_ends =
    desk.calls_began.map(began => max(began + desk.call_length, desk.now + desk.call_length / 4))

  while not (coming.is_empty() and waiting.is_empty()) {
    minute = minutes.of(clock)
    staff = desk.staffing.get(minute - minutes.of(desk.now)) else break
    while coming.peek() is some(arrival) and arrival.at <= clock {
      waiting.push(arrival, ranks_higher)
      coming.pop(comes_sooner)
    }

    call_ends.retain(end => end > clock)
    while call_ends.size < staff and waiting.pop(ranks_higher) is some(next) {
      if answered.has(next.ticket) { continue }
      answered[next.ticket] = clock
      call_ends.push(clock + desk.call_length)
    }

    // Windows open and shifts change only on the minute, so nothing happens before this.
    clock = minutes.start_of(minute + 1)
    if call_ends.min() is some(end) { clock = min(clock, end) }
  }

  answered
}

fn comes_sooner(a: Arrival, b: Arrival) -> Bool { a.at < b.at }
fn ranks_higher(a: Arrival, b: Arrival) -> Bool { a.rank < b.rank }
