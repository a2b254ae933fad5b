// Estimates when each caller will be answered, by playing the line forward with calls of the usual
// length.
import ./line { Ticket }
import ./minutes { Minute }

// From `at` on, this caller is expected to be waiting. Someone whose window is going to open has an
// arrival for before then, and another for after.
pub data Arrival {
  ticket: Ticket,
  rank: Int,
  at: Moment,
  is_on_time: Bool = false,
  is_urgent: Bool = false,
}

pub data Desk {
  now: Moment,
  staffing: List<Int>,  // for each minute, beginning with this one
  call_length: Duration,
  calls_began: List<Moment>,  // for each call in progress
}

// A caller is left out if they won't be answered before `staffing` ends.
pub fn answer_times(desk: Desk, arrivals: [Arrival]) -> Map<Ticket, Moment> {
  play(desk, arrivals, (_, _) => {}).answered
}

// The minutes in which one caller would be answered, if they were back on time and still waiting.
pub data Chances { from: Minute, by_minute: List<Bool> }

pub fn Chances.has(self, minute: Int) -> Bool {
  @from <= minute < @from + @by_minute.size and @by_minute[minute - @from]
}

// Finds the chances of a caller who hangs up now, and gives up any window that they have. They
// change nothing for anyone else until they're answered, so one run does for every time of return.
pub fn chances(desk: Desk, arrivals: [Arrival], ticket: Ticket) -> Chances {
  from = minutes.of(desk.now)
  var by_minute = List.filled(desk.staffing.size, false)
  run = play(desk, arrivals.filter(arrival => arrival.ticket != ticket), (minute, next) => {
    if next is none or (next is some(other) and other.gives_way_to(ticket)) {
      by_minute[minute - from] = true
    }
  })

  for i in run.ended - from..by_minute.size { by_minute[i] = desk.staffing[i] > 0 }
  Chances { from, by_minute }
}

// Whether an on-time returner would be answered in place of this caller, who is next.
fn Arrival.gives_way_to(self, returner: Ticket) -> Bool {
  returner < if @is_urgent { @ticket } else { @rank }
}

// A run ends when every call is over, or when `staffing` does.
data Run { answered: Map<Ticket, Moment>, ended: Minute }

// `on_free` is told whenever a receptionist is free, and whom they answer if anyone is waiting.
fn play(desk: Desk, arrivals: [Arrival], on_free: fn(Minute, Arrival?)) -> Run {
  coming = arrivals.sorted_by(arrival => arrival.at)
  var arrived = 0, waiting = Waiting {}
  var answered = Map<Ticket, Moment>(), clock = desk.now

  // A call that has overrun is still expected to take a little longer.
  var call_ends =
    desk.calls_began.map(began => max(began + desk.call_length, desk.now + desk.call_length / 4))

  while arrived < coming.size or not waiting.all.is_empty() or not call_ends.is_empty() {
    minute = minutes.of(clock)
    staff = desk.staffing.get(minute - minutes.of(desk.now)) else break
    while coming.get(arrived) is some(arrival) and arrival.at <= clock {
      waiting.add(arrival)
      arrived += 1
    }

    call_ends.retain(end => end > clock)
    while call_ends.size < staff and waiting.pop(answered) is some(next) {
      if answered.has(next.ticket) { continue }
      on_free(minute, next)
      answered[next.ticket] = clock
      call_ends.push(clock + desk.call_length)
    }

    if call_ends.size < staff { on_free(minute, none) }

    // Windows open and shifts change only on the minute, so nothing happens before this.
    clock = minutes.start_of(minute + 1)
    if call_ends.min() is some(end) { clock = min(clock, end) }
  }

  Run { answered, ended: minutes.of(clock) }
}

// An arrival can be in several of these, and is only popped from one at a time.
data Waiting {
  all: Heap<Arrival> = Heap(),
  urgent: Heap<Arrival> = Heap(),
  on_time: Heap<Arrival> = Heap(),  // their ranks are their tickets
}

fn Waiting.add(edit self, arrival: Arrival) {
  @all.push(arrival, ranks_higher)
  if arrival.is_urgent { @urgent.push(arrival, ranks_higher) }
  if arrival.is_on_time { @on_time.push(arrival, ranks_higher) }
}

// This goes in the line's order, but may return someone who has been answered already.
fn Waiting.pop(edit self, answered: Map<Ticket, Moment>) -> Arrival? {
  while @urgent.peek() is some(first) and answered.has(first.ticket) { @urgent.pop(ranks_higher) }
  first = @urgent.peek() else return @all.pop(ranks_higher)
  if @on_time.peek() is some(returner) and returner.ticket < first.ticket {
    return @on_time.pop(ranks_higher)
  }

  @urgent.pop(ranks_higher)
}

fn ranks_higher(a: Arrival, b: Arrival) -> Bool { a.rank < b.rank }
