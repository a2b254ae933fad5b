import random

const start = Moment.epoch()

fn arrival(ticket: Ticket, after: Duration) -> Arrival {
  Arrival { ticket, rank: ticket, at: start + after }
}

// Returns the waits of the callers who are answered, in the order of their tickets.
fn waits(staffing: [Int], arrivals: [Arrival], calls_so_far: [Duration] = []) -> List<Duration> {
  calls_began = calls_so_far.map(length => start - length)
  times = answer_times(Desk { now: start, staffing, call_length: 90s, calls_began }, arrivals)
  times.keys().sorted().map(ticket => times[ticket] - start)
}

test "two receptionists share the line, after the calls that they're on" {
  holders = List.filled_by(4, i => arrival(i, 0s))
  expect waits([2; 10], holders) == [0s, 0s, 90s, 90s]
  expect waits([2; 10], holders, calls_so_far: [30s, 10m]) == [22.5s, 60s, 112.5s, 150s]
}

test "nobody is answered while the desk is unstaffed, or past the horizon" {
  holders = List.filled_by(3, i => arrival(i, 0s))
  expect waits([1, 0, 0, 1], holders) == [0s, 3m]
}

test "a returner goes ahead once their window opens, and nobody waits for them before that" {
  arrivals = [arrival(1, 1m), arrival(2, 0s), arrival(3, 0s)]
  expect waits([1; 10], arrivals) == [90s, 0s, 3m]
}

test "an early returner is answered once, at whichever of their turns comes first" {
  early = Arrival { ticket: 1, rank: 3, at: start }
  expect waits([1; 10], [early, arrival(1, 2m), arrival(2, 0s), arrival(4, 0s)]) == [90s, 0s, 3m]
}

fn urgent(ticket: Ticket) -> Arrival { Arrival { ..arrival(ticket, 0s), is_urgent: true } }

fn on_time(ticket: Ticket, after: Duration) -> Arrival {
  Arrival { ..arrival(ticket, after), is_on_time: true }
}

test "urgent callers are answered first, but for earlier callers whose windows have opened" {
  arrivals = [arrival(1, 0s), on_time(2, 1m), urgent(3), urgent(4), on_time(5, 0s)]
  expect waits([1; 10], arrivals) == [4.5m, 90s, 0s, 3m, 6m]
}

test "an urgent caller who has been answered moves nobody up when their window opens" {
  early = Arrival { ..urgent(3), rank: 4 }
  again = Arrival { ..on_time(3, 1m), is_urgent: true }
  expect waits([1; 10], [arrival(1, 0s), on_time(2, 1m), early, again]) == [90s, 3m, 0s]
}

data Sketch { minute: u8, rejoined_after: u8, is_on_time: Bool, is_urgent: Bool }

test "a returner is answered at the first of their chances, whenever they come back" (
  sketches: List<Sketch>,
  seed: u64,
) {
  var rng = random.new(seed)
  count = sketches.size
  arrivals = List.filled_by(count, i => {
    sketch = sketches[i]
    ticket = i * count * 2
    back_of_line = ticket + Int(sketch.rejoined_after % 8) * count * 2 + i + 1
    Arrival {
      ticket,
      rank: if sketch.is_on_time { ticket } else { back_of_line },
      at: start + 1m * Int(sketch.minute % 20),
      is_on_time: sketch.is_on_time,
      is_urgent: sketch.is_urgent,
    }
  })

  staffing = List.filled_by(40, _ => rng.below(3))
  calls_began = List.filled_by(rng.below(3), _ => start - 1s * rng.below(300))
  desk = Desk { now: start, staffing, call_length: 10s * rng.below(40), calls_began }
  returner = rng.below(count + 1) * count * 2
  found = chances(desk, arrivals, returner)
  others = arrivals.filter(arrival => arrival.ticket != returner)
  for back in 0..40 {
    answered = answer_times(desk, others + [on_time(returner, 1m * back)]).get(returner)
    first_chance = List.filled_by(50, i => back + i).first_where(minute => found.has(minute))
    expect answered.map(at => minutes.of(at)) == first_chance
  }
}
