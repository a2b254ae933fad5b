// Chooses the window in which a caller should dial back.
//
// A window reserves one receptionist, from the minute that it opens, for a usual call and half as
// long again. The extra half is the room that's left for people who hold.
import ./forecast { Chances }
import ./minutes { Minute, Span }
import ./rota { horizon_minutes, Rota }

const window_minutes = 10

// `reserved` is the receptionist's time that's set aside for the window.
pub data Slot { window: Span, reserved: Span }

pub fn minutes_to_reserve(call_length: Duration) -> Int {
  claim result >= 1
  claim if 0s <= call_length <= 24h { 2 * result * 60_000 >= 3 * call_length.ms() }

  max((call_length.ms() * 3).ceil_div(2 * 60_000), 1)
}

// There has to be a receptionist to spare for all of the reserved time. The desk also has to stay
// open for long enough to serve someone who returns in the window's last minute.
pub spec fn has_room(staff: Rota, reserved: [Span], opens: Int, length: Int) -> Bool {
  (every minute in opens..opens + length {
    reserved.count(span => span.from <= minute < span.until) < staff.staff_at(minute)
  }) and (every minute in opens..opens + window_minutes + length { staff.staff_at(minute) > 0 })
}

// Room isn't enough, since the windows before it may have been given when there were more staff.
pub spec fn is_answered(chances: Chances, opens: Int) -> Bool {
  any minute in opens..opens + 10 { chances.has(minute) }
}

// Returns the first slot that has room, would be answered and opens at `earliest` or later, if
// there's one before the horizon. `reserved` has the time that other windows have taken.
pub fn choose(
  staff: Rota,
  reserved: [Span],
  chances: Chances,
  earliest: Minute,
  length: Int,
) -> Slot? {
  require length >= 1
  claim if result is some(slot) {
    slot.window.from >= earliest
      and slot.window.until == slot.window.from + window_minutes
      and slot.reserved.from == slot.window.from
      and slot.reserved.until == slot.reserved.from + length
      and has_room(staff, reserved, slot.window.from, length)
      and is_answered(chances, slot.window.from)
  }

  // Nobody is put off for longer than they have to be, or refused while there's room.
  spec searched_until = match result {
    some(slot) => slot.window.from
    none => earliest + horizon_minutes - window_minutes - length
  }

  claim every opens in earliest..searched_until {
    not (has_room(staff, reserved, opens, length) and is_answered(chances, opens))
  }

  // Nobody is told to call a desk that's closed.
  claim if result is some(slot) {
    every minute in slot.window.from..slot.window.until {
      not staff.closures.any(span => span.from <= minute < span.until)
    }
  }

  staffing = staff.staffing(earliest)
  taken = minutes.tally(reserved, earliest, horizon_minutes)
  for start in 0..horizon_minutes - window_minutes - length {
    from = earliest + start
    if fits(staffing, taken, start, length)
        and any minute in from..from + window_minutes { chances.has(minute) } {
      return Slot {
        window: Span { from, until: from + window_minutes },
        reserved: Span { from, until: from + length },
      }
    }
  }

  none
}

fn fits(staffing: [Int], taken: [Int], start: Int, length: Int) -> Bool {
  (every i in start..start + length { taken[i] < staffing[i] })
    and (every i in start..start + window_minutes + length { staffing[i] > 0 })
}
