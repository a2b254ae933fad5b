// What's saved about one caller, and whether they have kept a window.
//
// A caller *keeps* a window by being on the line while it's open. They then have their place for as
// long as their code is good. Their silent turns count from when their *first window* opens, and
// one that they traded before it opened doesn't count as their first.
//
// The switchboard sees a window being kept before the diary does. It notes the minute in an Entry's
// `kept_window_at`, which is saved a moment later, so a booking alone can be out of date.
//
// A slow trade makes that harder, since the old window stands until the trade is on disk. Say that
// at 08:05 a caller trades 08:06 for 10:00. The booking now has 10:00 as their first window. But if
// the save takes until 08:07, the old window opens while they're on the line, so they have kept it,
// and it was their first after all. The booking remembers 08:06 in `soonest_traded`, so that it can
// accept that news, and still ignore any from before a window of theirs had opened.
part of diary

pub data Booking {
  code: Code,
  slot: Slot,  // their latest window
  was_kept: Bool = false,  // whether they have kept any window
  first_opened: Minute? = none,  // when their first window opened, unless that's `slot`
  silent_turns: Int = 0,  // calls in which they never spoke, since their first window opened
  trades: Int = 0,  // windows that they gave up for another before they were over
  soonest_traded: Minute? = none,  // the soonest opening of those that had yet to open
}

pub fn Booking.first_window_start(self) -> Minute { @first_opened else @slot.window.from }

// No window of theirs opened before this, even during a slow trade.
pub fn Booking.can_be_kept_from(self) -> Minute {
  min(@first_window_start(), @soonest_traded else @first_window_start())
}

// Returns the booking as it stands, given an Entry's `kept_window_at`. This is the only code that
// decides what that means. Its callers' claims spell the rule out for themselves, as a check on it.
pub fn Booking.with_kept_window(self, kept_window_at: Minute?) -> Booking {
  at = kept_window_at else return self
  if at < @can_be_kept_from() { return self }
  first_opened = if at < @first_window_start() { some(at) } else { @first_opened }
  Booking { ..self, was_kept: true, first_opened }
}

// Gives them another window, which is a trade unless their last one is over.
fn Booking.with_slot(self, slot: Slot, now: Minute) -> Booking {
  is_trade = now < @slot.window.until
  never_opened = is_trade and now < @first_window_start() and not @was_kept
  Booking {
    ..self,
    slot,
    first_opened: if never_opened { none } else { @first_window_start() },
    trades: if is_trade { @trades + 1 } else { @trades },
    soonest_traded: if never_opened { @can_be_kept_from() } else { @soonest_traded },
  }
}
