// The six rules that every change to the diary has to follow.
part of diary

pub Diary is saved_state.Stored {
  // These run after every change, and nothing is saved if one is broken. Each `proved require` has
  // the prover show that no change of this program's can break its rule.
  fn rules(before: Diary, after: Diary, edit tx: saved_state.Tx) {
    change = Change { before, after, now: minutes.of(tx.now) }

    window_rule =
      tx.keeps_rule("only a trade changes a window before it's over", change.spares_windows())
    proved require window_rule

    code_rule = tx.keeps_rule(
      "a code stays until it's used, or a week after its latest window",
      change.spares_codes(),
    )
    proved require code_rule

    place_rule =
      tx.keeps_rule("a place that was kept lasts as long as its code", change.spares_places())
    proved require place_rule

    opening_rule =
      tx.keeps_rule("a first window opens, unless it's traded beforehand", change.spares_openings())
    proved require opening_rule

    silence_rule =
      tx.keeps_rule("a silent turn counts for as long as its code", change.spares_silent_turns())
    proved require silence_rule

    early_rule = tx.keeps_rule(
      "a place can't be kept before its first window opens",
      change.gives_no_place_early(),
    )
    proved require early_rule
  }
}

data Change { before: read Diary, after: read Diary, now: Minute }

fn Change.spares_windows(self) -> Bool {
  @every_edit((was, booking) => {
    booking.slot == was.slot or @now >= was.slot.window.until or booking.trades > was.trades
  })
}

fn Change.spares_codes(self) -> Bool {
  @every_row((old_row, new_row) => match (old_row, new_row) {
    (some(was), some(booking)) => booking.code == was.code
    (some(was), none) =>
      @after.just_used.has(was.code) or @now >= was.slot.window.until + 7 * 24 * 60
    (none, _) => true
  })
}

fn Change.spares_places(self) -> Bool {
  @every_edit((was, booking) => booking.was_kept or not was.was_kept)
}

// A first window is only put off by a trade, and only brought forward by news of a slow one.
fn Change.spares_openings(self) -> Bool {
  @every_edit((was, booking) => {
    old_start = was.first_window_start()
    start = booking.first_window_start()
    start == old_start
      or (booking.trades > was.trades and @now < old_start and not was.was_kept)
      or (booking.was_kept and was.can_be_kept_from() <= start < old_start)
  })
}

fn Change.spares_silent_turns(self) -> Bool {
  @every_edit((was, booking) => booking.silent_turns >= was.silent_turns)
}

fn Change.gives_no_place_early(self) -> Bool {
  @every_row((old_row, new_row) => {
    booking = new_row else return true
    not booking.was_kept or @now >= booking.first_window_start() or old_row?.was_kept == true
  })
}

// Tests each booking that was added, edited or removed, as it was before and as it is after.
inline fn Change.every_row(self, is_allowed: fn(Booking?, Booking?) -> Bool) -> Bool {
  @after.bookings.all_changes(
    @before.bookings,
    (_, old_row, new_row) => is_allowed(old_row, new_row),
  )
}

// Tests just those that were edited.
inline fn Change.every_edit(self, is_allowed: fn(Booking, Booking) -> Bool) -> Bool {
  @every_row((old_row, new_row) => match (old_row, new_row) {
    (some(was), some(booking)) => is_allowed(was, booking)
    else => true
  })
}
