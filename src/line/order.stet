// The order in which waiting callers are answered.
part of line

// Unless someone is urgent, the lowest rank is answered first. An early returner's improves as soon
// as their window opens.
pub fn Caller.rank(self, now: Minute) -> Int {
  claim result == if @is_owed_their_place(now) { @ticket } else { @place }

  if @is_due(now) { @ticket } else { @place }
}

fn Caller.is_due(self, now: Minute) -> Bool {
  claim result == (@due is some(opens) and opens <= now)

  @due is some(opens) and opens <= now
}

pub fn Caller.is_on_time(self, now: Minute) -> Bool {
  claim result == (@has_kept_window or (@due is some(opens) and opens <= now))

  @has_kept_window or @is_due(now)
}

// The caller with the lowest key is answered first. Keys are compared field by field.
pub data SortKey { is_ordinary: Bool, rank: Int, ticket: Ticket }

SortKey is Ordered

// Urgent callers go first, but they can't pass someone who is on time and first called before them.
// That caller goes just ahead of the first of them who would.
fn Caller.sort_key(self, urgent: [Caller], now: Minute) -> SortKey {
  proved require every other in urgent { other.is_urgent }
  claim @has_key(result, urgent, now)

  if @is_urgent {
    return SortKey { is_ordinary: false, rank: @rank(now), ticket: @ticket }
  }

  if @is_on_time(now)
      and urgent.filter(other => @ticket < other.ticket).map(other => other.rank(now)).min()
        is some(rank) {
    return SortKey { is_ordinary: false, rank, ticket: @ticket }
  }

  SortKey { is_ordinary: true, rank: @rank(now), ticket: @ticket }
}

// Returns the sort key of each caller in `waiting`.
pub fn Line.sort_keys(self, now: Minute) -> List<SortKey> {
  claim result.size == @waiting.size
  claim every at, caller in @waiting { caller.has_key(result[at], @waiting, now) }

  urgent = @waiting.filter(caller => caller.is_urgent)
  @waiting.map(caller => caller.sort_key(urgent, now))
}

// Returns 1 for the caller who would be answered next.
pub fn position(keys: [SortKey], ticket: Ticket) -> Int? {
  claim match result {
    some(number) => any key in keys { key.ticket == ticket and number == 1 + ahead_of(key, keys) }
    none => every key in keys { key.ticket != ticket }
  }

  key = try keys.first_where(each => each.ticket == ticket)
  1 + keys.count(other => other < key)
}

// Returns the call whose caller would be answered first, if they were all waiting.
pub fn first_in_order(calls: [Call], now: Minute) -> Call? {
  claim match result {
    some(call) => calls.has(call)
    none => calls.is_empty()
  }

  urgent = calls.map(call => call.caller).filter(caller => caller.is_urgent)
  calls.min_by(call => call.caller.sort_key(urgent, now))
}

// ## Terms for the claims

spec fn Caller.is_owed_their_place(self, now: Minute) -> Bool {
  @place == @ticket or (@due is some(opens) and opens <= now)
}

// This caller can't be passed by `other`, who would like to.
spec fn Caller.blocks(self, other: Caller, now: Minute) -> Bool {
  other.is_urgent and not @is_urgent and @is_on_time(now) and @ticket < other.ticket
}

spec fn Caller.has_key(self, key: SortKey, callers: [Caller], now: Minute) -> Bool {
  key.ticket == @ticket
    and (every other in callers {
      if @blocks(other, now) { not key.is_ordinary and key.rank <= other.rank(now) }
    })
    and if @is_urgent or key.is_ordinary {
      key.is_ordinary != @is_urgent and key.rank == @rank(now)
    } else {
      any other in callers { @blocks(other, now) and key.rank == other.rank(now) }
    }
}

// This caller is on time, and first called before the first of the urgent callers did.
spec fn Line.holds_up_urgent(self, caller: Caller, now: Minute) -> Bool {
  caller.is_on_time(now) and any first in @waiting {
    first.is_urgent
      and caller.ticket < first.ticket
      and every other in @waiting { not other.is_urgent or first.rank(now) <= other.rank(now) }
  }
}

spec fn ahead_of(key: SortKey, keys: [SortKey]) -> Int { keys.count(other => other < key) }
