// The two limits on a call, which end it if the caller or the receptionist has walked away.
part of switchboard

// This runs from when the caller is answered. It goes by the date, so setting the clock changes it.
const longest_silence = 2m

// This runs from the caller's first message. It goes by a stopwatch, so nothing stretches it.
const longest_wait_for_reply = 2m

// ## A caller who never speaks

spec fn is_silent(call: Call, now: Moment) -> Bool {
  not call.has_caller_spoken() and now - call.began >= 2m
}

pub fn Switchboard.end_silent_calls(edit self, edit tx: Tx, now: Moment, saved: Diary) {
  // A call is ended just when it began two minutes ago, and its caller has yet to speak.
  claim every call: Call {
    @line.calls.has(call) == ((old @line.calls).has(call) and not is_silent(call, now))
  }

  // Each of those is a silent turn, and nobody else's code is touched.
  claim @has_counted_ended_calls(old self, saved)

  while find_silent_call(@line.calls, now) is some(call) {
    invariant @has_counted_ended_calls(old self, saved)
    invariant every each in @line.calls { (old @line.calls).has(each) }

    @end_silent_call(edit tx, call, saved)
  }
}

fn find_silent_call(calls: [Call], now: Moment) -> Call? {
  claim match result {
    some(call) => calls.has(call) and is_silent(call, now)
    none => every call in calls { not is_silent(call, now) }
  }

  calls.first_where(call => not call.has_caller_spoken() and now - call.began >= longest_silence)
}

fn Switchboard.end_silent_call(edit self, edit tx: Tx, call: Call, saved: Diary) {
  proved require @line.calls.has(call) and not call.has_caller_spoken()
  claim @has_counted(call, old self, saved)
  claim every ticket: Ticket {
    @line.has_caller(ticket) == (old @line.has_caller(ticket) and ticket != call.caller.ticket)
  }

  claim every ticket: Ticket {
    ticket == call.caller.ticket or @entry_of(ticket) == (old self).entry_of(ticket)
  }

  claim every caller in old @line.waiting { @line.waiting.has(caller) }
  claim every each: Call {
    @line.calls.has(each) == ((old @line.calls).has(each) and each != call)
  }

  prove every caller in old @line.waiting { caller.ticket != call.caller.ticket }
  proof line.in_one_call(@line.calls, call)
  _ = @line.remove_caller(call.caller.ticket)
  @tell(edit tx, :caller(call.caller.ticket), :goodbye(:silent))
  @finish(edit tx, call, :silent, saved)
}

spec fn Switchboard.has_counted_ended_calls(self, before: Switchboard, saved: Diary) -> Bool {
  (every call in before.line.calls {
    @line.calls.has(call)
      or (not @line.has_caller(call.caller.ticket) and @has_counted(call, before, saved))
  })
    and every ticket: Ticket {
      @entry_of(ticket) == before.entry_of(ticket)
        or (before.line.has_caller(ticket) and not @line.has_caller(ticket))
    }
}

// ## A receptionist who never speaks

spec fn is_unanswered(call: Call, now: Reading) -> Bool {
  not call.has_receptionist_spoken
    and call.first_message is some(sent)
    and (now.date - sent.date >= 2m or now.ticks - sent.ticks >= 2m)
}

pub fn Switchboard.end_unanswered_calls(edit self, edit tx: Tx, now: Reading) {
  // A call is ended just when its caller first spoke two minutes ago, and has had no reply.
  claim every call in @line.calls { not is_unanswered(call, now) }
  claim every call in old @line.calls {
    if is_unanswered(call, now) { @has_dropped(call) } else { @line.calls.has(call) }
  }

  claim if every call in old @line.calls { not is_unanswered(call, now) } {
    identical(self, old self)
  }

  // It costs nobody their code or a silent turn, and doesn't count toward the average call.
  claim identical(@unsaved, old @unsaved)

  while find_unanswered_call(@line.calls, now) is some(call) {
    invariant every each in old @line.calls {
      @line.calls.has(each) or (is_unanswered(each, now) and @has_dropped(each))
    }

    invariant @new_calls_are_unspoken(old self)
    invariant every name in old @line.ready { @line.has_receptionist(name) }

    @end_unanswered_call(edit tx, call)
  }
}

// If there are several, this is the one whose caller should have the next receptionist.
fn find_unanswered_call(calls: [Call], now: Reading) -> Call? {
  claim match result {
    some(call) => calls.has(call) and is_unanswered(call, now)
    none => every call in calls { not is_unanswered(call, now) }
  }

  unanswered = calls.filter(call => {
    not call.has_receptionist_spoken
      and call.first_message is some(sent)
      and now.since(sent) >= longest_wait_for_reply
  })

  line.first_in_order(unanswered, minutes.of(now.date))
}

fn Switchboard.end_unanswered_call(edit self, edit tx: Tx, call: Call) {
  proved require @line.calls.has(call)
  claim @line.holds(call.caller)
  claim every name: Text {
    @line.has_receptionist(name) == (old @line.has_receptionist(name) and name != call.receptionist)
  }

  claim every other in old @line.calls { other == call or @line.calls.has(other) }
  claim @new_calls_are_unspoken(old self) and identical(@unsaved, old @unsaved)

  proof line.takes_one_call(@line.calls, call)
  _ = @line.remove_receptionist(call.receptionist)
  prove every name in old @line.ready { @line.ready.has(name) }
  @release_receptionist(edit tx, call, :unanswered)
  @put_back(edit tx, call.caller)
  prove every name in old @line.ready { @line.has_receptionist(name) }
}

// **No reply.** The caller is back in line with the place, window and urgency that they had, and
// their receptionist isn't ready for another.
spec fn Switchboard.has_dropped(self, call: Call) -> Bool {
  @line.holds(call.caller) and not @line.has_receptionist(call.receptionist)
}
