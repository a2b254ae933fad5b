// Takes random steps on both the server and a plain model of it, and compares what everyone hears.
import random
import time
import server/scenarios { close, power_loss, send_sigterm, start, wait }
import ./helpers {
  eight_o_clock, exchange, jump_to, position_of, time_of_day, token_of, with_server,
}

with scenarios

// Someone who rings, perhaps several times. Times are in minutes since 08:00.
data Ringer {
  phone: Text? = none,  // their connection, while they're on the line
  first_call: Int = 0,
  place: Int = 0,
  code: Text? = none,
  first_opens: Int? = none,
  opens: Int = 0,
  awaits_window: Bool = false,
  has_kept_window: Bool = false,
  is_urgent: Bool = false,
  talks_to: Text? = none,
  answered: Int = 0,
  has_spoken: Bool = false,
  was_spoken_to: Bool = false,
  silent_turns: Int = 0,
}

fn Ringer.off_the_line(self) -> Ringer {
  Ringer { ..self, phone: none, talks_to: none, awaits_window: false, is_urgent: false }
}

fn Ringer.awaits_reply(self) -> Bool {
  @talks_to is not none and @has_spoken and not @was_spoken_to
}

// A model that's written from README.md and NOTES.md, and shares no code with the server. It takes
// the server's word for when a window opens, and doesn't follow the forecast.
data PlainDesk {
  now: Int = 0,
  count: Int = 0,
  ringers: List<Ringer> = [Ringer {}, Ringer {}, Ringer {}],
  staff: Map<Text, Text> = Map(),  // the connection of each receptionist who is signed in
  ready: List<Text> = [],
  dead_codes: List<Text> = [],
  owed: Map<Text, List<Text>> = Map(),  // what each connection should hear in this step
  heard: Map<Text, List<Text>> = Map(),
}

fn PlainDesk.next_number(edit self) -> Int {
  @count += 1
  @count
}

fn PlainDesk.owe(edit self, phone: Text?, line: Str) {
  @owed.get_or_insert(phone else panic("they aren't connected"), []).push(line)
}

fn PlainDesk.listen(edit self, phone: Str, text: Str = "") {
  for line in exchange(phone, text) {
    if line.starts_with("HOLDING") or line.starts_with("CLOSED") { continue }
    @heard.get_or_insert(phone, []).push(match line.words().list() {
      ["CALLER", _] => "CALLER"
      ["CALLER", _, "urgent"] => "CALLER urgent"
      else => line
    })
  }
}

fn PlainDesk.introduce(edit self, phone: Str, who: Int) {
  @owe(phone, if @ringers[who].is_urgent { "CALLER urgent" } else { "CALLER" })
}

fn PlainDesk.dial(edit self, first_line: Str) -> Text {
  phone = "phone-{@next_number()}"
  @owe(phone, "HELLO")
  @listen(phone, "{first_line}\n")
  phone
}

fn PlainDesk.end_call(edit self, who: Int, ending: Str) {
  ringer = copy @ringers[who]
  if ringer.talks_to is some(name) {
    @owe(@staff[name], "ENDED {ending}")
    if not ringer.has_spoken and ringer.first_opens is some(opens) and opens <= ringer.answered {
      @ringers[who].silent_turns += 1
    }

    is_used_up = ringer.has_spoken or @ringers[who].silent_turns == 2
    if is_used_up and @ringers[who].code.take() is some(code) { @dead_codes.push(code) }
  }

  @ringers[who] = @ringers[who].off_the_line()
}

fn PlainDesk.come_back(edit self, who: Int, code: Str) {
  phone = @dial("RETURN {code}")
  var ringer = copy @ringers[who]
  if ringer.phone is some(replaced) {
    @owe(replaced, "BYE replaced")
    @owe(phone, "RESUMED")
    if ringer.talks_to is some(name) { @owe(phone, "CONNECTED {name}") }
  } else if ringer.has_kept_window or ringer.opens <= @now < ringer.opens + 10 {
    @owe(phone, "ON_TIME")
    ringer.has_kept_window = true
    ringer.place = ringer.first_call
  } else {
    ringer.awaits_window = @now < ringer.opens
    @owe(phone, if ringer.awaits_window { "EARLY" } else { "LATE" })
    ringer.place = @next_number()
  }

  @ringers[who] = Ringer { ..ringer, phone }
}

fn minutes_since_eight(timestamp: Str) -> Int {
  ((time.parse(timestamp.replace("+", ":00+")) else panic("a bad time")) - eight_o_clock()) / 1m
}

// `hours` has the first and last minutes at which the caller would have a window open.
fn PlainDesk.ask_for_window(edit self, who: Int, phone: Str, hours: (Int, Int)? = none) {
  typed = hours.map(((first, last)) => " {time_of_day(first)}-{time_of_day(last + 10)}") else ""
  @listen(phone, "LATER{typed}\n")
  var ringer = copy @ringers[who]
  if ringer.talks_to is not none { return @owe(phone, "ERR talking") }
  reply = copy @heard[phone][0]
  is_repeat = ringer.code is not none and @now < ringer.opens + 10 and suits(hours, ringer.opens)
  if reply.strip_prefix("ERR not_free ") is some(from) {
    expect not is_repeat and hours is some((_, last)) and minutes_since_eight(from) > last
    return @owe(phone, reply)
  }

  ["WINDOW", code, from, _] = reply.words().list() else panic("no window was given")
  opens = minutes_since_eight(from)
  expect suits(hours, opens)
  if is_repeat {
    expect ringer.code == code and ringer.opens == opens
  } else {
    expect opens > @now + 5  // Part of this minute has gone.
    expect ringer.code is none or ringer.code == code
  }

  @owe(phone, reply)
  has_opened = ringer.first_opens is some(first) and first <= @now
  if not has_opened { ringer.first_opens = opens }
  @ringers[who] = Ringer { ..ringer, code: copy code, opens, awaits_window: true }
}

fn suits(hours: (Int, Int)?, opens: Int) -> Bool {
  (first, last) = hours else return true
  first <= opens <= last
}

fn PlainDesk.cancel(edit self, who: Int, uses_own_line: Bool) {
  ringer = copy @ringers[who]
  phone = match (ringer.phone, ringer.code) {
    (some(own), _) if uses_own_line => {
      @listen(own, "CANCEL\n")
      copy own
    }
    (_, some(code)) => @dial("CANCEL {code}")
    else => return
  }

  if ringer.talks_to is not none { return @owe(phone, "ERR talking") }
  @dead_codes.push(ringer.code else return @owe(phone, "ERR bad_code"))
  @owe(phone, "BYE canceled")
  if ringer.phone is some(own) and own != phone { @owe(own, "BYE canceled") }
  @ringers[who] = Ringer {}
}

fn PlainDesk.say_urgent(edit self, who: Int) {
  phone = copy @ringers[who].phone else return
  @listen(phone, "URGENT\n")
  if @ringers[who].talks_to is not none { return @owe(phone, "ERR talking") }
  position = @order().find(who) else panic("they're waiting")
  @ringers[who].is_urgent = true
  expect @order().find(who) is some(moved) and moved <= position
}

fn PlainDesk.ringer_acts(edit self, who: Int, choice: Int) {
  ringer = copy @ringers[who]
  match (ringer.phone, ringer.code, choice) {
    (none, some(code), 1..=9) | (some(_), some(code), 0) => @come_back(who, code)
    (none, _, _) => {
      phone = @dial("CALL")
      @ringers[who] = Ringer { phone, first_call: @count, place: @count }
    }
    (some(phone), _, 0..=4) => @ask_for_window(who, phone)
    (some(phone), _, 5..=7) => {
      close(phone)
      @end_call(who, "hung_up")
    }
    (some(phone), _, _) => {
      @listen(phone, "SAY I'm {who}\n")
      name = ringer.talks_to else return @owe(phone, "ERR not_talking")
      @owe(phone, "OK")
      @owe(@staff[name], "SAID I'm {who}")
      @ringers[who].has_spoken = true
    }
  }
}

fn PlainDesk.receptionist_acts(edit self, name: Str, choice: Int) {
  partner = @ringers.find_where(ringer => ringer.talks_to == name)
  if not @staff.has(name) or choice == 0 {
    phone = @dial("STAFF {token_of(name)}")
    if @staff.put(name, phone) is some(replaced) { @owe(replaced, "BYE replaced") }
    @owe(phone, "WELCOME {name}")
    if partner is some(who) { @introduce(phone, who) }
    @ready.retain(each => each != name)
    return
  }

  phone = copy @staff[name]
  match (partner, choice) {
    (some(_), 1..=3) | (none, 1) => {
      close(phone)
      @staff.swap_remove(name)
      @ready.retain(each => each != name)
      who = partner else return
      @owe(@ringers[who].phone, "DROPPED")
      @ringers[who].talks_to = none
    }
    (some(who), 4..=5) => {
      @listen(phone, "END\n")
      @owe(@ringers[who].phone, "BYE done")
      @end_call(who, "done")
    }
    (some(who), _) => {
      @listen(phone, "SAY This is {name}\nNEXT\nPAUSE\n")
      @owe(@ringers[who].phone, "SAID This is {name}")
      @ringers[who].was_spoken_to = true
      for line in ["OK", "ERR talking", "ERR talking"] { @owe(phone, line) }
    }
    (none, 2..=4) => {
      @listen(phone, "SAY Anyone?\nEND\nPAUSE\n")
      for line in ["ERR not_talking", "ERR not_talking", "OK"] { @owe(phone, line) }
      @ready.retain(each => each != name)
    }
    (none, _) => {
      @listen(phone, "NEXT\n")
      if @first_in_line() is none { @owe(phone, "READY") }
      @ready.retain(each => each != name)
      @ready.push(name)
    }
  }
}

fn PlainDesk.first_in_line(self) -> Int? { @order().first() }

// Each urgent caller in turn goes next, after any earlier callers who have kept a window.
fn PlainDesk.order(self) -> List<Int> {
  waiting = [0, 1, 2]
    .filter(who => @ringers[who].phone is not none and @ringers[who].talks_to is none)
    .sorted_by(who => @ringers[who].place)
  var order = List<Int>()
  for urgent in waiting.filter(who => @ringers[who].is_urgent) {
    for who in waiting {
      if @ringers[who].has_kept_window and @ringers[who].first_call < @ringers[urgent].first_call {
        _ = order.push_unique(who)
      }
    }

    _ = order.push_unique(urgent)
  }

  for who in waiting { _ = order.push_unique(who) }
  order
}

fn PlainDesk.open_windows(edit self) {
  for who, ringer in copy @ringers {
    if not (ringer.awaits_window and ringer.opens <= @now) { continue }
    if ringer.talks_to is none { @owe(ringer.phone, "ON_TIME") }
    @ringers[who] = Ringer {
      ..ringer,
      place: ringer.first_call,
      awaits_window: false,
      has_kept_window: true,
    }
  }
}

// Any step of time is longer than a caller may stay silent, or go without a reply.
fn PlainDesk.pass_time(edit self, length: Int) {
  @now += length
  @open_windows()
  for who, ringer in copy @ringers {
    name = ringer.talks_to else continue
    if not ringer.has_spoken {
      @owe(ringer.phone, "BYE silent")
      @end_call(who, "silent")
    } else if ringer.awaits_reply() {
      @owe(ringer.phone, "DROPPED")
      @owe(@staff[name], "ENDED unanswered")
      @ringers[who].talks_to = none
    }
  }
}

fn PlainDesk.restart(edit self, is_crash: Bool) {
  if is_crash { power_loss() } else { send_sigterm() }
  start([])
  @staff.clear()
  @ready.clear()
  for edit ringer in @ringers { ringer = ringer.off_the_line() }
}

// Gives the server time for its chores, and checks that each connection heard just what it should.
fn PlainDesk.compare(edit self) {
  @open_windows()
  if @first_in_line() is some(who) and not @ready.is_empty() {
    name = @ready.remove(0)
    @owe(@ringers[who].phone, "CONNECTED {name}")
    @introduce(@staff[name], who)
    @ringers[who] = Ringer {
      ..@ringers[who],
      talks_to: name,
      answered: @now,
      has_spoken: false,
      was_spoken_to: false,
    }
  }

  jump_to(eight_o_clock() + 1m * @now)
  wait(2.5s)
  phones = @owed.keys() + @staff.values() + @ringers.filter_map(ringer => ringer.phone)
  for phone in Set.of(phones) {
    is_closed = @heard.get(phone) is some(lines)
      and lines is ["HELLO", "ERR bad_code" | "ERR talking"] | [.., "BYE canceled"]
    if not is_closed { @listen(phone) }
  }

  expect @heard == @owed
  @heard.clear()
  @owed.clear()
  for at, who in @order() {
    expect position_of(@ringers[who].phone else panic("they're waiting")) == at + 1
  }
}

test "whatever people do, each hears just what a plain desk would tell them" (seed: u64) {
  set_time_limit(120s)
  with_server(options: ["--windows-per-hour", "125"], () => {
    var desk = PlainDesk {}, rng = random.new(seed)
    for step in 0..125 {
      match rng.below(40) {
        0..=17 => desk.ringer_acts(rng.below(3), rng.below(10))
        18..=24 => desk.receptionist_acts(["ann", "bo"][rng.below(2)], rng.below(10))
        25..=29 => desk.pass_time(3 + rng.below(10))
        30 => desk.restart(is_crash: rng.below(2) == 0)
        31..=36 => {
          who = rng.below(3)
          first = desk.now + rng.below(20)
          if copy desk.ringers[who].phone is some(phone) {
            desk.ask_for_window(who, phone, (first, first + rng.below(20)))
          }
        }
        37 => desk.cancel(rng.below(3), uses_own_line: rng.below(2) == 0)
        38 => if rng.choice(desk.dead_codes) is some(code) {
          phone = desk.dial("CANCEL {code}")
          desk.owe(phone, "ERR bad_code")
        }
        else => if rng.choice(desk.dead_codes) is some(code) {
          phone = desk.dial("RETURN {code}")
          desk.owe(phone, "ERR bad_code")
        }
      }

      desk.compare()
      if rng.below(8) == 0 {
        desk.say_urgent(rng.below(3))
        desk.compare()
      }

      // A step takes a few seconds that the model doesn't count, so they mustn't add up to a limit.
      if step % 12 == 0 and desk.ringers.any(ringer => ringer.awaits_reply()) {
        desk.pass_time(3)
        desk.compare()
      }
    }
  })
}
