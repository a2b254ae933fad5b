// These tests run the real main on a simulated network and clock.
import random
import tasks
import time
import server/scenarios { close, power_loss, send_sigterm, start, wait }
import ./scenes/helpers {
  choose, eight_o_clock, exchange, expect_next, expect_offer, hear, jump_to, not_free, offer_in,
  open_desk, position_of, send, send_and_read, set_clock, sign_in, take_window, time_of_day,
  token_of, with_open_desk, with_server, work_until,
}

with scenarios

// ## Holding

test "the server doesn't start with a mistake in its plan" {
  scenarios.run(
    main,
    autostart: false,
    settings: ["TOKENS=ann:{token_of("ann")}"],
    files: [("plan", "mon 08:00-12:00 anne")],
    () => {
      outcome = scenarios.run_command("--listen 127.0.0.1:8090 --plan plan")
      expect outcome.exit_code == 2
      expect outcome.stderr.contains("line 1 of the plan")
    },
  )
}

test "a shutdown tells callers to call again" {
  with_server(() => {
    _ = send("a", "CALL")
    send_sigterm()
    expect hear("a") == ["BYE restarting"]
  })
}

// ## Urgent callers

// A, B and C are holding, and their numbers are 3, 5 and 7.
fn with_three_holders(scenario: fn()) {
  with_open_desk(() => {
    for who in ["a", "b", "c"] { _ = send(who, "CALL") }
    scenario()
  })
}

test "an urgent caller goes first, and only their receptionist is told that it's urgent" {
  with_three_holders(() => {
    expect send("c", "URGENT") == ["HOLDING 1 0"]
    expect send("a", "STATUS") == ["HOLDING 2 0"]
    expect send("b", "STATUS") == ["HOLDING 3 4"]
    expect send_and_read("ann", "NEXT")
      == "CALLER 7 urgent -- This caller says that it's urgent. "
        + "Begin each line with SAY, and finish with END.\n"
    expect send_and_read("bo", "NEXT")
      == "CALLER 3 -- Begin each line with SAY, and finish with END.\n"
    expect hear("c") == ["CONNECTED ann"]
    expect hear("a") == ["CONNECTED bo"]
  })
}

test "urgent callers keep the order that they had, and saying it again changes nothing" {
  with_three_holders(() => {
    _ = send("d", "CALL")
    expect send("d", "URGENT") == ["HOLDING 1 0"]
    expect send("c", "urgent") == ["HOLDING 1 0"]
    expect send("d", "URGENT") == ["HOLDING 2 0"]
    expect send("a", "STATUS") == ["HOLDING 3 4"]
    expect send("b", "STATUS") == ["HOLDING 4 4"]
  })
}

test "callers who say URGENT at once keep their order too" {
  with_three_holders(() => {
    _ = simulate(only: [], () => tasks.map(["c", "b"], who => send(who, "URGENT")))
    for who in ["b", "c", "a"] { expect_next(who) }
  })
}

test "an URGENT that crosses a NEXT either counts or is refused" {
  with_three_holders(() => {
    commands = [("a", "URGENT"), ("ann", "NEXT")]
    replies = simulate(only: [], () => tasks.map(commands, ((who, command)) => send(who, command)))
    expect replies == [["HOLDING 1 0", "CONNECTED ann"], ["CALLER 3 urgent"]]
      or replies == [["CONNECTED ann", "ERR talking"], ["CALLER 3"]]
  })
}

test "URGENT is refused wherever it doesn't belong, and ends no conversation" {
  with_three_holders(() => {
    expect send("ann", "NEXT") == ["CALLER 3"]
    expect send("a", "SAY Hello") == ["CONNECTED ann", "OK"]
    expect send("c", "URGENT now\nSTATUS") == ["ERR bad_command", "HOLDING 2 4"]
    expect send("c", "URGENT") == ["HOLDING 1 0"]
    expect send("a", "URGENT\nURGENT now\nSAY Still here")
      == ["ERR talking", "ERR bad_command", "OK"]
    expect send("ann", "URGENT") == ["SAID Hello", "SAID Still here", "ERR bad_command"]
    expect send("bo", "URGENT") == ["ERR bad_command"]
    expect send("stranger", "URGENT\nCALL") == ["HELLO", "ERR bad_command"]

    close("ann")
    expect send("a", "STATUS") == ["DROPPED", "HOLDING 2 4"]
  })
}

test "a caller is still urgent if their receptionist signs in again, or is cut off" {
  with_three_holders(() => {
    _ = send("c", "URGENT")
    expect send("ann", "NEXT") == ["CALLER 7 urgent"]
    phone = each("ann", "laptop")
    if phone == "laptop" {
      expect send(phone, "STAFF {token_of("ann")}")[2] == "CALLER 7 urgent"
    }

    close(phone)
    expect send("c", "STATUS") == ["CONNECTED ann", "DROPPED", "HOLDING 1 0"]
    expect send("bo", "NEXT") == ["CALLER 7 urgent"]
  })
}

test "URGENT ends with a restart, and can be said again" {
  with_three_holders(() => {
    offer = expect_offer(send("c", "URGENT\nLATER"))
    if each(false, true) { power_loss() }
    start([])
    set_clock("07T12:30")
    _ = send("d", "CALL")
    expect send("back", "RETURN {offer.code}\nURGENT")
      == ["HELLO", "LATE", "CLOSED 2 34", "CLOSED 1 30"]
  })
}

test "URGENT counts while the desk is closed" {
  with_open_desk(() => {
    for (who, seconds) in [("a", 10), ("b", 20)] {
      set_clock("07T12:30", seconds)
      _ = send(who, "CALL")
    }

    set_clock("07T12:30", seconds: 30)
    expect send("b", "URGENT") == ["CLOSED 1 30"]
    set_clock("07T12:30", seconds: 40)
    expect send("a", "STATUS") == ["CLOSED 2 34"]
  })
}

test "a holder is told about URGENT, whether the desk is open or closed" {
  with_open_desk(() => {
    set_clock(each("07T08:01", "07T12:30"))
    reply = send_and_read("a", "CALL")
    expect reply.ends_with("Say LATER for a time to call back, or URGENT if it can't wait.\n")
  })
}

test "URGENT gets no earlier window, and lasts through RESUMED but not through hanging up" {
  with_open_desk(() => {
    for i in 0..6 { _ = send("holder-{i}", "CALL") }
    set_clock("07T08:01", seconds: 10)
    expect send("a", "CALL") == ["HELLO", "HOLDING 7 12"]
    expect send("a", "URGENT") == ["HOLDING 1 0"]
    set_clock("07T08:01", seconds: 30)
    expect send("a", "LATER 08:00-08:20") == not_free("07T08:14")
    reply = send("a", "LATER")
    expect reply[0].ends_with(" 2030-01-07T08:14+00:00 2030-01-07T08:24+00:00")
    come_back = "RETURN {expect_offer(reply).code}"
    expect send("again", come_back) == ["HELLO", "RESUMED", "HOLDING 1 0"]
    close("again")
    set_clock("07T08:02", seconds: 10)
    expect send("back", come_back) == ["HELLO", "EARLY", "HOLDING 7 12"]
    expect send("back", "URGENT") == ["HOLDING 1 0"]
  })
}

test "a window allows for other urgent callers, whether or not its own caller is one" {
  with_open_desk(() => {
    _ = send("a", each("CALL", "CALL\nURGENT"))
    for i in 0..6 { _ = send("urgent-{i}", "CALL\nURGENT") }
    expect offer_in(send("a", "LATER"))?.opens == "07T08:13"
  })
}

test "a returner who has moved up ahead of an urgent caller gets no earlier window for it" {
  with_open_desk(() => {
    for i in 0..6 { _ = send("holder-{i}", "CALL") }
    offer = take_window("a")
    _ = send("b", "CALL\nURGENT")
    work_until("07T08:22")
    expect send("a", "RETURN {offer.code}") == ["HELLO", "ON_TIME", "HOLDING 1 0"]
    _ = choose("a", "08:23-09:00", "07T08:35")
  })
}

// How someone comes to be on the line with a window that they have kept.
type Keeping = returns | returns_early | never_leaves | resumes | returns_again | is_dropped

test "an urgent caller passes every holder, but nobody who called first and kept their window" {
  keeping = each(Keeping.all)
  with_open_desk(() => {
    for who in ["before", "a", "after", "c"] { _ = send(who, "CALL") }
    come_back = "RETURN {choose("a", "08:10-08:20", "07T08:10").code}"
    if keeping is not :never_leaves | :resumes { close("a") }
    if keeping is :returns_early { _ = send("a", come_back) }
    expect send("c", "URGENT") == ["HOLDING 1 0"]

    work_until("07T08:10")
    phone = if keeping is :resumes { "laptop" } else { "a" }
    if keeping is not :returns_early | :never_leaves { _ = send(phone, come_back) }
    if keeping is :returns_again {
      close("a")
      work_until("07T08:30")
      _ = send("a", come_back)
    }

    if keeping is :is_dropped {
      expect send("bo", "NEXT") == ["CALLER 5"]
      close("bo")
      sign_in("bo")
    }

    order = [phone, "c", "before", "after"]
    expect order.map(who => send(who, "STATUS").last() else "")
      == ["HOLDING 1 0", "HOLDING 2 0", "HOLDING 3 4", "HOLDING 4 4"]
    for who in order { expect_next(who) }
  })
}

test "an urgent caller's wait allows for an earlier caller who is due, but nobody waits for them" {
  with_open_desk(() => {
    set_clock("07T12:30")
    expect take_window("a").opens == "07T13:00"
    for who in ["b", "c"] { _ = send(who, "CALL") }
    expect send("c", "URGENT") == ["CLOSED 1 34"]
    work_until("07T13:00")
    expect_next("c")
  })
}

test "an urgent early returner is still urgent once their window opens" {
  with_open_desk(() => {
    _ = send("before", "CALL")
    offer = take_window("a")
    _ = send("after", "CALL\nURGENT")
    expect send("a", "RETURN {offer.code}\nURGENT")[2..] == ["HOLDING 3 4", "HOLDING 2 0"]
    work_until(offer.opens)
    expect send("a", "STATUS") == ["ON_TIME", "HOLDING 1 0"]
    expect send("ann", "NEXT") == ["CALLER 5 urgent"]
  })
}

// ## A whole morning

// What the test knows of a caller, from what they did and were told. It uses none of the server's
// rules. Times are in minutes since 08:00.
data Patient {
  name: Text,
  is_on_line: Bool = true,
  is_owed_place: Bool = true,  // they have held throughout, or been on the line in their window
  has_kept_window: Bool = false,
  is_urgent: Bool = false,
  code: Text = "",
  opens: Int? = none,
  returns: Int? = none,
}

// `patients` is in the order of first calls, and `busy_until` has the calls in progress.
data Morning { rng: random.Rng, patients: List<Patient> = [], busy_until: Map<Text, Int> = Map() }

fn Morning.take_new_call(edit self) {
  var patient = Patient { name: "patient-{@patients.size}" }
  if @rng.below(2) == 0 {
    _ = send(patient.name, "CALL")
  } else {
    offer = take_window(patient.name)
    clock = time.TimeOfDay.parse(offer.opens.trim_prefix("07T")) else panic("it isn't today")
    opens = (clock.hour - 8) * 60 + clock.minute
    patient.is_on_line = false
    patient.is_owed_place = false
    patient.code = offer.code
    patient.opens = opens
    patient.returns = opens - 4 + @rng.below(18)
  }

  @patients.push(patient)
}

fn Morning.bring_back_returners(edit self, now: Int) {
  for edit patient in @patients {
    opens = patient.opens else continue
    is_in_window = opens <= now < opens + 10
    if patient.returns == now {
      expected = if is_in_window { "ON_TIME" } else if now < opens { "EARLY" } else { "LATE" }
      expect send(patient.name, "RETURN {patient.code}")[1] == expected
      patient.is_on_line = true
    }

    if patient.is_on_line and is_in_window {
      patient.is_owed_place = true
      patient.has_kept_window = true
    }
  }
}

fn Morning.have_someone_say_urgent(edit self) {
  if @patients.is_empty() { return }
  at = @rng.below(@patients.size)
  edit patient = @patients[at]
  if not patient.is_on_line { return }
  position = position_of(patient.name)
  _ = send(patient.name, "URGENT")
  patient.is_urgent = true
  expect position_of(patient.name) <= position
}

fn Morning.work(edit self, receptionist: Str, now: Int) {
  if @busy_until.get(receptionist) is some(until) {
    if now < until { return }
    expect send(receptionist, "END") == ["ENDED done"]
    @busy_until.swap_remove(receptionist)
  }

  first = @patients.find_where(patient => patient.is_on_line and position_of(patient.name) == 1)
  last_urgent = @patients.find_last_where(patient => patient.is_on_line and patient.is_urgent)
  reply = send(receptionist, "NEXT")
  if not @patients.any(patient => patient.is_on_line) {
    expect reply == ["READY"]
    _ = send(receptionist, "PAUSE")
    return
  }

  // Whoever was answered, nobody who called before them and is owed their place was passed over,
  // except for an ordinary holder while someone was urgent.
  for at, edit patient in @patients {
    if not patient.is_on_line { continue }
    if hear(patient.name).has("CONNECTED {receptionist}") {
      expect at == first
      if last_urgent is some(last) {
        expect patient.is_urgent or (patient.has_kept_window and at < last)
      }

      _ = send(patient.name, "SAY I'm {patient.name}")
      expect send(receptionist, "SAY Hello") == ["SAID I'm {patient.name}", "OK"]
      patient.is_on_line = false
      @busy_until[receptionist] = now + 2 + @rng.below(5)
      return
    }

    expect not patient.is_owed_place
      or (last_urgent is not none and not patient.is_urgent and not patient.has_kept_window)
  }

  panic("a receptionist was left idle while someone was on the line")
}

test "through a rush, everyone is served and nobody who kept their place is passed over" {
  set_time_limit(120s)
  with_server(() => {
    open_desk()
    var morning = Morning { rng: random.new(each(1, 2, 3)) }
    has_urgent_callers = each(false, true)
    for now in 0..130 {
      set_clock("07T{time_of_day(now)}")
      morning.bring_back_returners(now)
      if now < 30 {
        for _ in 0..morning.rng.below(3) { morning.take_new_call() }
      }

      if has_urgent_callers { morning.have_someone_say_urgent() }
      morning.work("ann", now)
      if now == 20 { expect send("ann", "ABSENT bo 25") == ["OK"] }
      if not (20 <= now < 45) { morning.work("bo", now) }
    }

    expect morning.patients.all(
      patient => not patient.is_on_line and (patient.returns else 0) < 130
    )
  })
}

// ## Against a plain desk

// Someone who rings, perhaps several times. Times are in minutes since 08:00.
data Ringer {
  phone: Text? = none,  // their connection, while they're on the line
  first_call: Int = 0,
  place: Int = 0,
  code: Text? = none,
  first_opens: Int? = none,
  opens: Int = 0,
  awaits_window: Bool = false,
  has_kept_window: Bool = false,
  is_urgent: Bool = false,
  talks_to: Text? = none,
  answered: Int = 0,
  has_spoken: Bool = false,
  was_spoken_to: Bool = false,
  silent_turns: Int = 0,
}

fn Ringer.off_the_line(self) -> Ringer {
  Ringer { ..self, phone: none, talks_to: none, awaits_window: false, is_urgent: false }
}

fn Ringer.awaits_reply(self) -> Bool {
  @talks_to is not none and @has_spoken and not @was_spoken_to
}

// A model that's written from README.md and NOTES.md, and shares no code with the server. It takes
// the server's word for when a window opens, and doesn't follow the forecast.
data PlainDesk {
  now: Int = 0,
  count: Int = 0,
  ringers: List<Ringer> = [Ringer {}, Ringer {}, Ringer {}],
  staff: Map<Text, Text> = Map(),  // the connection of each receptionist who is signed in
  ready: List<Text> = [],
  dead_codes: List<Text> = [],
  owed: Map<Text, List<Text>> = Map(),  // what each connection should hear in this step
  heard: Map<Text, List<Text>> = Map(),
}

fn PlainDesk.next_number(edit self) -> Int {
  @count += 1
  @count
}

fn PlainDesk.owe(edit self, phone: Text?, line: Str) {
  @owed.get_or_insert(phone else panic("they aren't connected"), []).push(line)
}

fn PlainDesk.listen(edit self, phone: Str, text: Str = "") {
  for line in exchange(phone, text) {
    if line.starts_with("HOLDING") or line.starts_with("CLOSED") { continue }
    @heard.get_or_insert(phone, []).push(match line.words().list() {
      ["CALLER", _] => "CALLER"
      ["CALLER", _, "urgent"] => "CALLER urgent"
      else => line
    })
  }
}

fn PlainDesk.introduce(edit self, phone: Str, who: Int) {
  @owe(phone, if @ringers[who].is_urgent { "CALLER urgent" } else { "CALLER" })
}

fn PlainDesk.dial(edit self, first_line: Str) -> Text {
  phone = "phone-{@next_number()}"
  @owe(phone, "HELLO")
  @listen(phone, "{first_line}\n")
  phone
}

fn PlainDesk.end_call(edit self, who: Int, ending: Str) {
  ringer = copy @ringers[who]
  if ringer.talks_to is some(name) {
    @owe(@staff[name], "ENDED {ending}")
    if not ringer.has_spoken and ringer.first_opens is some(opens) and opens <= ringer.answered {
      @ringers[who].silent_turns += 1
    }

    is_used_up = ringer.has_spoken or @ringers[who].silent_turns == 2
    if is_used_up and @ringers[who].code.take() is some(code) { @dead_codes.push(code) }
  }

  @ringers[who] = @ringers[who].off_the_line()
}

fn PlainDesk.come_back(edit self, who: Int, code: Str) {
  phone = @dial("RETURN {code}")
  var ringer = copy @ringers[who]
  if ringer.phone is some(replaced) {
    @owe(replaced, "BYE replaced")
    @owe(phone, "RESUMED")
    if ringer.talks_to is some(name) { @owe(phone, "CONNECTED {name}") }
  } else if ringer.has_kept_window or ringer.opens <= @now < ringer.opens + 10 {
    @owe(phone, "ON_TIME")
    ringer.has_kept_window = true
    ringer.place = ringer.first_call
  } else {
    ringer.awaits_window = @now < ringer.opens
    @owe(phone, if ringer.awaits_window { "EARLY" } else { "LATE" })
    ringer.place = @next_number()
  }

  @ringers[who] = Ringer { ..ringer, phone }
}

fn minutes_since_eight(timestamp: Str) -> Int {
  ((time.parse(timestamp.replace("+", ":00+")) else panic("a bad time")) - eight_o_clock()) / 1m
}

// `hours` has the first and last minutes at which the caller would have a window open.
fn PlainDesk.ask_for_window(edit self, who: Int, phone: Str, hours: (Int, Int)? = none) {
  typed = hours.map(((first, last)) => " {time_of_day(first)}-{time_of_day(last + 10)}") else ""
  @listen(phone, "LATER{typed}\n")
  var ringer = copy @ringers[who]
  if ringer.talks_to is not none { return @owe(phone, "ERR talking") }
  reply = copy @heard[phone][0]
  is_repeat = ringer.code is not none and @now < ringer.opens + 10 and suits(hours, ringer.opens)
  if reply.strip_prefix("ERR not_free ") is some(from) {
    expect not is_repeat and hours is some((_, last)) and minutes_since_eight(from) > last
    return @owe(phone, reply)
  }

  ["WINDOW", code, from, _] = reply.words().list() else panic("no window was given")
  opens = minutes_since_eight(from)
  expect suits(hours, opens)
  if is_repeat {
    expect ringer.code == code and ringer.opens == opens
  } else {
    expect opens > @now + 5  // Part of this minute has gone.
    expect ringer.code is none or ringer.code == code
  }

  @owe(phone, reply)
  has_opened = ringer.first_opens is some(first) and first <= @now
  if not has_opened { ringer.first_opens = opens }
  @ringers[who] = Ringer { ..ringer, code: copy code, opens, awaits_window: true }
}

fn suits(hours: (Int, Int)?, opens: Int) -> Bool {
  (first, last) = hours else return true
  first <= opens <= last
}

fn PlainDesk.cancel(edit self, who: Int, uses_own_line: Bool) {
  ringer = copy @ringers[who]
  phone = match (ringer.phone, ringer.code) {
    (some(own), _) if uses_own_line => {
      @listen(own, "CANCEL\n")
      copy own
    }
    (_, some(code)) => @dial("CANCEL {code}")
    else => return
  }

  if ringer.talks_to is not none { return @owe(phone, "ERR talking") }
  @dead_codes.push(ringer.code else return @owe(phone, "ERR bad_code"))
  @owe(phone, "BYE canceled")
  if ringer.phone is some(own) and own != phone { @owe(own, "BYE canceled") }
  @ringers[who] = Ringer {}
}

fn PlainDesk.say_urgent(edit self, who: Int) {
  phone = copy @ringers[who].phone else return
  @listen(phone, "URGENT\n")
  if @ringers[who].talks_to is not none { return @owe(phone, "ERR talking") }
  position = @order().find(who) else panic("they're waiting")
  @ringers[who].is_urgent = true
  expect @order().find(who) is some(moved) and moved <= position
}

fn PlainDesk.ringer_acts(edit self, who: Int, choice: Int) {
  ringer = copy @ringers[who]
  match (ringer.phone, ringer.code, choice) {
    (none, some(code), 1..=9) | (some(_), some(code), 0) => @come_back(who, code)
    (none, _, _) => {
      phone = @dial("CALL")
      @ringers[who] = Ringer { phone, first_call: @count, place: @count }
    }
    (some(phone), _, 0..=4) => @ask_for_window(who, phone)
    (some(phone), _, 5..=7) => {
      close(phone)
      @end_call(who, "hung_up")
    }
    (some(phone), _, _) => {
      @listen(phone, "SAY I'm {who}\n")
      name = ringer.talks_to else return @owe(phone, "ERR not_talking")
      @owe(phone, "OK")
      @owe(@staff[name], "SAID I'm {who}")
      @ringers[who].has_spoken = true
    }
  }
}

fn PlainDesk.receptionist_acts(edit self, name: Str, choice: Int) {
  partner = @ringers.find_where(ringer => ringer.talks_to == name)
  if not @staff.has(name) or choice == 0 {
    phone = @dial("STAFF {token_of(name)}")
    if @staff.put(name, phone) is some(replaced) { @owe(replaced, "BYE replaced") }
    @owe(phone, "WELCOME {name}")
    if partner is some(who) { @introduce(phone, who) }
    @ready.retain(each => each != name)
    return
  }

  phone = copy @staff[name]
  match (partner, choice) {
    (some(_), 1..=3) | (none, 1) => {
      close(phone)
      @staff.swap_remove(name)
      @ready.retain(each => each != name)
      who = partner else return
      @owe(@ringers[who].phone, "DROPPED")
      @ringers[who].talks_to = none
    }
    (some(who), 4..=5) => {
      @listen(phone, "END\n")
      @owe(@ringers[who].phone, "BYE done")
      @end_call(who, "done")
    }
    (some(who), _) => {
      @listen(phone, "SAY This is {name}\nNEXT\nPAUSE\n")
      @owe(@ringers[who].phone, "SAID This is {name}")
      @ringers[who].was_spoken_to = true
      for line in ["OK", "ERR talking", "ERR talking"] { @owe(phone, line) }
    }
    (none, 2..=4) => {
      @listen(phone, "SAY Anyone?\nEND\nPAUSE\n")
      for line in ["ERR not_talking", "ERR not_talking", "OK"] { @owe(phone, line) }
      @ready.retain(each => each != name)
    }
    (none, _) => {
      @listen(phone, "NEXT\n")
      if @first_in_line() is none { @owe(phone, "READY") }
      @ready.retain(each => each != name)
      @ready.push(name)
    }
  }
}

fn PlainDesk.first_in_line(self) -> Int? { @order().first() }

// Each urgent caller in turn goes next, after any earlier callers who have kept a window.
fn PlainDesk.order(self) -> List<Int> {
  waiting = [0, 1, 2]
    .filter(who => @ringers[who].phone is not none and @ringers[who].talks_to is none)
    .sorted_by(who => @ringers[who].place)
  var order = List<Int>()
  for urgent in waiting.filter(who => @ringers[who].is_urgent) {
    for who in waiting {
      if @ringers[who].has_kept_window and @ringers[who].first_call < @ringers[urgent].first_call {
        _ = order.push_unique(who)
      }
    }

    _ = order.push_unique(urgent)
  }

  for who in waiting { _ = order.push_unique(who) }
  order
}

fn PlainDesk.open_windows(edit self) {
  for who, ringer in copy @ringers {
    if not (ringer.awaits_window and ringer.opens <= @now) { continue }
    if ringer.talks_to is none { @owe(ringer.phone, "ON_TIME") }
    @ringers[who] = Ringer {
      ..ringer,
      place: ringer.first_call,
      awaits_window: false,
      has_kept_window: true,
    }
  }
}

// Any step of time is longer than a caller may stay silent, or go without a reply.
fn PlainDesk.pass_time(edit self, length: Int) {
  @now += length
  @open_windows()
  for who, ringer in copy @ringers {
    name = ringer.talks_to else continue
    if not ringer.has_spoken {
      @owe(ringer.phone, "BYE silent")
      @end_call(who, "silent")
    } else if ringer.awaits_reply() {
      @owe(ringer.phone, "DROPPED")
      @owe(@staff[name], "ENDED unanswered")
      @ringers[who].talks_to = none
    }
  }
}

fn PlainDesk.restart(edit self, is_crash: Bool) {
  if is_crash { power_loss() } else { send_sigterm() }
  start([])
  @staff.clear()
  @ready.clear()
  for edit ringer in @ringers { ringer = ringer.off_the_line() }
}

// Gives the server time for its chores, and checks that each connection heard just what it should.
fn PlainDesk.compare(edit self) {
  @open_windows()
  if @first_in_line() is some(who) and not @ready.is_empty() {
    name = @ready.remove(0)
    @owe(@ringers[who].phone, "CONNECTED {name}")
    @introduce(@staff[name], who)
    @ringers[who] = Ringer {
      ..@ringers[who],
      talks_to: name,
      answered: @now,
      has_spoken: false,
      was_spoken_to: false,
    }
  }

  jump_to(eight_o_clock() + 1m * @now)
  wait(2.5s)
  phones = @owed.keys() + @staff.values() + @ringers.filter_map(ringer => ringer.phone)
  for phone in Set.of(phones) {
    is_closed = @heard.get(phone) is some(lines)
      and lines is ["HELLO", "ERR bad_code" | "ERR talking"] | [.., "BYE canceled"]
    if not is_closed { @listen(phone) }
  }

  expect @heard == @owed
  @heard.clear()
  @owed.clear()
  for at, who in @order() {
    expect position_of(@ringers[who].phone else panic("they're waiting")) == at + 1
  }
}

test "whatever people do, each hears just what a plain desk would tell them" (seed: u64) {
  set_time_limit(120s)
  with_server(options: ["--windows-per-hour", "125"], () => {
    var desk = PlainDesk {}, rng = random.new(seed)
    for step in 0..125 {
      match rng.below(40) {
        0..=17 => desk.ringer_acts(rng.below(3), rng.below(10))
        18..=24 => desk.receptionist_acts(["ann", "bo"][rng.below(2)], rng.below(10))
        25..=29 => desk.pass_time(3 + rng.below(10))
        30 => desk.restart(is_crash: rng.below(2) == 0)
        31..=36 => {
          who = rng.below(3)
          first = desk.now + rng.below(20)
          if copy desk.ringers[who].phone is some(phone) {
            desk.ask_for_window(who, phone, (first, first + rng.below(20)))
          }
        }
        37 => desk.cancel(rng.below(3), uses_own_line: rng.below(2) == 0)
        38 => if rng.choice(desk.dead_codes) is some(code) {
          phone = desk.dial("CANCEL {code}")
          desk.owe(phone, "ERR bad_code")
        }
        else => if rng.choice(desk.dead_codes) is some(code) {
          phone = desk.dial("RETURN {code}")
          desk.owe(phone, "ERR bad_code")
        }
      }

      desk.compare()
      if rng.below(8) == 0 {
        desk.say_urgent(rng.below(3))
        desk.compare()
      }

      // A step takes a few seconds that the model doesn't count, so they mustn't add up to a limit.
      if step % 12 == 0 and desk.ringers.any(ringer => ringer.awaits_reply()) {
        desk.pass_time(3)
        desk.compare()
      }
    }
  })
}
