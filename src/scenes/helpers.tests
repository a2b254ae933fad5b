// The helpers that several files of scenes share. One that a single file needs is at its top.
import time
import server/scenarios { checkpoint, close, move_clock, wait, write_bytes }
import ../main as program

// ## Plans

pub const usual_week = "mon-fri 08:00-12:00 ann bo\nmon-fri 13:00-17:00 ann"
const week_without_tuesday = usual_week + "\nclosed 2030-01-08"
const week_with_meeting = usual_week + "\nclosed 2030-01-08 09:00-10:00"

// ## Beginning a scene

// Each scene begins at 08:00 on Monday, 7 January 2030.
pub fn with_server(
  scenario: fn(),
  options: [Str] = [],
  plan_text: Str = week_without_tuesday,
  tz: Str = "UTC",
) {
  tokens = "TOKENS=ann:{token_of("ann")},bo:{token_of("bo")}"
  scenarios.run(
    program.main,
    settings: ["--listen", "127.0.0.1:8090", "--plan", "plan", "TZ={tz}", tokens] + options,
    files: [("plan", plan_text)],
    () => {
      set_clock("07T08:00")
      scenario()
    },
  )
}

// Ann and Bo have signed in.
pub fn with_open_desk(scenario: fn(), options: [Str] = [], plan_text: Str = week_with_meeting) {
  with_server(options: options, plan_text: plan_text, () => {
    open_desk()
    scenario()
  })
}

// A takes the window from 08:06 to 08:16, and the scenario is given their RETURN command. B calls
// after them, and holds.
pub fn with_returner(scenario: fn(Str), has_holder: Bool = true) {
  with_open_desk(() => {
    set_clock("07T08:00", seconds: 30)
    offer = take_window("a")
    expect offer.opens == "07T08:06"
    set_clock("07T08:01", seconds: 10)
    if has_holder { _ = send("b", "CALL") }
    scenario("RETURN {offer.code}")
  })
}

// ## The clock

// Takes a day of that January and a time, and gives the server a moment to notice.
pub fn set_clock(day_and_time: Str, seconds: Int = 0) {
  set_clock_to("2030-01-{day_and_time}:{seconds.zero_pad(2)}Z")
}

pub fn set_clock_to(timestamp: Str) {
  jump_to(time.parse(timestamp) else panic("a bad time"))
  wait(2s)
}

// Gives the server no time to notice.
pub fn jump_to(moment: Moment) { move_clock(moment - Moment.from_ms(checkpoint().at)) }

pub fn eight_o_clock() -> Moment { time.parse("2030-01-07T08:00:00Z") else panic("a bad time") }

// Takes the minutes since 08:00.
pub fn time_of_day(minute: Int) -> Text {
  "{(8 + minute / 60).zero_pad(2)}:{(minute % 60).zero_pad(2)}"
}

// ## Sending and hearing

// Sends text on the named connection, and returns the whole reply, with its sentences.
fn exchange_in_full(who: Str, text: Str) -> Text {
  write_bytes(who, text, 200ms).bytes().utf8_lossy()
}

pub fn send_and_read(who: Str, command: Str) -> Text { exchange_in_full(who, "{command}\n") }
pub fn read_in_full(who: Str) -> Text { exchange_in_full(who, "") }

// Returns the lines that arrive, without their sentences.
pub fn exchange(who: Str, text: Str) -> List<Text> {
  exchange_in_full(who, text).lines().map(line => copy line.cut_text(" -- ").0)
}

pub fn send(who: Str, command: Str) -> List<Text> { exchange(who, "{command}\n") }
pub fn hear(who: Str) -> List<Text> { exchange(who, "") }

// Leaves out the updates that a holder gets each minute.
pub fn hear_news(who: Str) -> List<Text> {
  hear(who).filter(line => not line.starts_with("HOLDING"))
}

pub fn position_of(who: Str) -> Int {
  ["HOLDING" | "CLOSED", position, _] =
    (send(who, "STATUS").last() else "").words().list() else panic("they aren't waiting")
  position.to_int() else panic("a bad position")
}

// ## Windows

// `opens` has a day of the month and a time, as `set_clock` takes.
pub data Offer { code: Text, opens: Text }

pub fn offer_in(lines: [Text]) -> Offer? {
  ["WINDOW", code, from, _] = (try lines.last()).words().list() else return none
  Offer { code, opens: from.trim_prefix("2030-01-").trim_suffix("+00:00") }
}

pub fn expect_offer(lines: [Text]) -> Offer { offer_in(lines) else panic("no window was given") }

// Calls, takes a window and hangs up.
pub fn take_window(who: Str) -> Offer {
  offer = expect_offer(send(who, "CALL\nLATER"))
  close(who)
  offer
}

// Asks for a window within some hours, and checks when it opens.
pub fn choose(who: Str, hours: Str, opens: Str) -> Offer {
  offer = expect_offer(send(who, "LATER {hours}"))
  expect offer.opens == opens
  offer
}

pub fn not_free(opens: Str) -> List<Text> { ["ERR not_free 2030-01-{opens}+00:00"] }

// ## Receptionists

pub fn token_of(name: Str) -> Text { "{name}-0123456789abcdef" }

pub fn sign_in(name: Str) {
  expect send(name, "STAFF {token_of(name)}") == ["HELLO", "WELCOME {name}"]
}

pub fn open_desk() {
  for name in ["ann", "bo"] { sign_in(name) }
}

// Moves the clock, and has the receptionists show that they haven't stepped away meanwhile.
pub fn work_until(day_and_time: Str) {
  set_clock(day_and_time)
  for name in ["ann", "bo"] { expect send(name, "PAUSE") == ["OK"] }
}

// Has Ann serve the next caller, and checks who that is.
pub fn expect_next(who: Str) {
  _ = send("ann", "NEXT")
  expect hear(who).last() == "CONNECTED ann"
  expect send(who, "SAY Hello") == ["OK"]
  expect send("ann", "END").last() == "ENDED done"
}

// Returns what A hears on coming back, before Ann answers them.
pub fn return_and_be_answered(come_back: Str) -> Text {
  greeting = copy send("a", come_back)[1]
  expect send("ann", "NEXT").last() == "CALLER 3"
  expect hear("a") == ["CONNECTED ann"]
  greeting
}
