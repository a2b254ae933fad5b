// Taking a window with a plain LATER, even when the disk is slow or full.
import tasks
import server/scenarios { close, power_loss, set_disk_fault, start, wait }
import ./helpers {
  expect_next, expect_offer, hear, Offer, offer_in, open_desk, send, send_and_read, set_clock,
  set_clock_to, sign_in, take_window, with_server, work_until,
}

with scenarios

fn minute_in(day_and_time: Str) -> Int {
  day_and_time.last_bytes(2).to_int() else panic("a bad time")
}

test "a caller is given a code and ten minutes, and the same again if they ask twice" {
  with_server(() => {
    open_desk()
    _ = send("a", "CALL")
    reply = send_and_read("a", "LATER")
    code = reply.words().list()[1]
    expect reply
      == "WINDOW {code} 2030-01-07T08:06+00:00 2030-01-07T08:16+00:00 -- You can hang up now. "
        + "Call back on Monday 7 January between 08:06 and 08:16, and say RETURN {code}. "
        + "Or you can simply go on holding. "
        + "For another time, say LATER and when you are free, as in LATER tue 12:30-13:15. "
        + "Be aware that CANCEL ends the call and gives up your place. "
        + "To cancel, say CANCEL now, or call back and say CANCEL {code}.\n"

    set_clock("07T08:03")
    expect offer_in(send("a", "LATER")) == Offer { code, opens: "07T08:06" }
    expect send("a", "STATUS") == ["HOLDING 1 0"]
  })
}

test "a window opens at least five full minutes after it's asked for" {
  with_server(() => {
    open_desk()
    set_clock("07T08:00", seconds: each(0, 30, 57))
    expect take_window("a").opens == "07T08:06"
  })
}

test "a window doesn't open before the people who are holding would be served" {
  with_server(() => {
    open_desk()
    for i in 0..6 { _ = send("holder-{i}", "CALL") }
    expect take_window("a").opens == "07T08:13"
  })
}

test "windows skip lunch, the night and a closed day" {
  with_server(() => {
    set_clock("07T11:50")
    open_desk()
    expect take_window("a").opens == "07T13:00"
    set_clock("07T16:50")
    expect take_window("b").opens == "09T08:00"
  })
}

test "windows skip both passes of a closure on the night that the clocks go back" {
  nightly_plan = "mon-sun 00:00-24:00 ann\nclosed 2030-10-27 00:00-01:30"
  with_server(plan_text: nightly_plan, tz: "Europe/London", () => {
    set_clock_to("2030-10-27T01:50:10+01:00")
    sign_in("ann")
    expect send("a", "CALL\nLATER")[2].ends_with(" 2030-10-27T01:30+00:00 2030-10-27T01:40+00:00")
  })
}

test "a caller is refused a window when nobody is planned, and can still hold" {
  with_server(() => {
    sign_in("ann")
    expect send("ann", "ABSENT ann 50000\nABSENT bo 50000") == ["OK", "OK"]
    expect send("a", "CALL\nLATER") == ["HELLO", "HOLDING 1 ?", "ERR no_window"]
    expect_next("a")
  })
}

test "callers who ask at once don't get more windows than there are receptionists" {
  with_server(() => {
    set_clock("07T12:30")
    offers = simulate(only: [], () => tasks.map_index(3, i => take_window("caller-{i}")))
    openings = offers.map(offer => offer.opens).sorted()
    expect openings[0] >= "07T13:00"
    for i in 1..3 {
      expect minute_in(openings[i]) - minute_in(openings[i - 1]) >= 6
    }
  })
}

test "the windows that were given still count after a power failure" {
  with_server(() => {
    set_clock("07T12:30")
    expect take_window("a").opens == "07T13:00"
    power_loss()
    start([])
    expect take_window("b").opens == "07T13:06"
  })
}

test "a caller whose window can't be saved is still in line" {
  with_server(() => {
    open_desk()
    _ = send("a", "CALL")
    set_disk_fault(:full)
    expect send("a", "LATER") == ["ERR try_later"]
    _ = send("ann", "NEXT")
    expect hear("a") == ["CONNECTED ann"]
  })
}

test "a caller who hangs up while their window waits for the disk doesn't tie up a receptionist" {
  with_server(() => {
    open_desk()
    for who in ["a", "b"] { _ = send(who, "CALL") }
    set_disk_fault(:slow(30s))
    _ = send("a", "LATER")
    close("a")
    wait(5s)
    expect_next("b")
  })
}

test "however slow the disk is, no command holds up the next for more than a few seconds" {
  command =
    each("LATER", "CANCEL", "ABSENT bo 5", "STATUS", "URGENT", "SAY Hi", "NEXT", "PAUSE", "END")
  with_server(() => {
    open_desk()
    _ = send("a", "CALL")
    set_disk_fault(:slow(30s), optional: true)
    for who in ["a", "ann"] {
      heard = send(who, "{command}\nQUIT")
      wait(3s)
      expect heard.has("BYE quit") or hear(who) == ["BYE quit"]
    }

    set_disk_fault(:ok)
    wait(30s)
  })
}

test "a caller can talk while their window waits for the disk, and that uses up its code" {
  with_server(() => {
    open_desk()
    _ = send("a", "CALL")
    set_disk_fault(:slow(30s))
    if each(false, true) { _ = send("bo", "ABSENT bo 0") }  // The window then waits its turn.
    _ = send("a", "LATER")
    wait(3s)
    expect_next("a")

    set_disk_fault(:ok)
    wait(40s)
    expect send("ann", "STATUS")[0].starts_with("DESK 0 0 ")
  })
}

test "a caller whose window is slow to save gets it once it's saved" {
  with_server(() => {
    open_desk()
    missed = take_window("a")
    _ = send("b", "CALL")
    work_until("07T08:16")
    _ = send("a", "RETURN {missed.code}")
    set_disk_fault(:slow(10s))
    _ = send("a", "LATER\nLATER")
    wait(4s)
    expect hear("a") == ["ERR try_later"]

    set_disk_fault(:ok)
    wait(30s)
    offer = expect_offer(hear("a"))
    expect send("ann", "STATUS") == ["DESK 2 1 2 240"]
    set_clock(offer.opens)
    for who in ["a", "b"] { expect_next(who) }
  })
}

test "long calls push windows further apart" {
  with_server(() => {
    open_desk()
    _ = send("ann", "NEXT")
    _ = send("talker", "CALL\nSAY It's a long story")
    _ = send("ann", "SAY Go on")
    set_clock("07T08:43")
    close("talker")
    set_clock("07T12:30")
    expect ["a", "b"].map(who => take_window(who).opens) == ["07T13:00", "07T13:09"]
  })
}
