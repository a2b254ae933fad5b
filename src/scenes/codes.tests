// How long a code lasts, and what uses it up. A later window comes with the same code.
import server/scenarios {
  close, power_loss, send_sigterm, set_disk_fault, start, wait, write_bytes,
}
import ./helpers {
  choose, expect_next, expect_offer, hear, offer_in, open_desk, send, set_clock, take_window,
  usual_week, with_returner, with_server,
}

with scenarios

test "a code is good for one conversation, whether or not the disk is working" {
  with_server(() => {
    open_desk()
    offer = take_window("a")
    _ = send("a", "RETURN {offer.code}")
    set_disk_fault(:full)
    expect_next("a")
    wait(3s)
    expect send("again", "RETURN {offer.code}") == ["HELLO", "ERR bad_code"]

    set_disk_fault(:ok)
    wait(3s)
    power_loss()
    start([])
    expect send("once more", "RETURN {offer.code}") == ["HELLO", "ERR bad_code"]
  })
}

test "a code is used up even if the call ends while its return is still being saved" {
  with_server(() => {
    open_desk()
    offer = take_window("a")
    set_clock(offer.opens)
    set_disk_fault(:slow(4s))
    _ = send("a", "RETURN {offer.code}")
    wait(1s)
    expect_next("a")
    for attempt in 0..12 {
      expect send("again-{attempt}", "RETURN {offer.code}") == ["HELLO", "ERR bad_code"]
      wait(1s)
    }
  })
}

test "a shutdown uses up the code of a finished call, but not of one that it cuts off" {
  with_server(() => {
    open_desk()
    offers = ["a", "b"].map(who => take_window(who))
    set_clock("07T08:10")
    for i, who in ["a", "b"] { _ = send(who, "RETURN {offers[i].code}") }
    expect_next("a")
    _ = send("ann", "NEXT")
    _ = send("b", "SAY Hello")
    send_sigterm()
    start([])
    expect send("a again", "RETURN {offers[0].code}") == ["HELLO", "ERR bad_code"]
    expect send("b again", "RETURN {offers[1].code}")[1] == "ON_TIME"
  })
}

test "an unused code is forgotten a week after its window" {
  with_server(() => {
    open_desk()
    offer = take_window("a")
    set_clock("14T08:14")
    wait(1m)
    expect send("a", "RETURN {offer.code}")[1] == "LATE"
    wait(2m)
    expect send("again", "RETURN {offer.code}") == ["HELLO", "ERR bad_code"]
  })
}

test "a code from Friday lasts the weekend and a restart, whether or not its window was kept" {
  with_server(plan_text: usual_week, () => {
    open_desk()
    set_clock("07T08:01")
    for who in ["a", "b"] { _ = send(who, "CALL") }
    kept = "RETURN {choose("a", "fri 16:40-16:50", "11T16:40").code}"
    missed = "RETURN {choose("b", "fri 15:00-15:10", "11T15:00").code}"
    for who in ["a", "b"] { close(who) }
    set_clock("11T16:41")
    expect send("a", kept)[1] == "ON_TIME"
    set_clock("11T17:00")
    close("a")
    set_clock("13T12:00")
    start([])

    for (moment, come_back, greeting) in [
      ("14T08:04", kept, "ON_TIME"),
      ("14T08:04", missed, "LATE"),
      ("18T15:04", missed, "LATE"),
      ("18T15:14", missed, "ERR bad_code"),
    ] {
      set_clock(moment)
      wait(1m)
      expect send(moment + come_back, come_back)[1] == greeting
      close(moment + come_back)
    }
  })
}

test "reconnecting during a conversation doesn't save a code for another" {
  with_server(() => {
    open_desk()
    offer = take_window("a")
    _ = send("ann", "NEXT")
    _ = send("a", "RETURN {offer.code}\nSAY Hello")
    _ = send("again", "RETURN {offer.code}")
    _ = send("ann", "END")
    expect send("once more", "RETURN {offer.code}") == ["HELLO", "ERR bad_code"]
  })
}

test "a late caller who leaves without reading their second window still has their code" {
  with_returner(come_back => {
    set_clock("07T08:17", seconds: 10)
    expect send("a", come_back)[1] == "LATE"
    _ = write_bytes("a", "LATER\n", 0s)
    wait(10s)
    close("a")

    set_clock("07T08:18", seconds: 10)
    expect send("a", come_back) == ["HELLO", "EARLY", "HOLDING 2 30"]
    second = expect_offer(send("a", "LATER"))
    expect "RETURN {second.code}" == come_back and second.opens == "07T08:47"
  })
}

test "a code is forgotten a week after its latest window" {
  with_returner(come_back => {
    set_clock("07T08:17", seconds: 10)
    expect offer_in(send("a", "{come_back}\nLATER"))?.opens == "07T08:47"
    close("a")
    set_clock("14T08:55")
    wait(1m)
    expect send("a", come_back)[1] == "LATE"
    wait(2m)
    expect send("again", come_back) == ["HELLO", "ERR bad_code"]
  })
}

test "a caller who rings back while their second window waits for the disk is given it" {
  with_returner(come_back => {
    set_clock("07T08:17")
    _ = send("a", come_back)
    set_disk_fault(:slow(30s))
    if each(false, true) { _ = send("bo", "ABSENT bo 0") }  // The window then waits its turn.
    _ = send("a", "LATER")
    hangs_up = each(true, false)
    if hangs_up { close("a") }
    wait(4s)
    expect send("again", come_back)[1] == if hangs_up { "LATE" } else { "RESUMED" }

    set_disk_fault(:ok)
    wait(40s)
    set_clock(expect_offer(hear("again").filter(line => line.starts_with("WINDOW"))).opens)
    for who in ["again", "b"] { expect_next(who) }
  })
}
