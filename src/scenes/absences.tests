// What a missing receptionist does to the forecast and to new windows.
import server/scenarios { close, power_loss, set_disk_fault, start, wait }
import ./helpers {
  expect_next, not_free, Offer, offer_in, open_desk, send, set_clock, sign_in, take_window,
  usual_week, with_open_desk, with_server, work_until,
}

with scenarios

// The scenario is given the 68 windows that have been taken, which need both receptionists.
fn with_booked_morning(scenario: fn([Offer])) {
  with_server(options: ["--windows-per-hour", "1000"], plan_text: usual_week, () => {
    open_desk()
    set_clock("07T08:00", seconds: 13)
    offers = List.filled_by(68, i => take_window("caller-{i}"))
    expect offers.last()?.opens == "07T11:24"
    scenario(offers)
  })
}

test "a reported absence lengthens the wait and thins out new windows, but moves none" {
  with_server(() => {
    open_desk()
    offers = ["a", "b"].map(who => take_window(who))
    expect offers.map(offer => offer.opens) == ["07T08:06", "07T08:06"]
    expect send("ann", "ABSENT bob 60\nABSENT bo 60\nSTATUS")
      == ["ERR no_such_name", "OK", "DESK 0 2 1 240"]
    expect ["c", "d"].map(who => take_window(who).opens) == ["07T08:12", "07T08:18"]

    work_until("07T08:06")
    expect send("b", "RETURN {offers[1].code}") == ["HELLO", "ON_TIME", "HOLDING 1 4"]
    expect offer_in(send("b", "LATER")) == offers[1]
    expect send("bo", "ABSENT bo 0\nSTATUS") == ["OK", "DESK 1 4 2 240"]
  })
}

test "a receptionist who drops off or steps away isn't counted on for the next half hour" {
  with_server(() => {
    open_desk()
    for who in ["a", "b"] { _ = send(who, "CALL") }
    close("bo")
    expect send("b", "STATUS") == ["HOLDING 2 4"]
    set_clock("07T08:06")
    expect send("b", "STATUS") == ["HOLDING 2 30"]
    expect offer_in(send("b", "LATER"))?.opens == "07T08:36"
    expect_next("a")
    expect send("b", "STATUS") == ["HOLDING 1 0"]
  })
}

test "a reported absence outlasts a restart" {
  with_server(() => {
    set_clock("07T12:30")
    sign_in("bo")
    expect send("bo", "ABSENT ann 150") == ["OK"]
    power_loss()
    start([])
    expect take_window("a").opens == "07T15:00"
  })
}

test "once a receptionist is lost, a new window waits for those that were given before it" {
  with_booked_morning(offers => {
    if each(true, false) {
      expect send("ann", "ABSENT bo 240") == ["OK"]
    } else {
      scenarios.write_file("plan", usual_week.replace(" bo", ""))
      start([])
      close("ann")
      sign_in("ann")
    }

    expect send("n", "CALL\nLATER 11:00-12:00")[2..] == not_free("07T13:27")
    expect send("n", "LATER")[0].ends_with(" 2030-01-07T13:27+00:00 2030-01-07T13:37+00:00")
    close("n")
    expect take_window("m").opens == "07T13:33"
    expect offer_in(send("last", "RETURN {offers[67].code}\nLATER")) == offers[67]
  })
}

test "a booked morning that has both its receptionists still has windows" {
  with_booked_morning(_ => { expect take_window("n").opens == "07T11:30" })
}

test "ABSENT is put off while a connection's last save has stalled, whoever says it" {
  with_open_desk(() => {
    _ = send("a", "CALL")
    set_disk_fault(:slow(10s))
    _ = send("a", "LATER")
    _ = send("bo", "ABSENT bo 0")
    wait(4s)
    for who in ["a", "bo"] { expect send(who, "ABSENT ann 5") == ["ERR try_later"] }
    set_disk_fault(:ok)
    wait(20s)
    expect send("a", "ABSENT ann 5").last() == "ERR bad_command"
  })
}
