// A caller who has been on the line during a window of theirs keeps their place.
import server/scenarios { close, power_loss, send_sigterm, start, wait }
import ./helpers {
  expect_next, expect_offer, hear, open_desk, send, send_and_read, set_clock, sign_in, take_window,
  with_returner, with_server, work_until,
}

with scenarios

test "someone who kept their window isn't late if they're cut off after it" {
  with_server(() => {
    open_desk()
    offer = take_window("a")
    set_clock(each("07T08:01", "07T08:06"))
    _ = send("a", "RETURN {offer.code}")
    set_clock("07T08:20")
    wait(2s)
    power_loss()
    start([])
    close("ann")  // Her old connection went down with the server.
    sign_in("ann")
    _ = send("b", "CALL")
    expect send("back", "RETURN {offer.code}")[1] == "ON_TIME"
    expect_next("back")
  })
}

test "someone whose place was kept isn't told that they're within a window that's over" {
  with_server(() => {
    open_desk()
    offer = take_window("a")
    set_clock(offer.opens)
    _ = send("a", "RETURN {offer.code}")
    close("a")
    set_clock("07T09:00")
    reply = send_and_read("a", "RETURN {offer.code}")
    expect reply.lines()[1] == "ON_TIME -- Your place has been kept."
  })
}

test "someone who was in a conversation throughout their window has kept it" {
  with_server(() => {
    open_desk()
    offer = take_window("a")
    _ = send("ann", "NEXT")
    expect send("a", "RETURN {offer.code}\nSAY Hello") == ["HELLO", "EARLY", "CONNECTED ann", "OK"]
    _ = send("ann", "SAY Good morning")
    for moment in ["07T08:06", "07T08:21"] { set_clock(moment) }
    expect hear("a") == ["SAID Good morning"]
    send_sigterm()
    start([])
    expect send("back", "RETURN {offer.code}")[1] == "ON_TIME"
  })
}

test "a place that was kept outlasts a new window, however soon its caller is back" {
  with_server(() => {
    open_desk()
    first = take_window("a")
    set_clock(first.opens)
    _ = send("a", "RETURN {first.code}")
    close("a")
    work_until("07T08:20")
    _ = send("b", "CALL")

    // The server saves its news each second, so try each part of one.
    wait(200ms * each(0..5))
    second = expect_offer(send("a", "RETURN {first.code}\nLATER"))
    close("a")
    expect send("a", "RETURN {second.code}") == ["HELLO", "ON_TIME", "HOLDING 1 0"]
  })
}

test "someone who kept their window still has their place after taking another" {
  with_returner(come_back => {
    set_clock("07T08:07", seconds: 10)
    expect send("a", come_back)[1] == "ON_TIME"
    set_clock("07T08:17", seconds: 10)
    second = expect_offer(send("a", "LATER"))
    expect "RETURN {second.code}" == come_back and second.opens == "07T08:47"
    close("a")

    set_clock("07T08:18", seconds: 10)
    expect send("a", come_back) == ["HELLO", "ON_TIME", "HOLDING 1 30"]
    for who in ["a", "b"] { expect_next(who) }
  })
}
