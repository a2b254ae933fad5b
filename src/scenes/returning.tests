// Coming back with a code, whether early, on time or late.
import tasks
import server/scenarios { close, start, wait, write_bytes }
import ./helpers {
  choose, expect_next, expect_offer, hear, Offer, offer_in, open_desk, send, set_clock, sign_in,
  take_window, usual_week, with_open_desk, with_server, work_until,
}

with scenarios

test "someone who returns in their window goes ahead of later callers, but not of earlier ones" {
  with_server(() => {
    open_desk()
    _ = send("before", "CALL")
    offer = take_window("a")
    _ = send("after", "CALL")
    work_until(each("07T08:06", "07T08:15"))
    expect send("a", "return {offer.code.lower_ascii()}") == ["HELLO", "ON_TIME", "HOLDING 2 0"]
    for who in ["before", "a", "after"] { expect_next(who) }
  })
}

test "a receptionist doesn't wait for someone whose window is open" {
  with_server(() => {
    open_desk()
    set_clock(take_window("a").opens)
    expect send("ann", "NEXT") == ["READY"]
    expect send("b", "CALL") == ["HELLO", "CONNECTED ann"]
  })
}

test "an early returner holds at the back, and moves up when their window opens" {
  with_server(() => {
    open_desk()
    offer = take_window("a")
    for who in ["b", "c"] { _ = send(who, "CALL") }
    expect send("a", "RETURN {offer.code}") == ["HELLO", "EARLY", "HOLDING 3 4"]
    expect_next("b")
    set_clock(offer.opens)
    expect hear("a") == ["ON_TIME"]
    for who in ["a", "c"] { expect_next(who) }
  })
}

test "an early returner who hangs up again still has their window" {
  with_server(() => {
    open_desk()
    offer = take_window("a")
    _ = send("a", "RETURN {offer.code}")
    close("a")
    _ = send("b", "CALL")
    work_until(offer.opens)
    expect send("a", "RETURN {offer.code}") == ["HELLO", "ON_TIME", "HOLDING 1 0"]
  })
}

test "a late returner goes to the back, and can take a new window in place of the old" {
  with_server(() => {
    open_desk()
    missed = take_window("a")
    _ = send("b", "CALL")
    work_until("07T08:16")
    expect send("a", "RETURN {missed.code}") == ["HELLO", "LATE", "HOLDING 2 0"]
    offer = expect_offer(send("a", "LATER"))
    expect offer == Offer { code: missed.code, opens: "07T08:22" }
    set_clock(offer.opens)
    for who in ["a", "b"] { expect_next(who) }
  })
}

test "an early returner whose receptionist is cut off still moves up when their window opens" {
  with_server(() => {
    open_desk()
    offer = take_window("a")
    second = take_window("b")
    _ = send("bo", "NEXT")
    expect send("a", "RETURN {offer.code}") == ["HELLO", "EARLY", "CONNECTED bo"]
    close("bo")
    set_clock(offer.opens)
    expect hear("a") == ["DROPPED", "ON_TIME"]
    expect send("b", "RETURN {second.code}")[1] == "ON_TIME"
    for who in ["a", "b"] { expect_next(who) }
  })
}

test "a late returner whose receptionist is cut off is still behind someone who is on time" {
  with_server(() => {
    open_desk()
    missed = take_window("late")
    work_until("07T08:06")
    offer = take_window("punctual")
    work_until("07T08:16")
    _ = send("bo", "NEXT")
    expect send("late", "RETURN {missed.code}") == ["HELLO", "LATE", "CONNECTED bo"]
    expect send("punctual", "RETURN {offer.code}")[1] == "ON_TIME"
    close("bo")
    for who in ["punctual", "late"] { expect_next(who) }
  })
}

test "the forecast expects a returner until their window is over" {
  with_server(() => {
    set_clock("07T12:30")
    open_desk()
    expect take_window("a").opens == "07T13:00"
    work_until("07T13:09")
    expect send("b", "CALL") == ["HELLO", "HOLDING 1 4"]
    set_clock("07T13:10")
    expect send("b", "STATUS") == ["HOLDING 1 0"]
  })
}

test "a code that's used from two connections at once holds one place" {
  with_server(() => {
    open_desk()
    offer = take_window("a")
    phones = ["phone", "laptop"]
    _ = simulate(only: [], () => tasks.map(phones, who => send(who, "RETURN {offer.code}")))
    expect send("b", "CALL") == ["HELLO", "HOLDING 2 0"]
    expect phones.count(who => send(who, "STATUS") == ["HOLDING 1 0"]) == 1
  })
}

test "a caller whose connection died unnoticed can carry on their conversation" {
  with_server(() => {
    open_desk()
    offer = take_window("a")
    _ = send("ann", "NEXT")
    _ = send("dead", "RETURN {offer.code}")
    expect send("a", "RETURN {offer.code}") == ["HELLO", "RESUMED", "CONNECTED ann"]
    _ = send("ann", "SAY Are you there?")
    expect hear("a") == ["SAID Are you there?"]
    expect hear("dead") == ["BYE replaced"]
  })
}

test "a connection that has been replaced can't give a command that it had already sent" {
  with_server(() => {
    open_desk()
    offer = take_window("a")
    _ = send("old", "RETURN {offer.code}")

    // The replies to these aren't read, so the server is stuck with commands still to carry out.
    _ = write_bytes("old", "NEXT\n".repeat(3_000), 0s)
    wait(1s)
    expect send("new", "RETURN {offer.code}") == ["HELLO", "RESUMED", "HOLDING 1 0"]
    expect hear("old").has("BYE replaced")
    expect hear("new") == []
  })
}

// This runs many times, with a crash, a power loss or a bad disk at each write in turn.
test "whatever fails, a window that was given is honored" {
  with_server(() => {
    set_clock("07T12:30")
    reply = simulate(() => send("a", "CALL\nLATER"))
    offer = offer_in(reply) else return
    close("a")
    _ = send("b", "CALL")
    set_clock(offer.opens)
    expect send("back", "RETURN {offer.code}")[1] == "ON_TIME"
    sign_in("ann")
    expect_next("back")
  })
}

test "a window stands when a later plan closes the desk, and its caller holds in their place" {
  with_open_desk(plan_text: usual_week, () => {
    _ = send("a", "CALL")
    offer = choose("a", "14:00-15:00", "07T14:00")
    close("a")
    set_clock("07T09:00")
    scenarios.write_file("plan", "{usual_week}\nclosed 2030-01-07 13:00-15:00")
    start([])

    set_clock("07T13:30", seconds: 8)
    expect send("b", "CALL") == ["HELLO", "CLOSED 1 94"]
    set_clock("07T14:01", seconds: 8)
    expect send("a", "RETURN {offer.code}") == ["HELLO", "ON_TIME", "CLOSED 1 59"]
    expect send("a", "LATER")
      == ["WINDOW {offer.code} 2030-01-07T14:00+00:00 2030-01-07T14:10+00:00"]
    set_clock("07T14:01", seconds: 28)
    expect send("b", "STATUS") == ["CLOSED 2 63"]
  })
}
