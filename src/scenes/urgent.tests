// Callers who say URGENT.
import tasks
import server/scenarios { close, power_loss, start }
import ./helpers {
  choose, expect_next, expect_offer, hear, not_free, offer_in, send, send_and_read, set_clock,
  sign_in, take_window, token_of, usual_week, with_open_desk, work_until,
}

with scenarios

// A, B and C are holding, and their numbers are 3, 5 and 7.
fn with_three_holders(scenario: fn()) {
  with_open_desk(() => {
    for who in ["a", "b", "c"] { _ = send(who, "CALL") }
    scenario()
  })
}

// How someone comes to be on the line with a window that they have kept.
type Keeping = returns | returns_early | never_leaves | resumes | returns_again | is_dropped

test "an urgent caller goes first, and only their receptionist is told that it's urgent" {
  with_three_holders(() => {
    expect send("c", "URGENT") == ["HOLDING 1 0"]
    expect send("a", "STATUS") == ["HOLDING 2 0"]
    expect send("b", "STATUS") == ["HOLDING 3 4"]
    expect send_and_read("ann", "NEXT")
      == "CALLER 7 urgent -- This caller says that it's urgent. "
        + "Begin each line with SAY, and finish with END.\n"
    expect send_and_read("bo", "NEXT")
      == "CALLER 3 -- Begin each line with SAY, and finish with END.\n"
    expect hear("c") == ["CONNECTED ann"]
    expect hear("a") == ["CONNECTED bo"]
  })
}

test "urgent callers keep the order that they had, and saying it again changes nothing" {
  with_three_holders(() => {
    _ = send("d", "CALL")
    expect send("d", "URGENT") == ["HOLDING 1 0"]
    expect send("c", "urgent") == ["HOLDING 1 0"]
    expect send("d", "URGENT") == ["HOLDING 2 0"]
    expect send("a", "STATUS") == ["HOLDING 3 4"]
    expect send("b", "STATUS") == ["HOLDING 4 4"]
  })
}

test "callers who say URGENT at once keep their order too" {
  with_three_holders(() => {
    _ = simulate(only: [], () => tasks.map(["c", "b"], who => send(who, "URGENT")))
    for who in ["b", "c", "a"] { expect_next(who) }
  })
}

test "an URGENT that crosses a NEXT either counts or is refused" {
  with_three_holders(() => {
    commands = [("a", "URGENT"), ("ann", "NEXT")]
    replies = simulate(only: [], () => tasks.map(commands, ((who, command)) => send(who, command)))
    expect replies == [["HOLDING 1 0", "CONNECTED ann"], ["CALLER 3 urgent"]]
      or replies == [["CONNECTED ann", "ERR talking"], ["CALLER 3"]]
  })
}

test "URGENT is refused wherever it doesn't belong, and ends no conversation" {
  with_three_holders(() => {
    expect send("ann", "NEXT") == ["CALLER 3"]
    expect send("a", "SAY Hello") == ["CONNECTED ann", "OK"]
    expect send("c", "URGENT now\nSTATUS") == ["ERR bad_command", "HOLDING 2 4"]
    expect send("c", "URGENT") == ["HOLDING 1 0"]
    expect send("a", "URGENT\nURGENT now\nSAY Still here")
      == ["ERR talking", "ERR bad_command", "OK"]
    expect send("ann", "URGENT") == ["SAID Hello", "SAID Still here", "ERR bad_command"]
    expect send("bo", "URGENT") == ["ERR bad_command"]
    expect send("stranger", "URGENT\nCALL") == ["HELLO", "ERR bad_command"]

    close("ann")
    expect send("a", "STATUS") == ["DROPPED", "HOLDING 2 4"]
  })
}

test "a caller is still urgent if their receptionist signs in again, or is cut off" {
  with_three_holders(() => {
    _ = send("c", "URGENT")
    expect send("ann", "NEXT") == ["CALLER 7 urgent"]
    phone = each("ann", "laptop")
    if phone == "laptop" {
      expect send(phone, "STAFF {token_of("ann")}")[2] == "CALLER 7 urgent"
    }

    close(phone)
    expect send("c", "STATUS") == ["CONNECTED ann", "DROPPED", "HOLDING 1 0"]
    expect send("bo", "NEXT") == ["CALLER 7 urgent"]
  })
}

test "URGENT ends with a restart, and can be said again" {
  with_three_holders(() => {
    offer = expect_offer(send("c", "URGENT\nLATER"))
    if each(false, true) { power_loss() }
    start([])
    set_clock("07T12:30")
    _ = send("d", "CALL")
    expect send("back", "RETURN {offer.code}\nURGENT")
      == ["HELLO", "LATE", "CLOSED 2 34", "CLOSED 1 30"]
  })
}

test "URGENT counts while the desk is closed" {
  with_open_desk(() => {
    for (who, seconds) in [("a", 10), ("b", 20)] {
      set_clock("07T12:30", seconds)
      _ = send(who, "CALL")
    }

    set_clock("07T12:30", seconds: 30)
    expect send("b", "URGENT") == ["CLOSED 1 30"]
    set_clock("07T12:30", seconds: 40)
    expect send("a", "STATUS") == ["CLOSED 2 34"]
  })
}

test "a holder is told about URGENT, whether the desk is open or closed" {
  with_open_desk(() => {
    set_clock(each("07T08:01", "07T12:30"))
    reply = send_and_read("a", "CALL")
    expect reply.ends_with("Say LATER for a time to call back, or URGENT if it can't wait.\n")
  })
}

test "URGENT gets no earlier window, and lasts through RESUMED but not through hanging up" {
  with_open_desk(() => {
    for i in 0..6 { _ = send("holder-{i}", "CALL") }
    set_clock("07T08:01", seconds: 10)
    expect send("a", "CALL") == ["HELLO", "HOLDING 7 12"]
    expect send("a", "URGENT") == ["HOLDING 1 0"]
    set_clock("07T08:01", seconds: 30)
    expect send("a", "LATER 08:00-08:20") == not_free("07T08:14")
    reply = send("a", "LATER")
    expect reply[0].ends_with(" 2030-01-07T08:14+00:00 2030-01-07T08:24+00:00")
    come_back = "RETURN {expect_offer(reply).code}"
    expect send("again", come_back) == ["HELLO", "RESUMED", "HOLDING 1 0"]
    close("again")
    set_clock("07T08:02", seconds: 10)
    expect send("back", come_back) == ["HELLO", "EARLY", "HOLDING 7 12"]
    expect send("back", "URGENT") == ["HOLDING 1 0"]
  })
}

test "a window allows for other urgent callers, whether or not its own caller is one" {
  with_open_desk(() => {
    _ = send("a", each("CALL", "CALL\nURGENT"))
    for i in 0..6 { _ = send("urgent-{i}", "CALL\nURGENT") }
    expect offer_in(send("a", "LATER"))?.opens == "07T08:13"
  })
}

test "a returner who has moved up ahead of an urgent caller gets no earlier window for it" {
  with_open_desk(() => {
    for i in 0..6 { _ = send("holder-{i}", "CALL") }
    offer = take_window("a")
    _ = send("b", "CALL\nURGENT")
    work_until("07T08:22")
    expect send("a", "RETURN {offer.code}") == ["HELLO", "ON_TIME", "HOLDING 1 0"]
    _ = choose("a", "08:23-09:00", "07T08:35")
  })
}

test "an urgent caller passes every holder, but nobody who called first and kept their window" {
  keeping = each(Keeping.all)
  with_open_desk(() => {
    for who in ["before", "a", "after", "c"] { _ = send(who, "CALL") }
    come_back = "RETURN {choose("a", "08:10-08:20", "07T08:10").code}"
    if keeping is not :never_leaves | :resumes { close("a") }
    if keeping is :returns_early { _ = send("a", come_back) }
    expect send("c", "URGENT") == ["HOLDING 1 0"]

    work_until("07T08:10")
    phone = if keeping is :resumes { "laptop" } else { "a" }
    if keeping is not :returns_early | :never_leaves { _ = send(phone, come_back) }
    if keeping is :returns_again {
      close("a")
      work_until("07T08:30")
      _ = send("a", come_back)
    }

    if keeping is :is_dropped {
      expect send("bo", "NEXT") == ["CALLER 5"]
      close("bo")
      sign_in("bo")
    }

    order = [phone, "c", "before", "after"]
    expect order.map(who => send(who, "STATUS").last() else "")
      == ["HOLDING 1 0", "HOLDING 2 0", "HOLDING 3 4", "HOLDING 4 4"]
    for who in order { expect_next(who) }
  })
}

test "an urgent caller's wait allows for an earlier caller who is due, but nobody waits for them" {
  with_open_desk(() => {
    set_clock("07T12:30")
    expect take_window("a").opens == "07T13:00"
    for who in ["b", "c"] { _ = send(who, "CALL") }
    expect send("c", "URGENT") == ["CLOSED 1 34"]
    work_until("07T13:00")
    expect_next("c")
  })
}

test "an urgent early returner is still urgent once their window opens" {
  with_open_desk(() => {
    _ = send("before", "CALL")
    offer = take_window("a")
    _ = send("after", "CALL\nURGENT")
    expect send("a", "RETURN {offer.code}\nURGENT")[2..] == ["HOLDING 3 4", "HOLDING 2 0"]
    work_until(offer.opens)
    expect send("a", "STATUS") == ["ON_TIME", "HOLDING 1 0"]
    expect send("ann", "NEXT") == ["CALLER 5 urgent"]
  })
}

test "the forecast knows that an early returner will still be urgent when their window opens" {
  with_open_desk(plan_text: usual_week, () => {
    set_clock("07T08:00", seconds: 23)
    missed = take_window("u")
    expect missed.opens == "07T08:06"
    set_clock("07T12:30", seconds: 13)
    offer = take_window("a")
    expect offer.opens == "07T13:00"

    expect send("u", "RETURN {missed.code}")[1] == "LATE"
    expect send("u", "URGENT") == ["CLOSED 1 30"]
    expect send("a", "RETURN {offer.code}")[1] == "EARLY"
    expect send("a", "URGENT") == ["CLOSED 2 30"]
    expect send("u", "STATUS") == ["CLOSED 1 34"]

    set_clock("07T13:00", seconds: 8)
    expect send("ann", "NEXT") == ["CALLER 5 urgent"]
    expect hear("a").last() == "CONNECTED ann"
  })
}
