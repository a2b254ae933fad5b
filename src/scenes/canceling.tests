// Giving a window back with CANCEL.
import tasks
import server/scenarios { close, power_loss, set_disk_fault, start, wait }
import ./helpers {
  choose, expect_next, hear, Offer, offer_in, send, send_and_read, set_clock, with_open_desk,
}

with scenarios

// A holds with the window from 14:00 to 14:10, and the scenario is given their code.
fn with_afternoon_window(scenario: fn(Str)) {
  with_open_desk(() => {
    _ = send("a", "CALL")
    scenario(choose("a", "14:00-15:00", "07T14:00").code)
  })
}

test "someone who has hung up can cancel without joining the line, and it outlasts a crash" {
  with_afternoon_window(code => {
    close("a")
    expect send("ann", "NEXT") == ["READY"]
    typed = each(copy code, code.replace("-", " ").lower_ascii())
    expect send("canceler", "CANCEL {typed}\nCALL") == ["HELLO", "BYE canceled"]
    expect send("ann", "STATUS") == ["DESK 0 0 2 240"]

    scenarios.kill()
    start([])
    for verb in ["RETURN", "CANCEL"] {
      expect send(verb, "{verb} {code}") == ["HELLO", "ERR bad_code"]
    }

    _ = send("b", "CALL")
    _ = choose("b", "14:00-15:00", "07T14:00")
  })
}

test "a waiting caller can cancel, but not without a code or in a conversation" {
  with_afternoon_window(code => {
    expect send("b", "CALL\nCANCEL")[2] == "ERR bad_code"
    set_clock("07T08:01", seconds: 10)
    expect send("ann", "NEXT") == ["CALLER 3"]
    expect send("a", "CANCEL\nCANCEL {code}") == ["CONNECTED ann", "ERR talking", "ERR talking"]
    expect send("canceler", "CANCEL {code}") == ["HELLO", "ERR talking"]
    expect offer_in(send("b", "LATER")) is not none
    expect send("b", "CANCEL") == ["BYE canceled"]
    set_clock("07T08:02", seconds: 10)
    expect send("bo", "STATUS") == ["DESK 0 1 2 240"]
  })
}

test "a holder who is given a window hears that they can hold on, and what CANCEL would cost" {
  with_open_desk(() => {
    for who in ["a", "b"] { _ = send(who, "CALL") }
    reply = send_and_read("a", each("LATER", "LATER 14:00-15:00"))
    expect reply.contains("you can simply go on holding")
    expect reply.contains("CANCEL ends the call and gives up your place")
    expect send("a", "STATUS") == ["HOLDING 1 0"]
    expect send("a", "CANCEL") == ["BYE canceled"]
  })
}

test "CANCEL is refused from a receptionist, and wherever its form doesn't belong" {
  with_afternoon_window(code => {
    expect send("ann", "CANCEL\nCANCEL {code}") == ["ERR bad_command", "ERR bad_command"]
    expect send("b", "CALL\nCANCEL {code}")[2] == "ERR bad_command"
    expect send("c", "CANCEL") == ["HELLO", "ERR bad_command"]
    expect send("d", "CANCEL it") == ["HELLO", "ERR bad_code"]
    expect offer_in(send("a", "LATER"))?.code == code
  })
}

test "canceling ends the connection that's waiting with that code, even if its window is over" {
  with_afternoon_window(code => {
    _ = send("b", "CALL")
    set_clock(each("07T08:01", "07T14:05", "07T15:00"))
    _ = hear("a")
    expect send("canceler", "CANCEL {code}") == ["HELLO", "BYE canceled"]
    expect hear("a") == ["BYE canceled"]
    expect send("b", "STATUS")[0].starts_with("HOLDING 1 ")
  })
}

test "a code that has been used can't be canceled, even before its removal is saved" {
  with_afternoon_window(code => {
    set_disk_fault(:full)
    expect_next("a")
    wait(3s)
    expect send("canceler", "CANCEL {code}") == ["HELLO", "ERR bad_code"]
  })
}

test "a CANCEL that can't be saved leaves a caller their window and their place" {
  with_afternoon_window(code => {
    set_disk_fault(:full)
    expect send("a", "CANCEL") == ["ERR try_later"]
    expect send("canceler", "CANCEL {code}") == ["HELLO", "ERR try_later"]
    set_disk_fault(:ok)
    wait(5s)
    expect send("a", "STATUS") == ["HOLDING 1 0"]
    expect offer_in(send("a", "LATER")) == Offer { code, opens: "07T14:00" }
  })
}

test "a CANCEL that's slow to save keeps no receptionist idle, and then ends the call" {
  with_afternoon_window(code => {
    set_disk_fault(:slow(10s))
    if each(false, true) { _ = send("bo", "ABSENT bo 0") }  // The CANCEL then waits its turn.
    expect send("a", "CANCEL") == []
    close("a")
    wait(4s)
    expect send("again", "RETURN {code}")[1] == "EARLY"
    expect send("ann", "NEXT") == ["CALLER 3"]
    set_disk_fault(:ok)
    wait(20s)
    expect hear("again") == ["CONNECTED ann", "BYE canceled"]
    expect send("ann", "STATUS") == ["ENDED hung_up", "DESK 0 0 2 240"]
  })
}

test "a LATER that crosses a CANCEL from another connection leaves no window behind" {
  with_afternoon_window(code => {
    commands = [("canceler", "CANCEL {code}"), ("a", each("LATER", "LATER 15:00-16:00"))]
    if each(false, true) {
      set_disk_fault(:slow(1s))
      for (who, command) in commands { _ = send(who, command) }
      set_disk_fault(:ok)
    } else {
      _ = simulate(only: [], () => tasks.map(commands, ((who, command)) => send(who, command)))
    }

    wait(5s)
    expect send("ann", "STATUS") == ["DESK 0 0 2 240"]
  })
}

test "a save that has stalled doesn't change the answer to a talker or a receptionist" {
  with_afternoon_window(code => {
    set_disk_fault(:slow(10s))
    _ = send("a", "LATER 15:00-16:00")
    _ = send("bo", "ABSENT bo 0")
    wait(4s)
    expect send("a", "CANCEL") == ["ERR try_later"]
    _ = send("ann", "NEXT")
    expect send("a", "LATER\nCANCEL") == ["CONNECTED ann", "ERR talking", "ERR talking"]
    expect send("canceler", "CANCEL {code}") == ["HELLO", "ERR talking"]
    expect send("bo", "LATER\nCANCEL") == ["ERR bad_command", "ERR bad_command"]
    set_disk_fault(:ok)
    wait(20s)
  })
}

test "of two CANCELs at once, just one uses up the code" {
  with_afternoon_window(code => {
    replies = simulate(only: [], () => tasks.map(["b", "c"], who => send(who, "CANCEL {code}")[1]))
    expect replies.sorted() == ["BYE canceled", "ERR bad_code"]
  })
}

test "after trades from two connections, the last window that a caller is shown is theirs" {
  with_afternoon_window(code => {
    set_disk_fault(:slow(10s))
    _ = send("bo", "ABSENT bo 0")  // Both trades then wait for the same save.
    _ = send("a", "LATER 15:00-16:00")
    wait(4s)
    _ = send("again", "RETURN {code}\nLATER 16:00-17:00")
    set_disk_fault(:ok)
    wait(20s)
    expect hear("again").filter_map(line => offer_in([line])?.opens) == ["07T15:00", "07T16:00"]
    set_clock("07T15:00")
    expect hear("again") == []
    set_clock("07T16:00")
    expect hear("again") == ["ON_TIME"]
  })
}

test "whatever fails, a window doesn't come back once its caller is told that it's canceled" {
  with_afternoon_window(code => {
    (who, command) = each(("a", "CANCEL"), ("canceler", "CANCEL {code}"))
    reply = simulate(() => send(who, command))
    if not reply.has("BYE canceled") { return }
    power_loss()
    start([])
    expect send("back", "RETURN {code}") == ["HELLO", "ERR bad_code"]
  })
}

test "a talker's CANCEL is refused for the conversation, even if they have no code" {
  with_open_desk(() => {
    _ = send("ann", "NEXT")
    expect send("a", "CALL\nCANCEL") == ["HELLO", "CONNECTED ann", "ERR talking"]
  })
}

test "a CANCEL is refused if its caller is answered while it waits for their last save" {
  with_afternoon_window(code => {
    set_disk_fault(:slow(10s))
    _ = send("a", "LATER 15:00-16:00")
    expect send("canceler", "CANCEL {code}") == ["HELLO"]
    expect send("ann", "NEXT") == ["CALLER 3"]
    set_disk_fault(:ok)
    wait(20s)
    expect hear("canceler") == ["ERR talking"]
  })
}
