// Putting a caller through to a receptionist, and passing on what they say.
import tasks
import server/scenarios { close }
import ./helpers {
  exchange, hear, open_desk, send, set_clock, sign_in, token_of, usual_week, with_open_desk,
  with_server,
}

with scenarios

test "each conversation is between its own two people" {
  with_server(() => {
    open_desk()
    expect send("ann", "NEXT") == ["READY"]
    expect send("a", "CALL") == ["HELLO", "CONNECTED ann"]
    for who in ["b", "c"] { _ = send(who, "CALL") }
    expect hear("ann") == ["CALLER 3"]
    expect send("bo", "NEXT") == ["CALLER 5"]

    expect send("a", "SAY My tooth hurts") == ["OK"]
    expect send("bo", "SAY Good morning\nNEXT") == ["OK", "ERR talking"]
    expect send("c", "SAY Anyone?") == ["ERR not_talking"]
    expect hear("ann") == ["SAID My tooth hurts"]
    expect hear("b") == ["CONNECTED bo", "SAID Good morning"]

    expect send("ann", "END") == ["ENDED done"]
    expect hear("a") == ["BYE done"]
  })
}

test "a message for a caller who has hung up doesn't reach the next one" {
  with_server(() => {
    sign_in("ann")
    for who in ["a", "b"] { _ = send(who, "CALL") }
    _ = send("ann", "NEXT")
    close("a")
    expect hear("ann") == ["ENDED hung_up"]
    expect send("ann", "SAY Your results are in") == ["ERR not_talking"]
    expect hear("b") == []
  })
}

test "only a receptionist can answer calls, and not while they're paused" {
  with_server(() => {
    expect send("thief", "STAFF guess\nNEXT") == ["HELLO", "ERR bad_token"]
    sign_in("ann")
    expect send("ann", "NEXT\nPAUSE") == ["READY", "OK"]
    expect send("a", "CALL\nNEXT\nABSENT ann 60")
      == ["HELLO", "HOLDING 1 0", "ERR bad_command", "ERR bad_command"]
  })
}

test "a caller whose receptionist is cut off goes back to the front" {
  with_server(() => {
    open_desk()
    for who in ["a", "b"] { _ = send(who, "CALL") }
    _ = send("ann", "NEXT")
    close("ann")
    _ = send("bo", "NEXT")
    expect hear("a") == ["CONNECTED ann", "DROPPED", "CONNECTED bo"]
  })
}

test "a receptionist who signs in again carries on their conversation" {
  with_server(() => {
    sign_in("ann")
    _ = send("a", "CALL")
    _ = send("ann", "NEXT")
    expect send("laptop", "STAFF {token_of("ann")}") == ["HELLO", "WELCOME ann", "CALLER 2"]
    expect hear("ann") == ["BYE replaced"]
    expect send("a", "SAY Hello?") == ["CONNECTED ann", "OK"]
    expect hear("laptop") == ["SAID Hello?"]
  })
}

test "when two receptionists ask at once, only one gets the caller" {
  with_server(() => {
    open_desk()
    _ = send("a", "CALL")
    replies = simulate(only: [], () => tasks.map(["ann", "bo"], name => send(name, "NEXT")))
    expect replies.sorted() == [["CALLER 3"], ["READY"]]
  })
}

test "a caller who floods a receptionist is refused, and the receptionist stays on" {
  with_server(() => {
    sign_in("ann")
    _ = send("ann", "NEXT")
    _ = send("a", "CALL")
    expect send("a", "SAY {"x".repeat(5_000)}") == ["ERR too_long"]
    expect exchange("a", "SAY {"x".repeat(4_000)}\n".repeat(100)).last() == "ERR too_fast"
    expect send("ann", "END").last() == "ENDED done"
  })
}

test "someone who is partway through a line still hears their notices, however long it is" {
  with_server(() => {
    sign_in("ann")
    _ = send("a", "CALL")
    size = each(5, 4_096, 4_097, 5_000, 8_192, 20_000)
    expect exchange("a", "SAY ".pad_end(size, 'x')) == []
    _ = send("ann", "NEXT\nSAY Good morning")
    expect hear("a") == ["CONNECTED ann", "SAID Good morning"]

    // The end of a line that's too long isn't taken for a command.
    expect send("a", "QUIT\nSAY Sorry") == [if size == 5 { "OK" } else { "ERR too_long" }, "OK"]
  })
}

test "a receptionist who has no shift can take a call, which counts against the planned shifts" {
  with_open_desk(plan_text: usual_week, () => {
    set_clock("07T13:30", seconds: 8)
    expect send("ann", "PAUSE") == ["OK"]
    _ = send("a", "CALL")
    set_clock("07T13:30", seconds: 18)
    expect send("bo", "NEXT") == ["CALLER 3"]
    set_clock("07T13:30", seconds: 28)
    expect send("b", "CALL") == ["HELLO", "HOLDING 1 4"]
    expect send("ann", "STATUS") == ["DESK 1 0 1 240"]
    expect send("ann", "NEXT") == ["CALLER 5"]
    expect hear("b") == ["CONNECTED ann"]
  })
}
