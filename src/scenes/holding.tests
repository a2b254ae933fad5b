// Calling, and waiting on hold.
import tasks
import server/scenarios { close, wait }
import ./helpers { hear, open_desk, send, set_clock, with_server }

with scenarios

test "callers hold in the order that they called, and move up when one leaves" {
  with_server(() => {
    open_desk()
    expect send("a", "CALL") == ["HELLO", "HOLDING 1 0"]
    expect send("b", "CALL") == ["HELLO", "HOLDING 2 0"]
    expect send("c", "CALL") == ["HELLO", "HOLDING 3 4"]
    close("a")
    expect send("b", "QUIT") == ["BYE quit"]
    expect send("c", "STATUS") == ["HOLDING 1 0"]
  })
}

test "callers who call at once each get a different place" {
  with_server(() => {
    open_desk()
    replies = simulate(only: [], () => tasks.map_index(3, i => send("caller-{i}", "CALL")[1]))
    expect replies.sorted() == ["HOLDING 1 0", "HOLDING 2 0", "HOLDING 3 4"]
  })
}

test "a bad first line closes the connection, but a later typo doesn't cost a caller their place" {
  with_server(() => {
    open_desk()
    expect send("stranger", "EHLO\nCALL") == ["HELLO", "ERR bad_command"]
    expect send("a", "CALL\nSTAUTS\nSTATUS")
      == ["HELLO", "HOLDING 1 0", "ERR bad_command", "HOLDING 1 0"]
  })
}

test "a caller who finds the desk closed is told how long it is until it opens" {
  with_server(() => {
    set_clock("07T12:20")
    expect send("a", "CALL") == ["HELLO", "CLOSED 1 40"]
    expect send("b", "CALL") == ["HELLO", "CLOSED 2 44"]
  })
}

test "someone on hold is kept up to date, and isn't cut off for being quiet" {
  with_server(() => {
    set_clock("07T12:00")
    _ = send("a", "CALL")
    wait(3m)
    expect hear("a") == ["CLOSED 1 60", "CLOSED 1 59", "CLOSED 1 58"]
  })
}
