// These tests run the real main on a simulated network and clock.
import tasks
import server/scenarios { close, send_sigterm, write_bytes }

with scenarios

fn with_server(scenario: fn()) {
  scenarios.run(main, settings: ["--listen", "127.0.0.1:8090"], scenario)
}

// Sends text on the named connection, and returns the lines that arrive, without their sentences.
fn exchange(who: Str, text: Str) -> List<Text> {
  reply = write_bytes(who, text, 200ms).bytes().utf8_lossy()
  reply.lines().map(line => copy line.cut_text(" -- ").0)
}

fn send(who: Str, command: Str) -> List<Text> { exchange(who, "{command}\n") }
fn hear(who: Str) -> List<Text> { exchange(who, "") }

// ## Holding

test "callers hold in the order that they called, and move up when one leaves" {
  with_server(() => {
    expect send("a", "CALL") == ["HELLO", "HOLDING 1"]
    expect send("b", "CALL") == ["HELLO", "HOLDING 2"]
    expect send("c", "CALL") == ["HELLO", "HOLDING 3"]
    close("a")
    expect send("b", "QUIT") == ["BYE quit"]
    expect send("c", "STATUS") == ["HOLDING 1"]
  })
}

test "callers who call at once each get a different place" {
  with_server(() => {
    replies = simulate(only: [], () => tasks.map_index(3, i => send("caller-{i}", "CALL")[1]))
    expect replies.sorted() == ["HOLDING 1", "HOLDING 2", "HOLDING 3"]
  })
}

test "a bad first line closes the connection, but a later typo doesn't cost a caller their place" {
  with_server(() => {
    expect send("stranger", "EHLO\nCALL") == ["HELLO", "ERR bad-command"]
    expect send("a", "CALL\nSTAUTS\nSTATUS")
      == ["HELLO", "HOLDING 1", "ERR bad-command", "HOLDING 1"]
  })
}

test "a shutdown tells callers to call again" {
  with_server(() => {
    _ = send("a", "CALL")
    send_sigterm()
    expect hear("a") == ["BYE restarting"]
  })
}
