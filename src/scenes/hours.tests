// Asking for a window within some hours.
import server/scenarios
import ./helpers { choose, not_free, send, set_clock, with_open_desk, with_server }

with scenarios

test "callers get the earliest window that's wholly within their hours, or hear when one is free" {
  with_open_desk(() => {
    for who in ["a", "b", "c"] { _ = send(who, "CALL") }
    expect send("a", "LATER 14:00-15:00")[0]
      .ends_with(" 2030-01-07T14:00+00:00 2030-01-07T14:10+00:00")
    _ = choose("b", "14:00-14:20", "07T14:06")
    expect send("c", "LATER 14:00-14:21") == not_free("07T14:12")
    expect send("c", "STATUS") == ["HOLDING 3 4"]
    _ = choose("c", "14:00-14:22", "07T14:12")
  })
}

test "a caller can choose a day up to two weeks ahead, but not lunch or a closure" {
  with_open_desk(() => {
    set_clock("07T08:00", seconds: 20)
    _ = send("a", "CALL")
    for hours in ["2pm", "15:00-14:00", "2030-01-22 08:00-09:00", "2030-01-06 08:00-09:00"] {
      expect send("a", "LATER {hours}") == ["ERR bad_time"]
    }

    expect send("a", "LATER 11:50-12:30") == not_free("07T13:00")
    expect send("a", "LATER mon 07:00-08:00") == not_free("07T08:06")
    offer = choose("a", "Tue 08:50-10:30", "08T10:00")
    expect choose("a", "2030-01-21 08:00-09:00", "21T08:00").code == offer.code
  })
}

test "a window that's chosen is no sooner than holding would get an answer" {
  with_open_desk(() => {
    for i in 0..6 { _ = send("holder-{i}", "CALL") }
    set_clock("07T08:01", seconds: 10)
    expect send("a", "CALL") == ["HELLO", "HOLDING 7 12"]
    set_clock("07T08:01", seconds: 20)
    expect send("a", "LATER 08:00-08:20") == not_free("07T08:14")
    set_clock("07T08:01", seconds: 30)
    _ = choose("a", "08:00-08:30", "07T08:14")
  })
}

test "a caller's hours are in local time, and so is the time that they're offered instead" {
  with_server(tz: "America/New_York", () => {
    expect send("a", "CALL\nLATER 12:00-12:30")[2] == "ERR not_free 2030-01-07T13:00-05:00"
    expect send("a", "LATER 14:00-15:00")[0].ends_with(" 2030-01-07T14:10-05:00")
  })
}

test "hours get no window when nobody is planned, in a conversation, or from a receptionist" {
  with_open_desk(() => {
    expect send("ann", "ABSENT ann 50000\nABSENT bo 50000") == ["OK", "OK"]
    expect send("a", "CALL\nLATER 14:00-15:00")[2] == "ERR no_window"
    _ = send("ann", "NEXT")
    commands = "LATER 14:00-15:00\nLATER 2pm"
    expect send("a", commands) == ["CONNECTED ann", "ERR talking", "ERR talking"]
    expect send("bo", commands) == ["ERR bad_command", "ERR bad_command"]
  })
}
