// Calls in which the receptionist never speaks.
import server/scenarios { close, move_clock, wait }
import ./helpers {
  hear, hear_news, position_of, read_in_full, return_and_be_answered, send, set_clock, take_window,
  token_of, usual_week, with_open_desk, with_returner,
}

with scenarios

// A is put through to Ann at 08:06:20 and says hello at 08:06:30, while B holds.
fn with_greeting(scenario: fn(Str)) {
  with_returner(come_back => {
    set_clock("07T08:06", seconds: 18)
    expect return_and_be_answered(come_back) == "ON_TIME"
    set_clock("07T08:06", seconds: 28)
    expect send("a", "SAY Hello") == ["OK"]
    scenario(come_back)
  })
}

type Distraction =
  | caller_speaks
  | caller_reconnects
  | receptionist_reconnects
  | receptionist_is_refused
  | receptionist_does_other_work
  | clock_is_set_back

test "a caller who gets no reply for two minutes goes back in line, with their code" {
  with_greeting(come_back => {
    wait(1m)
    expect send("a", "SAY Hello") == ["OK"]
    wait(58s)
    expect hear("a") == []
    expect hear("ann") == ["SAID Hello", "SAID Hello"]
    wait(3s)
    expect read_in_full("a").lines()[0]
      == "DROPPED -- Your receptionist is no longer on the call. You are back in your place in line."
    expect hear("ann") == ["ENDED unanswered"]
    expect ["a", "b"].map(who => position_of(who)) == [1, 2]
    expect send("ann", "SAY Sorry\nSTATUS") == ["ERR not_talking", "DESK 2 1 1 240"]

    close("a")
    expect send("a", come_back)[1] == "ON_TIME"
    expect send("bo", "NEXT") == ["CALLER 3"]
    expect hear("bo") == []
    expect send("ann", "NEXT") == ["CALLER 5"]
  })
}

test "there's no limit once a receptionist has spoken" {
  with_greeting(_ => {
    wait(110s)
    expect send("ann", "SAY One moment") == ["SAID Hello", "OK"]
    wait(22m)
    expect send("a", "SAY Still here") == ["SAID One moment", "OK"]
    expect hear("ann") == ["SAID Still here"]
  })
}

test "an urgent caller who gets no reply goes straight to a receptionist who is ready" {
  with_open_desk(() => {
    _ = send("a", "CALL\nURGENT")
    for name in ["ann", "bo"] { _ = send(name, "NEXT") }
    _ = send("a", "SAY Hello")
    wait(122s)
    expect hear("a") == ["DROPPED", "CONNECTED bo"]
    expect hear("bo") == ["CALLER 3 urgent"]
  })
}

test "whatever else happens, a receptionist who never speaks holds a caller for just two minutes" (
  distractions: List<Distraction>,
) {
  with_greeting(come_back => {
    var caller = "a", receptionist = "ann"
    for step in 0..4 {
      wait(29s)
      match distractions.get(step) else :caller_speaks {
        :caller_speaks => _ = send(caller, "SAY Hello?")
        :caller_reconnects => {
          caller = "phone-{step}"
          _ = send(caller, come_back)
        }
        :receptionist_reconnects => {
          receptionist = "laptop-{step}"
          _ = send(receptionist, "STAFF {token_of("ann")}")
        }
        :receptionist_is_refused => _ = send(receptionist, "One moment\nSAY\nSAY \u{1b}[2J")
        :receptionist_does_other_work => _ = send(receptionist, "STATUS\nNEXT\nPAUSE\nABSENT bo 5")
        :clock_is_set_back => {
          move_clock(-1m)
          wait(200ms)
        }
      }
    }

    wait(2s)
    expect hear(caller) == []
    wait(2s)
    expect hear_news(caller) == ["DROPPED"]
    expect hear(receptionist).last() == "ENDED unanswered"

    // It used up nothing, so they still have both of their silent turns.
    close(caller)
    set_clock("07T08:10")
    for _ in 0..2 {
      expect send("back", come_back)[1] == "ON_TIME"
      expect send("bo", "NEXT").last() == "CALLER 3"
      close("back")
    }
  })
}

test "two callers who get no reply go back in their old order, whichever spoke first" {
  with_open_desk(plan_text: usual_week, () => {
    for who in ["a", "b", "c"] { _ = send(who, "CALL") }
    for name in ["ann", "bo"] { _ = send(name, "NEXT") }
    set_clock("07T08:01", seconds: 8)
    expect send("b", "SAY Hello") == ["CONNECTED bo", "OK"]
    set_clock("07T08:01", seconds: 13)
    expect send("a", "SAY Hello") == ["CONNECTED ann", "OK"]

    wait(127s)
    for who in ["a", "b"] { expect hear_news(who) == ["DROPPED"] }
    for name in ["ann", "bo"] { expect hear(name) == ["SAID Hello", "ENDED unanswered"] }
    expect ["a", "b", "c"].map(who => send(who, "STATUS").last() else "")
      == ["HOLDING 1 0", "HOLDING 2 0", "HOLDING 3 4"]
  })
}

test "a caller who speaks, and hangs up before any reply, has used up their code" {
  with_open_desk(plan_text: usual_week, () => {
    set_clock("07T08:00", seconds: 28)
    offer = take_window("a")
    expect offer.opens == "07T08:06"
    set_clock("07T08:06", seconds: 8)
    expect send("a", "RETURN {offer.code}")[1] == "ON_TIME"
    set_clock("07T08:06", seconds: 18)
    expect send("ann", "NEXT") == ["CALLER 3"]
    expect send("a", "SAY Hello") == ["CONNECTED ann", "OK"]

    set_clock("07T08:07", seconds: 28)
    close("a")
    expect hear("ann") == ["SAID Hello", "ENDED hung_up"]
    expect send("a", "RETURN {offer.code}") == ["HELLO", "ERR bad_code"]
    set_clock("07T08:07", seconds: 48)
    expect send("ann", "STATUS") == ["DESK 0 0 1 231"]
  })
}
