// How many windows one address may ask for.
import server/scenarios { close, set_disk_fault, wait }
import ./helpers {
  choose, hear, not_free, offer_in, send, take_window, with_open_desk, with_server,
}

with scenarios

// Has each caller ask while the disk is slow, and returns their replies without any codes or times.
fn ask_at_once(callers: [Str], command: Str) -> List<Text> {
  for who in callers { _ = send(who, "CALL") }
  set_disk_fault(:slow(2s))
  early = callers.map(who => send(who, command))
  wait(6s)
  set_disk_fault(:ok)
  var replies = List<Text>()
  for i, who in callers {
    reply = (early[i] + hear(who)).join(" ")
    replies.push(if reply.starts_with("WINDOW") { "WINDOW" } else { reply })
  }

  replies
}

test "one address can't take all the windows" {
  with_server(() => {
    offers = List.filled_by(30, i => take_window("caller-{i}"))
    expect send("greedy", "CALL\nLATER").last() == "ERR too_many"
    expect offer_in(send("a", "RETURN {offers[0].code}\nLATER")) == offers[0]
  })
}

test "a trade counts toward an address's windows, but a repeat or hours that are refused don't" {
  with_open_desk(options: ["--windows-per-hour", "2"], () => {
    _ = send("a", "CALL")
    for hour in ["14", "15"] {
      offer = choose("a", "{hour}:00-{hour}:30", "07T{hour}:00")
      expect choose("a", "13:00-17:00", offer.opens) == offer
      expect send("a", "LATER 12:00-13:00") == not_free("07T13:00")
      expect send("a", "LATER 2pm") == ["ERR bad_time"]
    }

    expect send("a", "LATER 16:00-17:00") == ["ERR too_many"]
    expect offer_in(send("a", "LATER"))?.opens == "07T15:00"
    close("a")
    wait(1h, jumps: 10)
    expect offer_in(send("b", "CALL\nLATER 16:00-17:00"))?.opens == "07T16:00"
  })
}

test "callers who ask at once can't exceed their quota, and losing a time doesn't count" {
  with_open_desk(options: ["--windows-per-hour", "3"], () => {
    expect ask_at_once(["a", "b"], "LATER 14:00-14:10") == ["WINDOW"] + not_free("07T14:06")
    expect ask_at_once(["c", "d", "e"], each("LATER", "LATER 15:00-16:00"))
      == ["WINDOW", "WINDOW", "ERR too_many"]
  })
}
