// Trading a window for one at other hours.
import server/scenarios { close, power_loss, set_disk_fault, start, wait }
import ./helpers {
  choose, eight_o_clock, hear, jump_to, not_free, Offer, offer_in, return_and_be_answered, send,
  set_clock, token_of, with_open_desk, with_returner,
}

with scenarios

test "a window within the hours is repeated, and any other is traded for good" {
  with_open_desk(() => {
    _ = send("a", "CALL")
    offer = choose("a", "14:00-15:00", "07T14:00")
    expect choose("a", "13:30-15:00", "07T14:00") == offer
    expect send("a", "LATER 12:00-13:00") == not_free("07T13:00")
    expect offer_in(send("a", "LATER")) == offer
    traded = choose("a", "14:02-14:15", "07T14:02")
    expect traded.code == offer.code

    set_clock("07T08:01", seconds: 20)
    scenarios.kill()
    start([])
    expect send("back", "RETURN {offer.code}")[1] == "EARLY"
    expect offer_in(send("back", "LATER")) == traded
  })
}

test "a window that's traded before it opens moves nobody up, and starts no count of silent turns" {
  with_returner(come_back => {
    set_clock("07T08:02", seconds: 10)
    expect send("a", come_back)[1] == "EARLY"
    _ = choose("a", "10:00-11:00", "07T10:00")
    set_clock("07T08:07", seconds: 10)
    expect send("a", "STATUS") == ["HOLDING 2 30"]
    expect send("ann", "NEXT") == ["CALLER 5"]
    expect send("bo", "NEXT") == ["CALLER 3"]
    close("a")
    expect send("a", come_back)[1] == "EARLY"
    expect send("bo", "NEXT").last() == "CALLER 3"
    close("a")
    set_clock("07T10:01", seconds: 10)
    expect send("a", come_back)[1] == "ON_TIME"
  })
}

test "a place that was kept lasts through a trade" {
  with_returner(come_back => {
    set_clock("07T08:07", seconds: 10)
    expect send("a", come_back)[1] == "ON_TIME"
    _ = choose("a", "14:00-15:00", "07T14:00")
    close("a")
    set_clock("07T09:00", seconds: 10)
    expect send("a", come_back) == ["HELLO", "ON_TIME", "HOLDING 1 30"]
  })
}

test "a caller who trades just as their window opens has kept it, before the server has noticed" {
  with_returner(come_back => {
    _ = send("a", come_back)
    wait(200ms * each(0..5))  // The server looks at the clock each second, so try each part of one.
    jump_to(eight_o_clock() + 6m)
    replies = send("a", "LATER 10:00-11:00\nSTATUS")
    expect replies[0] == "ON_TIME" and replies.last() == "HOLDING 1 30"
    close("a")
    expect send("a", come_back)[1] == "ON_TIME"
  })
}

test "a window that opens while its trade waits for the disk is kept" {
  with_returner(come_back => {
    set_clock("07T08:05", seconds: 50)
    _ = send("a", come_back)
    set_disk_fault(:slow(20s))
    _ = send("a", "LATER 10:00-11:00")
    wait(19s)
    expect hear("a") == ["ON_TIME"]
    set_disk_fault(:ok)
    wait(1s)
    expect offer_in(hear("a"))?.opens == "07T10:00"
    close("a")

    // It counts whether or not that has been saved yet, and silent turns count from then too.
    wait(each(0s, 30s))
    for _ in 0..2 {
      expect return_and_be_answered(come_back) == "ON_TIME"
      close("a")
    }

    expect send("a", come_back) == ["HELLO", "ERR bad_code"]
  })
}

test "a trade frees the old time at once, and a code is forgotten a week after its new window" {
  with_open_desk(() => {
    for who in ["a", "b"] { _ = send(who, "CALL") }
    offer = choose("a", "fri 14:00-14:10", "11T14:00")
    expect send("b", "LATER fri 14:00-14:10") == not_free("11T14:06")
    _ = choose("a", "14:00-15:00", "07T14:00")
    _ = choose("b", "fri 14:00-14:10", "11T14:00")
    expect send("ann", "STATUS") == ["DESK 2 2 2 240"]
    close("a")

    set_clock("14T14:08")
    wait(1m)
    expect send("a", "RETURN {offer.code}")[1] == "LATE"
    wait(2m)
    expect send("again", "RETURN {offer.code}") == ["HELLO", "ERR bad_code"]
  })
}

test "whatever fails, a trade leaves a caller with their code and just one window" {
  with_open_desk(() => {
    _ = send("a", "CALL")
    first = choose("a", "14:00-15:00", "07T14:00")
    second = Offer { ..first, opens: "07T15:00" }
    reply = simulate(() => send("a", "LATER 15:00-16:00"))
    close("a")
    if each(false, true) { power_loss() }
    start([])
    held = offer_in(send("back", "RETURN {first.code}\nLATER"))
    expect held == second or (held == first and offer_in(reply) is none)
    expect send("desk", "STAFF {token_of("ann")}\nSTATUS")[2].starts_with("DESK 1 1 ")
  })
}
