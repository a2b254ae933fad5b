// Calls in which the caller never speaks.
import server/scenarios { close, power_loss, set_disk_fault, start, wait }
import ./helpers {
  choose, expect_offer, hear, offer_in, open_desk, return_and_be_answered, send, set_clock, sign_in,
  take_window, with_returner, with_server,
}

with scenarios

type SilentEnding = time_runs_out | hang_up | quit | end

type Interlude = nothing | full_disk | new_window | power_loss | shutdown_in_call

fn take_silent_turn(come_back: Str, ending: SilentEnding) {
  _ = return_and_be_answered(come_back)
  match ending {
    :time_runs_out => wait(122s)
    :hang_up => {}
    :quit => _ = send("a", "QUIT")
    :end => _ = send("ann", "END")
  }

  close("a")
}

test "a caller who never speaks doesn't tie up a receptionist, and their code is still good" {
  with_server(() => {
    open_desk()
    offer = take_window("a")
    for name in ["ann", "bo"] { _ = send(name, "NEXT") }
    _ = send("a", "RETURN {offer.code}")
    _ = send("b", "CALL\nSAY One moment")
    _ = send("bo", "SAY Of course")
    wait(115s)
    expect hear("ann").map(line => copy line.cut(' ').0) == ["CALLER"]
    wait(10s)
    expect hear("ann") == ["ENDED silent"]
    expect hear("a") == ["BYE silent"]
    expect send("b", "SAY Found it") == ["SAID Of course", "OK"]
    expect send("again", "RETURN {offer.code}")[1] == "EARLY"
  })
}

test "a caller who is answered just as they leave with a window can still use it" {
  with_server(() => {
    open_desk()
    offer = expect_offer(send("a", "CALL\nLATER"))
    _ = send("ann", "NEXT")
    if each(true, false) { _ = send("ann", "END") }
    close("a")
    set_clock(offer.opens)
    expect send("back", "RETURN {offer.code}")[1] == "ON_TIME"
  })
}

test "reconnecting during a call doesn't start its two minutes again" {
  with_returner(come_back => {
    set_clock("07T08:06", seconds: 18)
    expect return_and_be_answered(come_back) == "ON_TIME"
    set_clock("07T08:07", seconds: 50)
    expect send("again", come_back) == ["HELLO", "RESUMED", "CONNECTED ann"]
    set_clock("07T08:08", seconds: 15)
    expect hear("again") == []
    wait(10s)
    expect hear("again") == ["BYE silent"]
    expect hear("ann") == ["ENDED silent"]
  })
}

test "a second silent turn uses up a code, and neither counts toward the average call" {
  with_returner(come_back => {
    for (answered, seconds) in [("07T08:06", 18), ("07T08:08", 40)] {
      set_clock(answered, seconds)
      expect return_and_be_answered(come_back) == "ON_TIME"
      wait(122s)
      expect hear("a") == ["BYE silent"]
      close("a")
    }

    set_clock("07T08:11", seconds: 20)
    expect send("late", come_back) == ["HELLO", "ERR bad_code"]
    expect send("ann", "NEXT\nSTATUS") == ["ENDED silent", "CALLER 5", "DESK 0 0 1 240"]
    expect hear("b").last() == "CONNECTED ann"
    expect send("a", "CALL")[1].starts_with("HOLDING 1 ")
  })
}

test "hanging up and END both make silent turns, and a restart doesn't lose count" {
  with_returner(come_back => {
    set_clock("07T08:06", seconds: 18)
    _ = return_and_be_answered(come_back)
    set_clock("07T08:08", seconds: 10)
    close("a")
    set_clock("07T08:08", seconds: 30)
    if each(false, true) { power_loss() }
    start([])
    close("ann")
    sign_in("ann")

    expect return_and_be_answered(come_back) == "ON_TIME"
    expect send("ann", "END") == ["ENDED done"]
    expect send("again", come_back) == ["HELLO", "ERR bad_code"]
  })
}

test "a call isn't a silent turn if its receptionist is cut off" {
  with_returner(come_back => {
    set_clock("07T08:06", seconds: 10)
    _ = return_and_be_answered(come_back)
    close("ann")
    expect send("bo", "NEXT") == ["CALLER 3"]
    close("a")
    set_clock("07T08:07", seconds: 10)
    expect send("a", come_back)[1] == "ON_TIME"
  })
}

test "silent turns don't count if they begin before the first window opens" {
  with_returner(has_holder: false, come_back => {
    for moment in ["07T08:01", "07T08:02", "07T08:05"] {
      set_clock(moment, seconds: 10)
      expect return_and_be_answered(come_back) == "EARLY"
      if moment == "07T08:05" { set_clock("07T08:06") }
      close("a")
    }

    set_clock("07T08:07", seconds: 10)
    expect return_and_be_answered(come_back) == "ON_TIME"
    close("a")
    expect send("a", come_back)[1] == "ON_TIME"
  })
}

test "a code is good for just two silent turns, however they end and whatever comes between" {
  set_time_limit(120s)
  with_returner(has_holder: false, come_back => {
    ending = each(SilentEnding.all)
    set_clock(each("07T08:06", "07T08:16"))  // on time, or late
    interlude = each(Interlude.all)
    if interlude is :full_disk { set_disk_fault(:full) }
    take_silent_turn(come_back, ending)
    match interlude {
      :nothing | :full_disk => {}
      :new_window => {
        set_clock("07T08:20")
        expect offer_in(send("a", "{come_back}\nLATER")) is some(offer) and offer.opens > "07T08:20"
        close("a")
      }
      :power_loss | :shutdown_in_call => {
        if interlude is :power_loss {
          wait(2s)
          power_loss()
        } else {
          _ = return_and_be_answered(come_back)
        }

        start([])
        if interlude is :shutdown_in_call { close("a") }
        close("ann")
        sign_in("ann")
      }
    }

    take_silent_turn(come_back, ending)
    expect send("at once", come_back) == ["HELLO", "ERR bad_code"]
    set_disk_fault(:ok, optional: true)
    start([])
    expect send("after a restart", come_back) == ["HELLO", "ERR bad_code"]
  })
}

test "a silent turn lasts through a trade" {
  with_returner(has_holder: false, come_back => {
    set_clock("07T08:07")
    take_silent_turn(come_back, :hang_up)
    _ = send("a", come_back)
    _ = choose("a", "14:00-15:00", "07T14:00")
    close("a")
    take_silent_turn(come_back, :hang_up)
    expect send("a", come_back) == ["HELLO", "ERR bad_code"]
  })
}
