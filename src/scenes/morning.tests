// Plays a busy morning at random, and checks each answer against what its callers were told.
import random
import time
import server/scenarios
import ./helpers {
  hear, open_desk, position_of, send, set_clock, take_window, time_of_day, with_server,
}

with scenarios

// What the test knows of a caller, from what they did and were told. It uses none of the server's
// rules. Times are in minutes since 08:00.
data Patient {
  name: Text,
  is_on_line: Bool = true,
  is_owed_place: Bool = true,  // they have held throughout, or been on the line in their window
  has_kept_window: Bool = false,
  is_urgent: Bool = false,
  code: Text = "",
  opens: Int? = none,
  returns: Int? = none,
}

// `patients` is in the order of first calls, and `busy_until` has the calls in progress.
data Morning { rng: random.Rng, patients: List<Patient> = [], busy_until: Map<Text, Int> = Map() }

fn Morning.take_new_call(edit self) {
  var patient = Patient { name: "patient-{@patients.size}" }
  if @rng.below(2) == 0 {
    _ = send(patient.name, "CALL")
  } else {
    offer = take_window(patient.name)
    clock = time.TimeOfDay.parse(offer.opens.trim_prefix("07T")) else panic("it isn't today")
    opens = (clock.hour - 8) * 60 + clock.minute
    patient.is_on_line = false
    patient.is_owed_place = false
    patient.code = offer.code
    patient.opens = opens
    patient.returns = opens - 4 + @rng.below(18)
  }

  @patients.push(patient)
}

fn Morning.bring_back_returners(edit self, now: Int) {
  for edit patient in @patients {
    opens = patient.opens else continue
    is_in_window = opens <= now < opens + 10
    if patient.returns == now {
      expected = if is_in_window { "ON_TIME" } else if now < opens { "EARLY" } else { "LATE" }
      expect send(patient.name, "RETURN {patient.code}")[1] == expected
      patient.is_on_line = true
    }

    if patient.is_on_line and is_in_window {
      patient.is_owed_place = true
      patient.has_kept_window = true
    }
  }
}

fn Morning.have_someone_say_urgent(edit self) {
  if @patients.is_empty() { return }
  at = @rng.below(@patients.size)
  edit patient = @patients[at]
  if not patient.is_on_line { return }
  position = position_of(patient.name)
  _ = send(patient.name, "URGENT")
  patient.is_urgent = true
  expect position_of(patient.name) <= position
}

fn Morning.work(edit self, receptionist: Str, now: Int) {
  if @busy_until.get(receptionist) is some(until) {
    if now < until { return }
    expect send(receptionist, "END") == ["ENDED done"]
    @busy_until.swap_remove(receptionist)
  }

  first = @patients.find_where(patient => patient.is_on_line and position_of(patient.name) == 1)
  last_urgent = @patients.find_last_where(patient => patient.is_on_line and patient.is_urgent)
  reply = send(receptionist, "NEXT")
  if not @patients.any(patient => patient.is_on_line) {
    expect reply == ["READY"]
    _ = send(receptionist, "PAUSE")
    return
  }

  // Whoever was answered, nobody who called before them and is owed their place was passed over,
  // except for an ordinary holder while someone was urgent.
  for at, edit patient in @patients {
    if not patient.is_on_line { continue }
    if hear(patient.name).has("CONNECTED {receptionist}") {
      expect at == first
      if last_urgent is some(last) {
        expect patient.is_urgent or (patient.has_kept_window and at < last)
      }

      _ = send(patient.name, "SAY I'm {patient.name}")
      expect send(receptionist, "SAY Hello") == ["SAID I'm {patient.name}", "OK"]
      patient.is_on_line = false
      @busy_until[receptionist] = now + 2 + @rng.below(5)
      return
    }

    expect not patient.is_owed_place
      or (last_urgent is not none and not patient.is_urgent and not patient.has_kept_window)
  }

  panic("a receptionist was left idle while someone was on the line")
}

test "through a rush, everyone is served and nobody who kept their place is passed over" {
  set_time_limit(120s)
  with_server(() => {
    open_desk()
    var morning = Morning { rng: random.new(each(1, 2, 3)) }
    has_urgent_callers = each(false, true)
    for now in 0..130 {
      set_clock("07T{time_of_day(now)}")
      morning.bring_back_returners(now)
      if now < 30 {
        for _ in 0..morning.rng.below(3) { morning.take_new_call() }
      }

      if has_urgent_callers { morning.have_someone_say_urgent() }
      morning.work("ann", now)
      if now == 20 { expect send("ann", "ABSENT bo 25") == ["OK"] }
      if not (20 <= now < 45) { morning.work("bo", now) }
    }

    expect morning.patients.all(
      patient => not patient.is_on_line and (patient.returns else 0) < 130
    )
  })
}
