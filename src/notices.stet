// What the server says. Each line has a keyword and fields for a program, and most then have " -- "
// and a sentence for a person.
import zone { Zone }
import ./codes { Code }
import ./line { Ticket, Timing }
import ./minutes { Minute, Span }

const exact_time = "%Y-%m-%dT%H:%M%:z"

pub table Refusal | advice: Str {
  bad_command     | "That isn't a command that you can use here."
  too_long        | "That line is too long."
  bad_token       | "That isn't a receptionist's token."
  bad_code        | "That code is unknown, or has been used. Please check it and call again."
  bad_time        | "Say LATER 12:30-13:15, LATER tue 12:30-13:15 or LATER 2030-01-08 12:30-13:15, for a day up to 14 days ahead."
  full            | "The line is full. Please try again soon."
  too_many        | "Too many windows have been asked for from your address. You can still hold."
  try_later       | "That can't be done just now. Please try again."
  no_such_name    | "No receptionist has that name."
  no_window       | "There is no time to offer you. You can still hold."
  talking         | "You are in a conversation."
  not_talking     | "You aren't in a conversation."
  too_fast        | "That wasn't sent, since they haven't read your other messages yet."
}

pub table Goodbye | advice: Str {
  quit            | "Goodbye."
  done            | "Thank you for calling."
  canceled        | "Your window is canceled, and its code can't be used again."
  silent          | "We couldn't hear you. Please call again."
  replaced        | "You have connected again from somewhere else."
  full            | "All our lines are busy. Please try again soon."
  restarting      | "The line is restarting. Please call again in a moment."
}

// Why a receptionist's conversation is over.
pub table Ending | advice: Str {
  done           | "You ended the call."
  hung_up        | "The caller hung up."
  silent         | "The caller never spoke."
  unanswered     | "You didn't reply for two minutes, so the caller is back in line."
}

// Whatever lets a line in, no message brings a control character or a direction mark to a screen.
pub type Message = Text where not it.chars.any(char => char.is_unsafe_to_print())

pub data Summary { waiting: Int, windows: Int, staff: Int, call_seconds: Int }

pub type Notice =
  // To anyone:
  | hello
  | ok
  | said(Message)
  | refused(Refusal)
  | not_sent  // a bad command in a conversation
  | goodbye(Goodbye)
  // To a caller:
  | holding(position: Int, wait_minutes: Int?, is_closed: Bool)
  | window(Code, Span)
  | not_free(opens: Minute)
  | returned(Timing)
  | resumed
  | connected(receptionist: Text)
  | dropped
  // To a receptionist:
  | welcome(name: Text)
  | ready
  | desk(Summary)
  | caller(ticket: Ticket, is_urgent: Bool)
  | ended(Ending)

// These have something that only one person may see.
pub spec fn Notice.is_private(self) -> Bool { self is :said(_) | :window(_, _) }

pub fn Notice.line(self, local_zone: Zone) -> Text {
  match self {
    :hello => "HELLO -- Say CALL to join the line, or RETURN and your code."
    :ok => "OK"
    :said(message) => "SAID {message}"
    :refused(refusal) => "ERR {refusal.name} -- {refusal.advice}"
    :not_sent => "ERR bad_command -- That line wasn't sent. "
      + "A message begins with SAY, and has no control characters."
    :goodbye(reason) => "BYE {reason.name} -- {reason.advice}"
    :holding(position, wait_minutes, is_closed) => holding_line(position, wait_minutes, is_closed)
    :window(code, window) => window_line(code, window, local_zone)
    :not_free(opens) => not_free_line(opens, local_zone)
    :returned(:early) =>
      "EARLY -- You can hold, and will move up to your place when your window opens."
    :returned(:on_time) => "ON_TIME -- Your place has been kept."
    :returned(:late) => "LATE -- Your window is over, so you are at the back of the line."
    :resumed => "RESUMED -- You were still connected, and are carrying on from there."
    :connected(name) => "CONNECTED {name} -- You are through to {name}. Begin each line with SAY."
    :dropped =>
      "DROPPED -- Your receptionist is no longer on the call. You are back in your place in line."
    :welcome(name) => "WELCOME {name} -- Say NEXT whenever you are ready for a caller."
    :ready => "READY -- Nobody is waiting. The next caller is yours."
    :desk(Summary { waiting, windows, staff, call_seconds }) => "DESK {waiting} {windows} {staff} {call_seconds} -- {waiting} waiting, {windows} with windows, "
      + "{staff} on duty. Calls are taking {call_seconds} seconds."
    :caller(ticket, false) => "CALLER {ticket} -- Begin each line with SAY, and finish with END."
    :caller(ticket, true) => "CALLER {ticket} urgent -- This caller says that it's urgent. "
      + "Begin each line with SAY, and finish with END."
    :ended(reason) => "ENDED {reason.name} -- {reason.advice} Say NEXT for another."
  }
}

fn holding_line(position: Int, wait_minutes: Int?, is_closed: Bool) -> Text {
  (keyword, preface) = if is_closed { ("CLOSED", "The desk is closed. ") } else { ("HOLDING", "") }
  (field, wait) = match wait_minutes {
    some(count) => ("{count}", describe_wait(count))
    none => ("?", "unknown")
  }

  "{keyword} {position} {field} -- {preface}You are number {position} in line. "
    + "The wait is {wait}. Say LATER for a time to call back, or URGENT if it can't wait."
}

fn describe_wait(wait_minutes: Int) -> Text {
  match wait_minutes {
    0..=1 => "a minute or less"
    2..=119 => "about {wait_minutes} minutes"
    else => "about {wait_minutes.ceil_div(60)} hours"
  }
}

fn window_line(code: Code, window: Span, local_zone: Zone) -> Text {
  shown = codes.with_dashes(code)
  from = minutes.start_of(window.from)
  until = minutes.start_of(window.until)
  exact = [from, until].map(moment => local_zone.format(exact_time, moment)).join(" ")
  spoken =
    "{local_zone.format("%A %-d %B between %H:%M", from)} and {local_zone.format("%H:%M", until)}"
  "WINDOW {shown} {exact} -- You can hang up now. Call back on {spoken}, and say RETURN {shown}. "
    + "Or you can simply go on holding. "
    + "For another time, say LATER and when you are free, as in LATER tue 12:30-13:15. "
    + "Be aware that CANCEL ends the call and gives up your place. "
    + "To cancel, say CANCEL now, or call back and say CANCEL {shown}."
}

fn not_free_line(opens: Minute, local_zone: Zone) -> Text {
  from = minutes.start_of(opens)
  "ERR not_free {local_zone.format(exact_time, from)} -- No window fits those hours. "
    + "The next could open on {local_zone.format("%A %-d %B at %H:%M", from)}."
}
