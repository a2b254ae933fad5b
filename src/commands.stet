// Parses what clients send. README.md lists the commands.
import ./notices { Message }

// Anything longer than a year belongs in the plan.
pub type AbsenceMinutes = Int where 0 <= it <= 366 * 24 * 60

pub type Command =
  | call
  | come_back(code: Text)
  | staff(token: Text)
  | say(Message)
  | status
  | urgent
  | later(hours: Text?)
  | cancel
  | cancel_code(code: Text)
  | next
  | pause
  | end
  | absent(name: Text, length: AbsenceMinutes)
  | quit

pub fn Command.saves(self) -> Bool { self is :later(_) | :cancel | :absent(_, _) }

// A command's first word may be in either case, since people type it.
pub fn parse(line: [u8]) -> Command? {
  typed = tidy(try line.utf8())
  text = typed.trim()

  // With a control character, a message could pass for the server's own, or take over a terminal.
  for char in text.chars {
    if char.is_unsafe_to_print() { return none }
  }

  (verb, after_verb) = text.cut(' ')
  rest = (after_verb else "").trim()
  match (verb.upper_ascii()[..], rest.words().list()[..]) {
    ("CALL", []) => :call
    ("RETURN", [_, ..]) => :come_back(rest.replace(" ", ""))
    ("STAFF", [token]) => :staff(token)
    ("SAY", [_, ..]) => :say(try Message.of(rest))
    ("STATUS", []) => :status
    ("URGENT", []) => :urgent
    ("LATER", []) => :later(none)
    ("LATER", _) => :later(rest)
    ("CANCEL", []) => :cancel
    ("CANCEL", _) => :cancel_code(rest.replace(" ", ""))
    ("NEXT", []) => :next
    ("PAUSE", []) => :pause
    ("END", []) => :end
    ("ABSENT", [name, length]) => :absent(name, try AbsenceMinutes.of(try length.parse_digits(10)))
    ("QUIT", []) => :quit
    else => none
  }
}

// Tabs and direction marks come unseen with pasted text, and with languages such as Hebrew.
fn tidy(line: Str) -> Text {
  var tidied = ""
  for char in line.chars {
    match char {
      '\t' => tidied.push(' ')
      '\u{61c}' | '\u{200e}' | '\u{200f}' | '\u{202a}'..='\u{202e}' | '\u{2066}'..='\u{2069}' => {}
      else => tidied.push_char(char)
    }
  }

  tidied
}

expect parse(" call ") == :call
expect parse("CALL me") is none
expect parse("") is none
expect parse("say My  tooth hurts") == :say("My  tooth hurts")
expect parse("SAY") is none
expect parse("SAY hi\rBYE done") is none
expect parse("later  Tue 12:30-13:15") == :later("Tue 12:30-13:15")
expect parse("ABSENT bo 90") == :absent("bo", 90)
expect parse("ABSENT bo 99999999999999999999") is none
