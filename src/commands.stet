// Parses what clients send. README.md lists the commands.

pub type Command = call | status | quit

// A command's first word may be in either case, since people type it.
pub fn parse(line: [u8]) -> Command? {
  (verb, rest) = (try line.utf8()).trim().cut(' ')
  match (verb.upper_ascii()[..], (rest else "").words().list()[..]) {
    ("CALL", []) => :call
    ("STATUS", []) => :status
    ("QUIT", []) => :quit
    else => none
  }
}

expect parse(" call ") == :call
expect parse("CALL me") is none
expect parse("") is none
