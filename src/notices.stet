// What the server says. Each line has a keyword and fields for a program, and then " -- " and a
// sentence for a person.

pub table Refusal | word: Str     | advice: Str {
  bad_command     | "bad-command" | "That isn't a command that you can use here."
}

pub table Goodbye | word: Str    | advice: Str {
  quit            | "quit"       | "Goodbye."
  full            | "full"       | "All our lines are busy. Please try again soon."
  restarting      | "restarting" | "The line is restarting. Please call again in a moment."
}

pub type Notice = hello | holding(position: Int) | refused(Refusal) | goodbye(Goodbye)

pub fn Notice.line(self) -> Text {
  match self {
    :hello => "HELLO -- Say CALL to join the line."
    :holding(position) => "HOLDING {position} -- You are number {position} in line."
    :refused(refusal) => "ERR {refusal.word} -- {refusal.advice}"
    :goodbye(reason) => "BYE {reason.word} -- {reason.advice}"
  }
}
