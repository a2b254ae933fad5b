// What becomes of the odd characters and bad commands that people type.
import server/scenarios { set_disk_fault, wait }
import ./helpers { hear, open_desk, send, send_and_read, with_server }

with scenarios

fn with_conversation(scenario: fn()) {
  with_server(() => {
    open_desk()
    _ = send("ann", "NEXT")
    expect send("a", "CALL") == ["HELLO", "CONNECTED ann"]
    expect hear("ann") == ["CALLER 3"]
    scenario()
  })
}

const not_sent = "ERR bad_command -- That line wasn't sent. "
  + "A message begins with SAY, and has no control characters.\n"

test "a message arrives with spaces for its tabs, and without its direction marks" {
  with_conversation(() => {
    expect send("a", "SAY Ring\t\u{202a}020 7946 0000\u{202c}") == ["OK"]
    expect send("ann", "SAY \u{200f}שלום") == ["SAID Ring 020 7946 0000", "OK"]
    expect hear("a") == ["SAID שלום"]
    expect send("a", "SAY \u{200f}\nSAY \u{1b}[2J") == ["ERR bad_command", "ERR bad_command"]
    expect hear("ann") == []
  })
}

test "a caller who forgets SAY is told so, and hasn't spoken" {
  with_conversation(() => {
    expect send_and_read("a", "My tooth hurts") == not_sent
    wait(118s)
    expect hear("a") == [] and hear("ann") == []
    wait(3s)
    expect hear("a") == ["BYE silent"]
  })
}

test "whatever makes a line a bad command, just those in a conversation hear how to send one" {
  with_conversation(() => {
    _ = send("b", "CALL")
    if each(false, true) {
      set_disk_fault(:slow(10s))
      for name in ["ann", "bo"] { _ = send(name, "ABSENT bo 0") }
      wait(4s)
    }

    for (talker, bystander, out_of_place) in [("a", "b", "NEXT"), ("ann", "bo", "LATER")] {
      for line in ["Hello", "", "SAY", "SAY \u{7}", "CALL", "End of my tether", out_of_place] {
        expect send_and_read(talker, line) == not_sent
        expect send_and_read(bystander, line)
          == "ERR bad_command -- That isn't a command that you can use here.\n"
      }
    }

    set_disk_fault(:ok, optional: true)
    wait(30s)
  })
}
