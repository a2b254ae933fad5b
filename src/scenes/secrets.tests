// Nobody else learns a caller's code, or what they say.
import server/scenarios { close }
import ./helpers { open_desk, send, send_and_read, take_window, token_of, with_server }

with scenarios

data Overheard { code: Text, replies: List<Text> }

fn with_wrong_letter(code: Str, at: Int) -> Text {
  "{code[..at]}{if code[at] == '0' { "1" } else { "0" }}{code[at + 1..]}"
}

// Has a caller take a window and tell Ann a secret. Returns every byte that the others are sent,
// while they try each command, and codes that are one letter off `guess` or else the caller's own.
fn overhear(secret: Str, guess: Str?) -> Overheard {
  var overheard = Overheard { code: "", replies: [] }
  with_server(() => {
    open_desk()
    code = take_window("a").code
    overheard.code = code
    near_misses = [0, 13].map(at => with_wrong_letter(guess else code, at))
    _ = send("ann", "NEXT")
    _ = send("a", "RETURN {code}\nSAY {secret}")
    _ = send("ann", "SAY So it's {secret}")
    for (who, commands) in [
      ("guesser", "RETURN {near_misses[0]}"),
      ("another guesser", "RETURN {near_misses[1]}"),
      ("canceler", "CANCEL {near_misses[1]}"),
      ("thief", "STAFF {token_of("bob")}"),
      ("b", "CALL\nSTATUS\nSAY Hi\nNEXT\nPAUSE\nEND\nABSENT bo 5\nRETURN {near_misses[0]}"),
      ("bo", "STATUS\nSAY Hi\nEND\nLATER\nABSENT nobody 5\nNEXT\nNEXT\nPAUSE\nSAY Hi"),
      ("b", "STATUS\nLATER\nSAY Hi\nQUIT"),
      ("bo", "STATUS"),
    ] {
      overheard.replies.push(send_and_read(who, commands))
    }

    // Whoever takes over from Ann isn't told what was said to her.
    close("ann")
    overheard.replies.push(send_and_read("bo", "NEXT"))
  })

  overheard
}

test "nothing that anyone else is sent depends on my code, or on what I say" {
  one = overhear("a cracked molar", guess: none)
  other = overhear("an unpaid bill, and a complaint", guess: one.code)
  expect one.code != other.code
  expect one.replies == other.replies
  expect one.replies.last() is some(reply) and reply.starts_with("CALLER 3")
}
