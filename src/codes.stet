// Return codes, such as 7KQM-2XPD-9FHT. A code has 60 random bits, so it can't be guessed.

// I, L, O and U are left out, since they're easily misread.
const alphabet = "0123456789ABCDEFGHJKMNPQRSTVWXYZ"
const code_size = 12
const group_size = 4

pub type Code = Text where it.size == code_size

pub fn draw() -> Code {
  var code = ""
  for _ in 0..code_size { code.push(alphabet[Random.below(alphabet.size)]) }
  code
}

// Case and dashes don't matter.
pub fn parse(text: Str) -> Code? { Code.of(text.replace("-", "").upper_ascii()) }

pub fn with_dashes(code: Code) -> Text {
  code.bytes.chunks(group_size).map(group => group.utf8_lossy()).join("-")
}

expect with_dashes("7KQM2XPD9FHT") == "7KQM-2XPD-9FHT"
expect parse("7kqm-2XPD9fht") == "7KQM2XPD9FHT"
expect parse("7KQM") is none
