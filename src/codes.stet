// Return codes, such as 7KQM-2XPD-9FHT. A code has 60 random bits, so it can't be guessed.

// I, L, O and U are left out, since they're easily misread.
const alphabet = "0123456789ABCDEFGHJKMNPQRSTVWXYZ"
const code_size = 12
const group_size = 4

pub type Code = Text where it.size == code_size

pub fn draw() -> Code {
  claim Random.bytes.calls.size == 1
  claim any Random.bytes(count) returned drawn { count == 12 and result == spell(drawn) }

  spell(Random.bytes(code_size))
}

// Each byte gives one letter.
fn spell(drawn: [u8]) -> Code {
  require drawn.size == code_size
  claim every i in 0..code_size { result[i] == alphabet[drawn[i] % 32] }

  var code = ""
  for byte in drawn { code.push(alphabet[byte % alphabet.size]) }
  code
}

// Five bits of each of twelve bytes go into a code, and none of those is lost.
pub proof fn has_sixty_bits(one: [u8], other: [u8]) {
  require one.size == 12 and other.size == 12
  claim if spell(one) == spell(other) {
    every i in 0..12 { one[i] % 32 == other[i] % 32 }
  }
}

// Case and dashes don't matter.
pub fn parse(text: Str) -> Code? { Code.of(text.replace("-", "").upper_ascii()) }

pub fn with_dashes(code: Code) -> Text {
  code.bytes.chunks(group_size).map(group => group.utf8_lossy()).join("-")
}

expect with_dashes("7KQM2XPD9FHT") == "7KQM-2XPD-9FHT"
expect parse("7kqm-2XPD9fht") == "7KQM2XPD9FHT"
expect parse("7KQM") is none

test "any letter can turn up anywhere in a code, and a code can be typed back as it's shown" {
  drawn = List.filled_by(1_000, _ => draw())
  expect Set.of(drawn).size == drawn.size
  for at in 0..12 { expect Set.of(drawn.map(code => code[at])).size == 32 }
  for code in drawn { expect parse(with_dashes(code).lower_ascii()) == code }
}
