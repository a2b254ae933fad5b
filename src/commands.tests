import unicode

fn code_points(property: Str) -> List<Int> {
  var points = List<Int>()
  for range in (unicode.property_ranges(property) else panic("no such property")).chunks(2) {
    for point in range[0]..=range[1] { points.push(point) }
  }

  points
}

fn chars_with(property: Str) -> List<Char> {
  code_points(property).filter_map(point => Char.of(u32(point)))
}

test "every character is passed on, left out or refused, according to its kind in Unicode" {
  marks = chars_with("Bidi_Control")
  controls = chars_with("Cc") + chars_with("Zl") + chars_with("Zp")
  for char in chars_with("Assigned") {
    if unicode.category(char).label == "Co" { continue }  // Private use has no agreed meaning.
    expected: Command? = if char == '\t' {
      :say("a b")
    } else if marks.has(char) {
      :say("ab")
    } else if controls.has(char) {
      none
    } else {
      :say("a{char}b")
    }

    expect parse("SAY a{char}b") == expected
  }
}

test "tabs for spaces, and direction marks anywhere, change the meaning of no line" {
  typed = each(
    "CALL",
    "RETURN 7KQM 2XPD 9FHT",
    "STAFF token",
    "SAY שלום  there",
    "SAY ",
    "LATER tue 12:30-13:15",
    "CANCEL 7KQM-2XPD-9FHT",
    "ABSENT bo 90",
  )
  expect parse("\t{typed.replace(" ", "\t")}\t") == parse(typed)
  for mark in chars_with("Bidi_Control") {
    marked = typed.char_list().map(char => "{mark}{char}").join("")
    expect parse("{mark} {marked} {mark}") == parse(typed)
  }
}
