test "people's names are legible, in any script" {
  expect is_legible(
    each(
      "Conceição D'Ávila-Sá",
      "Jose\u{301}",
      "Ana\u{a0}Maria ❤\u{fe0f}",
      "302",
      "山田",
      "שרה",
      "علی\u{200c}رضا",
    )
  )
}

test "a name with no letter or digit to see isn't" {
  expect not is_legible(each("", "\u{ad}", "\u{200e}", "\u{2800}", "\u{3164}", "\u{301}", "."))
}

test "nor is one with a control, a line break or a change of direction anywhere in it" {
  char = each(
    "\u{0}",
    "\n",
    "\u{85}",
    "\u{2028}",
    "\u{2029}",
    "\u{202a}",
    "\u{202e}",
    "\u{2066}",
    "\u{2069}",
  )
  expect not is_legible(each<Text>("{char}Ana", "A{char}na", "Ana{char}"))
}

// This goes by Unicode's own list of the marks that set direction, and tries every character.
test "just controls, line breaks and direction marks are refused, and left out of an older name" {
  direction_marks = unicode.property_ranges("Bidi_Control") else panic("Unicode has that property")
  for code in 0..=0x10ffff {
    char = Char.of(code) else continue
    disturbs = direction_marks.chunks(2).any(range => range[0] <= code <= range[1])
      or code is 0..=0x1f | 0x7f..=0x9f | 0x2028 | 0x2029
    name = "A{char}na"
    expect (name, is_legible(name)) == (name, not disturbs)
    expect undisturbed(name) == if disturbs { "Ana" } else { name }
  }
}
