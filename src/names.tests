test "people's names are legible, in any script" {
  expect is_legible(
    each(
      "Conceição D'Ávila-Sá",
      "Jose\u{301}",
      "Ana\u{a0}Maria ❤\u{fe0f}",
      "302",
      "山田",
      "שרה",
      "علی\u{200c}رضا",
    )
  )
}

test "a name with no letter or digit to see isn't" {
  expect not is_legible(each("", "\u{ad}", "\u{200e}", "\u{2800}", "\u{3164}", "\u{301}", "."))
}

test "nor is one with a control, a line break or a change of direction anywhere in it" {
  char = each(
    "\u{0}",
    "\n",
    "\u{85}",
    "\u{2028}",
    "\u{2029}",
    "\u{202a}",
    "\u{202e}",
    "\u{2066}",
    "\u{2069}",
  )
  expect not is_legible(each<Text>("{char}Ana", "A{char}na", "Ana{char}"))
}
