// What a person can be called. Names go into the logbook's sentences, which nobody can correct.
import calls
import unicode

// A legible name shows a letter or a digit, and can't disturb the words around it.
pub fn is_legible(name: Str) -> Bool {
  var is_visible = false
  for char in name.chars {
    if disturbs_text(char) { return false }
    if shows_as_writing(char) { is_visible = true }
  }

  is_visible
}

pub fn check_legible(name: Str) {
  claim succeeds == is_legible(name)

  if not is_legible(name) {
    fail calls.invalid("Type the name in letters, with no hidden characters.", field: "name")
  }
}

// For text that may have a name from an earlier release in it.
pub fn undisturbed(text: Str) -> Text {
  var kept = ""
  for char in text.chars {
    if not disturbs_text(char) { kept.push_char(char) }
  }

  kept
}

// Control characters, line breaks, and the marks that set the direction of text.
fn disturbs_text(char: Char) -> Bool {
  unicode.category(char) is :control | :line_separator | :paragraph_separator
    or char is '\u{61c}' | '\u{200e}' | '\u{200f}' | '\u{202a}'..='\u{202e}'
      | '\u{2066}'..='\u{2069}'
}

// A few letters, such as the Hangul filler, are invisible.
fn shows_as_writing(char: Char) -> Bool {
  (unicode.is_letter(char) or unicode.is_digit(char)) and not unicode.is_default_ignorable(char)
}
