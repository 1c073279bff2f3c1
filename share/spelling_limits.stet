// What a reader may type as their word. The form checks this too, before anything is sent.
import unicode

pub fn is_spelling(text: Str) -> Bool {
  var has_letter = false
  for character in text.chars {
    if character is '\u{0}'..='\u{1f}' { return false }
    if unicode.is_letter(character) and not unicode.is_default_ignorable(character) {
      has_letter = true
    }
  }

  has_letter and text.char_count() <= 40
}

expect is_spelling("tŷ bach ") and is_spelling("ŵ".repeat(40))
expect not is_spelling(each("", "  ", "?!", "gi\nât", "\u{3164}"))
expect not is_spelling("a".repeat(41))
