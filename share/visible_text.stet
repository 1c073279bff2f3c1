// What can be seen of the text that someone typed.
import unicode

// Drops the invisible characters, some of which would turn the text after them backward.
pub fn visible(text: Str) -> Text {
  var seen = ""
  for character in text.chars {
    if not unicode.is_default_ignorable(character) { seen.push_char(character) }
  }

  seen
}
