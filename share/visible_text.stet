// What can be seen of the text that someone typed.
import unicode

// Drops the invisible characters, some of which would turn the text after them backward.
pub fn visible(text: Str) -> Text {
  var seen = ""
  for character in text.chars {
    if not is_invisible(character) { seen.push_char(character) }
  }

  seen
}

// Tabs and line breaks are control characters too, but they show as spacing.
fn is_invisible(character: Char) -> Bool {
  match character {
    '\t'..='\r' | '\u{85}' => false
    '\u{0}'..='\u{1f}' | '\u{7f}'..='\u{9f}' => true
    else => unicode.is_default_ignorable(character)
  }
}
