// When two spellings are the same without an editor's help.
import unicode

// Drops the differences that a keyboard or a phone makes: capitals, spacing, invisible characters
// and curly apostrophes. Accents stay, since in Welsh they tell words apart.
pub fn plain_form(spelling: Str) -> Text {
  var visible = ""
  for character in spelling.chars {
    if unicode.is_default_ignorable(character) { continue }
    visible.push_char(if character is '‘' | '’' | 'ʼ' { '\'' } else { character })
  }

  unicode.name_key(unicode.words(visible).join(" "))
}

expect plain_form(each("giât", " Giât ", "GIA\u{302}T", "gi\u{200b}ât")) == "giât"
expect plain_form("Tŷ \u{a0}bach") == "tŷ bach"
expect plain_form("Iâr fach yr ha’") == "iâr fach yr ha'"
expect plain_form("tân") != plain_form("tan")

test "a plain form is its own plain form" (spelling: Text) {
  expect plain_form(plain_form(spelling)) == plain_form(spelling)
}
