// When two spellings are the same without an editor's help, and when they might be.
import text_search
import unicode

// Drops the differences that a keyboard or a phone makes: capitals, spacing, invisible characters
// and curly apostrophes. Accents stay, since in Welsh they tell words apart.
pub fn plain_form(spelling: Str) -> Text {
  var visible = ""
  for character in spelling.chars {
    if unicode.is_default_ignorable(character) { continue }
    match character {
      '‘' | '’' | 'ʼ' => visible.push('\'')
      'ŉ' => visible.add("'n")  // name_key would make this ʼn.
      else => visible.push_char(character)
    }
  }

  unicode.name_key(unicode.words(visible).join(" "))
}

expect plain_form(each("giât", " Giât ", "GIA\u{302}T", "gi\u{200b}ât")) == "giât"
expect plain_form("Tŷ \u{a0}bach") == "tŷ bach"
expect plain_form("Iâr fach yr ha’") == "iâr fach yr ha'"
expect plain_form(each("mae'n", "mae‘n", "mae’n", "maeʼn", "maeŉ")) == "mae'n"
expect plain_form("tân") != plain_form("tan")

test "a plain form is its own plain form" (spelling: Text) {
  expect plain_form(plain_form(spelling)) == plain_form(spelling)
}

// Whether two spellings differ by no more than their accents and one letter. This is only ever
// offered to the editor as a suggestion.
pub fn look_alike(one: Str, other: Str) -> Bool {
  (a, b) = (bare_letters(one), bare_letters(other))
  start = shared_start(a, b)
  end = shared_start(a[start..].reversed(), b[start..].reversed())
  longer = max(a.size, b.size)
  a == b or (longer >= 3 and longer - start - end == 1)
}

fn bare_letters(spelling: Str) -> List<Char> {
  var letters = List<Char>()
  for letter in text_search.fold(spelling).chars { letters.push(letter) }
  letters
}

fn shared_start(a: [Char], b: [Char]) -> Size {
  shorter = min(a.size, b.size)
  for at in 0..shorter {
    if a[at] != b[at] { return at }
  }

  shorter
}

expect look_alike("giât", each("giat", "gât", "giatt", "iât", "giad"))
expect not look_alike("giât", each("iet", "gate", "clwyd"))
expect look_alike("tŷ", "ty") and not look_alike("fe", "fo")
