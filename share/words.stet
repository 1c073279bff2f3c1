// When two spellings are the same without an editor's help, and when they might be.
import text_search
import unicode
import ./visible_text { visible }

const apostrophes = "‘’‛ʼʻʽʹˈ′\u{2035}`´＇ꞌ"

// Drops the differences that a keyboard or a phone makes: capitals, spacing, invisible characters
// and the shape of an apostrophe. Accents stay, since in Welsh they tell words apart.
//
// Groupings are saved by plain form, so a spelling whose form is changed here leaves its group.
pub fn plain_form(spelling: Str) -> Text {
  // The key comes first, since it can make an apostrophe, as when ŉ becomes ʼn.
  var plain = ""
  for character in unicode.name_key(unicode.words(visible(spelling)).join(" ")).chars {
    plain.push_char(if apostrophes.chars.any(it => it == character) { '\'' } else { character })
  }

  plain
}

expect plain_form(each("giât", " Giât ", "GIA\u{302}T", "gi\u{200b}ât")) == "giât"
expect plain_form("Tŷ \u{a0}bach") == "tŷ bach"
expect plain_form("Iâr fach yr ha’") == "iâr fach yr ha'"
expect plain_form(each("mae'n", "mae‘n", "mae’n", "maeʼn", "maeŉ")) == "mae'n"
expect plain_form(each("mae`n", "mae´n")) == "mae'n"
expect plain_form("iet\u{7f}") == "iet"
expect plain_form("tân") != plain_form("tan")

test "no control or invisible character makes another word" {
  for code in 0..0x110000 {
    character = Char.of(code) else continue
    if unicode.category(character) is :control or unicode.is_default_ignorable(character) {
      expect plain_form("{character}iet{character}") == "iet"
    }
  }
}

test "nor does any mark that's typed for an apostrophe" {
  for mark in "'‘’‛ʼʻʽʹˈ′\u{2035}`´＇ꞌ".chars { expect plain_form("mae{mark}n") == "mae'n" }
}

test "a plain form is its own plain form" (spelling: Text) {
  expect plain_form(plain_form(spelling)) == plain_form(spelling)
}

// A spelling without its accents. Every pair of spellings is compared, so this is worked out once.
pub type Bare { letters: List<Char> }

pub fn Bare.new(spelling: Str) -> Bare {
  var letters = List<Char>()
  for letter in text_search.fold(spelling).chars { letters.push(letter) }
  Bare { letters }
}

// Whether two spellings differ by no more than their accents and one letter. This is only ever
// offered to the editor as a suggestion.
pub fn look_alike(one: Bare, other: Bare) -> Bool {
  (a, b) = (one.letters[..], other.letters[..])
  longer = max(a.size, b.size)
  if longer < 3 { return a == b }

  // What follows the odd letter has to match, and is the same length in both.
  start = shared_start(a, b)
  rest = max(longer - start - 1, 0)
  start + rest <= min(a.size, b.size) and a[a.size - rest..] == b[b.size - rest..]
}

fn shared_start(a: [Char], b: [Char]) -> Size {
  shorter = min(a.size, b.size)
  for at in 0..shorter {
    if a[at] != b[at] { return at }
  }

  shorter
}

expect look_alike(Bare("giât"), Bare(each("giat", "gât", "giatt", "iât", "giad")))
expect not look_alike(Bare("giât"), Bare(each("iet", "gate", "clwyd")))
expect look_alike(Bare("tŷ"), Bare("ty")) and not look_alike(Bare("fe"), Bare("fo"))

test "two spellings look alike just when one edit, or none, makes one into the other" {
  var spellings: List<Text> = [""]
  for _ in 0..5 {
    spellings = [Text("")] + spellings.flat_map(it => ["{it}a", "{it}b", "{it}c"])
  }

  for one in spellings {
    var edits = Set<Text>()
    for at in 0..=one.size {
      for put in ["", "a", "b", "c"] {
        edits.add("{one[..at]}{put}{one[at..]}")
        edits.add("{one[..at]}{put}{one[min(at + 1, one.size)..]}")
      }
    }

    for other in spellings {
      is_near = edits.has(other) and max(one.size, other.size) >= 3
      expect look_alike(Bare(one), Bare(other)) == (one == other or is_near)
    }
  }
}
