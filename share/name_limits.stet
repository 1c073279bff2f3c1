// What an editor may type as a paper reader's name. The form checks this too.
import unicode
import ./visible_text { visible }

pub fn is_paper_name(text: Str) -> Bool {
  text.char_count() <= 100
    and not text.chars.any(it => it is '\n'..='\r' | '\u{85}' | '\u{2028}' | '\u{2029}')
    and not unicode.trim(visible(text)).is_empty()
}

expect is_paper_name("Mair Jones, Tŷ Isaf") and is_paper_name("ŵ".repeat(100))
expect not is_paper_name(each("", " \u{a0}", "\u{200b}", "Mair\nJones", "Mair\u{2028}Jones"))
expect not is_paper_name("a".repeat(101))
