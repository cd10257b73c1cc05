// Which titles count as the same, whether they're of poems or of books.
import unicode
import ./text_checks { is_unseen }

// Two titles are the same if they have the same key. It leaves out what depends on whether a title
// was typed or pasted from a typeset page, such as soft hyphens, curly quotes and long dashes.
pub fn title_key(title: Str) -> Text {
  // NFKC takes some marks apart, such as ´, and makes others out of their wide or narrow forms.
  plain = with_plain_marks(unicode.nfkc(with_plain_marks(title)))
  spaced = unicode.words(plain).join(" ").replace("- -", "-").replace(" '", "'").replace("' ", "'")
  with_one_i(unicode.name_key(spaced))
}

fn with_plain_marks(title: Str) -> Text {
  var plain = ""
  for character in title.chars {
    if is_quote_mark(character) {
      plain.add("'")
    } else if unicode.category(character) is :dash_punctuation or character == '−' {
      plain.add(" - ")
    } else if not is_unseen(character) {
      plain.push_char(character)
    }
  }

  plain
}

// With these are the accents and primes that people type in their place.
fn is_quote_mark(character: Char) -> Bool {
  character is '\'' | '"' | '‘'..='\u{201f}' | '⹂' | '‹' | '›' | '«' | '»'
    or character is '「'..='』' | '\u{301d}'..='\u{301f}'
    or character is 'ʼ' | '´' | '`' | '′' | '\u{2033}'
}

// Turkish pairs i with İ and ı with I, and other languages pair i with I, so all four count as one.
// İ comes here as an i and a dot, which may have other accents between them.
fn with_one_i(lower_case: Str) -> Text {
  var merged = "", is_on_i = false
  for character in unicode.nfd(lower_case).replace("ı", "i").chars {
    if unicode.mark_category(character) is none { is_on_i = character == 'i' }
    if not (is_on_i and character == '\u{307}') { merged.push_char(character) }
  }

  merged
}
