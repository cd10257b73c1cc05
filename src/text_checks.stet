// The checks on names and titles that people type. They aren't in the saved types, so that older
// rows still load.
import calls
import unicode

// Names and titles go inside the sentences of letters and mail, so each has to show something, and
// leave the rest of its sentence alone.
pub fn fits_in_sentence(text: Str) -> Bool {
  text.chars.any(character => is_ink(character))
    and not text.chars.any(character => upsets_sentence(character))
}

pub fn check_fits_in_sentence(text: Str, field: Str? = none) {
  if not fits_in_sentence(text) {
    fail calls.invalid("That has a hidden character. Please type it afresh.", field: field)
  }
}

// A letter is made out to a name and for a book, so a speck or a blank won't do for either.
pub fn has_letter_or_digit(text: Str) -> Bool {
  text.chars.any(character => is_letter_or_digit(character) and not is_unseen(character))
}

pub fn check_name_or_book(text: Str, field: Str? = none) {
  check_fits_in_sentence(text, field: field)
  if not has_letter_or_digit(text) {
    fail calls.invalid("That needs at least one letter or digit.", field: field)
  }
}

// An earlier grant's letter may keep a name from before those checks, which nobody can now retype.
pub fn fitted_to_sentence(text: Str) -> Text {
  var fitted = ""
  for character in text.chars {
    fitted.push_char(if upsets_sentence(character) { ' ' } else { character })
  }

  fitted
}

fn is_ink(character: Char) -> Bool { not character.is_space() and not is_unseen(character) }

// Some scripts' digits, such as Ethiopic's, aren't decimal.
fn is_letter_or_digit(character: Char) -> Bool {
  unicode.is_letter(character)
    or unicode.category(character) is :decimal_number | :letter_number | :other_number
}

// Unicode counts Braille's blank, music's null notehead and the two blank hieroglyphs as symbols or
// letters, though they're drawn as nothing.
pub fn is_unseen(character: Char) -> Bool {
  unicode.is_default_ignorable(character)
    or character is '\u{2800}' | '\u{1d159}' | '\u{13441}' | '\u{13442}'
}

// Those in the two ranges set the direction of all the text that follows them.
fn upsets_sentence(character: Char) -> Bool {
  match unicode.category(character) {
    :control => character != '\t'
    :line_separator | :paragraph_separator => true
    else => character is '\u{202a}'..='\u{202e}' | '\u{2066}'..='\u{2069}'
  }
}
