// The proof that a poem is listed once goes by `title_key`, so these say which titles are the same.
import ./helpers/characters { all_unseen, all_with }

test "capitals, spacing and characters that can't be seen don't make another title" {
  pasted = each(
    " CAFÉ  at\tnight\n",
    "Café\u{a0}at\u{2009}Night",
    "Cafe\u{301} at Night",
    "Ca\u{ad}fé at Night",
    "Café \u{200b} at\u{2060} Night",
  )

  expect title_key(pasted) == title_key("Café at Night")
}

type Piece = word | turkish | number | apostrophe | quotation | dash | ellipsis | comma

// The first is how a keyboard gives it, and the rest how a book or a word processor might.
table forms_of(piece: Piece) -> List<Text> {
  :word       => ["fine", "ﬁne", "FINE", "ｆｉｎｅ"]
  :turkish    => ["ilik", "ılık", "ILIK", "İLİK", "I\u{307}Lİk", "i\u{307}lik"]
  :number     => [" II ", " Ⅱ ", " ii "]
  :apostrophe => ["o'er", "o’er", "o‘er", "oʼer", "o´er", "o`er", "o′er"]
  :quotation  => ["\"go\"", "“go”", "‘go’", "„go“", "«go»", "'go'", "「go」", " «\u{202f}go » "]
  :dash       => ["a-b", "a--b", "a - b", "a‐b", "a‑b", "a – b", "a—b", "a―b", "a−b"]
  :ellipsis   => ["...", "…"]
  :comma      => [",", "，"]
}

test "a title is the same however it's typeset" (pieces: List<(Piece, u8)>) {
  typed = pieces.map(((piece, _)) => copy forms_of(piece)[0])
  typeset = pieces.map(((piece, choice)) => {
    forms = forms_of(piece)
    copy forms[Int(choice) % forms.size]
  })

  expect title_key(typeset.join("")) == title_key(typed.join(""))
}

test "titles that read differently are different" {
  (a, b) = each(
    ("Away", "A Way"),
    ("Sonnet 1", "Sonnet 11"),
    ("Rose", "Rosé"),
    ("Şiir", "Siir"),
    ("Żal", "Zal"),
    ("Oui", "“Oui”"),
    ("Poets’ End", "Poet’s End"),
    ("潮", "月"),
    ("We’ll", "Well"),
    ("Why", "Why?"),
    ("1–2", "12"),
  )
  expect title_key(a) != title_key(b)
}

test "no character that can't be seen makes another title" {
  expect all_unseen().filter(unseen => title_key("{unseen}Sa{unseen}lt {unseen}") != "salt") == []
}

// Turkish pairs i with İ, and ı with I.
fn upper_in_turkish(text: Str) -> Text { unicode.upper(text.replace("i", "İ")) }

fn lower_in_turkish(text: Str) -> Text { unicode.lower(text.replace("I", "ı").replace("İ", "i")) }

test "no letter's capital makes another title, in Turkish or any other language" {
  wrong = all_with("Cased").filter(letter => {
    ["{letter}", unicode.nfd("{letter}")].any(title => {
      forms = [
        unicode.upper(title),
        unicode.lower(title),
        upper_in_turkish(title),
        lower_in_turkish(title),
      ]
      forms.any(form => title_key(form) != title_key("{letter}"))
    })
  })

  expect wrong == []
}

test "every accent makes another title, but for the dot on an i" {
  ignored = all_with("Letter").filter(letter => {
    parts = unicode.nfd("{letter}").chars.list()
    parts.size > 1 and title_key("{letter}") == title_key("{parts[0]}")
  })

  expect ignored == ['İ']
}

test "no quotation mark makes another title, and nor does a space beside one" {
  (outside, inside) = (each("", " "), each("", " ", "\u{202f}", "\u{3000} "))
  wrong = all_with("Quotation_Mark").filter(mark => {
    title_key("Say{outside}{mark}{inside}oui{inside}{mark}{outside}now")
      != title_key(`Say "oui" now`)
  })

  expect wrong == []
}
