import calls { Edit }
import server/scenarios { anonymous }
import ./account
import ./helpers/characters { all_unseen, all_with }
import ./helpers/presses { open_press, Press }
import ./helpers/steps { asked, listed, revise, stage }
import ./main { play }
import ./people

test "a name fits in a sentence whatever its script, with the marks that its script needs" {
  name = each(
    "Seán O’Brien",
    "李白",
    "יהודה עמיחי\u{200f}",
    "مهدی\u{200c}اخوان",
    "Low\u{a0}Ti\u{ad}de\t",
    "…",
  )

  expect fits_in_sentence(name) and fitted_to_sentence(name) == name
}

test "nothing fits in a sentence that could break it or turn it round, or that shows nothing" {
  hidden = each(
    "\n\r\u{0}\u{b}\u{c}\u{1b}\u{7f}\u{85}\u{2028}\u{2029}".chars.list()
      + "\u{202a}\u{202b}\u{202c}\u{202d}\u{202e}\u{2066}\u{2067}\u{2068}\u{2069}".chars.list()
  )

  expect not fits_in_sentence(each("{hidden}Di", "D{hidden}i", "Di{hidden}"))
  expect fitted_to_sentence("Di{hidden}Lund") == "Di Lund"
  expect not fits_in_sentence(each("", " \t", "\u{ad}", "\u{3164}\u{a0}", "\u{200e}\u{200b}"))
}

test "of all characters, just the letters and numerals that can be seen will do for a name" {
  (unseen, letters) = (Set.of(all_unseen()), Set.of(all_with("Letter") + all_with("Number")))
  wrong = all_with("Assigned").filter(character => {
    has_letter_or_digit("{character}") != (letters.has(character) and not unseen.has(character))
  })

  expect wrong == []
}

test "no character that can't be seen will do for a title" {
  expect all_unseen().filter(unseen => fits_in_sentence(" {unseen}{unseen}")) == []
}

// ## Where each is typed

test "nobody joins with a name that would garble a letter or a mail, or can't be seen"
    with scenarios {
  play(() => {
    name = each("Di\u{202e}", "Sign in at\n\nhttps://evil.example\n\nDi", "\u{3164}")
    expect anonymous().send(Server.account.join(name, "di@example.com", "a-password", none)) fails e
      and e.field == "name"
  })
}

test "wherever a name or a title is typed, a hidden character is refused at its field"
    with scenarios {
  play(() => {
    Press { editor, pia_id, ann, poem_id, .. } = open_press()
    text = "Ebb\u{202e}"
    expect listed(editor, text, pia_id) fails e and e.field == "title"
    expect revise(editor, poem_id, poem => { poem.title = text }) fails e and e.field == "title"
    expect revise(editor, poem_id, poem => { poem.collection = text }) fails e
      and e.field == "collection"
    expect asked(ann, poem_id, "1", text) fails e and e.field == "publication"
    expect editor.send(Server.people.invite(text, "bo@example.com", :poet)) fails e
      and e.field == "name"
    expect editor.send(Server.people.rename(pia_id, Edit.of("pia", text))) fails e
      and e.message == "That has a hidden character. Please type it afresh."
  })
}

test "a name or a book's title is refused unless it has a letter or a digit that can be seen"
    with scenarios {
  play(() => {
    Press { editor, pia_id, ann, poem_id, .. } = open_press()
    text = each("\u{2800}", "\u{1d159}", ".", "\u{301}")
    expect anonymous().send(Server.account.join(text, "di@example.com", "a-password", none)) fails e
      and e.field == "name"
    expect editor.send(Server.people.invite(text, "bo@example.com", :poet)) fails e
      and e.field == "name"
    expect editor.send(Server.people.rename(pia_id, Edit.of("pia", text))) fails e
      and e.kind is :invalid
    expect asked(ann, poem_id, "1", text) fails e and e.field == "publication"
  })
}

test "a name or a book's title can be in any script, or only digits" with scenarios {
  play(() => {
    Press { editor, pia_id, ann, poem_id, .. } = open_press()
    text = each("李", "Zoë", "1984")
    anonymous().send(Server.account.join(text, "di@example.com", "a-password", none))
    editor.send(Server.people.invite(text, "bo@example.com", :poet))
    expect editor.send(Server.people.rename(pia_id, Edit.of("pia", text))) == text
    expect stage(ann, asked(ann, poem_id, "1", text)) is :with_editor
  })
}

test "a poem's title or collection can be only a symbol, but not one that's blank" with scenarios {
  play(() => {
    Press { editor, pia_id, poem_id, .. } = open_press()
    for symbol in ["?", "∞"] {
      revise(editor, listed(editor, symbol, pia_id), poem => { poem.collection = symbol })
    }

    blank = each("\u{2800}", "\u{1d159}")
    expect listed(editor, blank, pia_id) fails e and e.field == "title"
    expect listed(editor, "Low Tide{blank}", pia_id) fails e and e.message.contains("already has")
    expect revise(editor, poem_id, poem => { poem.title = blank }) fails e and e.field == "title"
    expect revise(editor, poem_id, poem => { poem.collection = blank }) fails e
      and e.field == "collection"
  })
}
