import calls { Edit }
import test_tabs { BrowserTab, css }
import server/scenarios { TestClient, becomes_true, kill, start, wait }
import ../account { joined }
import ../asking
import ../fees
import ../helpers/presses { open_press, Press, press_with_offer }
import ../helpers/steps { asked, grant_lines, listed, offer_lines, pay, stage }
import ../main { play }
import ../people { invited }
import ../requests

// What's paid and what's unpaid.
fn totals_on(tab: BrowserTab) -> List<Text> { tab.texts(css(".stats dd")) }

fn books_on(tab: BrowserTab) -> List<Text> { tab.texts(css("#charges cite")) }

// For Pia's poem, Ann has paid 150, and Bo has withdrawn from an offer at 99 and has one standing
// at 40.10. For Raj's, Pia has paid 75.25. The offers aren't made in the order of their requests.
fn press_with_fees() -> (Press, TestClient, Text) {
  (press, (raj, raj_id), bo) = (open_press(), invited("raj", :poet), joined("bo"))
  Press { editor, pia, ann, poem_id, .. } = press
  pias = asked(pia, listed(editor, "Monsoon", raj_id), "1-20", "Pia's")
  (standing, dropped) = (asked(bo, poem_id, "1-20", "Bo's"), asked(bo, poem_id, "1-20", "Dropped"))
  anns = asked(ann, poem_id, "1-20", "Ann's")
  grant_lines(pia, asked(ann, poem_id, "21-40", "Free"), "21-40")

  for (poet, id, fee) in [
    (copy pia, copy anns, "150"),
    (copy raj, copy pias, "75.25"),
    (copy pia, copy dropped, "99"),
    (copy pia, standing, "40.10"),
  ] {
    offer_lines(poet, id, "1-20", fee)
    wait(24h)
  }

  bo.send(Server.asking.withdraw(dropped))
  pay(editor, anns, "150")
  pay(editor, pias, "75.25")
  (press, raj, raj_id)
}

test "a poet sees the fees for their own poems, and the editor everyone's, with exact totals"
    with scenarios, test_tabs {
  play(() => {
    (Press { editor, pia, .. }, raj, _) = press_with_fees()
    pias = pia.open_tab("/")
    pias.click("Fees")
    expect books_on(pias) == ["Bo's", "Ann's"] and totals_on(pias) == ["$150.00", "$40.10"]
    cells = pias.texts(css("#charges td"))
    expect cells[1..6] == ["bo", "Bo's", "$40.10", "Mar 4, 2027", "Unpaid"]
    expect cells[7..12] == ["ann", "Ann's", "$150.00", "Mar 1, 2027", "Mar 5, 2027"]
    expect not pias.is_visible("Totals for each poet")

    rajs = raj.open_tab("/fees")
    expect books_on(rajs) == ["Pia's"] and totals_on(rajs) == ["$75.25", "$0.00"]

    editors = editor.open_tab("/fees")
    expect books_on(editors) == ["Bo's", "Pia's", "Ann's"]
    expect editors.texts(css("#charges a")) == ["Low Tide", "Monsoon", "Low Tide"]
    expect totals_on(editors) == ["$225.25", "$40.10"]
    expect editors.texts(css("#by-poet td"))
      == ["pia", "$150.00", "$40.10", "raj", "$75.25", "$0.00"]
    for _ in 0..2 { editors.click("Amount") }
    expect books_on(editors) == ["Ann's", "Pia's", "Bo's"]
  })
}

test "an offer stands though its lines are granted free, and its fee can still be recorded"
    with scenarios, test_tabs {
  play(() => {
    Press { editor, pia, ann, poem_id, .. } = open_press(title: "Salt")
    offered = asked(ann, poem_id, "1-20", "Sea Poems")
    offer_lines(pia, offered, "1-20", "150")
    free = asked(ann, poem_id, "1-20", "Shore Poems")
    grant_lines(pia, free, "1-20")
    expect stage(ann, offered) is :on_offer
    expect totals_on(editor.open_tab("/fees")) == ["$0.00", "$150.00"]

    pay(editor, offered, "150")
    for (id, book) in [(offered, "Sea Poems"), (free, "Shore Poems")] {
      tab = ann.open_tab("/requests/{id}")
      expect tab.is_visible("ann may reprint lines 1–20 of “Salt” by pia, in {book}.")
      expect tab.is_visible("You hold 20 of this poem's 40 lines")
    }

    expect totals_on(editor.open_tab("/fees")) == ["$150.00", "$0.00"]
  })
}

test "a search for an offer's reference finds its row, and leaves the totals as they were"
    with scenarios, test_tabs {
  play(() => {
    Press { editor, pia, ann, poem_id, .. } = open_press(title: "Salt")
    anns = asked(ann, poem_id, "1-20", "Ann's")
    offer_lines(pia, anns, "1-20", "150")
    offer_lines(pia, asked(joined("bo"), poem_id, "1-20", "Bo's"), "1-20", "40")
    reference = copy ann.open_tab("/requests/{anns}").texts(css(".offer .reference"))[0]

    tab = editor.open_tab("/fees")
    expect books_on(tab) == ["Bo's", "Ann's"]
    tab.type(css("#charges input[type=search]"), reference)
    wait(1s)
    expect books_on(tab) == ["Ann's"] and totals_on(tab) == ["$0.00", "$190.00"]
  })
}

test "two poets with one name have their own totals" with scenarios {
  play(() => {
    (Press { editor, .. }, _, raj_id) = press_with_fees()
    _ = editor.send(Server.people.rename(raj_id, Edit.of("raj", "pia")))
    expect editor.send(Server.fees.statement()).by_poet.map(it => "{it.poet} {it.totals.paid}")
      == ["pia 150.00", "pia 75.25"]
  })
}

test "an applicant has no fees screen, and a former poet sees no fee but their own"
    with scenarios, test_tabs {
  play(() => {
    (Press { editor, pia, pia_id, ann, .. }, _, _) = press_with_fees()
    editor.send(Server.people.set_role(pia_id, :applicant))
    for who in [ann, copy pia] {
      expect not who.open_tab("/").is_visible("Fees")
      expect who.open_tab("/fees").is_visible("Only poets and editors have a list of fees.")
    }

    expect pia.send(Server.requests.list()).map(it => "{it.offer?.fee else 0}") == ["75.25"]
  })
}

test "a press with no offers has no fees" with scenarios, test_tabs {
  play(() => {
    Press { editor, pia, .. } = open_press()
    tab = each(editor, pia).open_tab("/fees")
    expect tab.is_visible("There are no standing offers or paid fees.")
    expect totals_on(tab) == ["$0.00", "$0.00"]
  })
}

test "only an editor says how to pay, in up to 500 characters, and a standing offer shows it"
    with scenarios, test_tabs {
  play(() => {
    (Press { editor, pia, ann, .. }, id) = press_with_offer()
    anns = ann.open_tab("/requests/{id}")
    expect anns.is_visible("Please ask the press.")
    expect not pia.open_tab("/fees").is_visible("How to pay")
    for who in [pia, copy ann] {
      expect who.send(Server.fees.how_to_pay()) fails e and e.kind is :forbidden
      expect who.send(Server.fees.set_how_to_pay(Edit.of("", "To me"))) fails e
        and e.kind is :forbidden
    }

    editors = editor.open_tab("/fees")
    editors.type("How to pay", "é".repeat(501))
    editors.click("Save")
    expect editors.is_visible("Keep this to 500 characters.")
    for text in ["é".repeat(500), "By check to the press"] {
      editors.type("How to pay", text)
      editors.click("Save")
      expect becomes_true(15s, () => anns.is_visible(text))
    }

    kill()
    start([])
    expect ann.send(Server.requests.one(id)).how_to_pay == "By check to the press"
    ann.send(Server.asking.withdraw(id))
    expect ann.send(Server.requests.one(id)).how_to_pay is none
  })
}
