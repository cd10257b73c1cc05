import test_tabs { BrowserTab, css }
import server/scenarios { becomes_true, wait }
import ../account { joined }
import ../asking
import ../comments
import ../desk
import ../helpers/presses { open_press, Press }
import ../helpers/steps { asked, grant_lines, offer_lines }
import ../main { play }
import ../people { invited }
import ../requests

fn books_in(tab: BrowserTab, pile: Str) -> List<Text> { tab.texts(css("#{pile} cite")) }

test "each person's desk has what's theirs to decide, oldest first" with scenarios, test_tabs {
  play(() => {
    Press { editor, pia, ann, poem_id, .. } = open_press()
    grant_lines(editor, asked(ann, poem_id, "1-4", "Granted"), "1-4")
    _ = asked(ann, poem_id, "3-8", "Small")
    pia.send(Server.comments.add(asked(ann, poem_id, "11-18", "Large"), "Hm."))
    _ = asked(joined("bo"), poem_id, "11-18", "Bo's")

    editors = editor.open_tab("/")
    expect editors.is_visible("2 requests are waiting for you.") and editors.is_visible("1 comment")
    expect books_in(editors, "to-decide") == ["Small", "Bo's"]
    expect books_in(editors, "with-others") == ["Large"]
    expect editors.texts(css(".figures")) == [
      "4 granted + 4 new = 8 of 40, with 10 free",
      "0 granted + 8 new = 8 of 40, with 10 free",
      "4 granted + 8 new = 12 of 40, with 10 free",
    ]

    poets = pia.open_tab("/")
    expect poets.is_visible("1 request is waiting for you.")
    expect books_in(poets, "to-decide") == ["Large"] and not poets.is_visible("Lines that you hold")

    anns = ann.open_tab("/")
    expect anns.is_visible("2 requests are waiting for an answer.")
      and not anns.is_visible("1 comment")
    expect books_in(anns, "with-others") == ["Small", "Large"]
    expect anns.texts(css(".holding .end")) == ["4 of 10 free lines"]

    expect invited("raj", :poet).0.open_tab("/").is_visible("A clear desk")
  })
}

test "the header's link leads back to the desk" with scenarios, test_tabs {
  play(() => {
    tab = joined("ann").open_tab("/poems")
    tab.click("Desk")
    expect tab.address() == "/" and tab.is_visible("A clear desk")
  })
}

test "granting one request moves the applicant's other to the poet's desk"
    with scenarios, test_tabs {
  play(() => {
    Press { editor, pia, ann, poem_id, .. } = open_press()
    first = asked(ann, poem_id, "1-6", "First")
    _ = asked(ann, poem_id, "11-16", "Second")
    tab = pia.open_tab("/")
    expect tab.is_visible("Nothing is waiting for you.")
    grant_lines(editor, first, "1-6")
    expect becomes_true(15s, () => books_in(tab, "to-decide") == ["Second"])
  })
}

test "the desk lists the six requests that were closed last" with scenarios, test_tabs {
  play(() => {
    Press { editor, ann, poem_id, .. } = open_press()
    ids = ["1", "2", "3", "4", "5", "6", "7"].map(line => asked(ann, poem_id, line))
    for line in [4, 7, 1, 2, 6, 5] {
      grant_lines(editor, ids[line - 1], "{line}")
      wait(1m)
    }

    ann.send(Server.asking.withdraw(ids[2]))
    shown = ann.open_tab("/").texts(css(".requests small"))
    expect shown == [3, 5, 6, 2, 1, 7].flat_map(line => ["Sea Poems", "Line {line} · Mar 1, 2027"])
  })
}

test "a disabled applicant's waiting requests leave the desks, and come back with the account"
    with scenarios, test_tabs {
  play(() => {
    (Press { editor, pia, ann, poem_id, .. }, (bo, bo_id)) = (open_press(), invited("bo"))
    small = List.filled_by(50, number => asked(bo, poem_id, "1-2", "Small {number}"))
    for number in 0..50 { _ = asked(bo, poem_id, "1-20", "Large {number}") }
    _ = asked(ann, poem_id, "1-4", "Ann's")

    editor.send(Server.people.set_disabled(bo_id, true))
    (editors, poets) = (editor.open_tab("/"), pia.open_tab("/"))
    expect books_in(editors, "to-decide") == ["Ann's"]
      and books_in(editors, "with-others").is_empty()
    expect books_in(poets, "to-decide").is_empty() and books_in(poets, "with-others") == ["Ann's"]
    expect editor.send(Server.requests.list()).size == 101
    expect pia.send(Server.requests.list(poem_id)).size == 101

    editor.send(Server.people.set_disabled(bo_id, false))
    expect becomes_true(15s, () => editors.is_visible("51 requests are waiting for you."))
    expect becomes_true(15s, () => poets.is_visible("50 requests are waiting for you."))

    editor.send(Server.people.set_disabled(bo_id, true))
    grant_lines(editor, small[0], "1-2")
    expect editor.send(Server.desk.overview()).lately_closed.map(it => it.id) == [small[0]]
  })
}

test "standing offers have their own heading, which leaves out a disabled applicant's"
    with scenarios, test_tabs {
  play(() => {
    (Press { editor, pia, ann, poem_id, .. }, (bo, bo_id)) = (open_press(), invited("bo"))
    offer_lines(pia, asked(ann, poem_id, "1-20", "Ann's"), "1-16", "150")
    offer_lines(pia, asked(bo, poem_id, "1-20", "Bo's"), "1-20", "40.1")

    anns = ann.open_tab("/")
    expect anns.texts(css("h2")) == ["Offers waiting for payment"]
    expect anns.texts(css(".asks")) == ["You're offered lines 1–16 at $150.00, for Ann's"]
    expect anns.texts(css(".figures")) == ["0 granted + 16 on offer = 16 of 40, with 10 free"]

    tab = each(copy editor, pia).open_tab("/")
    expect tab.texts(css("h2")) == ["Offers waiting for payment"]
    expect books_in(tab, "on-offer") == ["Ann's", "Bo's"]
    editor.send(Server.people.set_disabled(bo_id, true))
    expect becomes_true(15s, () => books_in(tab, "on-offer") == ["Ann's"])
    expect not tab.screen().contains("Bo's")
  })
}
