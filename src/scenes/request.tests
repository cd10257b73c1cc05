import calls { Edit }
import test_tabs { css }
import server/scenarios { TestClient, becomes_true, kill, start }
import ../account { joined }
import ../asking
import ../helpers/presses { open_press, Press }
import ../helpers/screens { drawn_at, style_of, sum_on }
import ../helpers/steps { asked, decline_request, grant_lines, revise }
import ../main { play }
import ../people { invited }
import ../poems
import ../requests

test "a request is drawn with the applicant's earlier grants, and no one else's"
    with scenarios, test_tabs {
  play(() => {
    Press { editor, ann, poem_id, .. } = open_press()
    grant_lines(editor, asked(ann, poem_id, "5-10"), "5-10")
    grant_lines(editor, asked(joined("bo"), poem_id, "31-40"), "31-40")
    tab = editor.open_tab("/requests/{asked(ann, poem_id, "9-18")}")

    expect tab.is_visible("ann asks for lines 9–18") and tab.is_visible("ann@example.com")
    expect tab.texts(css(".key"))
      == ["Granted: 5–8", "Granted, and asked for again: 9–10", "Asked for: 11–18"]
    expect drawn_at(tab, ".shade-held") == "left:10% width:10%"
    expect drawn_at(tab, ".shade-repeated") == "left:20% width:5%"
    expect drawn_at(tab, ".shade-new") == "left:25% width:20%"
    expect sum_on(tab) == ["6", "8", "14", "10"]
    expect ["span.shade-held", "span.shade-new", "i"].map(it => style_of(tab, ".gauge {it}"))
      == ["width:15%", "width:20%", "left:25%"]
    expect tab.is_visible("That's 4 lines over the free share.")
    expect tab.is_visible("It's waiting for pia to decide.")
    expect tab.texts(css(".requests a")) == ["Lines 5–10"]
  })
}

test "an applicant's waiting request turns into a letter for the lines granted"
    with scenarios, test_tabs {
  play(() => {
    Press { pia, ann, poem_id, .. } = open_press()
    id = asked(ann, poem_id, "1-40")
    tab = ann.open_tab("/requests/{id}")
    expect tab.is_visible("That's the whole poem.")
    expect not pia.open_tab("/requests/{id}").is_visible("ann@example.com")

    grant_lines(pia, id, "1-12", "Send me a copy.")
    expect becomes_true(15s, () => tab.is_visible("Granted in part"))
    expect tab.texts(css(".letter p")) == [
      "ann may reprint lines 1–12 of “Low Tide” by pia, in Sea Poems.",
      "This permission doesn't cover lines 13–40.",
    ]
    expect tab.texts(css(".letter dd"))
      == ["“Low Tide” by pia. Reprinted by permission.", "pia, the poet", id[24..].upper_ascii()]
    expect tab.is_visible("Send me a copy.") and not tab.is_visible("Withdraw")
    expect tab.is_visible("You hold 12 of this poem's 40 lines")
  })
}

test "a letter keeps the share that applied when it was granted" with scenarios, test_tabs {
  play(() => {
    Press { editor, ann, poem_id, .. } = open_press()
    id = asked(ann, poem_id, "1-4")
    revise(editor, poem_id, poem => { poem.free_percent = 15 })
    grant_lines(editor, id, "1-4")
    revise(editor, poem_id, poem => { poem.free_percent = 5 })
    expect ann.open_tab("/requests/{id}").is_visible("The editor, within the free share of 6 lines")
  })
}

test "a declined request shows the reason, and no letter" with scenarios, test_tabs {
  play(() => {
    Press { editor, ann, poem_id, .. } = open_press()
    id = asked(ann, poem_id, "1-4")
    decline_request(editor, id, "Not for advertising.")
    tab = ann.open_tab("/requests/{id}")
    expect tab.is_visible("Not for advertising.") and tab.count(css(".letter")) == 0
    expect tab.is_visible("You hold 0 of this poem's 40 lines")
  })
}

test "an applicant withdraws, and a stranger with the link sees nothing" with scenarios, test_tabs {
  play(() => {
    Press { ann, poem_id, .. } = open_press()
    address = "/requests/{asked(ann, poem_id, "1-4")}"
    expect joined("bo").open_tab(address).is_visible("We can't find that request.")

    tab = ann.open_tab(address)
    tab.click("Withdraw")
    tab.click("Keep it")
    expect tab.is_visible("With the editor")
    tab.click("Withdraw")
    tab.click("Withdraw it")
    expect tab.is_visible("Withdrawn")
  })
}

test "the poet and the editor see each other's comments, and the applicant no sign of them"
    with scenarios, test_tabs {
  play(() => {
    Press { editor, pia, ann, poem_id, .. } = open_press()
    address = "/requests/{asked(ann, poem_id, "1-20")}"
    (editors, poets, anns) =
      (editor.open_tab(address), pia.open_tab(address), ann.open_tab(address))
    before = anns.screen()
    for (tab, text) in [(copy poets, "Who is she?"), (copy editors, "A good editor.")] {
      tab.type("Private comment", text)
      tab.click("Add comment")
      expect tab.value("Private comment") == ""
    }

    expect becomes_true(15s, () => poets.count(css(".comment")) == 2)
    expect poets.texts(css(".comment b")) == ["You", "The editor"]
    expect editors.texts(css(".comment .typed")) == ["Who is she?", "A good editor."]
    expect anns.screen() == before and not anns.is_visible("Between poet and editor")
  })
}

test "a wrong length is put right once a request is withdrawn, and the request still opens"
    with scenarios, test_tabs {
  play(() => {
    (Press { editor, ann, poem_id, .. }, (_, raj_id)) = (open_press(), invited("raj", :poet))
    revise(editor, poem_id, poem => { (poem.length, poem.free_percent) = (400, 10) })
    id = asked(ann, poem_id, "391-400")
    expect revise(editor, poem_id, poem => { poem.length = 40 }) fails e and e.field == "length"

    ann.send(Server.asking.withdraw(id))
    revise(editor, poem_id, poem => { poem.length = 40 })
    expect ann.send(Server.poems.one(poem_id)).listing.free_lines == 4
    expect revise(editor, poem_id, poem => { poem.poet_id = raj_id }) fails e
      and e.field == "poet_id"

    if each(false, true) {
      kill()
      start([])
    }

    tab = ann.open_tab("/requests/{id}")
    expect tab.is_visible("391–400") and tab.texts(css(".scale span")) == ["Line 1", "Line 40"]
    expect tab.count(css(".passage")) == 0
  })
}

test "a poem can lose the lines that a grant left out, and the letter still names them"
    with scenarios, test_tabs {
  play(() => {
    (Press { editor, poem_id, .. }, bo) = (open_press(), joined("bo"))
    revise(editor, poem_id, poem => { (poem.length, poem.free_percent) = (400, 10) })
    id = asked(bo, poem_id, "11-12, 50-51")
    grant_lines(editor, id, "11-12")
    expect revise(editor, poem_id, poem => { poem.length = 11 }) fails e and e.field == "length"
    revise(editor, poem_id, poem => { poem.length = 12 })

    tab = bo.open_tab("/requests/{id}")
    expect tab.is_visible("This permission doesn't cover lines 50–51.")
    expect tab.is_visible("You hold 2 of this poem's 12 lines")
  })
}

fn total_shown(who: TestClient, id: Str) -> List<Text> {
  who.open_tab("/requests/{id}").texts(css(".all-applicants"))
}

test "the poet and the editor are told what all applicants would hold, and warned of the whole poem"
    with scenarios, test_tabs {
  play(() => {
    (Press { editor, pia, ann, poem_id, .. }, bo) = (open_press(), joined("bo"))
    for (name, typed) in [("cy", "1-10"), ("di", "11-20"), ("ev", "16-25")] {
      grant_lines(editor, asked(joined(name), poem_id, typed), typed)
    }

    opening = "If this were granted in full, all applicants together would hold"
    anns = asked(ann, poem_id, "21-30")
    for who in [editor, pia] {
      expect total_shown(who, anns) == ["{opening} 30 of the poem's 40 lines."]
    }

    expect total_shown(ann, anns).is_empty()
    grant_lines(editor, anns, "21-30")
    expect total_shown(editor, anns).is_empty()

    bos = asked(bo, poem_id, "31-40")
    for who in [editor, pia] {
      expect total_shown(who, bos)
        == ["{opening} 40 of the poem's 40 lines. Between them, that's the whole poem."]
    }

    expect total_shown(bo, bos).is_empty()
    grant_lines(editor, bos, "31-40")
  })
}

fn rename(editor: TestClient, was: Str, now: Str) {
  person =
    editor.send(Server.people.list()).first_where(it => it.name == was) else panic("not listed")
  _ = editor.send(Server.people.rename(person.id, Edit.of(Text(was), Text(now))))
}

test "a letter keeps its wording, and a line under it gives today's while that differs"
    with scenarios, test_tabs {
  set_time_limit(120s)  // It has to start Chromium, for the print styles.
  play(() => {
    Press { editor, ann, poem_id, .. } = open_press()
    id = asked(ann, poem_id, "1-4")
    revise(editor, poem_id, poem => { (poem.title, poem.collection) = ("Salt", "Shore") })
    grant_lines(editor, id, "1-4")
    tab = ann.open_tab("/requests/{id}")
    expect tab.is_visible("ann may reprint lines 1–4 of “Salt” by pia, in Sea Poems.")
    expect tab.is_visible("“Salt” by pia, from Shore. Reprinted by permission.")
    letter = tab.texts(css(".letter"))

    revise(editor, poem_id, poem => { (poem.title, poem.collection) = ("Brine", "Later Poems") })
    rename(editor, "ann", "Anne")
    rename(editor, "The editor", "Helen")
    tab.reload()
    expect tab.texts(css(".letter")) == letter
    expect tab.texts(css(".today"))
      == ["Today, the poem's title is “Brine” and the applicant's name is Anne."]
    expect ann.send(Server.requests.list()).map(it => "{it.title}, {it.applicant}")
      == ["Brine, Anne"]

    revise(editor, poem_id, poem => { poem.title = "Salt" })
    rename(editor, "Anne", "ann")
    tab.reload()
    expect tab.texts(css(".letter")) == letter and tab.count(css(".today")) == 0

    rename(editor, "pia", "Pia Lund")
    tab.reload()
    expect tab.texts(css(".letter")) == letter
    expect tab.texts(css(".today")) == ["Today, the poet's name is Pia Lund."]
    tab.set_printing(true)
    expect tab.is_visible("Today, the poet's name is Pia Lund.") and not tab.is_visible("Print")
  })
}
