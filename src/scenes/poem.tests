import test_tabs { css }
import server/scenarios
import ../account { joined }
import ../helpers/presses { open_press, Press }
import ../helpers/screens { drawn_at }
import ../helpers/steps { asked, grant_lines, revise }
import ../main { play }
import ../people { invited }
import ../revisions

// Ann holds lines 1–6 and 21, from grants that overlap. Bo holds 5–16, and has asked for 31–40.
fn press_with_grants() -> Press {
  press = open_press()
  Press { editor, pia, ann, poem_id, .. } = press
  bo = joined("bo")
  for typed in ["1-4", "3-6, 21"] { grant_lines(editor, asked(ann, poem_id, typed), typed) }
  grant_lines(pia, asked(bo, poem_id, "5-20"), "5-16")
  _ = asked(bo, poem_id, "31-40")
  press
}

test "the poet and the editor see what each applicant holds, and all together"
    with scenarios, test_tabs {
  play(() => {
    Press { editor, pia, poem_id, .. } = press_with_grants()
    for who in [editor, pia] {
      tab = who.open_tab("/poems/{poem_id}")
      expect tab.texts(css(".facts dd")) == ["40 lines", "10 lines"]
      expect tab.is_visible("17 of 40 lines, to 2 applicants in all.")
      expect tab.texts(css(".key")) == ["Granted: 1–16, 21"]
      expect drawn_at(tab, ".passage:nth-of-type(1)") == "left:0% width:40%"
      expect drawn_at(tab, ".passage:nth-of-type(2)") == "left:50% width:2.5%"
      expect tab.texts(css(".holding b")) == ["bo", "ann"]
      expect tab.texts(css(".holding .end"))
        == ["12 lines, 2 beyond the share", "7 of 10 free lines"]
      expect tab.texts(css(".holding small")) == ["Holds lines 5–16", "Holds lines 1–6, 21"]
      expect tab.texts(css(".requests a"))
        == ["Lines 31–40", "Lines 5–16", "Lines 3–6, 21", "Lines 1–4"]
    }
  })
}

test "the catalog shows an applicant their own lines, and the editor everyone's"
    with scenarios, test_tabs {
  play(() => {
    Press { editor, ann, .. } = press_with_grants()
    anns = ann.open_tab("/poems")
    expect anns.is_visible("7 lines to you")
    expect anns.attribute(css(".bar"), "aria-label") == "Granted: lines 1–6, 21"
    expect editor.open_tab("/poems").is_visible("17 lines to 2 applicants")
  })
}

test "the editor changes a poem's share, and the poet's page follows" with scenarios, test_tabs {
  play(() => {
    Press { editor, pia, poem_id, .. } = open_press()
    (editors, poets) = (editor.open_tab("/poems/{poem_id}"), pia.open_tab("/poems/{poem_id}"))
    expect poets.is_visible("None of this poem's lines has been granted.")
      and not poets.is_visible("Edit")
    editors.click("Edit")
    editors.type("Free share (%)", "12")
    editors.click("Open to new requests")
    editors.click("Save")
    expect scenarios.becomes_true(15s, () => poets.is_visible("Closed to new requests"))
    expect poets.texts(css(".facts dd")) == ["40 lines", "4 lines"]
  })
}

test "a poem is credited to its collection, and a full share isn't called too much"
    with scenarios, test_tabs {
  play(() => {
    Press { editor, ann, poem_id, .. } = open_press()
    revise(editor, poem_id, poem => { poem.collection = "Salt Ledger" })
    grant_lines(editor, asked(ann, poem_id, "1-10"), "1-10")
    tab = editor.open_tab("/poems/{poem_id}")
    expect tab.is_visible("by pia, from Salt Ledger") and tab.is_visible("10 of 10 free lines")
    tab.click("Lines 1–10")
    expect tab.is_visible("“Low Tide” by pia, from Salt Ledger. Reprinted by permission.")
  })
}

test "the editor can close a poem whose poet has left" with scenarios, test_tabs {
  play(() => {
    Press { editor, pia_id, poem_id, .. } = open_press()
    editor.send(Server.people.set_disabled(pia_id, true))
    tab = editor.open_tab("/poems/{poem_id}")
    tab.click("Edit")
    tab.click("Open to new requests")
    tab.click("Save")
    expect tab.is_visible("Closed to new requests")
  })
}

test "a share that's raised and lowered again leaves two records, for the poet and the editors alone"
    with scenarios, test_tabs {
  play(() => {
    (Press { editor, pia, pia_id, ann, poem_id }, (raj, _)) = (open_press(), invited("raj", :poet))
    (id, address) = (asked(ann, poem_id, "1-40"), "/poems/{poem_id}")
    expect not pia.open_tab(address).is_visible("Changes to this poem")

    revise(editor, poem_id, poem => { poem.free_percent = 100 })
    grant_lines(editor, id, "1-40")
    scenarios.wait(1h)
    revise(editor, poem_id, poem => { poem.free_percent = 25 })
    revise(editor, poem_id, poem => { (poem.is_open, poem.collection) = (false, "Salt Ledger") })
    for who in [pia, editor] {
      tab = who.open_tab(address)
      expect tab.texts(css(".revisions p"))
        == ["Free share: 100% to 25%", "Free share: 25% to 100%"]
      expect tab.texts(css(".revisions small"))
        == ["The editor · Mar 1, 2027, 10:00 AM", "The editor · Mar 1, 2027, 9:00 AM"]
    }

    editor.send(Server.people.set_role(pia_id, :applicant))
    for who in [ann, raj, pia] {
      expect who.send(Server.revisions.of_poem(poem_id)) is none
      expect not who.open_tab(address).is_visible("Changes to this poem")
    }
  })
}

test "two requests for the same lines are told apart by their books" with scenarios, test_tabs {
  play(() => {
    Press { ann, poem_id, .. } = open_press()
    ids = ["Sea Poems", "Shore Poems"].map(book => asked(ann, poem_id, "1-20", book))
    expect ann.open_tab("/poems/{poem_id}").texts(css(".requests cite"))
      == ["Shore Poems", "Sea Poems"]
    expect ann.open_tab("/requests/{ids[0]}").texts(css(".requests cite")) == ["Shore Poems"]
  })
}
