import test_tabs { BrowserTab, css }
import server/scenarios { becomes_true, kill, start, wait }
import ../account { joined }
import ../asking
import ../helpers/mailboxes { after_mail, mails_to }
import ../helpers/presses { open_press, Press, Three, three_requests }
import ../helpers/screens { confirm_batch, left_on, reports, tick_all }
import ../helpers/steps { asked, decline_request, listed, stage, would_complete }
import ../main { play }
import ../people { invited }
import ../requests

const anns_salt = "Tick lines 1–10 of Salt for ann, in Sea Poems"
const anns_tide = "Tick lines 5–8 of Tide for ann, in Sea Poems"
const bos_salt = "Tick lines 11–20 of Salt for bo, in A Reader"
const note = "A note or conditions for every letter (optional)"

fn boxes(tab: BrowserTab) -> Int { tab.count(css("[type=checkbox]")) }

fn ticks(tab: BrowserTab) -> List<Bool> {
  [anns_salt, anns_tide, bos_salt].map(box => tab.is_checked(box))
}

test "the editor ticks all and confirms once, and each request gets its letter and its mail"
    with scenarios, test_tabs {
  play(() => {
    (Three { editor, ids, .. }, since) = (three_requests(), after_mail())
    tab = editor.open_tab("/")
    tab.click("Tick all")
    expect ticks(tab) == [true, true, true] and tab.is_visible("3 ticked")
    tab.click("Grant ticked")
    expect tab.is_visible("Grant 3 requests in full?")
    tab.type(note, "First edition only")
    tab.set_network(each(:ok, :lost_reply(1)))
    tab.click("Grant permission")
    expect becomes_true(45s, () => reports(tab) == ["3 requests were granted."])
    expect tab.is_visible("Nothing is waiting for you.") and boxes(tab) == 0
    expect not tab.is_visible("Grant ticked") and tab.count(css(".report li")) == 0

    references = ids.map(id => {
      tab.visit("/requests/{id}")
      expect tab.is_visible("First edition only")
      expect tab.is_visible("The editor, within the free share of 10 lines")
      tab.texts(css(".letter .reference"))[0]
    })

    expect Set.of(references).size == 3
    (anns, bos) = (mails_to("ann", since), mails_to("bo", since))
    expect (anns.size, bos.size) == (2, 1)
    expect not (anns + bos).any(mail => mail.contains("First edition"))
  })
}

test "nothing is granted without a tick, a confirmation and a note that fits, and then only what's ticked"
    with scenarios, test_tabs {
  play(() => {
    Three { editor, ann, ids, .. } = three_requests()
    tab = editor.open_tab("/")
    expect ticks(tab) == [false, false, false] and tab.is_disabled("Grant ticked")
    for box in [anns_salt, bos_salt, anns_tide, bos_salt] { tab.click(box) }
    tab.click("Grant ticked")
    expect tab.is_visible("Grant 2 requests in full?")
    tab.type(note, "On second thoughts")
    if each(true, false) { tab.click("Cancel") } else { tab.press("escape") }
    expect ticks(tab) == [true, true, false] and ids.all(id => stage(editor, id) is :with_editor)

    tab.click("Grant ticked")
    expect tab.value(note) == ""
    tab.type(note, "é".repeat(2_001))
    tab.click("Grant permission")
    expect tab.is_visible("Keep this to 2,000 characters.")
    expect ids.all(id => stage(editor, id) is :with_editor)

    tab.type(note, "")
    tab.click("Grant permission")
    expect reports(tab) == ["2 requests were granted."] and tab.is_focused(css(".report"))
    expect ids.map(id => stage(editor, id)) == [:granted, :granted, :with_editor]
    expect ann.send(Server.requests.one(ids[0])).answer?.note == ""
    expect not tab.is_checked(bos_salt) and tab.is_disabled("Grant ticked")
  })
}

test "ticks can be cleared, and don't come back with the screen" with scenarios, test_tabs {
  play(() => {
    tab = three_requests().editor.open_tab("/")
    tab.click(anns_salt)
    match each("untick", "reload", "back", "link") {
      "untick" => tab.click("Untick all")
      "reload" => tab.reload()
      way => {
        tab.click("Poems")
        if way == "back" { tab.back() } else { tab.click("Desk") }
      }
    }

    wait(5s)
    expect ticks(tab) == [false, false, false] and tab.is_disabled("Grant ticked")
  })
}

test "a request that comes after Tick all isn't granted" with scenarios, test_tabs {
  play(() => {
    Press { editor, ann, poem_id, .. } = open_press()
    _ = asked(ann, poem_id, "1")
    tab = editor.open_tab("/")
    tab.click("Tick all")
    later = asked(ann, poem_id, "2")
    expect becomes_true(15s, () => boxes(tab) == 2)
    confirm_batch(tab)
    expect reports(tab) == ["1 request was granted."] and stage(ann, later) is :with_editor
  })
}

test "the screen lists those that were withdrawn or declined, however late it learns of them"
    with scenarios, test_tabs {
  play(() => {
    (Three { editor, bo, ids, .. }, (ed, _)) = (three_requests(), invited("ed", :editor))
    (tab, since) = (editor.open_tab("/"), after_mail())
    tab.click("Tick all")
    presses_made = each(0, 1, 2)
    if presses_made >= 1 { tab.click("Grant ticked") }
    if presses_made == 2 {
      tab.set_network(:late_request(5s))
      tab.click("Grant permission")
    }

    bo.send(Server.asking.withdraw(ids[2]))
    decline_request(ed, ids[1])
    if presses_made == 0 {
      expect becomes_true(15s, () => tab.is_visible("3 ticked, 2 no longer to decide here"))
      tab.click("Grant ticked")
    }

    if presses_made < 2 {
      wait(15s)
      expect tab.is_visible("Grant 3 requests in full?")
      tab.click("Grant permission")
    }

    // By then the late confirmation has arrived, as well as any that the page sent in its place.
    wait(1m)
    expect reports(tab) == ["1 request was granted."] and mails_to("ann", since).size == 2
    expect tab.is_visible("2 requests couldn't be granted.")
    expect tab.texts(css(".report li a, .report li small, .report li p")) == [
      "Tide",
      "ann, for Sea Poems",
      "This request has already been declined.",
      "Salt",
      "bo, for A Reader",
      "This request has been withdrawn.",
    ]

    tab.set_network(:ok)
    tab.click(css(".report a", text: "Salt"))
    expect tab.address() == "/requests/{ids[2]}" and tab.count(css(".letter")) == 0
    tab.back()
    expect tab.is_visible("Nothing is waiting for you.") and reports(tab).is_empty()
  })
}

test "each report stays until it's dismissed" with scenarios, test_tabs {
  play(() => {
    Three { editor, bo, ids, .. } = three_requests()
    tab = editor.open_tab("/")
    tab.click(anns_salt)
    confirm_batch(tab)
    tab.click(bos_salt)
    bo.send(Server.asking.withdraw(ids[2]))
    confirm_batch(tab)
    wait(10m)
    expect reports(tab) == ["1 request was granted.", "No request was granted."]
    tab.click(css(".report:first-child button"))
    expect reports(tab) == ["No request was granted."]
    expect tab.is_visible("1 request couldn't be granted.")
    tab.click("Dismiss")
    expect reports(tab).is_empty()
  })
}

test "a confirmation that's been sent can't be backed out of, and is reported truly after an outage"
    with scenarios, test_tabs {
  play(() => {
    Three { editor, ids, .. } = three_requests()
    tab = editor.open_tab("/")
    tab.click("Tick all")
    tab.click("Grant ticked")
    tab.set_network(:lost_reply(1_000))
    tab.click("Grant permission")
    tab.press("escape")
    expect tab.is_visible("Grant 3 requests in full?") and tab.is_disabled("Cancel")

    wait(2m)
    expect reports(tab).is_empty() and ids.all(id => stage(editor, id) is :granted)
    tab.set_network(:ok)
    tab.click("Grant permission")
    expect becomes_true(45s, () => reports(tab) == ["3 requests were granted."])
  })
}

test "only a request that's with the editor has a tick box, and only on an editor's screen"
    with scenarios, test_tabs {
  play(() => {
    (Press { editor, pia, pia_id, ann, poem_id }, (raj, raj_id), bo) =
      (open_press(), invited("raj", :poet), joined("bo"))
    _ = asked(ann, poem_id, "1-20")
    _ = asked(bo, listed(editor, "Tide", raj_id), "1-5")
    for who in [copy pia, raj, ann, bo] {
      theirs = who.open_tab("/")
      expect theirs.count(css(".request-card")) == 1
      expect boxes(theirs) == 0 and not theirs.is_visible("Tick all")
    }

    // Ann's is among those to decide if its poet has left, or is this editor.
    way = each("usual", "poet has left", "editor is the poet")
    if way == "poet has left" { editor.send(Server.people.set_disabled(pia_id, true)) }
    if way == "editor is the poet" { editor.send(Server.people.set_role(pia_id, :editor)) }
    tab = (if way == "editor is the poet" { pia } else { editor }).open_tab("/")
    tab.click("Tick all")
    expect boxes(tab) == 1 and tab.is_visible("1 ticked")
    expect tab.is_checked("Tick lines 1–5 of Tide for bo, in Sea Poems")
  })
}

test "of 101 requests the oldest 100 are ticked and granted, and the last can't be ticked too"
    with scenarios, test_tabs {
  set_time_limit(2m)
  play(() => {
    (Press { editor, pia_id, ann, .. }, bo) = (open_press(), joined("bo"))
    ids = List.filled_by(101, number => {
      asked(if number % 2 == 0 { ann } else { bo }, listed(editor, "Poem {number}", pia_id), "1")
    })

    (tab, newest) = (editor.open_tab("/"), "Tick line 1 of Poem 100 for ann, in Sea Poems")
    tab.click("Tick all")
    expect tab.is_visible("100 ticked, the most at once")
    expect tab.is_disabled(newest) and not tab.is_checked(newest)
    oldest = "Tick line 1 of Poem 0 for ann, in Sea Poems"
    tab.click(oldest)
    expect tab.is_enabled(newest)
    tab.click(oldest)
    confirm_batch(tab)
    expect reports(tab) == ["100 requests were granted."] and tab.is_enabled(newest)

    kill()
    start([])
    expect ids.filter(id => editor.send(Server.requests.one(id)).letter is not none) == ids[..100]
    expect stage(editor, ids[100]) is :with_editor
  })
}

test "a tick leaves the request that would complete the poem, and its own screen can grant it"
    with scenarios, test_tabs {
  play(() => {
    (Press { editor, ann, poem_id, .. }, di) = (open_press(), joined("di"))
    for (who, typed) in [(copy ann, "1-10"), (joined("bo"), "11-20"), (joined("cy"), "21-30")] {
      _ = asked(who, poem_id, typed)
    }

    (dis, since, tab) = (asked(di, poem_id, "31-40"), after_mail(), editor.open_tab("/"))
    tick_all(tab)
    expect reports(tab) == ["3 requests were granted."]
    expect left_on(tab) == ["di, for Sea Poems", would_complete]
    expect di.send(Server.requests.one(dis)).letter is none and mails_to("di", since).is_empty()

    tab.click(css(".report a"))
    expect tab.is_visible("With the editor")
    expect tab.has_text(css(".all-applicants.warning"), "would hold 40 of the poem's 40 lines")
    tab.click("Grant 10 lines")
    tab.click("Grant permission")
    expect stage(di, dis) is :granted

    _ = asked(ann, poem_id, "1-5", "Shore Poems")
    tick_all(tab)
    expect reports(tab) == ["1 request was granted."] and left_on(tab).is_empty()
  })
}
