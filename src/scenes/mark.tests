import test_tabs { BrowserTab, css }
import server/scenarios { TestClient, becomes_true, wait }
import ../account { joined, signed_in }
import ../asking
import ../helpers/presses { open_press, Press }
import ../helpers/screens { left_on, reports, tick_all }
import ../helpers/steps {
  asked, decline_request, grant_batch, grant_lines, is_with_poet, listed, offer_lines, pass_on,
  revise, stage, was_declined,
}
import ../main { play }
import ../offers

const declined = "This request has lines that the poet declined. See that refusal"
const with_poet = "This request has lines that are with the poet. See that request"

fn marks(tab: BrowserTab) -> List<Text> { tab.texts(css(".request-mark")) }

// The mark on a request's own screen, and where it links to.
fn mark_on(who: TestClient, id: Str) -> (Text, Text)? {
  tab = who.open_tab("/requests/{id}")
  (copy try marks(tab).first(), try tab.attribute(css(".request-mark a"), "href"))
}

test "lines that the poet declined are marked when they're asked for again, and a tick leaves them"
    with scenarios, test_tabs {
  play(() => {
    Press { editor, pia, ann, poem_id, .. } = open_press()
    refused = asked(ann, poem_id, "5-8", "Ad campaign")
    pass_on(editor, refused)
    decline_request(pia, refused, "Never in advertising")
    ids: List<Text> = [
      asked(ann, poem_id, "5-8", "Ad campaign"),
      asked(ann, poem_id, "8-9", "Sea Poems"),
      asked(ann, poem_id, "9-12", "Shore Poems"),
      asked(joined("bo"), poem_id, "5-8"),
    ]

    tab = editor.open_tab("/")
    tick_all(tab)
    expect reports(tab) == ["2 requests were granted."]
    expect left_on(tab)
      == ["ann, for Ad campaign", was_declined, "ann, for Sea Poems", was_declined]
    expect ids.map(id => stage(editor, id)) == [:with_editor, :with_editor, :granted, :granted]

    tab.click(css(".request-card:first-child .request-mark a"))
    expect tab.is_visible("Never in advertising")
    tab.visit("/requests/{ids[0]}")
    tab.click("Grant 4 lines")
    tab.click("Grant permission")
    expect tab.is_visible("ann holds 8 of this poem's 40 lines") and marks(tab).is_empty()
  })
}

test "only the same applicant's requests for those lines are marked, and only for the editors"
    with scenarios, test_tabs {
  play(() => {
    Press { editor, pia, pia_id, ann, poem_id } = open_press()
    refused = asked(ann, poem_id, "5-8")
    pass_on(editor, refused)
    decline_request(pia, refused)
    marked = ["5-8", "8-9"].map(typed => asked(ann, poem_id, typed))
    others: List<Text> = [
      asked(ann, poem_id, "9-12"),
      asked(joined("bo"), poem_id, "5-8"),
      asked(ann, listed(editor, "Salt", pia_id), "5-8"),
      asked(ann, poem_id, "1-20"),
    ]

    tab = editor.open_tab("/")
    expect marks(tab) == [declined, declined]
    expect tab.texts(css(".request-card:has(.request-mark) .asks"))
      == ["ann asks for lines 5–8, for Sea Poems", "ann asks for lines 8–9, for Sea Poems"]
    expect marked.all(id => mark_on(editor, id) == (declined, "/requests/{refused}"))
    expect others.all(id => mark_on(editor, id) is none)
    for who in [ann, pia] {
      expect marks(who.open_tab("/")).is_empty() and mark_on(who, marked[0]) is none
    }
  })
}

test "lines that were passed on are marked for as long as they wait" with scenarios, test_tabs {
  play(() => {
    Press { editor, ann, poem_id, .. } = open_press()
    first = asked(ann, poem_id, "5-8")
    pass_on(editor, first)
    (second, tab) = (asked(ann, poem_id, "5-7"), editor.open_tab("/"))
    tick_all(tab)
    expect left_on(tab) == ["ann, for Sea Poems", is_with_poet] and marks(tab) == [with_poet]
    expect mark_on(editor, second) == (with_poet, "/requests/{first}")

    ann.send(Server.asking.withdraw(first))
    expect becomes_true(15s, () => marks(tab).is_empty())
    tick_all(tab)
    expect stage(ann, second) is :granted
  })
}

test "a mark links to the request that was made last, even one that's newer than its own"
    with scenarios, test_tabs {
  play(() => {
    Press { editor, pia, ann, poem_id, .. } = open_press()
    (older, id, newer) =
      (asked(ann, poem_id, "1-5"), asked(ann, poem_id, "5-8"), asked(ann, poem_id, "8-9"))
    for other in [newer, older] { pass_on(editor, other) }
    decline_request(pia, older)
    expect mark_on(editor, id) == (with_poet, "/requests/{newer}")
    decline_request(pia, newer)
    expect mark_on(editor, id) == (declined, "/requests/{newer}")

    // The editor can still answer it in each of the other ways.
    if each(true, false) { pass_on(editor, id) } else { decline_request(editor, id) }
    expect mark_on(editor, id) is none
  })
}

test "no mark comes of an editor's refusal, a cancelled offer, a grant in part or a larger request"
    with scenarios, test_tabs {
  play(() => {
    Press { pia, ann, poem_id, .. } = open_press()
    history = each("declined", "declined for the poet", "cancelled", "granted in part", "waiting")
    first = asked(ann, poem_id, if history == "declined" { "5-8" } else { "1-20" })
    if history == "cancelled" { offer_lines(pia, first, "1-20", "150") }
    wait(24h * 60)
    editor = signed_in("editor")
    match history {
      "cancelled" => signed_in("pia").send(Server.offers.cancel(first, "Unpaid."))
      "granted in part" => grant_lines(signed_in("pia"), first, "1-4")
      "waiting" => {}
      else => decline_request(editor, first)
    }

    again = asked(signed_in("ann"), poem_id, "5-8")
    expect mark_on(editor, again) is none and grant_batch(editor, [again]).granted == [again]
  })
}

test "a marked request that would also complete the poem is listed for its mark" with scenarios {
  play(() => {
    Press { editor, pia, ann, poem_id, .. } = open_press()
    decline_request(pia, asked(ann, poem_id, "1-40"))
    revise(editor, poem_id, poem => { poem.free_percent = 100 })
    report = grant_batch(editor, [asked(ann, poem_id, "1-40")])
    expect report.left.map(it => it.reason) == [was_declined]
  })
}

test "declined lines are marked only while the share leaves them with the editor"
    with scenarios, test_tabs {
  play(() => {
    Press { editor, pia, ann, poem_id, .. } = open_press(title: "Salt")
    refused = asked(ann, poem_id, "1-20")
    decline_request(pia, refused)
    again = asked(ann, poem_id, "1-20")
    expect stage(editor, again) is :with_poet and mark_on(editor, again) is none

    revise(editor, poem_id, poem => { poem.free_percent = 50 })
    expect mark_on(editor, again) == (declined, "/requests/{refused}")
    tab = editor.open_tab("/")
    tick_all(tab)
    expect left_on(tab) == ["ann, for Sea Poems", was_declined]
    expect stage(editor, again) is :with_editor

    revise(editor, poem_id, poem => { poem.free_percent = 25 })
    expect stage(editor, again) is :with_poet and mark_on(editor, again) is none
  })
}
