import test_tabs { css }
import server/scenarios { kill, start, wait }
import ../account { joined, signed_in }
import ../asking { asked, open_press, Press }
import ../deciding { grant_lines, offer_lines }
import ../main { play }
import ../offers { pay }
import ../people
import ../poems { revise }
import ../requests
import ./poem { drawn_at, style_of }
import ./request { sum_on }

test "an offer outlasts a new share, title and length and its poet's account, and its letter is of the day it's paid"
    with scenarios, test_tabs {
  play(() => {
    Press { editor, pia, pia_id, ann, poem_id } = open_press()
    id = asked(ann, poem_id, "1-20")
    offer_lines(pia, id, "1-16", "80")
    expect revise(editor, poem_id, poem => { poem.length = 15 }) fails e and e.field == "length"
    revise(editor, poem_id, poem => { poem.length = 16 })
    revise(editor, poem_id, poem => { (poem.free_percent, poem.title) = (100, "Brine") })
    editor.send(
      each(Server.people.set_disabled(pia_id, true), Server.people.set_role(pia_id, :applicant))
    )
    kill()
    start([])

    offer = ann.send(Server.requests.one(id)).summary.offer else panic("it was offered")
    expect offer.lines.text() == "1–16" and offer.fee == 80
    expect grant_lines(editor, id, "1-16") fails e and e.kind is :forbidden
    wait(24h * 10)
    pay(signed_in("editor"), id, "80")

    tab = signed_in("ann").open_tab("/requests/{id}")
    expect tab.is_visible("ann may reprint lines 1–16 of “Brine” by pia, in Sea Poems.")
    expect tab.is_visible("Granted on March 11, 2027 by") and tab.count(css(".today")) == 0
    expect tab.texts(css(".letter dd"))[1..3] == ["$80.00, paid", "pia, the poet"]
    expect tab.is_visible("The editor recorded the payment on Mar 11, 2027, 9:00 AM.")
  })
}

test "lines on offer are drawn and added up apart from granted ones" with scenarios, test_tabs {
  play(() => {
    Press { editor, pia, ann, poem_id, .. } = open_press()
    grant_lines(editor, asked(ann, poem_id, "1-4"), "1-4")
    offer_lines(pia, asked(ann, poem_id, "3-20"), "3-16", "150")
    tab = pia.open_tab("/requests/{asked(ann, poem_id, "15-22")}")

    expect tab.texts(css(".key")) == [
      "Granted: 1–4",
      "On offer: 5–14",
      "On offer, and asked for again: 15–16",
      "Asked for: 17–22",
    ]
    expect drawn_at(tab, ".mark-on_offer") == "left:10% width:25%"
    expect sum_on(tab) == ["4", "12", "6", "22", "10"]
    expect style_of(tab, ".gauge .mark-on_offer") == "width:30%"
    expect tab.texts(css(".requests a")) == ["Lines 3–16", "Lines 1–4"]

    tab.visit("/poems/{poem_id}")
    expect tab.texts(css(".key")) == ["Granted: 1–4"]
  })
}

test "an offer counts in the total of all applicants, and in its own applicant's next request"
    with scenarios, test_tabs {
  play(() => {
    (Press { pia, ann, poem_id, .. }, bo) = (open_press(), joined("bo"))
    offer_lines(pia, asked(ann, poem_id, "1-30"), "1-30", "150")
    for (who, expected) in [(copy ann, "0 30 10 40 10"), (copy bo, "0 10 10 10")] {
      form = who.open_tab("/poems/{poem_id}")
      form.type("Which lines?", "31-40")
      expect sum_on(form).join(" ") == expected
    }

    anns = pia.open_tab("/requests/{asked(ann, poem_id, "31-40")}")
    bos = pia.open_tab("/requests/{asked(bo, poem_id, "31-40")}")
    expect anns.texts(css(".sum dt"))[..4]
      == ["Already granted", "On offer", "New lines", "Together"]
    expect sum_on(anns) == ["0", "30", "10", "40", "10"] and bos.is_visible("With the editor")
    for tab in [anns, bos] {
      expect tab.texts(css(".all-applicants")) == [
        "If this were granted in full, and every offer paid for, all applicants together would hold 40 of the poem's 40 lines. Between them, that's the whole poem.",
      ]
    }
  })
}
