import test_tabs { css }
import server/scenarios { becomes_true, kill, start, wait }
import ../account { joined, signed_in }
import ../helpers/presses { open_press, Press, press_with_offer }
import ../helpers/screens { drawn_at, style_of, sum_on }
import ../helpers/steps { asked, grant_lines, offer_lines, pass_on, pay, revise, stage }
import ../main { play }
import ../people
import ../requests

test "an offer outlasts a new share, title and length and its poet's account, and its letter is of the day it's paid"
    with scenarios, test_tabs {
  play(() => {
    Press { editor, pia, pia_id, ann, poem_id } = open_press()
    id = asked(ann, poem_id, "1-20")
    offer_lines(pia, id, "1-16", "80")
    expect revise(editor, poem_id, poem => { poem.length = 15 }) fails e and e.field == "length"
    revise(editor, poem_id, poem => { poem.length = 16 })
    revise(editor, poem_id, poem => { (poem.free_percent, poem.title) = (100, "Brine") })
    editor.send(
      each(Server.people.set_disabled(pia_id, true), Server.people.set_role(pia_id, :applicant))
    )
    kill()
    start([])

    offer = ann.send(Server.requests.one(id)).summary.offer else panic("it was offered")
    expect offer.lines.text() == "1–16" and offer.fee == 80
    expect grant_lines(editor, id, "1-16") fails e and e.kind is :forbidden
    wait(24h * 10)
    pay(signed_in("editor"), id, "80")

    tab = signed_in("ann").open_tab("/requests/{id}")
    expect tab.is_visible("ann may reprint lines 1–16 of “Brine” by pia, in Sea Poems.")
    expect tab.is_visible("Granted on March 11, 2027 by") and tab.count(css(".today")) == 0
    expect tab.texts(css(".letter dd"))[1..3] == ["$80.00, paid", "pia, the poet"]
    expect tab.is_visible("The editor recorded the payment on Mar 11, 2027, 9:00 AM.")
  })
}

test "lines on offer are drawn and added up apart from granted ones" with scenarios, test_tabs {
  play(() => {
    Press { editor, pia, ann, poem_id, .. } = open_press()
    grant_lines(editor, asked(ann, poem_id, "1-4"), "1-4")
    offer_lines(pia, asked(ann, poem_id, "3-20"), "3-16", "150")
    tab = pia.open_tab("/requests/{asked(ann, poem_id, "15-22")}")

    expect tab.texts(css(".key")) == [
      "Granted: 1–4",
      "On offer: 5–14",
      "On offer, and asked for again: 15–16",
      "Asked for: 17–22",
    ]
    expect drawn_at(tab, ".shade-on_offer") == "left:10% width:25%"
    expect sum_on(tab) == ["4", "12", "6", "22", "10"]
    expect style_of(tab, ".gauge .shade-on_offer") == "width:30%"
    expect tab.texts(css(".requests a")) == ["Lines 3–16", "Lines 1–4"]

    tab.visit("/poems/{poem_id}")
    expect tab.texts(css(".key")) == ["Granted: 1–4"]
  })
}

test "an offer counts in the total of all applicants, and in its own applicant's next request"
    with scenarios, test_tabs {
  play(() => {
    (Press { pia, ann, poem_id, .. }, bo) = (open_press(), joined("bo"))
    offer_lines(pia, asked(ann, poem_id, "1-30"), "1-30", "150")
    for (who, expected) in [(copy ann, "0 30 10 40 10"), (copy bo, "0 10 10 10")] {
      form = who.open_tab("/poems/{poem_id}")
      form.type("Which lines?", "31-40")
      expect sum_on(form).join(" ") == expected
    }

    anns = pia.open_tab("/requests/{asked(ann, poem_id, "31-40")}")
    bos = pia.open_tab("/requests/{asked(bo, poem_id, "31-40")}")
    expect anns.texts(css(".sum dt"))[..4]
      == ["Already granted", "On offer", "New lines", "Together"]
    expect sum_on(anns) == ["0", "30", "10", "40", "10"] and bos.is_visible("With the editor")
    for tab in [anns, bos] {
      expect tab.texts(css(".all-applicants")) == [
        "If this were granted in full, and every offer paid for, all applicants together would hold 40 of the poem's 40 lines. Between them, that's the whole poem.",
      ]
    }
  })
}

const not_yet =
  "This isn't yet permission. It becomes permission once the press records the fee as paid."

test "the poet offers some lines, the editor records the fee, and the offer turns into a letter"
    with scenarios, test_tabs {
  play(() => {
    Press { editor, pia, ann, poem_id, .. } = open_press()
    id = asked(ann, poem_id, "1-20")
    address = "/requests/{id}"
    (editors, poets, anns) =
      (editor.open_tab(address), pia.open_tab(address), ann.open_tab(address))
    expect not editors.is_visible("Offer for a fee")
    poets.click("Offer for a fee")
    poets.click("Offer only some of the lines")
    poets.type("Lines to offer", "1-16")
    poets.type("Fee in dollars", "150")
    poets.type("A note or conditions, which ann will see (optional)", "Up to 2,000 copies")
    poets.click("Offer these lines")
    expect poets.is_visible("Offer lines 1–16 to ann for $150.00?")
    poets.press("escape")
    expect stage(ann, id) is :with_poet
    poets.click("Offer these lines")
    poets.click("Make the offer")

    expect becomes_true(15s, () => anns.is_visible("On offer") and editors.is_visible("On offer"))
    expect anns.texts(css(".offer p")) == [
      "pia offers ann lines 1–16 of “Low Tide”, for Sea Poems, at a fee of $150.00.",
      "The offer leaves out lines 17–20.",
      not_yet,
    ]
    expect anns.is_visible("Up to 2,000 copies") and anns.is_visible(id[24..].upper_ascii())
    expect anns.count(css(".letter")) == 0 and anns.is_visible("You hold 0 of this poem's 40 lines")
    for tab in [copy anns, poets] {
      expect not tab.is_visible("Record payment") and not tab.is_visible("Your decision")
    }

    editors.type("Amount received, in dollars", "149.99")
    editors.click("Record payment")
    expect editors.is_visible("The amount has to be exactly $150.00.")
    editors.type("Amount received, in dollars", "150.00")
    editors.click("Record payment")

    expect becomes_true(15s, () => anns.is_visible("You hold 16 of this poem's 40 lines"))
    expect anns.texts(css(".letter p")) == [
      "ann may reprint lines 1–16 of “Low Tide” by pia, in Sea Poems.",
      "This permission doesn't cover lines 17–20.",
    ]
    expect anns.texts(css(".letter dd"))[1..3] == ["$150.00, paid", "pia, the poet"]
    expect anns.texts(css(".letter blockquote")) == ["Up to 2,000 copies"]
    expect anns.count(css(".offer")) == 0 and not anns.is_visible("Withdraw")
  })
}

test "a fee is confirmed and shown in dollars and cents, and one that can't be read is refused"
    with scenarios, test_tabs {
  play(() => {
    Press { pia, ann, poem_id, .. } = open_press()
    tab = pia.open_tab("/requests/{asked(ann, poem_id, "1-11")}")
    tab.click("Offer for a fee")
    tab.type("Fee in dollars", "12.345")
    tab.click("Offer these lines")
    expect tab.is_visible("Enter dollars from 0.01 to 100,000, with at most two decimals.")

    (typed, shown) =
      each(("0.01", "$0.01"), ("12.5", "$12.50"), ("1,250", "$1,250.00"), ("100000", "$100,000.00"))
    tab.type("Fee in dollars", typed)
    tab.click("Offer these lines")
    expect tab.is_visible("Offer lines 1–11 to ann for {shown}?")
    tab.click("Make the offer")
    expect tab.texts(css(".offer b")) == ["lines 1–11", shown]
  })
}

test "a poet isn't invited to charge for a request that's within the share"
    with scenarios, test_tabs {
  play(() => {
    Press { editor, pia, ann, poem_id, .. } = open_press()
    id = asked(ann, poem_id, "1-10")
    pass_on(editor, id)
    tab = pia.open_tab("/requests/{id}")
    expect tab.is_visible("Grant 10 lines") and not tab.is_visible("Offer for a fee")
  })
}

test "a printed offer says that it isn't yet permission" with scenarios, test_tabs {
  set_time_limit(120s)  // It has to start Chromium, for the print styles.
  play(() => {
    (Press { editor, .. }, id) = press_with_offer()
    tab = editor.open_tab("/requests/{id}")
    tab.set_printing(true)
    expect tab.is_visible(not_yet) and tab.is_visible("$150.00")
    expect tab.is_visible(id[24..].upper_ascii()) and not tab.is_visible("Record payment")
  })
}

test "an offer that's withdrawn or cancelled still says what was offered, and no longer counts"
    with scenarios, test_tabs {
  play(() => {
    (Press { editor, poem_id, .. }, id) = press_with_offer()
    address = "/requests/{id}"
    early = editor.open_tab(address)
    expect not early.is_visible("Cancel this offer")
    early.close()  // It would ask the server every 2 seconds for a month.
    wait(24h * 30)
    anns = signed_in("ann").open_tab(address)
    expect not anns.is_visible("Cancel this offer")
    if each(false, true) {
      anns.click("Withdraw")
      anns.click("Withdraw it")
      expect anns.is_visible("Withdrawn")
    } else {
      editors = signed_in("editor").open_tab(address)
      editors.click("Cancel this offer")
      expect editors.is_visible("Give the applicant a word of explanation.")
      editors.type("Your reason, which ann will see", "It was never paid.")
      editors.click("Cancel this offer")
      expect becomes_true(15s, () => anns.is_visible("Declined by The editor on March 31, 2027"))
      expect anns.is_visible("It was never paid.")
    }

    revise(signed_in("editor"), poem_id, poem => { poem.length = 5 })
    anns.reload()
    expect anns.texts(css(".offer p")) == [
      "pia offered ann lines 1–16 of “Low Tide”, for Sea Poems, at a fee of $150.00.",
      "The offer leaves out lines 17–20.",
      "This offer ended unpaid, and isn't permission.",
    ]
    expect anns.is_visible("Up to 2,000 copies") and anns.count(css(".passage")) == 0
  })
}
