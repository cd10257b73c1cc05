import calls { Edit }
import server/scenarios { Checkpoint, TestClient, checkpoint, kill, set_peer, start, wait }
import ./account { signed_in }
import ./asking
import ./comments
import ./fees
import ./helpers/mailboxes { after_mail, last_mail_to, mails_in_all, mails_to, subjects_to }
import ./helpers/presses { open_press, Press, press_with_offer }
import ./helpers/steps { asked, decline_request, grant_lines, offer_lines, pass_on, pay, revise }
import ./main { play }
import ./offers
import ./people { invited }
import ./requests
import ./revisions
import ./roles { Role }

// How many mails the editor, Pia and Ann have each been sent.
fn counts(since: Checkpoint) -> List<Int> {
  ["editor", "pia", "ann"].map(name => mails_to(name, since).size)
}

test "whoever has to decide is told, and then the applicant is" with scenarios {
  play(() => {
    (Press { pia, ann, poem_id, .. }, since) = (open_press(), checkpoint())
    _ = asked(ann, poem_id, "1-4")
    expect counts(since) == [1, 0, 0]

    id = asked(ann, poem_id, "11-30")
    kill()
    start([])
    expect counts(since) == [1, 1, 0]
    expect last_mail_to("pia", since).lines()
      == ["ann asks for lines 11–30 of “Low Tide”.", "", "https://app.example/requests/{id}"]

    grant_lines(pia, id, "11-12")
    expect counts(since) == [1, 1, 1]
    expect last_mail_to("ann", since).contains("has been granted in part.")
  })
}

test "the poet is told of a request that a grant, a new share or the editor sends them"
    with scenarios {
  play(() => {
    Press { editor, ann, poem_id, .. } = open_press()
    ids = ["1-6", "11-16", "21-22", "31"].map(typed => asked(ann, poem_id, typed))
    since = after_mail()

    grant_lines(editor, ids[0], "1-6")
    expect counts(since) == [0, 1, 1] and last_mail_to("pia", since).contains("lines 11–16")
    revise(editor, poem_id, poem => { poem.free_percent = 18 })
    expect counts(since) == [0, 3, 1]
    for words in ["lines 21–22", "25% to 18%"] {
      expect mails_to("pia", since).count(it => it.contains(words)) == 1
    }

    pass_on(editor, ids[3])
    expect counts(since) == [0, 4, 1] and last_mail_to("pia", since).contains("line 31")
  })
}

test "a comment is announced without its words, and never to the applicant" with scenarios {
  play(() => {
    (Press { editor, pia, poem_id, .. }, (al, al_id)) = (open_press(), invited("al"))
    id = asked(al, poem_id, "1-20")
    editor.send(Server.people.set_role(al_id, :editor))
    since = after_mail()

    pia.send(Server.comments.add(id, "Not him again."))
    expect counts(since) == [1, 0, 0] and not last_mail_to("editor", since).contains("Not him")
    editor.send(Server.comments.add(id, "I'm afraid so."))
    expect counts(since) == [1, 1, 0] and mails_to("al", since).is_empty()
  })
}

test "a poet who has left is told nothing, and the editor is told of each request that comes to them"
    with scenarios {
  play(() => {
    (Press { editor, pia_id, ann, poem_id, .. }, since) = (open_press(), checkpoint())
    editor.send(
      each(Server.people.set_role(pia_id, :applicant), Server.people.set_disabled(pia_id, true))
    )
    for book in ["Sea Poems", "Shore Poems"] { _ = asked(ann, poem_id, "1-20", book) }
    revise(editor, poem_id, poem => { poem.title = "Brine" })
    expect counts(since) == [2, 0, 0]
    expect last_mail_to("editor", since).starts_with(
      "ann asks for lines 1–20 of “Low Tide”. Its poet has left, so you may decline it in their place."
    )
  })
}

test "the editors are told when a grant sends a request to a poet who has left, but not as they leave or after 60 days"
    with scenarios {
  play(() => {
    (Press { editor, pia_id, ann, poem_id, .. }, (al, _)) = (open_press(), invited("al", :editor))
    ids = ["1-6", "11-16", "1-20"].map(typed => asked(ann, poem_id, typed))
    since = after_mail()
    if each(false, true) {
      wait(24h * 61)
      expect counts(since) == [0, 0, 0]
    } else {
      editor.send(Server.people.set_disabled(pia_id, true))
      expect counts(since) == [0, 0, 0]
      grant_lines(al, ids[0], "1-6")
      expect counts(since) == [1, 0, 1] and last_mail_to("editor", since).contains("lines 11–16")
      expect mails_to("al", since).is_empty()
    }
  })
}

test "mail that's held up doesn't go to someone who has since stopped being a poet" with scenarios {
  play(() => {
    Press { editor, pia_id, ann, poem_id, .. } = open_press()
    set_peer("smtp", :down)
    _ = asked(ann, poem_id, "1-20")
    revise(editor, poem_id, poem => { poem.title = "Brine" })
    editor.send(Server.people.set_role(pia_id, :applicant))

    since = checkpoint()
    set_peer("smtp", :ok)
    wait(1h)
    expect counts(since) == [0, 0, 0]
  })
}

test "however late mail goes, each person gets just what's about requests that they can open"
    with scenarios {
  play(() => {
    (Press { editor, pia, pia_id, ann, poem_id }, (al, al_id)) =
      (open_press(), invited("al", :editor))
    set_peer("smtp", :down)
    (small, large) = (asked(ann, poem_id, "1-4"), asked(ann, poem_id, "1-20"))
    editor.send(Server.comments.add(large, "Hm."))

    (name, who, id, queued) =
      each(("pia", pia, pia_id, [copy large, copy large]), ("al", al, al_id, [small, large]))
    editor.send(Server.people.set_role(id, each(Role.all)))
    editor.send(Server.people.set_disabled(id, each(false, true)))

    since = checkpoint()
    set_peer("smtp", :ok)
    wait(1h)
    mails = mails_to(name, since)
    told_of = mails.map(mail => Text(mail.trim().cut_last('/').1 else panic("it has no link")))
    can_open = queued.filter(it => who.post_call(Server.requests.one(it)).status() == 200)
    expect told_of.sorted() == can_open
  })
}

test "the poet gets one mail for each save that changes a title, a length or a share"
    with scenarios {
  play(() => {
    Press { editor, ann, poem_id, .. } = open_press()
    id = asked(ann, poem_id, "1-40")
    since = after_mail()

    revise(editor, poem_id, poem => { poem.free_percent = 100 })
    expect counts(since) == [0, 1, 0] and last_mail_to("pia", since).contains("share: 25% to 100%")
    grant_lines(editor, id, "1-40")
    revise(editor, poem_id, poem => { poem.free_percent = 25 })
    expect counts(since) == [0, 2, 1] and last_mail_to("pia", since).contains("share: 100% to 25%")
    revise(editor, poem_id, poem => { poem.is_open = false })
    expect counts(since) == [0, 2, 1]

    revise(editor, poem_id, poem => { (poem.title, poem.length) = ("Brine", 44) })
    expect counts(since) == [0, 3, 1]
    expect last_mail_to("pia", since).lines() == [
      "The editor has changed the listing of “Low Tide”.",
      "",
      "Title: “Low Tide” to “Brine”",
      "Length: 40 to 44 lines",
      "",
      "https://app.example/poems/{poem_id}",
    ]
  })
}

test "nobody is mailed about a change of poet, and a poem's records and their mail go to its new one"
    with scenarios {
  play(() => {
    (Press { editor, pia, pia_id, poem_id, .. }, (raj, raj_id)) =
      (open_press(title: "Salt"), invited("raj", :poet))
    revise(editor, poem_id, poem => { poem.free_percent = 30 })
    since = after_mail()

    revise(editor, poem_id, poem => { poem.poet_id = raj_id })
    expect mails_in_all(since) == 0
    expect raj.send(Server.revisions.of_poem(poem_id)) is some([record])
      and record.differences == ["Free share: 25% to 30%"]
    expect pia.send(Server.revisions.of_poem(poem_id)) is none

    revise(editor, poem_id, poem => { (poem.poet_id, poem.title) = (pia_id, "Brine") })
    expect mails_to("pia", since) is [told] and told.contains("Title: “Salt” to “Brine”")
    expect mails_to("raj", since).is_empty()
  })
}

test "a poet who is an editor isn't mailed about their own change" with scenarios {
  play(() => {
    (Press { editor, pia, pia_id, poem_id, .. }, since) = (open_press(), checkpoint())
    editor.send(Server.people.set_role(pia_id, :editor))
    revise(pia, poem_id, poem => { poem.free_percent = 50 })
    expect counts(since) == [0, 0, 0]
    revise(editor, poem_id, poem => { poem.free_percent = 25 })
    expect counts(since) == [0, 1, 0]
  })
}

test "the applicant is told of an offer's fee but not its note, and both are told of its payment"
    with scenarios {
  play(() => {
    Press { editor, pia, ann, poem_id, .. } = open_press()
    id = asked(ann, poem_id, "1-20")
    since = after_mail()

    offer_lines(pia, id, "1-16", "150", "Up to 2,000 copies")
    expect counts(since) == [0, 0, 1]
    expect last_mail_to("ann", since).lines() == [
      "pia offers you lines 1–16 of “Low Tide” for $150.00. This isn't permission until it's paid.",
      "",
      "https://app.example/requests/{id}",
    ]

    pay(editor, id, "150")
    expect counts(since) == [0, 1, 2]
    for name in ["ann", "pia"] {
      expect last_mail_to(name, since).lines()[0]
        == "The offer to ann of lines 1–16 of “Low Tide” for $150.00 has been paid, so those lines are granted."
    }
  })
}

test "the poet is told of a withdrawal from an offer, and the editor of a request that it sends back"
    with scenarios {
  play(() => {
    Press { pia, ann, poem_id, .. } = open_press()
    (first, second) = (asked(ann, poem_id, "1-30"), asked(ann, poem_id, "31-40"))
    since = after_mail()

    offer_lines(pia, first, "1-30", "150")
    expect counts(since) == [0, 0, 1]
    ann.send(Server.asking.withdraw(first))
    expect counts(since) == [1, 1, 1] and last_mail_to("editor", since).contains("lines 31–40")
    expect last_mail_to("pia", since).lines()[0]
      == "ann has withdrawn their request, which ends your offer of lines 1–30 of “Low Tide” for $150.00."

    ann.send(Server.asking.withdraw(second))
    expect counts(since) == [1, 1, 1]
  })
}

test "a cancellation is announced without its note, and not to whoever made it" with scenarios {
  play(() => {
    (_, id) = press_with_offer()
    wait(24h * 30)
    (name, expected) = each(("editor", [0, 1, 1]), ("pia", [0, 0, 1]))
    since = checkpoint()
    signed_in(name).send(Server.offers.cancel(id, "We gave up."))
    expect counts(since) == expected
    expect last_mail_to("ann", since).lines() == [
      "The offer to ann of lines 1–16 of “Low Tide” for $150.00 has been cancelled, and the request declined.",
      "",
      "https://app.example/requests/{id}",
    ]
  })
}

test "a poet who has left isn't told of a payment" with scenarios {
  play(() => {
    (Press { editor, pia_id, .. }, id) = press_with_offer()
    since = after_mail()
    editor.send(
      each(Server.people.set_role(pia_id, :applicant), Server.people.set_disabled(pia_id, true))
    )
    pay(editor, id, "150")
    expect counts(since) == [0, 0, 1]
  })
}

fn save_how_to_pay(editor: TestClient, text: Str) {
  was = editor.send(Server.fees.how_to_pay())
  _ = editor.send(Server.fees.set_how_to_pay(Edit.of(was, text)))
}

test "the other editors are told of a change to how to pay, but not of a save that changes nothing"
    with scenarios {
  play(() => {
    (Press { editor, .. }, _) = press_with_offer()
    save_how_to_pay(editor, "By check")
    _ = invited("ed", :editor)
    since = after_mail()

    for _ in 0..2 {
      save_how_to_pay(editor, "By transfer")
      expect counts(since) == [0, 0, 0] and mails_to("ed", since).size == 1
    }

    expect last_mail_to("ed", since).lines() == [
      "The editor has changed how to pay.",
      "",
      "Old text:",
      "> By check",
      "",
      "New text:",
      "> By transfer",
      "",
      "https://app.example/fees",
    ]
  })
}

test "no text on how to pay can stop its mail, or pass for that mail's own words" with scenarios {
  play(() => {
    ((ed, _), since) = (invited("ed", :editor), checkpoint())
    save_how_to_pay(ed, "To me\u{0}\u{202e}\r\n.\nNew text:\rBy check\u{2028}only")
    expect counts(since) == [1, 0, 0]
    expect last_mail_to("editor", since).lines()[2..9]
      == ["Old text:", "(blank)", "", "New text:", "> To me  ", "> .", "> New text: By check only"]

    longest = "𝄞".repeat(500)
    save_how_to_pay(ed, longest)
    expect counts(since) == [2, 0, 0] and last_mail_to("editor", since).contains(longest)
  })
}

test "mail about how to pay that's held up goes only to someone who is still an editor"
    with scenarios {
  play(() => {
    (editor, (_, ed_id)) = (signed_in("editor"), invited("ed", :editor))
    set_peer("smtp", :down)
    save_how_to_pay(editor, "By transfer")
    (role, is_disabled) = (each(Role.all), each(false, true))
    editor.send(Server.people.set_role(ed_id, role))
    editor.send(Server.people.set_disabled(ed_id, is_disabled))

    since = checkpoint()
    set_peer("smtp", :ok)
    wait(1h)
    expect mails_to("ed", since).size == if role is :editor and not is_disabled { 1 } else { 0 }
  })
}

test "each kind of mail has its own subject" with scenarios {
  play(() => {
    (Press { editor, pia, pia_id, ann, poem_id }, (ed, _)) = (open_press(), invited("ed", :editor))
    since = after_mail()
    decline_request(editor, asked(ann, poem_id, "1"))
    ids = ["1-20", "2-21", "3-22"].map(typed => asked(ann, poem_id, typed))
    pia.send(Server.comments.add(ids[0], "Hm."))
    for id in ids { offer_lines(pia, id, "3-20", "150") }
    pay(editor, ids[0], "150")
    ann.send(Server.asking.withdraw(ids[1]))
    revise(editor, poem_id, poem => { poem.title = "Brine" })
    save_how_to_pay(ed, "By check")
    wait(24h * 30)
    signed_in("editor").send(Server.offers.cancel(ids[2], "Unpaid."))
    wait(1m)  // Pia's mail has to go before she's disabled.
    signed_in("editor").send(Server.people.set_disabled(pia_id, true))
    _ = asked(signed_in("ann"), poem_id, "40")

    expect Set.of(subjects_to("editor", since)) == Set.of([
      "A request to decide",
      "A new comment",
      "A change to how to pay",
      "A request whose poet has left",
    ])
    expect Set.of(subjects_to("pia", since)) == Set.of([
      "A request to quote your poem", "A fee has been paid", "A request has been withdrawn",
      "A change to your poem", "An offer has been cancelled",
    ])
    expect Set.of(subjects_to("ann", since)) == Set.of([
      "Your request has been answered",
      "An offer for your request",
      "A fee has been paid",
      "An offer has been cancelled",
    ])
    expect mails_to("ann", since)[0].lines()[0]
      == "Your request for line 1 of “Low Tide” has been declined."
  })
}

test "a notice that was queued before they had topics is about a request" {
  notice =
    json.decode_saved<Notice>(`{"recipient_id":"pia","request_id":"r1","subject":"S","text":"T"}`)
  expect notice.topic is :request and notice.topic_id == "r1"
}
