import server/access_test { Customer }
import server/scenarios { anonymous, wait }
import server/two_worlds
import ./account { joined, signed_in }
import ./asking { Application }
import ./deciding
import ./helpers/presses { open_press, Press }
import ./helpers/steps {
  asked, decline_request, grant_batch, grant_lines, listed, offer_lines, revise, seen_by,
}
import ./main { play }
import ./people { invited }
import ./poems
import ./comments
import ./fees
import ./offers
import ./requests

// This fails if a user can see or change what's another's, or use what's only for editors. It
// finds each export by itself, so what's meant for everyone has to be listed here.
test "each route keeps users apart" with scenarios {
  set_time_limit(5m)
  access_test.run(play_with_old_offers, set_up_users, [
    :shared("/_calls/account/join"),
    :shared("/_calls/reset/*"),
    :shared("/_calls/poems/list"),
    :shared("/_calls/poems/one"),
    :shared_input("/_calls/asking/ask /_calls/holdings/list /_calls/requests/list", "poem_id"),
  ])
}

// The test above lets a `:shared` route send anything. This one plays a scene twice, changing only
// a secret, and fails if any route then sends an outsider something different.
test "only editors can tell what a member's email address is" with scenarios {
  set_time_limit(5m)
  two_worlds.run(play_with_how_to_pay, worlds => {
    (editor, (bo, _)) = (signed_in("editor"), invited("bo"))
    _ = worlds.secretly_either(
      owner: editor,
      outsiders: [bo, anonymous()],
      () => editor.post_call(Server.people.invite("Ann", "ann@example.com", :applicant)),
      () => editor.post_call(Server.people.invite("Ann", "amy@example.com", :applicant)),
    )
  })
}

test "neither the applicant nor another poet can tell that there's a comment" with scenarios {
  set_time_limit(5m)
  two_worlds.run(play_with_how_to_pay, worlds => {
    (Press { editor, pia, ann, poem_id, .. }, (raj, _)) = (open_press(), invited("raj", :poet))
    id = asked(ann, poem_id, "1-20")
    _ = worlds.secretly(
      owner: editor,
      outsiders: [copy ann, raj],
      () => pia.post_call(Server.comments.add(id, "I didn't care for her last book.")),
    )

    grant_lines(pia, id, "1-12")
  })
}

test "neither another poet nor another applicant can tell that there's a request" with scenarios {
  set_time_limit(5m)
  two_worlds.run(play, worlds => {
    (Press { pia, ann, poem_id, .. }, (raj, _), bo) =
      (open_press(), invited("raj", :poet), joined("bo"))
    _ = asked(bo, poem_id, "1-4")
    application = Application { lines: "1-20", purpose: :anthology, publication: "Sea Poems" }
    _ = worlds.secretly(
      owner: pia,
      outsiders: [raj, bo],
      () => ann.post_call(Server.asking.ask(poem_id, application)),
    )
  })
}

test "neither another poet nor another applicant can tell of a grant, a refusal or their notes"
    with scenarios {
  set_time_limit(5m)
  two_worlds.run(play, worlds => {
    (Press { editor, pia, ann, poem_id, .. }, (raj, _), bo) =
      (open_press(), invited("raj", :poet), joined("bo"))

    // Ann's lines would take their requests past the share, if they were counted with them. They
    // also change what all the applicants would hold.
    for outsider in [bo, raj] { _ = asked(outsider, poem_id, "1-4") }
    (small, large) = (asked(ann, poem_id, "3-12"), asked(ann, poem_id, "1-40"))
    ticked = asked(ann, poem_id, "11-12")
    _ = worlds.secretly(owner: copy ann, outsiders: [raj, bo], () => {
      grant_lines(editor, small, "3-11", "With our compliments.")
      expect grant_batch(editor, [ticked], "First edition only").granted == [ticked]
      pia.post_call(Server.deciding.decline(seen_by(pia, large), "Not the whole poem."))
    })
  })
}

test "neither another poet nor another applicant can tell of an offer, its fee or how it ends"
    with scenarios {
  set_time_limit(5m)
  two_worlds.run(play, worlds => {
    (Press { editor, pia, ann, poem_id, .. }, (raj, raj_id), bo) =
      (open_press(), invited("raj", :poet), joined("bo"))

    // Each outsider has an offer or a fee of their own, which Bo's could be counted with.
    offer_lines(raj, asked(ann, listed(editor, "Monsoon", raj_id), "1-20"), "1-20", "75.25")
    for outsider in [ann, raj] { _ = asked(outsider, poem_id, "1-4") }
    ids = ["1-20", "11-30", "21-40"].map(typed => asked(bo, poem_id, typed))
    _ = worlds.secretly(owner: copy bo, outsiders: [ann, raj], () => {
      offer_lines(pia, ids[0], "1-20", "99")
      bo.send(Server.asking.withdraw(ids[0]))
      offer_lines(pia, ids[1], "11-30", "150")
      editor.send(Server.offers.record_payment(ids[1], "150"))
      pia.post_call(Server.deciding.offer(seen_by(pia, ids[2]), "21-40", "40.10", "In print only."))
    })
  })
}

test "someone who is no longer a poet can't tell what goes on with their poem" with scenarios {
  set_time_limit(5m)
  two_worlds.run(play_with_how_to_pay, worlds => {
    Press { editor, pia, pia_id, ann, poem_id } = open_press()
    (small, other, large) =
      (asked(ann, poem_id, "1-4"), asked(ann, poem_id, "5"), asked(ann, poem_id, "1-20"))
    pia.send(Server.comments.add(large, "Who is she?"))
    offered = asked(joined("bo"), poem_id, "1-20")
    offer_lines(pia, offered, "1-20", "150")
    editor.send(Server.people.set_role(pia_id, :applicant))

    application = Application { lines: "21-40", purpose: :teaching, publication: "A Reader" }
    _ = worlds.secretly(owner: copy editor, outsiders: [pia], () => {
      decline_request(editor, other, "Not that line.")
      grant_lines(editor, small, "1-3", "With our compliments.")
      editor.send(Server.comments.add(large, "Pia has left us."))
      editor.send(Server.offers.record_payment(offered, "150"))
      ann.post_call(Server.asking.ask(poem_id, application))
    })
  })
}

test "neither an applicant nor another poet can tell that a share was raised and put back"
    with scenarios {
  set_time_limit(5m)
  two_worlds.run(play, worlds => {
    (Press { editor, pia, ann, poem_id, .. }, (raj, _)) = (open_press(), invited("raj", :poet))
    usual = editor.send(Server.poems.one(poem_id)).listing.details
    raised = poems.Details { ..usual, free_percent: 100 }
    _ = worlds.secretly(owner: pia, outsiders: [ann, raj], () => {
      _ = editor.send(Server.poems.update(poem_id, calls.Edit.of(usual, raised)))
      editor.post_call(Server.poems.update(poem_id, calls.Edit.of(raised, usual)))
    })
  })
}

// Where an editor owns the secret, two_worlds needs to be shown a call that changes this.
fn play_with_how_to_pay(scene: fn()) {
  play(() => {
    _ = signed_in("editor").send(Server.fees.set_how_to_pay(calls.Edit.of("", "By check")))
    scene()
  })
}

// Both users' offers are made first, since waiting until one can be cancelled signs everyone out.
fn play_with_old_offers(scene: fn()) {
  play(() => {
    for name in access_test.names {
      (poet, poet_id) = invited("poet-{name}", :poet)
      poem_id = listed(signed_in("editor"), "Psalm {name}", poet_id)
      offer_lines(poet, asked(joined(name), poem_id, "1-30"), "1-20", "99")
    }

    wait(24h * 30)
    scene()
  })
}

// This is called for each of two users, on one server. If the test can't make an export work, it
// prints a line to add here, and a release waits for that.
fn set_up_users(name: Str) -> Customer {
  (applicant, signed_out, editor) = (signed_in(name), joined("old-{name}"), signed_in("editor"))
  expect signed_out.post("/_calls/sign_out", "").status() == 204
  (poet, old_offer) = (signed_in("poet-{name}"), applicant.send(Server.requests.list())[0])
  poet_id = poet.send(Server.poems.one(old_offer.poem_id)).listing.details.poet_id

  // An editor is rightly mailed about both users, so this one's address mustn't have either's name.
  (leaver, leaver_id) = invited("leaver-{name.size}", :editor)
  poem_id = listed(editor, "Draft {name}", poet_id)
  revise(editor, poem_id, poem => { poem.title = "Ode {name}" })
  for lines in ["1-2", "3-4", "5-6", "1-20", "21-40"] {
    _ = asked(applicant, poem_id, lines, "Book {name}")
  }

  ticked = ["7", "8"].map(line => asked(applicant, poem_id, line, "Book {name}"))
  poet.send(Server.comments.add(asked(applicant, poem_id, "2-40"), "Hm {name}"))
  fair = seen_by(poet, asked(applicant, listed(editor, "Elegy {name}", poet_id), "1-30"))
  too_much = seen_by(poet, asked(applicant, poem_id, "1-40"))
  dear = seen_by(poet, asked(applicant, listed(editor, "Hymn {name}", poet_id), "1-30"))
  _ = poet.send(Server.deciding.grant(fair, "1-30", "Yes {name}"))
  poet.send(Server.deciding.decline(too_much, "No {name}"))
  poet.send(Server.deciding.offer(dear, "1-20", "150", "Pay {name}"))
  _ = grant_batch(editor, ticked, "Ticked {name}")
  editor.send(Server.offers.record_payment(dear.value.id, "150"))
  poet.send(Server.offers.cancel(old_offer.id, "Unpaid {name}"))
  Customer {
    people: [poet, copy applicant],
    staff: [copy editor],  // They may see every user's data.
    staff_only: [
      "/_calls/people/*", "/_calls/poems/add", "/_calls/poems/update", "/_calls/poems/poets",
      "/_calls/deciding/refer", "/_calls/offers/record_payment", "/_calls/fees/how_to_pay",
      "/_calls/fees/set_how_to_pay", "/_calls/batches/grant",
    ],
    refused: [
      (signed_out, "/_calls/account/me"),
      (copy applicant, "/_calls/deciding/* /_calls/offers/* /_calls/fees/* /_calls/comments/add"),
    ],
    leavers: [(leaver, editor.new_call(Server.people.set_disabled(leaver_id, true)))],
  }
}
