import tasks
import server/scenarios { TestClient, anonymous }
import ./account { joined }
import ./asking
import ./helpers/mailboxes { after_mail, mails_in_all, mails_to }
import ./helpers/presses { open_press, Press, Three, three_requests }
import ./helpers/steps {
  asked, decline_request, grant_batch, grant_lines, offer_lines, pass_on, revise, stage,
  would_complete,
}
import ./holdings
import ./main { play }
import ./people { invited }
import ./requests

fn reasons(report: Report) -> List<(Text, Text)> { report.left.map(it => (it.id, it.reason)) }

test "each ticked request is granted in full, with the note and the usual mail, and no other is"
    with scenarios {
  play(() => {
    (Three { editor, ann, ids, .. }, since) = (three_requests(), after_mail())
    expect grant_batch(editor, ids[..2], "First edition only") == Report { granted: ids[..2] }
    for (id, typed) in [(ids[0], "1–10"), (ids[1], "5–8")] {
      detail = ann.send(Server.requests.one(id))
      answer = detail.answer else panic("it was answered")
      expect detail.summary.granted.text() == typed and detail.letter is not none
      expect (answer.decider, answer.name, answer.note)
        == (:editor, "The editor", "First edition only")
    }

    expect stage(editor, ids[2]) is :with_editor
    expect mails_to("ann", since).map(mail => mail.lines()[0]) == [
      "Your request for lines 1–10 of “Salt” has been granted.",
      "Your request for lines 5–8 of “Tide” has been granted.",
    ]
    expect mails_in_all(since) == 2
  })
}

test "a request that's been withdrawn or declined holds up no other, and a repeat does nothing"
    with scenarios {
  play(() => {
    (Three { editor, bo, ids, .. }, (ed, _)) = (three_requests(), invited("ed", :editor))
    bo.send(Server.asking.withdraw(ids[2]))
    decline_request(ed, ids[1])
    report = grant_batch(editor, ids)
    expect report.granted == [ids[0]]
    expect reasons(report) == [
      (ids[1], "This request has already been declined."),
      (ids[2], "This request has been withdrawn."),
    ]
    expect ids.map(id => editor.send(Server.requests.one(id)).letter is not none)
      == [true, false, false]

    (saved, since) = (editor.send(Server.requests.list()), after_mail())
    again = grant_batch(editor, ids)
    expect again.granted.is_empty() and again.left.size == 3
    expect again.left[0].reason.contains("already been granted")
    expect mails_in_all(since) == 0
    expect editor.send(Server.requests.list()) == saved
  })
}

test "the same lines are granted for two books, and count once" with scenarios {
  play(() => {
    Press { editor, ann, poem_id, .. } = open_press()
    books: List<Text> = ["Sea Poems", "Shore Poems"]
    ids = books.map(book => asked(ann, poem_id, "1-4", book))
    expect grant_batch(editor, ids) == Report { granted: ids }
    details = ids.map(id => ann.send(Server.requests.one(id)))
    expect details.map(it => it.summary.publication) == books
    expect details.all(it => it.letter is not none)
    expect ann.send(Server.holdings.list(none)).map(it => it.coverage.held.size()) == [4]
  })
}

test "of ticked requests that together pass the share, the oldest is granted and the poet gets the next"
    with scenarios {
  play(() => {
    Press { editor, ann, poem_id, .. } = open_press()
    ids = ["1-6", "11-16", "21-24"].map(typed => asked(ann, poem_id, typed))
    since = after_mail()
    report = grant_batch(editor, each(copy ids, ids.reversed()))
    expect report.granted == [ids[0], ids[2]]
    expect report.left is [left] and left.id == ids[1] and left.reason.contains("comes to 12 lines")
    expect ids.map(id => stage(ann, id)) == [:granted, :with_poet, :granted]
    expect mails_to("ann", since).size == 2
    expect mails_to("pia", since) is [mail] and mail.contains("lines 11–16")
  })
}

test "an editor who is the poet doesn't grant beyond the share with a tick, or grant their own"
    with scenarios {
  play(() => {
    (Press { editor, pia, pia_id, ann, poem_id }, (al, al_id)) = (open_press(), invited("al"))
    ids = ["1-6", "11-16"].map(typed => asked(ann, poem_id, typed))
    als = asked(al, poem_id, "1")
    for promoted in [pia_id, al_id] { editor.send(Server.people.set_role(promoted, :editor)) }
    expect reasons(grant_batch(pia, ids))
      == [(ids[1], "This request is for you to decide as the poet, on its own screen.")]
    expect reasons(grant_batch(al, [als])) == [(als, "You can't decide your own request.")]
  })
}

test "a ticked request is left if it's been passed on or offered, or an offer has used the share"
    with scenarios {
  play(() => {
    (Press { editor, pia, ann, poem_id, .. }, bo) = (open_press(), joined("bo"))
    ids: List<Text> = [
      asked(bo, poem_id, "1"),
      asked(ann, poem_id, "1-20"),
      asked(ann, poem_id, "40"),
    ]
    pass_on(editor, ids[0])
    offer_lines(pia, ids[1], "1-20", "150")
    report = grant_batch(editor, ids)
    expect report.granted.is_empty()
    for i, words in ["passed to the poet", "waiting for payment", "comes to 21 lines"] {
      expect report.left[i].id == ids[i] and report.left[i].reason.contains(words)
    }
  })
}

test "a ticked request is left while it asks for every line that's neither granted nor on offer"
    with scenarios {
  play(() => {
    Press { editor, pia, ann, poem_id, .. } = open_press()
    anns = asked(ann, poem_id, "1-30")
    offer_lines(pia, anns, "1-30", "150")
    (bos, cys) = (asked(joined("bo"), poem_id, "31-40"), asked(joined("cy"), poem_id, "31-39"))
    report = grant_batch(editor, [bos, cys])
    expect report.granted == [cys] and reasons(report) == [(bos, would_complete)]
    expect reasons(grant_batch(editor, [bos])) == [(bos, would_complete)]
    ann.send(Server.asking.withdraw(anns))
    expect grant_batch(editor, [bos]) == Report { granted: [bos] }
  })
}

test "whether a request would complete a poem goes by its length today, even once it's closed"
    with scenarios {
  play(() => {
    Press { editor, pia, ann, poem_id, .. } = open_press(title: "Salt")
    grant_lines(pia, asked(ann, poem_id, "1-25"), "1-25")
    bos = asked(joined("bo"), poem_id, "26-30")
    revise(editor, poem_id, poem => { poem.length = 30 })
    expect reasons(grant_batch(editor, [bos])) == [(bos, would_complete)]
    revise(editor, poem_id, poem => { (poem.length, poem.is_open) = (31, false) })
    expect grant_batch(editor, [bos]) == Report { granted: [bos] }
  })
}

test "a tick doesn't grant all of a poem, even one that's all free" with scenarios {
  play(() => {
    Press { editor, ann, poem_id, .. } = open_press()
    revise(editor, poem_id, poem => { poem.free_percent = 100 })
    id = asked(ann, poem_id, "1-40")
    expect reasons(grant_batch(editor, [id])) == [(id, would_complete)]
  })
}

test "a ticked request is granted though its applicant has since been granted more, or disabled"
    with scenarios {
  play(() => {
    (Press { editor, poem_id, .. }, (bo, bo_id)) = (open_press(), invited("bo"))
    id = asked(bo, poem_id, "1-4")
    grant_lines(editor, asked(bo, poem_id, "5-10"), "5-10")
    editor.send(Server.people.set_disabled(bo_id, each(false, true)))
    expect grant_batch(editor, [id]) == Report { granted: [id] }
  })
}

test "nobody but an editor grants ticked requests" with scenarios {
  play(() => {
    Three { editor, poets, ann, bo, ids } = three_requests()
    large = asked(ann, ann.send(Server.requests.one(ids[0])).summary.poem_id, "1-20")
    (saved, since) = (editor.send(Server.requests.list()), after_mail())
    for who in poets + [ann, bo] {
      for ticked in [copy ids, [ids[0]], [ids[2]], [copy large]] {
        expect grant_batch(who, ticked) fails e and e.kind is :forbidden
      }
    }

    expect grant_batch(anonymous(), ids) fails e and e.kind is :signed_out
    expect mails_in_all(since) == 0
    expect editor.send(Server.requests.list()) == saved
  })
}

// The page can't send these, so they're written out.
fn post_batch(editor: TestClient, ids: [Text], note: Str = "") -> Int {
  listed_ids = ids.map(id => "\"{id}\"").join(",")
  editor.post("/_calls/batches/grant", "\{\"ticked\":[{listed_ids}],\"note\":\"{note}\"}").status()
}

test "no ticks, 101 ticks, a note that's too long or an id of no request grants nothing"
    with scenarios {
  play(() => {
    Press { editor, ann, poem_id, .. } = open_press()
    ids = List.filled_by(100, number => asked(ann, poem_id, "1", "Book {number}"))
    last = asked(joined("bo"), poem_id, "1")
    expect post_batch(editor, []) == 400 and post_batch(editor, ids + [last]) == 400
    expect post_batch(editor, ids, "é".repeat(2_001)) == 400
    expect post_batch(editor, [ids[0], "nothing"]) == 404
    expect editor.send(Server.requests.list()).all(it => it.stage is :with_editor)
    expect post_batch(editor, ids, "é".repeat(2_000)) == 200
  })
}

test "when two editors grant the same ticks as an applicant withdraws, each is told just what they granted"
    with scenarios {
  play(() => {
    (Three { editor, bo, ids, .. }, (ed, _)) = (three_requests(), invited("ed", :editor))
    since = after_mail()
    simulate(only: [], () => {
      told = tasks.map_index(3, i => match i {
        0 => grant_batch(editor, ids).granted
        1 => grant_batch(ed, ids[1..]).granted
        else => {
          _ = bo.post_call(Server.asking.withdraw(ids[2]))
          []
        }
      })

      for i, name in ["The editor", "ed"] {
        expect told[i] == ids.filter(id => ed.send(Server.requests.one(id)).answer?.name == name)
      }
    })

    expect mails_to("ann", since).size == 2
    expect mails_to("bo", since).size == if stage(bo, ids[2]) is :withdrawn { 0 } else { 1 }
  })
}

test "when two editors each tick one of a poem's last two passages, only one is granted"
    with scenarios {
  play(() => {
    (Press { editor, pia, ann, poem_id, .. }, (ed, _)) = (open_press(), invited("ed", :editor))
    grant_lines(pia, asked(ann, poem_id, "1-20"), "1-20")
    ids = [asked(joined("bo"), poem_id, "21-30"), asked(joined("cy"), poem_id, "31-40")]
    simulate(only: [], () => {
      told = tasks.map_index(2, i => grant_batch(if i == 0 { editor } else { ed }, [ids[i]]))
      expect told.flat_map(it => it.left.map(left => left.reason)) == [would_complete]
      expect told.flat_map(it => it.granted) == ids.filter(id => stage(ed, id) is :granted)
    })
  })
}

test "ticked requests are granted once and reported truly, even if the server crashes or its disk fails"
    with scenarios {
  play(() => {
    Three { editor, ids, .. } = three_requests()
    granting = Server.batches.grant(Set.of(ids), "")
    same_call = editor.with_header("idempotency-key", "k1")
    _ = simulate(() => same_call.post_call(granting))
    expect same_call.send(granting) == Report { granted: ids }
    expect ids.all(id => stage(editor, id) is :granted)
  })
}
