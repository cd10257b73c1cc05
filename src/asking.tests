import server/scenarios { TestClient, anonymous, kill, start, wait }
import ./account { joined }
import ./fees
import ./helpers/presses { open_press, Press }
import ./helpers/steps { asked, grant_lines, listed, offer_lines, pass_on, stage }
import ./main { play }
import ./people { invited }
import ./requests

fn ids_seen_by(who: TestClient) -> List<Text> { who.send(Server.requests.list()).map(it => it.id) }

test "a request goes to the editor up to the last free line, and then to the poet" with scenarios {
  play(() => {
    Press { ann, poem_id, .. } = open_press()
    expect stage(ann, asked(ann, poem_id, "1-10")) is :with_editor
    expect stage(ann, asked(ann, poem_id, "31-40, 31-35")) is :with_editor
    expect stage(ann, asked(ann, poem_id, "1-10, 40")) is :with_poet
  })
}

test "a request is seen by its applicant, its poet and the editor, and nobody else" with scenarios {
  play(() => {
    Press { editor, pia, ann, poem_id, .. } = open_press()
    ((raj, raj_id), bo) = (invited("raj", :poet), joined("bo"))
    anns = asked(ann, poem_id, "1-4")
    pias = asked(pia, listed(editor, "Monsoon", raj_id), "1-4")

    expect ids_seen_by(editor) == [pias, anns] and ids_seen_by(pia) == [pias, anns]
    expect ids_seen_by(ann) == [anns] and ids_seen_by(raj) == [pias] and ids_seen_by(bo).is_empty()
    for stranger in [raj, bo] {
      expect stranger.send(Server.requests.one(anns)) fails e and e.kind is :not_found
      expect stranger.send(Server.asking.withdraw(anns)) fails e and e.kind is :not_found
    }

    expect anonymous().send(Server.requests.one(anns)) fails e and e.kind is :signed_out
  })
}

test "someone who is no longer a poet can't see their poems' requests" with scenarios {
  play(() => {
    Press { editor, pia, pia_id, ann, poem_id } = open_press()
    _ = asked(ann, poem_id, "1-20")
    editor.send(Server.people.set_role(pia_id, :applicant))
    expect ids_seen_by(pia).is_empty()
  })
}

test "a request that can't be made is refused with the reason" with scenarios {
  play(() => {
    Press { editor, pia, ann, poem_id, .. } = open_press()
    expect asked(ann, poem_id, "38-41") fails e
      and (e.field == "lines" and e.message == "This poem ends at line 40.")
    expect asked(ann, "nothing", "1") fails e and e.kind is :not_found
    expect asked(pia, poem_id, "1") fails e and e.message.contains("your own poem")
    expect asked(editor, poem_id, "1") fails e and e.message.contains("their own desk")

    _ = asked(ann, poem_id, "1-2")
    expect asked(ann, poem_id, "2, 1") fails e and e.message.contains("already made this request")
    _ = asked(ann, poem_id, "1-2", "Another Book")
  })
}

test "a request that's with the poet isn't repeated by retyping its book" with scenarios {
  play(() => {
    Press { editor, ann, poem_id, .. } = open_press()
    pass_on(editor, asked(ann, poem_id, "5-8", "Sea Poems"))
    for book in ["Sea Poems ", "sea poems", "SEA  POEMS"] {
      expect asked(ann, poem_id, "5-8", book) fails e
        and e.message == "You've already made this request, and it's waiting for an answer."
    }

    id = asked(ann, poem_id, "5-7", " sea  POEMS")
    grant_lines(editor, id, "5-7")
    expect ann.send(Server.requests.one(id)).summary.publication == " sea  POEMS"
  })
}

test "nor is one that's on offer, so its fee is owed once" with scenarios {
  play(() => {
    Press { editor, pia, ann, poem_id, .. } = open_press()
    offer_lines(pia, asked(ann, poem_id, "1-20", "A Reader"), "1-20", "150")
    expect asked(ann, poem_id, "1-20", "a reader ") fails e
      and e.message == "You've already made this request, and the poet has made you an offer."
    expect editor.send(Server.fees.statement()).totals.unpaid == 150
  })
}

test "only its applicant withdraws a request, and can then make it again" with scenarios {
  play(() => {
    Press { editor, pia, ann, poem_id, .. } = open_press()
    id = asked(ann, poem_id, "1-4")
    for other in [editor, pia] {
      expect not other.send(Server.requests.one(id)).may_withdraw
      expect other.send(Server.asking.withdraw(id)) fails e and e.kind is :forbidden
    }

    ann.send(Server.asking.withdraw(id))
    expect stage(ann, id) is :withdrawn
    expect ann.send(Server.asking.withdraw(id)) fails e and e.message.contains("been withdrawn")
    expect stage(ann, asked(ann, poem_id, "1-4")) is :with_editor
  })
}

test "an applicant can make a hundred requests in a day" with scenarios {
  play(() => {
    Press { ann, poem_id, .. } = open_press()
    for number in 1..=100 { _ = asked(ann, poem_id, "1", "Book {number}") }
    wait(23h)
    expect asked(ann, poem_id, "2") fails e and e.message.contains("go on tomorrow")
    _ = asked(joined("bo"), poem_id, "2")
    wait(1h)
    _ = asked(ann, poem_id, "2")
  })
}

test "withdrawn requests count toward that hundred" with scenarios {
  play(() => {
    Press { ann, poem_id, .. } = open_press(title: "Salt")
    for _ in 0..100 {
      ann.send(Server.asking.withdraw(asked(ann, poem_id, "1")))
      wait(30s)
    }

    expect asked(ann, poem_id, "1") fails e
      and e.message == "You've made 100 requests in a day. Please go on tomorrow."
  })
}

test "a request is made once, even if it's sent again after the server is killed" with scenarios {
  play(() => {
    Press { ann, poem_id, .. } = open_press()
    same_call = ann.with_header("idempotency-key", "k1")
    id = asked(same_call, poem_id, "1-4")
    kill()
    start([])
    expect asked(same_call, poem_id, "1-4") == id and ids_seen_by(ann) == [id]
  })
}
