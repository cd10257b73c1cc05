import tasks
import server/scenarios { TestClient, kill, start, wait }
import ./account { joined, signed_in }
import ./asking
import ./desk
import ./helpers/presses { open_press, Press }
import ./helpers/steps {
  asked, decline_request, grant_lines, listed, offer_lines, pass_on, revise, seen_by, stage,
}
import ./main { play }
import ./people { invited }

// The lines that this request's applicant holds of its poem.
fn held(who: TestClient, id: Str) -> Text { seen_by(who, id).value.coverage.held.text() }

test "small requests add up, and the one that passes the share goes to the poet" with scenarios {
  play(() => {
    Press { editor, pia, ann, poem_id, .. } = open_press()
    for typed in ["1-4", "3-8", "1-8", "9-10"] {
      grant_lines(editor, asked(ann, poem_id, typed), typed)
    }

    eleventh = asked(ann, poem_id, "11")
    expect held(ann, eleventh) == "1–10" and stage(ann, eleventh) is :with_poet
    expect grant_lines(editor, eleventh, "11") fails e and e.message.contains("comes to 11 lines")
    grant_lines(pia, eleventh, "11")
    expect held(ann, eleventh) == "1–11"
    expect stage(ann, asked(ann, poem_id, "1")) is :with_poet
  })
}

test "only this applicant's grants of this poem count" with scenarios {
  play(() => {
    Press { editor, pia_id, ann, poem_id, .. } = open_press()
    grant_lines(editor, asked(joined("bo"), poem_id, "11-20"), "11-20")
    grant_lines(editor, asked(ann, listed(editor, "High Tide", pia_id), "11-20"), "11-20")
    decline_request(editor, asked(ann, poem_id, "21-25"))
    ann.send(Server.asking.withdraw(asked(ann, poem_id, "26-30")))
    _ = asked(ann, poem_id, "31-40")

    id = asked(ann, poem_id, "1-10")
    expect held(ann, id) == "" and stage(ann, id) is :with_editor
  })
}

test "of four requests granted at once, only one fits in the share" with scenarios {
  play(() => {
    Press { editor, ann, poem_id, .. } = open_press()
    editors = [editor, invited("al", :editor).0]
    passages = ["1-6", "11-16", "21-26", "31-36"]
    ids = passages.map(typed => asked(ann, poem_id, typed))
    seen = ids.map(id => seen_by(ann, id))
    simulate(only: [], () => {
      replies = tasks.map_index(4, i => {
        editors[i % 2].post_call(Server.deciding.grant(seen[i], passages[i], ""))
      })

      expect replies.map(reply => reply.status()).sorted() == [200, 403, 403, 403]
    })

    expect ids.count(id => stage(ann, id) is :with_poet) == 3
    expect seen_by(ann, ids[0]).value.coverage.held.size() == 6
  })
}

test "a request that's granted and withdrawn at once ends one way" with scenarios {
  play(() => {
    Press { editor, ann, poem_id, .. } = open_press()
    id = asked(ann, poem_id, "1-4")
    granting = Server.deciding.grant(seen_by(editor, id), "1-4", "")
    simulate(only: [], () => {
      replies = tasks.map_index(2, i => {
        if i == 0 { editor.post_call(granting) } else { ann.post_call(Server.asking.withdraw(id)) }
      })

      statuses = replies.map(reply => reply.status())
      expect statuses == if stage(ann, id) is :granted { [200, 403] } else { [403, 200] }
    })
  })
}

test "a request is decided only by whoever it's with" with scenarios {
  play(() => {
    Press { editor, pia, ann, poem_id, .. } = open_press()
    (small, large, (raj, _)) =
      (asked(ann, poem_id, "1"), asked(ann, poem_id, "1-11"), invited("raj", :poet))
    for (who, id) in [(copy pia, small), (copy ann, small), (editor, large), (copy ann, large)] {
      expect not who.send(Server.requests.one(id)).summary.may_decide
      expect grant_lines(who, id, "1") fails e and e.kind is :forbidden
      expect decline_request(who, id) fails e and e.kind is :forbidden
    }

    expect raj.send(Server.deciding.grant(seen_by(pia, large), "1", "")) fails e
      and e.kind is :not_found
  })
}

test "an applicant who becomes an editor can't decide their own request" with scenarios {
  play(() => {
    (Press { editor, poem_id, .. }, (al, al_id)) = (open_press(), invited("al"))
    id = asked(al, poem_id, "1-4")
    editor.send(Server.people.set_role(al_id, :editor))
    expect grant_lines(al, id, "1-4") fails e and e.message == "You can't decide your own request."
  })
}

test "someone who is no longer a poet can't decide a request that they had open" with scenarios {
  play(() => {
    Press { editor, pia, pia_id, ann, poem_id } = open_press()
    id = asked(ann, poem_id, "1-20")
    seen = seen_by(pia, id)
    editor.send(Server.people.set_role(pia_id, :applicant))
    expect pia.send(Server.deciding.grant(seen, "1-20", "")) fails e and e.kind is :not_found
    expect pia.send(Server.deciding.decline(seen, "No.")) fails e and e.kind is :not_found
    expect stage(ann, id) is :with_poet
  })
}

test "the editor can pass a small request to the poet, and can't then decide it" with scenarios {
  play(() => {
    Press { editor, pia, ann, poem_id, .. } = open_press()
    id = asked(ann, poem_id, "1-4")
    expect pass_on(pia, id) fails e and e.kind is :forbidden
    pass_on(editor, id)
    expect grant_lines(editor, id, "1-4") fails e and e.message.contains("passed to the poet")
    expect pass_on(editor, id) fails e and e.message.contains("already with the poet")
    grant_lines(pia, id, "1-4")
  })
}

test "a grant can leave lines out, but can't add any, then or later" with scenarios {
  play(() => {
    Press { editor, pia, ann, poem_id, .. } = open_press()
    id = asked(ann, poem_id, "1-20")
    before = seen_by(pia, id)
    expect grant_lines(pia, id, "1-22") fails e
      and e.message == "The request doesn't ask for lines 21–22."
    expect grant_lines(pia, id, "") fails e and e.message == "Choose at least one line."
    grant_lines(pia, id, "1-8")
    kill()
    start([])

    for who in [pia, editor] {
      expect who.send(Server.deciding.grant(before, "1-20", "")) fails e
        and e.message.contains("a grant is final")
    }

    expect ann.send(Server.asking.withdraw(id)) fails e and e.message.contains("a grant is final")
    expect stage(ann, id) is :granted_in_part and held(ann, id) == "1–8"
  })
}

test "a poet who was shown half the poem doesn't grant all of it" with scenarios {
  play(() => {
    Press { pia, ann, poem_id, .. } = open_press()
    (first_half, second_half) = (asked(ann, poem_id, "1-20"), asked(ann, poem_id, "21-40"))
    earlier = seen_by(pia, second_half)
    grant_lines(pia, first_half, "1-20")
    expect pia.send(Server.deciding.grant(earlier, "21-40", "")) fails e
      and e.code == "changed_elsewhere"
  })
}

test "a refusal needs a note, which the applicant sees" with scenarios {
  play(() => {
    Press { pia, ann, poem_id, .. } = open_press()
    id = asked(ann, poem_id, "1-40")
    expect decline_request(pia, id, " ") fails e and e.field == "note"
    decline_request(pia, id, "Not the whole poem.")
    answer = ann.send(Server.requests.one(id)).answer else panic("it was answered")
    expect (answer.decider, answer.name, answer.note) == (:poet, "pia", "Not the whole poem.")
  })
}

test "a grant is saved once, even if the server crashes or its disk fails" with scenarios {
  play(() => {
    Press { editor, ann, poem_id, .. } = open_press()
    id = asked(ann, poem_id, "1-6")
    granting = Server.deciding.grant(seen_by(editor, id), "1-6", "")
    same_call = editor.with_header("idempotency-key", "k1")
    _ = simulate(() => same_call.post_call(granting))
    expect same_call.send(granting) == 6
    expect held(ann, id) == "1–6" and stage(ann, asked(ann, poem_id, "7-11")) is :with_poet
  })
}

fn to_decide(who: TestClient) -> List<Text> {
  who.send(Server.desk.overview()).to_decide.map(request => request.id)
}

test "after 60 days the editor can decline for the poet, unless the poet answers first"
    with scenarios {
  play(() => {
    Press { ann, poem_id, .. } = open_press()
    id = asked(ann, poem_id, "1-20")
    wait(24h * 59)
    (editor, pia) = (signed_in("editor"), signed_in("pia"))
    seen = seen_by(editor, id)
    for time_left in [24h - 1m, 1m] {
      expect to_decide(editor).is_empty()
      expect editor.send(Server.deciding.decline(seen, "No.")) fails e and e.kind is :forbidden
      wait(time_left)
    }

    expect to_decide(editor) == [id] and to_decide(pia) == [id]
    expect grant_lines(editor, id, "1") fails e and e.kind is :forbidden
    if each(true, false) {
      grant_lines(pia, id, "1-20")
      expect editor.send(Server.deciding.decline(seen, "No.")) fails e
        and e.message.contains("a grant is final")
      expect held(editor, id) == "1–20"
    } else {
      editor.send(Server.deciding.decline(seen, "No."))
      expect pia.send(Server.deciding.grant(seen, "1-20", "")) fails e
        and e.message.contains("already been declined")
      expect pia.send(Server.requests.one(id)).answer?.decider == :editor
    }
  })
}

test "a request that the poet grants as the editor declines it ends one way" with scenarios {
  play(() => {
    Press { ann, poem_id, .. } = open_press()
    id = asked(ann, poem_id, "1-20")
    wait(24h * 60)
    (editor, pia) = (signed_in("editor"), signed_in("pia"))
    seen = seen_by(editor, id)
    simulate(only: [], () => {
      replies = tasks.map_index(2, i => {
        if i == 0 {
          pia.post_call(Server.deciding.grant(seen, "1-20", ""))
        } else {
          editor.post_call(Server.deciding.decline(seen, "No."))
        }
      })

      statuses = replies.map(reply => reply.status())
      expect statuses == if stage(pia, id) is :granted { [200, 403] } else { [403, 200] }
    })
  })
}

test "after 60 days an editor still can't decline their own request, and a poet answers as the poet"
    with scenarios {
  play(() => {
    (Press { editor, pia_id, poem_id, .. }, (al, al_id)) = (open_press(), invited("al"))
    id = asked(al, poem_id, "1-20")
    for promoted in [al_id, pia_id] { editor.send(Server.people.set_role(promoted, :editor)) }
    declining = Server.deciding.decline(seen_by(editor, id), "No.")
    wait(24h * 60)
    expect signed_in("al").send(declining) fails e
      and e.message == "You can't decide your own request."
    signed_in("pia").send(declining)
    expect signed_in("al").send(Server.requests.one(id)).answer?.decider == :poet
  })
}

test "only the poet offers lines, which must have been asked for and go beyond the share"
    with scenarios {
  play(() => {
    (Press { editor, pia, ann, poem_id, .. }, bo) = (open_press(), joined("bo"))
    bos = asked(bo, poem_id, "1-10")
    expect offer_lines(each(editor, pia), bos, "1-10", "5") fails e and e.kind is :forbidden
    pass_on(editor, bos)
    expect offer_lines(pia, bos, "1-10", "5") fails e
      and e.message.contains("within the free share")
    grant_lines(pia, bos, "1-10")

    id = asked(ann, poem_id, "1-20")
    for who in [editor, copy ann] {
      expect offer_lines(who, id, "1-20", "5") fails e and e.kind is :forbidden
    }

    for typed in ["1-10", "1-21", ""] {
      expect offer_lines(pia, id, typed, "5") fails e and e.field == "offered"
    }

    for fee in ["0", "-5", "12.345", "100,000.01", "ten"] {
      expect offer_lines(pia, id, "1-11", fee) fails e and e.field == "fee"
    }

    offer_lines(pia, id, "1-11", "1,250")
    offer = ann.send(Server.requests.one(id)).summary.offer else panic("it was offered")
    expect offer.lines.text() == "1–11" and offer.fee == 1250 and held(ann, id) == ""

    // With those on offer, and with those that Bo holds, one more line is beyond the share.
    for who in [ann, bo] { offer_lines(pia, asked(who, poem_id, "40"), "40", "5") }
  })
}

test "while an offer stands, its request can't be decided or repeated" with scenarios {
  play(() => {
    Press { editor, pia, ann, poem_id, .. } = open_press()
    id = asked(ann, poem_id, "1-20")
    offer_lines(pia, id, "1-16", "80")
    revise(editor, poem_id, poem => { poem.free_percent = each(25, 100) })
    for who in [copy editor, pia] {
      expect grant_lines(who, id, "1-16") fails e and e.message.contains("waiting for payment")
      expect offer_lines(who, id, "1-16", "90") fails e
        and e.message.contains("waiting for payment")
      expect decline_request(who, id) fails e and e.message.contains("waiting for payment")
    }

    expect pass_on(editor, id) fails e and e.kind is :forbidden
    expect asked(ann, poem_id, "1-20") fails e and e.message.contains("already made this request")
    ann.send(Server.asking.withdraw(id))
    _ = asked(ann, poem_id, "1-20")
  })
}

test "lines on offer send the applicant's other requests to the poet, until they withdraw"
    with scenarios {
  play(() => {
    (Press { editor, pia, ann, poem_id, .. }, bo) = (open_press(), joined("bo"))
    (first, second) = (asked(ann, poem_id, "1-30"), asked(ann, poem_id, "31-40"))
    offer_lines(pia, first, "1-30", "150")
    expect stage(ann, second) is :with_poet
      and stage(bo, asked(bo, poem_id, "1-10")) is :with_editor
    expect grant_lines(editor, second, "31") fails e and e.message.contains("comes to 40 lines")
    expect pia.send(Server.requests.one(second)).all_would_hold == 40

    ann.send(Server.asking.withdraw(first))
    expect pia.send(Server.requests.one(second)).all_would_hold == 10
    grant_lines(editor, second, "31-40")
    expect stage(ann, first) is :withdrawn
  })
}

test "of an offer and an editor's grant at the same moment, exactly one is saved" with scenarios {
  play(() => {
    Press { editor, pia, ann, poem_id, .. } = open_press()
    (first, second) = (asked(ann, poem_id, "1-30"), asked(ann, poem_id, "31-40"))
    offering = Server.deciding.offer(seen_by(pia, first), "1-30", "150", "")
    granting = Server.deciding.grant(seen_by(editor, second), "31-40", "")
    simulate(only: [], () => {
      replies = tasks.map_index(2, i => {
        if i == 0 { pia.post_call(offering) } else { editor.post_call(granting) }
      })

      ending = (replies.map(reply => reply.status()), stage(ann, first), stage(ann, second))
      expect ending is ([200, 403], :on_offer, :with_poet) | ([400, 200], :with_poet, :granted)
      expect replies[0].status() == 200 or replies[0].contains("changed_elsewhere")
    })
  })
}
