import tasks
import server/scenarios { TestClient, wait }
import ./account { signed_in }
import ./asking
import ./helpers/presses { open_press, Press, press_with_offer }
import ./helpers/steps { asked, decline_request, offer_lines, pay, stage }
import ./holdings
import ./main { play }
import ./people { invited }
import ./requests

fn holdings_of(who: TestClient) -> List<Text> {
  who.send(Server.holdings.list(none)).map(holding => holding.coverage.combined().text())
}

test "an editor records exactly the fee, once, and that grants the offered lines" with scenarios {
  play(() => {
    (Press { editor, pia, ann, poem_id, .. }, id) = press_with_offer()
    for who in [copy ann, pia] { expect pay(who, id, "150") fails e and e.kind is :forbidden }
    for amount in ["149.99", "150.01", "1.50", "150.001", ""] {
      expect pay(editor, id, amount) fails e and e.field == "amount"
    }

    expect ann.send(Server.requests.one(id)).letter is none and holdings_of(ann).is_empty()
    pay(editor, id, each("150.00", "150"))
    expect stage(ann, id) is :granted_in_part and holdings_of(ann) == ["1–16"]
    expect pay(editor, id, "150") fails e and e.message.contains("a grant is final")
    expect ann.send(Server.asking.withdraw(id)) fails e and e.message.contains("a grant is final")

    later = asked(ann, poem_id, "21-30")
    expect pay(editor, later, "150") fails e and e.message.contains("No offer has been made")
    offer_lines(pia, later, "21-30", "5")
    expect holdings_of(ann) == ["1–16"]
  })
}

test "an editor can't record their own payment, but can one for their own poem" with scenarios {
  play(() => {
    (Press { editor, pia, pia_id, poem_id, .. }, (al, al_id)) = (open_press(), invited("al"))
    id = asked(al, poem_id, "1-20")
    offer_lines(pia, id, "1-20", "80")
    for promoted in [al_id, pia_id] { editor.send(Server.people.set_role(promoted, :editor)) }
    expect not al.send(Server.requests.one(id)).may_record_payment
    expect pay(al, id, "80") fails e and e.message == "You can't record your own payment."
    pay(pia, id, "80")
    expect al.send(Server.requests.one(id)).receipt?.recorded_by == "pia"
  })
}

test "of two payments and a withdrawal at the same moment, exactly one is saved" with scenarios {
  play(() => {
    (Press { editor, ann, .. }, id) = press_with_offer()
    editors = [editor, invited("al", :editor).0]
    simulate(only: [], () => {
      replies = tasks.map_index(3, i => {
        if i == 2 { return ann.post_call(Server.asking.withdraw(id)) }
        editors[i].post_call(Server.offers.record_payment(id, "150"))
      })

      detail = ann.send(Server.requests.one(id))
      expect replies.map(reply => reply.status()).sorted() == [200, 403, 403]
      expect (detail.letter is none) == (replies[2].status() == 200)
      expect detail.summary.stage
        == if detail.letter is none { :withdrawn } else { :granted_in_part }
    })
  })
}

test "a payment is saved once, even if the server crashes or its disk fails" with scenarios {
  play(() => {
    (Press { editor, ann, .. }, id) = press_with_offer()
    same_call = editor.with_header("idempotency-key", "k1")
    _ = simulate(() => same_call.post_call(Server.offers.record_payment(id, "150")))
    pay(same_call, id, "150")
    expect holdings_of(ann) == ["1–16"] and ann.send(Server.requests.one(id)).letter is not none
  })
}

test "an offer can be cancelled once it's 30 days old, however old its request, and paid until then"
    with scenarios {
  play(() => {
    Press { ann: first_session, poem_id, .. } = open_press()
    id = asked(first_session, poem_id, "1-20")
    wait(24h * 59)
    offer_lines(signed_in("pia"), id, "1-20", "80")
    wait(24h * 29)
    (editor, pia, ann) = (signed_in("editor"), signed_in("pia"), signed_in("ann"))
    for time_left in [24h - 1m, 1m] {
      for who in [copy editor, copy pia] {
        expect not who.send(Server.requests.options(id)).may_cancel
        expect who.send(Server.offers.cancel(id, "No.")) fails e and e.message.contains("30 days")
        expect decline_request(who, id) fails e and e.kind is :forbidden
      }

      wait(time_left)
    }

    expect ann.send(Server.offers.cancel(id, "No.")) fails e and e.kind is :forbidden
    (who, decider, name) =
      each((copy editor, Decider.editor, "The editor"), (pia, Decider.poet, "pia"))
    expect who.send(Server.offers.cancel(id, " ")) fails e and e.field == "note"
    if each(false, true) {
      pay(editor, id, "80")
      expect who.send(Server.offers.cancel(id, "No.")) fails e and e.message.contains("is final")
      expect stage(ann, id) is :granted
    } else {
      who.send(Server.offers.cancel(id, "It was never paid."))
      answer = ann.send(Server.requests.one(id)).answer else panic("it was answered")
      expect (answer.decider, answer.name, answer.note) == (decider, name, "It was never paid.")
      expect pay(editor, id, "80") fails e and e.message.contains("already been declined")
      expect stage(ann, id) is :declined
        and stage(ann, asked(ann, poem_id, "31-40")) is :with_editor
    }
  })
}

test "a former poet and another poet can't cancel an offer, and nor can an editor whose it is"
    with scenarios {
  play(() => {
    (Press { editor, pia, pia_id, poem_id, .. }, (al, al_id)) = (open_press(), invited("al"))
    (id, _) = (asked(al, poem_id, "1-20"), invited("raj", :poet))
    offer_lines(pia, id, "1-20", "80")
    editor.send(Server.people.set_role(al_id, :editor))
    editor.send(Server.people.set_role(pia_id, :applicant))
    wait(24h * 30)
    cancelling = Server.offers.cancel(id, "No.")
    expect signed_in("al").send(cancelling) fails e and e.kind is :forbidden
    expect signed_in(each("pia", "raj")).send(cancelling) fails e and e.kind is :not_found
  })
}
