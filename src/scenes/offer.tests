import test_tabs { css }
import server/scenarios { kill, start, wait }
import ../account { signed_in }
import ../asking { asked, open_press, Press }
import ../deciding { grant_lines, offer_lines }
import ../main { play }
import ../offers { pay }
import ../people
import ../poems { revise }
import ../requests

test "an offer outlasts a new share, title and length and its poet's account, and its letter is of the day it's paid"
    with scenarios, test_tabs {
  play(() => {
    Press { editor, pia, pia_id, ann, poem_id } = open_press()
    id = asked(ann, poem_id, "1-20")
    offer_lines(pia, id, "1-16", "80")
    expect revise(editor, poem_id, poem => { poem.length = 15 }) fails e and e.field == "length"
    revise(editor, poem_id, poem => { poem.length = 16 })
    revise(editor, poem_id, poem => { (poem.free_percent, poem.title) = (100, "Brine") })
    editor.send(
      each(Server.people.set_disabled(pia_id, true), Server.people.set_role(pia_id, :applicant))
    )
    kill()
    start([])

    offer = ann.send(Server.requests.one(id)).summary.offer else panic("it was offered")
    expect offer.lines.text() == "1–16" and offer.fee == 80
    expect grant_lines(editor, id, "1-16") fails e and e.kind is :forbidden
    wait(24h * 10)
    pay(signed_in("editor"), id, "80")

    tab = signed_in("ann").open_tab("/requests/{id}")
    expect tab.is_visible("ann may reprint lines 1–16 of “Brine” by pia, in Sea Poems.")
    expect tab.is_visible("Granted on March 11, 2027 by") and tab.count(css(".today")) == 0
    expect tab.texts(css(".letter dd"))[1..3] == ["$80.00, paid", "pia, the poet"]
    expect tab.is_visible("The editor recorded the payment on Mar 11, 2027, 9:00 AM.")
  })
}
