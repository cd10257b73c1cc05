import test_tabs { css }
import server/scenarios { becomes_true, checkpoint, wait }
import ../account { signed_in }
import ../comments
import ../helpers/presses { open_press, Press }
import ../helpers/screens { sum_on }
import ../helpers/steps { asked, decline_request, grant_lines, pass_on, revise, stage }
import ../main { play }
import ../people
import ../requests

const conditions = "A note or conditions, which ann will see (optional)"
const reason = "Your reason, which ann will see"

test "the editor grants a request that's within the share" with scenarios, test_tabs {
  play(() => {
    Press { editor, pia, ann, poem_id, .. } = open_press()
    grant_lines(editor, asked(ann, poem_id, "1-2"), "1-2")
    address = "/requests/{asked(ann, poem_id, "2-5")}"
    for other in [pia, ann] {
      expect not other.open_tab(address).is_visible("Your decision")
    }

    tab = editor.open_tab(address)
    tab.type(css("[name=note]"), "One copy, please.")
    tab.click("Grant 4 lines")
    expect tab.is_visible("Grant lines 2–5 to ann?")
    tab.set_network(each(:ok, :lost_reply(1)))
    tab.click("Grant permission")
    expect becomes_true(45s, () => tab.is_visible("Granted. ann now holds 5 lines."))
    expect tab.is_visible("The editor, within the free share of 10 lines")
    expect tab.is_visible("One copy, please.") and not tab.is_visible("Your decision")
  })
}

test "the poet grants part of a larger request" with scenarios, test_tabs {
  play(() => {
    Press { editor, pia, ann, poem_id, .. } = open_press()
    grant_lines(editor, asked(ann, poem_id, "1-6"), "1-6")
    address = "/requests/{asked(ann, poem_id, "5-20")}"
    expect not editor.open_tab(address).is_visible("Your decision")

    tab = pia.open_tab(address)
    expect not tab.is_visible("Pass to the poet")
    tab.click("Grant only some of the lines")
    expect tab.is_disabled("Line 4") and not tab.is_disabled("Line 5")
    tab.type("Lines to grant", "5-13")
    tab.click("Line 13")
    expect tab.is_visible("ann would then hold 12 lines.")
    tab.click("Grant 8 lines")
    tab.click("Grant permission")
    expect tab.is_visible("This permission doesn't cover lines 13–20.")
  })
}

test "declining takes a reason" with scenarios, test_tabs {
  play(() => {
    Press { pia, ann, poem_id, .. } = open_press()
    id = asked(ann, poem_id, "1-40")
    tab = pia.open_tab("/requests/{id}")
    tab.click("Decline")
    tab.click("Decline this request")
    expect tab.is_visible("Give the applicant a word of explanation.")
    tab.type(reason, "Not all of it.")
    tab.click("Decline this request")
    expect stage(ann, id) is :declined and tab.is_visible("Not all of it.")
  })
}

test "the editor passes a small request to the poet" with scenarios, test_tabs {
  play(() => {
    Press { editor, pia, ann, poem_id, .. } = open_press()
    address = "/requests/{asked(ann, poem_id, "1-4")}"
    tab = editor.open_tab(address)
    tab.click("Pass to the poet")
    tab.click("Pass it on")
    expect tab.is_visible("The editor has passed it to pia.")
      and not tab.is_visible("Your decision")
    expect pia.open_tab(address).is_visible("Grant 4 lines")
  })
}

test "a grant that's overtaken by another is refused, and the page says why"
    with scenarios, test_tabs {
  play(() => {
    Press { editor, ann, poem_id, .. } = open_press()
    (first, second) = (asked(ann, poem_id, "1-6"), asked(ann, poem_id, "11-16"))
    tab = editor.open_tab("/requests/{second}")
    tab.click("Grant 6 lines")
    tab.set_network(:late_request(2s))
    tab.click("Grant permission")
    grant_lines(editor, first, "1-6")
    wait(5s)
    expect tab.has_text(css("body"), "this comes to 12 lines, which is over the free share")
    expect becomes_true(15s, () => tab.is_visible("With the poet"))
    expect sum_on(tab) == ["6", "6", "12", "10"]
  })
}

test "a poet is stopped once if the tally has grown since they opened it"
    with scenarios, test_tabs {
  play(() => {
    Press { editor, pia, ann, poem_id, .. } = open_press()
    id = asked(ann, poem_id, "11-40")
    tab = pia.open_tab("/requests/{id}")
    grant_lines(editor, asked(ann, poem_id, "1-10"), "1-10")
    expect becomes_true(15s, () => tab.is_visible("That's the whole poem."))

    tab.click("Grant 30 lines")
    tab.click("Grant permission")
    expect tab.has_text(css("body"), "has changed since") and stage(ann, id) is :with_poet
    tab.click("Grant 30 lines")
    tab.click("Grant permission")
    expect stage(ann, id) is :granted
  })
}

test "a look at the Decline tab leaves a grant's lines and conditions as they were"
    with scenarios, test_tabs {
  play(() => {
    Press { pia, ann, poem_id, .. } = open_press()
    tab = pia.open_tab("/requests/{asked(ann, poem_id, "1-20")}")
    tab.click("Grant only some of the lines")
    tab.type("Lines to grant", "1-5")
    tab.type(conditions, "In print only.")
    tab.click("Decline")
    tab.click("Grant")

    expect tab.value(conditions) == "In print only."
    tab.click("Grant 5 lines")
    tab.click("Grant permission")
    expect tab.is_visible("Granted in part") and tab.is_visible("In print only.")
  })
}

// What can happen while someone is making up their mind, short of deciding or leaving.
type Detour = other_tab | fold_lines | think_better | comment | other_grant | new_share

test "whatever happens on the way, a decision has what was typed for it" (
  detours: [Detour; 4],
  is_granting: Bool,
) with scenarios, test_tabs {
  set_time_limit(120s)
  play(() => {
    Press { editor, pia, ann, poem_id, .. } = open_press()
    id = asked(ann, poem_id, "1-20")
    tab = pia.open_tab("/requests/{id}")
    tab.click("Grant only some of the lines")
    tab.type("Lines to grant", "1-5")
    tab.type(conditions, "In print only.")
    tab.click("Decline")
    tab.type(reason, "Not this time.")

    for number, detour in detours {
      tab.click("Grant")
      match detour {
        :other_tab => tab.click("Decline")
        :fold_lines => tab.click("Grant only some of the lines")
        :think_better => {
          tab.click("Grant 5 lines")
          tab.press("escape")
        }
        :comment => editor.send(Server.comments.add(id, "Hm."))
        :other_grant => grant_lines(editor, asked(ann, poem_id, "40", "Book {number}"), "40")
        :new_share => revise(editor, poem_id, poem => { poem.free_percent += 1 })
      }

      wait(15s)
    }

    // If the tally has changed, the first press is stopped.
    tab.click(if is_granting { "Grant" } else { "Decline" })
    for _ in 0..2 {
      if not tab.is_visible("Your decision") { break }
      tab.click(if is_granting { "Grant 5 lines" } else { "Decline this request" })
      if is_granting { tab.click("Grant permission") }
    }

    saved = ann.send(Server.requests.one(id))
    expect saved.summary.granted.text() == if is_granting { "1–5" } else { "" }
    expect saved.answer?.note == if is_granting { "In print only." } else { "Not this time." }
  })
}

test "a request with as many passages as can be typed is granted as it stands"
    with scenarios, test_tabs {
  play(() => {
    Press { editor, ann, poem_id, .. } = open_press()
    revise(editor, poem_id, poem => { poem.length = 10_000 })
    id = asked(ann, poem_id, List.filled_by(400, i => "{1_001 + 2 * i}").join(","))
    tab = editor.open_tab("/requests/{id}")
    tab.click("Grant 400 lines")
    tab.click("Grant permission")
    expect stage(ann, id) is :granted
  })
}

test "the editor can't pass a request to a poet who has left, and can still grant it"
    with scenarios, test_tabs {
  play(() => {
    Press { editor, pia_id, ann, poem_id, .. } = open_press()
    id = asked(ann, poem_id, "1-4")
    tab = editor.open_tab("/requests/{id}")
    expect tab.is_visible("Pass to the poet")

    editor.send(
      each(Server.people.set_disabled(pia_id, true), Server.people.set_role(pia_id, :applicant))
    )
    expect becomes_true(15s, () => not tab.is_visible("Pass to the poet"))
    expect pass_on(editor, id) fails e and e.message.contains("can't be passed to them")
    grant_lines(editor, id, "1-4")
  })
}

test "the editor declines for a poet who isn't answering, and the screen says why they may"
    with scenarios, test_tabs {
  play(() => {
    Press { editor, pia_id, ann, poem_id, .. } = open_press()
    id = asked(ann, poem_id, "1-20")
    expect decline_request(editor, id) fails e and e.kind is :forbidden

    why: Text = match each("disabled", "demoted", "silent") {
      "disabled" => {
        editor.send(Server.people.set_disabled(pia_id, true))
        "The poet's account is disabled"
      }
      "demoted" => {
        editor.send(Server.people.set_role(pia_id, :applicant))
        "The poem's author is no longer one of the press's poets"
      }
      else => {
        wait(24h * 60)
        "This request was made at least 60 days ago"
      }
    }

    expect grant_lines(signed_in("editor"), id, "1") fails e and e.kind is :forbidden
    anns = signed_in("ann").open_tab("/requests/{id}")
    expect not anns.screen().contains(why) and not anns.is_visible("Your decision")

    (tab, since) = (signed_in("editor").open_tab("/"), checkpoint())
    expect tab.has_text(css("#to-decide"), "{why}, so you may decline in the poet's place.")
    tab.click("Low Tide")
    expect tab.is_visible("{why}, so you may decline in the poet's place. You can't grant it.")
    expect not tab.is_visible("Grant") and not tab.is_visible("Grant 20 lines")
    tab.click("Decline this request")
    expect tab.is_visible("Give the applicant a word of explanation.")
    tab.type(reason, "We can't reach her.")
    tab.click("Decline this request")

    expect becomes_true(15s, () => anns.is_visible("We can't reach her."))
    expect anns.screen().contains("Declined by The editor")
    expect becomes_true(15s, () => since.outgoing_calls("MAIL ann@example.com").size == 1)
  })
}
