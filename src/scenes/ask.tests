import test_tabs { css }
import server/scenarios { becomes_true, wait }
import ../account { joined }
import ../helpers/presses { open_press, Press }
import ../helpers/screens { sum_on }
import ../helpers/steps { asked, grant_lines, revise }
import ../main { play }
import ../requests

test "an applicant picks lines, and sees them added to their grants" with scenarios, test_tabs {
  play(() => {
    Press { editor, ann, poem_id, .. } = open_press()
    grant_lines(editor, asked(joined("bo"), poem_id, "31-40"), "31-40")
    grant_lines(editor, asked(ann, poem_id, "1-6"), "1-6")
    tab = ann.open_tab("/poems")
    tab.click("Low Tide")
    expect sum_on(tab) == ["6", "0", "6", "10"] and tab.texts(css(".picker .held")).size == 6
    expect tab.is_visible("That leaves 4 lines of the free share.")

    tab.type("Which lines?", "5-10")
    expect sum_on(tab) == ["6", "4", "10", "10"] and tab.is_visible("That's all of the free share.")
    expect tab.is_visible("Send to the editor")

    for line in ["Line 20", "Line 21", "Line 7", "Line 11"] { tab.click(line) }
    expect tab.value("Which lines?") == "5–6, 8–11, 20–21" and sum_on(tab) == ["6", "6", "12", "10"]
    expect tab.texts(css(".picker [aria-pressed=true]")).join(" ") == "5 6 8 9 10 11 20 21"

    tab.type("What for?", "teaching")
    tab.type("Title of the book or course", "Year 11 Reader")
    tab.type("Details (optional)", "Thirty copies.")
    tab.click("Send to pia")
    expect tab.is_visible("You ask for lines 5–6, 8–11, 20–21") and tab.is_visible("With the poet")
    expect tab.is_visible("Teaching") and tab.is_visible("Thirty copies.")
  })
}

test "Shift picks a run of lines" with scenarios, test_tabs {
  play(() => {
    Press { ann, poem_id, .. } = open_press()
    tab = ann.open_tab("/poems/{poem_id}")
    tab.click("Line 12")
    tab.key_down("shift")
    tab.click("Line 5")
    expect tab.value("Which lines?") == "5–12"
  })
}

test "pressing a line doesn't wipe out what's half typed" with scenarios, test_tabs {
  play(() => {
    Press { ann, poem_id, .. } = open_press()
    tab = ann.open_tab("/poems/{poem_id}")
    tab.type("Which lines?", "1-5, 12, 20-")
    tab.click("Line 9")
    expect tab.value("Which lines?") == "1-5, 12, 20-, 9"
  })
}

type Line = Int where 1 <= it <= 40

test "a press changes its own line, and loses nothing else that was typed" (
  typed_lines: List<Line>,
  pressed: Line,
) with scenarios, test_tabs {
  set_time_limit(120s)
  play(() => {
    Press { ann, poem_id, .. } = open_press()
    tab = ann.open_tab("/poems/{poem_id}")
    typed = typed_lines.map(line => "{line}").join(", ")
    for slip in ["7-", "41", "0", "8-5", "nine"] {
      tab.type("Which lines?", "{typed}, {slip}")
      tab.click("Line {pressed}")
      expect tab.value("Which lines?") == "{typed}, {slip}, {pressed}"
    }

    tab.type("Which lines?", typed)
    tab.click("Line {pressed}")
    chosen = List
      .filled_by(40, i => i + 1)
      .filter(line => typed_lines.any(it => it == line) != (line == pressed))
    expect tab.texts(css(".picker [aria-pressed=true]")) == chosen.map(line => "{line}")
  })
}

test "a mistake in the lines is explained, and what was typed stays" with scenarios, test_tabs {
  play(() => {
    Press { ann, poem_id, .. } = open_press()
    tab = ann.open_tab("/poems/{poem_id}")
    tab.type("Which lines?", "38-44")
    tab.type("Title of the book or course", "Sea Poems")
    tab.click("Send to the editor")
    expect tab.texts(css(".field-error")) == ["This poem ends at line 40."]
    expect tab.value("Title of the book or course") == "Sea Poems"
  })
}

test "a request is made once, whatever the network does" with scenarios, test_tabs {
  play(() => {
    Press { ann, poem_id, .. } = open_press()
    tab = ann.open_tab("/poems/{poem_id}")
    tab.type("Which lines?", "1-4")
    tab.type("Title of the book or course", "Sea Poems")
    tab.set_network(each(:lost_request(1), :lost_reply(1), :repeat(5s)))
    tab.click("Send to the editor")
    wait(45s)
    expect ann.send(Server.requests.list()).size == 1 and tab.is_visible("You ask for lines 1–4")
  })
}

test "the form goes when the poem is closed, and its poet never has one" with scenarios, test_tabs {
  play(() => {
    Press { editor, pia, ann, poem_id, .. } = open_press()
    expect not pia.open_tab("/poems/{poem_id}").is_visible("Ask for lines")
    tab = ann.open_tab("/poems/{poem_id}")
    revise(editor, poem_id, poem => { poem.is_open = false })
    expect becomes_true(15s, () => tab.is_visible("The press isn't taking requests for this poem."))
    expect not tab.is_visible("Ask for lines")
  })
}

test "the lines of a long poem are typed, and add up in the same way" with scenarios, test_tabs {
  play(() => {
    Press { editor, ann, poem_id, .. } = open_press()
    revise(editor, poem_id, poem => { poem.length = 10_000 })
    grant_lines(editor, asked(ann, poem_id, "1-2000"), "1-2000")
    tab = ann.open_tab("/poems/{poem_id}")
    tab.type("Which lines?", "1501-2500, 10000")
    expect sum_on(tab) == ["2000", "501", "2501", "2500"] and tab.count(css(".picker")) == 0
  })
}
