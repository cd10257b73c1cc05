import test_tabs { BrowserTab, css }
import server/scenarios { wait }
import ../account { joined }
import ../helpers/presses { open_press, Press }
import ../helpers/steps { asked, grant_lines }
import ../main { play }

fn books(tab: BrowserTab) -> List<Text> { tab.texts(css("tbody cite")) }

test "the ledger lists requests newest first, and finds one by its reference"
    with scenarios, test_tabs {
  play(() => {
    Press { editor, pia, ann, poem_id, .. } = open_press()
    expect ann.open_tab("/requests").is_visible("There are no requests yet.")
    first = asked(ann, poem_id, "1-20", "Sea Poems")
    wait(24h)
    _ = asked(joined("bo"), poem_id, "7", "A Reader")
    grant_lines(pia, first, "1-12")
    expect books(ann.open_tab("/requests")) == ["Sea Poems"]

    tab = editor.open_tab("/requests")
    expect books(tab) == ["A Reader", "Sea Poems"]
    tab.type(css("input[type=search]"), first[24..])
    wait(1s)
    expect tab.texts(css("tbody td"))[1..7]
      == ["ann", "Sea Poems", "1–20", "1–12", "Mar 1, 2027", "Granted in part"]

    tab.click("Low Tide")
    expect tab.address() == "/requests/{first}"
    tab.back()
    expect books(tab) == ["Sea Poems"]
  })
}
