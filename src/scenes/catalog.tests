import test_tabs { css }
import server/scenarios { becomes_true }
import ../account { signed_in }
import ../helpers/presses { open_press, Press }
import ../helpers/steps { revise }
import ../main { play }
import ../people { invited }

test "the editor lists a poem, and sees what its share comes to" with scenarios, test_tabs {
  play(() => {
    _ = invited("pia", :poet)
    tab = signed_in("editor").open_tab("/poems")
    expect tab.is_visible("No poems have been listed yet.")
    tab.click("List a poem")
    tab.type("Title", "Low Tide")
    tab.type("Poet", "pia")
    tab.type("Length in lines", "0")
    tab.click("List it")
    expect tab.is_visible("Enter a length from 1 to 10,000 lines.")

    tab.type("Length in lines", "39")
    expect tab.is_visible("You can grant each applicant 3 lines in all.")
    tab.click("List it")
    expect tab.texts(css("tbody td"))[..4] == ["Low Tide", "pia", "39", "3 (10%)"]
  })
}

test "an applicant's catalog follows the editor's changes, and offers none"
    with scenarios, test_tabs {
  play(() => {
    Press { editor, ann, poem_id, .. } = open_press()
    tab = ann.open_tab("/poems")
    expect not tab.is_visible("List a poem") and not tab.is_visible("People")
    revise(editor, poem_id, poem => {
      poem.free_percent = 15
      poem.is_open = false
    })

    expect becomes_true(15s, () => tab.is_visible("6 (15%)")) and tab.is_visible("Closed")
  })
}
