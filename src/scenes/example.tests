// Follows the example in README.md, step by step, so change the two together. Only the editor's
// password differs, since `play` sets that.
import test_tabs { BrowserTab, css, open_tab }
import server/scenarios { checkpoint }
import ../account { mailed_code, sign_in_by_form }
import ../helpers/screens { sum_on }
import ../main { play }

fn sign_out(tab: BrowserTab) {
  tab.click("Account menu")
  tab.click("Sign out")
}

fn fill_in_request(tab: BrowserTab, typed: Str, book: Str) {
  tab.click("Ask for lines")
  tab.click("Salt")
  tab.type("Which lines?", typed)
  tab.type("Title of the book or course", book)
}

test "the README's example leads from an empty desk to a letter, and then to the poet"
    with scenarios, test_tabs {
  play(() => {
    // 1. Sign in as the editor.
    (tab, since) = (open_tab("/"), checkpoint())
    sign_in_by_form(tab, "editor", "a-password")

    // 2. Invite a poet.
    tab.click("People")
    tab.click("Invite someone")
    tab.type("Their name", "Pia")
    tab.type("Their email", "pia@example.com")
    expect tab.value("Their role") == "poet"
    tab.click("Invite")
    invitation = mailed_code("pia", since)

    // 3. List her poem.
    tab.click("Poems")
    tab.click("List a poem")
    tab.type("Title", "Salt")
    tab.type("Poet", "Pia")
    tab.type("Length in lines", "40")
    tab.type("Free share (%)", "25")
    expect tab.is_visible("You can grant each applicant 10 lines in all.")
    tab.click("List it")

    // 4. Join as an applicant.
    sign_out(tab)
    tab.click("Create an account")
    tab.type("Email", "ann@example.com")
    tab.type("Name", "Ann")
    tab.type("Password", "a-long-password")
    tab.click("Join")
    tab.type("Code", mailed_code("ann", since))
    tab.click("Join")

    // 5. Make Ann's first request.
    fill_in_request(tab, "1-6", "Sea Poems")
    tab.click("Send to the editor")

    // 6. Grant it.
    sign_out(tab)
    sign_in_by_form(tab, "editor", "a-password")
    expect tab.texts(css("#to-decide h2, #to-decide cite")) == ["For you to decide", "Sea Poems"]
    for button in ["Salt", "Grant 6 lines", "Grant permission"] { tab.click(button) }
    expect tab.texts(css(".letter p"))
      == ["Ann may reprint lines 1–6 of “Salt” by Pia, in Sea Poems."]

    // 7. Make a second request.
    sign_out(tab)
    sign_in_by_form(tab, "ann", "a-long-password")
    fill_in_request(tab, "5-12", "Shore Poems")
    expect tab.texts(css(".sum dt")) == ["Already granted", "New lines", "Together", "Free share"]
    expect sum_on(tab) == ["6", "6", "12", "10"]
    tab.click("Send to Pia")
    expect tab.is_visible("With the poet")

    // 8. See it as Pia.
    tab.visit("/reset#{invitation}")
    tab.type("Password", "a-long-password")
    tab.click("Set password")
    tab.click("Sign in with it")
    sign_in_by_form(tab, "pia", "a-long-password")
    expect tab.texts(css("#to-decide h2, #to-decide cite")) == ["For you to decide", "Shore Poems"]
  })
}
