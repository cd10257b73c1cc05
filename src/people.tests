import test_tabs { css }
import server/scenarios { TestClient, anonymous, checkpoint }
import ./account { mailed_code, signed_in }
import ./main { play }
import ./people
import ./reset
import ./roles { Role }

// Returns someone whom the editor has invited, and their account's id.
pub fn invited(name: Str, role: Role = :applicant) -> (TestClient, Text) {
  (editor, since) = (signed_in("editor"), checkpoint())
  editor.send(Server.people.invite(name, "{name}@example.com", role))
  anonymous().send(Server.reset.set_password(mailed_code(name, since), "a-password"))
  (signed_in(name), id_of(editor, name))
}

fn id_of(editor: TestClient, name: Str) -> Text {
  everyone = editor.send(Server.people.list())
  copy (everyone.first_where(it => it.email == "{name}@example.com") else panic("not listed")).id
}

test "an editor invites someone as an editor, demotes them, and disables them"
    with scenarios, test_tabs {
  play(() => {
    (office, since) = (signed_in("editor").open_tab("/account"), checkpoint())
    office.click("People")
    office.click("Invite someone")
    office.type("Their name", "ann")
    office.type("Their email", "ann@example.com")
    office.type("Their role", "editor")
    office.click("Invite")
    anonymous().send(Server.reset.set_password(mailed_code("ann", since), "a-password"))

    ann = signed_in("ann")
    expect ann.send(Server.people.list()).size == 2
    office.click("Manage ann@example.com")
    office.click("Make an applicant")
    office.click("Change their role")
    expect ann.send(Server.people.list()) fails e and e.kind is :forbidden
    office.click("Manage ann@example.com")
    office.click("Disable")
    expect ann.send(Server.people.list()) fails e and e.kind is :signed_out
  })
}

test "a withdrawn invitation leaves People, ends its link and frees its address"
    with scenarios, test_tabs {
  play(() => {
    (editor, since) = (signed_in("editor"), checkpoint())
    editor.send(Server.people.invite("cy", "cy@example.com", :poet))
    code = mailed_code("cy", since)
    office = editor.open_tab("/people")
    office.click("Manage cy@example.com")
    office.click("Withdraw invitation")
    expect office.texts(css("tbody b")) == ["The editor"]
    expect anonymous().send(Server.reset.set_password(code, "a-password")) fails e
      and e.kind is :invalid

    (cy, _) = invited("cy", :poet)
    expect cy.send(Server.account.me()).role is :poet
  })
}

test "a poet can't invite anyone, give a role or disable an account" with scenarios {
  play(() => {
    ((pia, pia_id), (_, ann_id)) = (invited("pia", :poet), invited("ann"))
    inviting = Server.people.invite("cy", "cy@example.com", :applicant)
    expect pia.send(inviting) fails e and e.kind is :forbidden
    expect pia.send(Server.people.set_role(pia_id, :editor)) fails e and e.kind is :forbidden
    expect pia.send(Server.people.set_disabled(ann_id, true)) fails e and e.kind is :forbidden
  })
}

test "an editor can disable another, even the first, but not themselves" with scenarios {
  play(() => {
    ((ann, ann_id), first) = (invited("ann", :editor), signed_in("editor"))
    ann.send(Server.people.set_disabled(id_of(ann, "editor"), true))
    expect first.send(Server.people.list()) fails e and e.kind is :signed_out
    expect ann.send(Server.people.set_disabled(ann_id, true)) fails e and e.kind is :forbidden
  })
}

test "the first editor puts their own name to the desk, but an applicant can't change theirs"
    with scenarios, test_tabs {
  play(() => {
    (editor, (ann, ann_id)) = (signed_in("editor"), invited("ann"))
    office = editor.open_tab("/people")
    office.click("Manage editor@example.com")
    expect not office.is_visible("Disable")
    office.click("Change name")
    office.type("Name for editor@example.com", "Helen Marsh")
    office.click("Save")
    expect editor.send(Server.account.me()).name == "Helen Marsh"
    expect ann.send(Server.people.rename(ann_id, Edit.of("ann", "Bo"))) fails e
      and e.kind is :forbidden
  })
}
