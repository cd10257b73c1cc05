import server/scenarios { anonymous }
import ./account { joined, signed_in }
import ./helpers/presses { open_press, Press }
import ./helpers/steps { asked, grant_lines, listed, revise, stage }
import ./main { play }
import ./people { invited }
import ./requests

test "an editor lists a poem, which everyone who is signed in can see" with scenarios {
  play(() => {
    (editor, (_, poet_id)) = (signed_in("editor"), invited("pia", :poet))
    _ = listed(editor, "Low Tide", poet_id)
    [poem] = joined("ann").send(Server.poems.list()) else panic("there should be one poem")
    expect (poem.details.title, poem.poet, poem.free_lines) == ("Low Tide", "pia", 10)
    expect anonymous().send(Server.poems.list()) fails e and e.kind is :signed_out
  })
}

test "neither a poet nor an applicant can list a poem" with scenarios {
  play(() => {
    (poet, poet_id) = invited("pia", :poet)
    for caller in [poet, joined("ann")] {
      expect listed(caller, "Low Tide", poet_id) fails e and e.kind is :forbidden
    }
  })
}

test "a poem is by one of the press's poets, and is listed once" with scenarios {
  play(() => {
    (editor, (_, pia), (_, raj)) =
      (signed_in("editor"), invited("pia", :poet), invited("raj", :poet))
    for not_a_poet in [invited("ann").1, "nobody"] {
      expect listed(editor, "Low Tide", not_a_poet) fails e and e.field == "poet_id"
    }

    _ = listed(editor, "Low Tide", pia)
    expect listed(editor, " low  TIDE", pia) fails e and e.field == "title"
    for pasted in ["Low\u{a0}Tide", "Low Ti\u{ad}de"] {
      expect listed(editor, pasted, pia) fails e and e.field == "title"
    }

    _ = listed(editor, "Low Tide", raj)
  })
}

test "a poem isn't listed again for having a printer's apostrophe" with scenarios {
  play(() => {
    (editor, (_, pia)) = (signed_in("editor"), invited("pia", :poet))
    _ = listed(editor, "Winter's End", pia)
    expect listed(editor, "Winter’s End", pia) fails e and e.field == "title"
  })
}

test "a poem isn't listed again for a Turkish i, corner brackets or spaces inside quotation marks"
    with scenarios {
  play(() => {
    Press { editor, pia_id, poem_id, .. } = open_press()
    (first, second) =
      each(("Işık", "IŞIK"), ("İpek", "ipek"), ("「潮」", "“潮”"), ("« Oui »", "“Oui”"))
    _ = listed(editor, first, pia_id)
    expect listed(editor, second, pia_id) fails e and e.field == "title"
    expect revise(editor, poem_id, poem => { poem.title = second }) fails e and e.field == "title"
    _ = listed(editor, second, invited("raj", :poet).1)
    for title in ["Şiir", "Siir"] { _ = listed(editor, title, pia_id) }
  })
}

test "a new share moves waiting requests, and leaves grants as they were" with scenarios {
  play(() => {
    Press { editor, ann, poem_id, .. } = open_press()
    (granted, waiting) = (asked(ann, poem_id, "1-6"), asked(ann, poem_id, "7-8"))
    grant_lines(editor, granted, "1-6")

    revise(editor, poem_id, poem => { poem.free_percent = 5 })
    expect stage(ann, waiting) is :with_poet and stage(ann, granted) is :granted
    expect ann.send(Server.requests.one(granted)).answer?.free_lines == 10
    revise(editor, poem_id, poem => { poem.free_percent = 20 })
    expect stage(ann, waiting) is :with_editor
  })
}

test "only an editor edits a poem, even the poet's own" with scenarios {
  play(() => {
    Press { pia, ann, poem_id, .. } = open_press()
    for caller in [pia, ann] {
      expect not caller.send(Server.poems.one(poem_id)).may_edit
      expect revise(caller, poem_id, poem => { poem.free_percent = 100 }) fails e
        and e.kind is :forbidden
    }
  })
}

test "a poem that's been asked for keeps its poet, and the lines that were asked for"
    with scenarios {
  play(() => {
    (Press { editor, pia_id, ann, poem_id, .. }, (_, raj_id)) =
      (open_press(), invited("raj", :poet))
    revise(editor, poem_id, poem => { poem.poet_id = raj_id })
    _ = asked(ann, poem_id, "30-32")
    expect revise(editor, poem_id, poem => { poem.poet_id = pia_id }) fails e
      and e.field == "poet_id"
    expect revise(editor, poem_id, poem => { poem.length = 31 }) fails e
      and e.message == "Someone has asked for line 32 of this poem."
    revise(editor, poem_id, poem => { poem.length = 32 })
  })
}

test "a poem can't be renamed to another's title" with scenarios {
  play(() => {
    Press { editor, pia_id, .. } = open_press()
    id = listed(editor, "High Tide", pia_id)
    expect revise(editor, id, poem => { poem.title = "low tide" }) fails e and e.field == "title"
  })
}

test "a poem can't be moved to a poet who has one with its title" with scenarios {
  play(() => {
    Press { editor, pia_id, .. } = open_press()
    id = listed(editor, "Low Tide", invited("raj", :poet).1)
    expect revise(editor, id, poem => { poem.poet_id = pia_id }) fails e and e.field == "title"
  })
}

test "a closed poem takes no new requests, but those waiting can be decided" with scenarios {
  play(() => {
    Press { editor, ann, poem_id, .. } = open_press()
    id = asked(ann, poem_id, "1-4")
    revise(editor, poem_id, poem => { poem.is_open = false })
    expect asked(ann, poem_id, "5") fails e and e.message.contains("isn't taking requests")
    grant_lines(editor, id, "1-4")
  })
}

test "a poet's poems can be listed before they accept, and their invitation then stays"
    with scenarios {
  play(() => {
    editor = signed_in("editor")
    editor.send(Server.people.invite("raj", "raj@example.com", :poet))
    _ = joined("ann")
    choices = editor.send(Server.poems.poets())
    expect choices.map(poet => poet.name) == ["The editor", "raj"]
    _ = listed(editor, "Monsoon", choices[1].id)
    expect editor.send(Server.people.withdraw(choices[1].id)) fails e
      and e.message.contains("poems in the catalog")
  })
}
