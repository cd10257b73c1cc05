import server/scenarios { TestClient, anonymous }
import ./account { joined, signed_in }
import ./main { play }
import ./people { invited }

// Has the editor list a poem of 40 lines, of which 10 are free, and returns its id.
pub fn listed(editor: TestClient, title: Title, poet_id: Str) -> Text {
  editor.send(Server.poems.add(Details { title, poet_id, length: 40, free_percent: 25 }))
}

test "an editor lists a poem, which everyone who is signed in can see" with scenarios {
  play(() => {
    (editor, (_, poet_id)) = (signed_in("editor"), invited("pia", :poet))
    _ = listed(editor, "Low Tide", poet_id)
    [poem] = joined("ann").send(Server.poems.list()) else panic("there should be one poem")
    expect (poem.details.title, poem.poet, poem.free_lines) == ("Low Tide", "pia", 10)
    expect anonymous().send(Server.poems.list()) fails e and e.kind is :signed_out
  })
}

test "neither a poet nor an applicant can list a poem" with scenarios {
  play(() => {
    (poet, poet_id) = invited("pia", :poet)
    for caller in [poet, joined("ann")] {
      expect listed(caller, "Low Tide", poet_id) fails e and e.kind is :forbidden
    }
  })
}

test "a poem is by one of the press's poets, and is listed once" with scenarios {
  play(() => {
    (editor, (_, pia), (_, raj)) =
      (signed_in("editor"), invited("pia", :poet), invited("raj", :poet))
    for not_a_poet in [invited("ann").1, "nobody"] {
      expect listed(editor, "Low Tide", not_a_poet) fails e and e.field == "poet_id"
    }

    _ = listed(editor, "Low Tide", pia)
    expect listed(editor, " low  TIDE", pia) fails e and e.field == "title"
    _ = listed(editor, "Low Tide", raj)
  })
}
