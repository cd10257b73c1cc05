import server/scenarios { TestClient }
import ./helpers/presses { open_press, Press }
import ./helpers/steps { asked }
import ./main { play }
import ./people { invited }
import ./requests

fn thread(who: TestClient, id: Str) -> List<Text>? {
  comments = try who.send(Server.comments.on_request(id))
  comments.map(comment => "{comment.author}: {comment.text}")
}

test "the poet and the editor talk about a request, out of its applicant's sight" with scenarios {
  play(() => {
    Press { editor, pia, ann, poem_id, .. } = open_press()
    (id, other) = (asked(ann, poem_id, "1-20"), asked(ann, poem_id, "1"))
    pia.send(Server.comments.add(id, "Who is she?"))
    editor.send(Server.comments.add(id, "A good editor."))

    for insider in [editor, pia] {
      expect thread(insider, id) == some(["pia: Who is she?", "The editor: A good editor."])
      expect thread(insider, other) == some([])
      expect insider.send(Server.requests.one(id)).summary.comment_count == 2
    }

    expect thread(ann, id) is none and ann.send(Server.requests.one(id)).summary.comment_count == 0
    expect ann.send(Server.comments.add(id, "Please?")) fails e and e.kind is :forbidden
  })
}

test "another poet can't read or join the conversation" with scenarios {
  play(() => {
    (Press { ann, poem_id, .. }, (raj, _)) = (open_press(), invited("raj", :poet))
    id = asked(ann, poem_id, "1-20")
    expect thread(raj, id) fails e and e.kind is :not_found
    expect raj.send(Server.comments.add(id, "Say no.")) fails e and e.kind is :not_found
  })
}

test "someone who is no longer a poet can't read or join it, until they're one again"
    with scenarios {
  play(() => {
    Press { editor, pia, pia_id, ann, poem_id } = open_press()
    id = asked(ann, poem_id, "1-20")
    pia.send(Server.comments.add(id, "Who is she?"))
    editor.send(Server.people.set_role(pia_id, :applicant))
    expect thread(pia, id) fails e and e.kind is :not_found
    expect pia.send(Server.comments.add(id, "Well?")) fails e and e.kind is :not_found

    editor.send(Server.people.set_role(pia_id, :poet))
    expect thread(pia, id) == some(["pia: Who is she?"])
  })
}

test "an applicant who becomes an editor still can't read what was said of them" with scenarios {
  play(() => {
    (Press { editor, pia, poem_id, .. }, (al, al_id)) = (open_press(), invited("al"))
    id = asked(al, poem_id, "1-20")
    pia.send(Server.comments.add(id, "Not him again."))
    editor.send(Server.people.set_role(al_id, :editor))
    expect thread(al, id) is none
  })
}
