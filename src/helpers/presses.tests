// The presses that scenes begin with.
import server/scenarios { TestClient }
import ../account { joined, signed_in }
import ../people { invited }
import ../records { Title }
import ./steps { asked, listed, offer_lines }

// Most scenes begin with these people. Pia's poem has 40 lines, of which 10 are free.
pub data Press { editor: TestClient, pia: TestClient, pia_id: Text, ann: TestClient, poem_id: Text }

pub fn open_press(title: Title = "Low Tide") -> Press {
  (editor, (pia, pia_id)) = (signed_in("editor"), invited("pia", :poet))
  poem_id = listed(editor, title, pia_id)
  Press { editor, pia, pia_id, ann: joined("ann"), poem_id }
}

// Ann asks for lines 1–20, and Pia offers 1–16 for 150. Returns the request's id too.
pub fn press_with_offer() -> (Press, Text) {
  press = open_press()
  id = asked(press.ann, press.poem_id, "1-20")
  offer_lines(press.pia, id, "1-16", "150", "Up to 2,000 copies")
  (press, id)
}

// `ids` are Ann's request for lines 1-10 of Pia's "Salt", hers for 5-8 of Raj's "Tide", and Bo's
// for 11-20 of "Salt". Each poem has 40 lines, of which 10 are free.
pub data Three {
  editor: TestClient,
  poets: List<TestClient>,
  ann: TestClient,
  bo: TestClient,
  ids: List<Text>,
}

pub fn three_requests() -> Three {
  (editor, (pia, pia_id), (raj, raj_id)) =
    (signed_in("editor"), invited("pia", :poet), invited("raj", :poet))
  (salt, tide) = (listed(editor, "Salt", pia_id), listed(editor, "Tide", raj_id))
  (ann, bo) = (joined("ann"), joined("bo"))
  ids: List<Text> = [
    asked(ann, salt, "1-10"),
    asked(ann, tide, "5-8"),
    asked(bo, salt, "11-20", "A Reader"),
  ]
  Three { editor, poets: [pia, raj], ann, bo, ids }
}
