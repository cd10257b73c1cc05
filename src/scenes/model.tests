// Compares the server with a plain model, in which an applicant's grants are a tick for each line.
import server/scenarios { TestClient }
import ../account { joined }
import ../asking { asked, open_press, Press, stage }
import ../deciding { grant_lines, seen_by }
import ../main { play }
import ../poems { revise }

type Start = Int where 1 <= it <= 12
type Extra = Int where 0 <= it <= 7
type Share = Int where 0 <= it <= 45

type Step =
  | ask(is_ann: Bool, first: Start, extra: Extra)
  | grant_as_editor(which: u8)
  | grant_as_poet(which: u8)
  | set_share(percent: Share)

data Waiting { id: Text, who: Int, first: Int, last: Int }

data Model {
  ticks: List<List<Bool>> = [List.filled(41, false), List.filled(41, false)],
  waiting: List<Waiting> = [],
  percent: Int = 25,
}

fn Model.is_for_editor(self, request: Waiting) -> Bool {
  var total = 0
  for line in 1..=40 {
    if @ticks[request.who][line] or request.first <= line <= request.last { total += 1 }
  }

  total * 100 <= 40 * @percent
}

fn Model.try_grant(edit self, decider: TestClient, is_editor: Bool, which: u8) {
  if @waiting.is_empty() { return }
  position = Int(which) % @waiting.size
  request = copy @waiting[position]
  is_refused = grant_lines(decider, request.id, "{request.first}-{request.last}") fails _
  expect is_refused == (@is_for_editor(request) != is_editor)
  if is_refused { return }

  for line in request.first..=request.last { @ticks[request.who][line] = true }
  _ = @waiting.remove(position)
}

test "any run of requests, grants and shares goes as the model says" (steps: [Step; 24])
    with scenarios {
  set_time_limit(2m)
  play(() => {
    Press { editor, pia, ann, poem_id, .. } = open_press()
    applicants = [ann, joined("bo")]
    var model = Model {}
    for number, step in steps {
      match step {
        :ask(is_ann, first, extra) => {
          (who, last) = (if is_ann { 0 } else { 1 }, first + extra)
          id = asked(applicants[who], poem_id, "{first}-{last}", "Book {number}")
          model.waiting.push(Waiting { id, who, first, last })
        }
        :grant_as_editor(which) => model.try_grant(editor, true, which)
        :grant_as_poet(which) => model.try_grant(pia, false, which)
        :set_share(percent) => {
          revise(editor, poem_id, poem => { poem.free_percent = percent })
          model.percent = percent
        }
      }
    }

    for request in model.waiting {
      expect (stage(editor, request.id) is :with_editor) == model.is_for_editor(request)
      held = seen_by(editor, request.id).value.coverage.held
      for line in 1..=40 { expect held.has(line) == model.ticks[request.who][line] }
    }
  })
}
