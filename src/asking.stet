// What an applicant does: ask for lines, and think better of it.
import calls
import server/backend { Tx }
import ../share/lines
import ./notices
import ./records { Note, Publication, Purpose, Request }
import ./state { acting_as, State }
import ./text_checks { check_name_or_book }
import ./titles { title_key }

// `lines` is as it was typed, such as "1-4, 9".
pub data Application { lines: Text, purpose: Purpose, publication: Publication, details: Note = "" }

// Requests can send mail to poets, so one account mustn't be able to make any number.
const max_requests_a_day = 100

// Returns the new request's id.
export mutation ask(edit db: State, edit tx: Tx, poem_id: Text, application: Application) -> Text {
  (applicant, poem) = (acting_as(tx), db.poem(poem_id))
  if applicant.ask_refusal(poem) is some(reason) { fail calls.forbidden(reason) }

  request = Request {
    applicant_id: applicant.id,
    poem_id,
    lines: lines.read(application.lines, poem.length) catch e {
      fail calls.invalid(e.message, field: "lines")
    },
    purpose: application.purpose,
    publication: application.publication,
    details: application.details,
    asked_at: tx.now,
  }

  check_name_or_book(request.publication, field: "publication")
  check_against_earlier(request, db.own_requests(applicant))
  id = tx.new_id()
  before = notices.stages(db, tx, poem_id)
  db.add_request(id, request)
  notices.announce(db, edit tx, before)
  id
}

fn check_against_earlier(request: Request, earlier: [Request]) {
  claim if succeeds {
    every other in earlier { not request.repeats(other) }
  }

  if earlier.any(other => other.is_open() and asks_the_same(other, request)) {
    fail calls.invalid("You've already made this request, and it's waiting for an answer.")
  }

  if earlier.any(other => other.is_on_offer() and asks_the_same(other, request)) {
    fail calls.invalid("You've already made this request, and the poet has made you an offer.")
  }

  if earlier.count(other => other.asked_at > request.asked_at - 24h) >= max_requests_a_day {
    fail calls.invalid("You've made {max_requests_a_day} requests in a day. Please go on tomorrow.")
  }
}

fn asks_the_same(a: Request, b: Request) -> Bool {
  a.poem_id == b.poem_id
    and a.lines == b.lines
    and title_key(a.publication) == title_key(b.publication)
}

export mutation withdraw(edit db: State, edit tx: Tx, id: Text) {
  applicant = acting_as(tx)
  case = db.case(applicant, id)
  if applicant.withdraw_refusal(case) is some(reason) { fail calls.forbidden(reason) }
  before = notices.stages(db, tx, case.request.poem_id)
  db.set_status(case, match case.request.status {
    :offered(offer) => :withdrawn_from(offer, tx.now)
    else => :withdrawn(tx.now)
  })

  notices.announce(db, edit tx, before)
}
