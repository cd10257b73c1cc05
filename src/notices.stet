// Mail that tells people when there's something for them at the desk, since a poet may not look for
// months. It's queued in the change that causes it, and never quotes a comment or a note.
import json { Json }
import smtp
import server/backend { Tx }
import server/jobs
import server/mail
import ../share/money
import ./account_mail
import ./records { Grant, Offer, Revision, Topic }
import ./requests { Stage, stage_of }
import ./roles
import ./state { acting_as, Case, database, poet_absence, State }
import ./text_checks { fitted_to_sentence }

// `to` has its recipients' ids.
data Message { to: List<Text>, subject: Text, text: Text }

// One recipient's copy of a message, as it's saved until it's sent.
data Notice {
  recipient_id: Text,
  topic: Topic = :request,
  topic_id: Text,
  subject: Text,
  text: Text,
}

Notice is Json {
  is_saved = true
  topic_id as "request_id"
}

data Notices {}

Notices is jobs.Queue {
  name = "notices"
  Value = Notice
}

// Where each of a poem's requests stands. Take this before a change, and `announce` it after, since
// one grant or a new share can move several requests from the editor to the poet.
pub type Stages { poem_id: Text, by_request: Map<Text, Stage> }

pub fn stages(db: State, tx: Tx, poem_id: Str) -> Stages {
  cases = db.cases(acting_as(tx), poem_id)
  Stages { poem_id, by_request: Map.of(cases, case => (case.id, stage_of(case))) }
}

pub fn announce(db: State, edit tx: Tx, before: Stages) {
  for case in db.cases(acting_as(tx), before.poem_id) {
    if before.by_request.get(case.id) == stage_of(case) { continue }
    for message in messages_for(db, tx, case) {
      queue(edit tx, message, topic: :request, topic_id: case.id)
    }
  }
}

// What to say of a request that has just come to where it stands.
fn messages_for(db: State, tx: Tx, case: Case) -> List<Message> {
  (applicant_id, poet_id) = (case.request.applicant_id, case.poem.poet_id)
  applicant = db.name_of(applicant_id)
  match case.request.status {
    :waiting | :referred => calls_to_decide(tx, case, applicant)
    :granted(Grant { payment: none, .. }) => {
      is_in_full = stage_of(case) is :granted
      [answer(case, if is_in_full { "granted" } else { "granted in part" })]
    }
    :declined(_) => [answer(case, "declined")]
    :withdrawn(_) => []
    :offered(offer) => [
      Message {
        to: [applicant_id],
        subject: "An offer for your request",
        text: "{db.name_of(poet_id)} offers you {terms(case, offer)}. This isn't permission until it's paid.",
      },
    ]
    :granted(Grant { payment: some(payment), .. }) => [
      Message {
        to: [applicant_id, poet_id],
        subject: "A fee has been paid",
        text: "The offer to {applicant} of {terms(case, payment.offer)} has been paid, so those lines are granted.",
      },
    ]
    :cancelled(offer, _) => [
      Message {
        to: [applicant_id, poet_id],
        subject: "An offer has been cancelled",
        text: "The offer to {applicant} of {terms(case, offer)} has been cancelled, and the request declined.",
      },
    ]
    :withdrawn_from(offer, _) => [
      Message {
        to: [poet_id],
        subject: "A request has been withdrawn",
        text: "{applicant} has withdrawn their request, which ends your offer of {terms(case, offer)}.",
      },
    ]
  }
}

fn calls_to_decide(tx: Tx, case: Case, applicant: Str) -> List<Message> {
  asks = "{applicant} asks for {subject_matter(case)}."
  if case.decider() is some(:editor) {
    return [Message { to: editors(tx, case), subject: "A request to decide", text: asks }]
  }

  to_poet = Message { to: [case.poem.poet_id], subject: "A request to quote your poem", text: asks }
  if poet_absence(case.poem, tx.members) is none { return [to_poet] }

  to_editors = Message {
    to: editors(tx, case),
    subject: "A request whose poet has left",
    text: "{asks} Its poet has left, so you may decline it in their place.",
  }

  [to_poet, to_editors]
}

fn answer(case: Case, outcome: Str) -> Message {
  Message {
    to: [case.request.applicant_id],
    subject: "Your request has been answered",
    text: "Your request for {subject_matter(case)} has been {outcome}.",
  }
}

pub fn announce_comment(db: State, edit tx: Tx, case: Case) {
  var insiders = editors(tx, case)
  if not insiders.has(case.poem.poet_id) { insiders.push(case.poem.poet_id) }
  text = "{db.name_of(tx.user_id)} has commented on a request for {subject_matter(case)}."
  message = Message { to: insiders, subject: "A new comment", text }
  queue(edit tx, message, topic: :request, topic_id: case.id)
}

pub fn announce_revision(db: State, edit tx: Tx, poem_id: Str, revision: Revision) {
  opening = "{db.name_of(revision.by_id)} has changed the listing of “{revision.was.title}”."
  text = "{opening}\n\n{revision.differences().join("\n")}"
  message = Message { to: [db.poem(poem_id).poet_id], subject: "A change to your poem", text }
  queue(edit tx, message, topic: :poem, topic_id: poem_id)
}

pub fn announce_how_to_pay(db: State, edit tx: Tx, was: Str) {
  if db.how_to_pay == was { return }
  opening = "{db.name_of(tx.user_id)} has changed how to pay."
  text = "{opening}\n\nOld text:\n{quoted(was)}\n\nNew text:\n{quoted(db.how_to_pay)}"
  message = Message { to: all_editors(tx), subject: "A change to how to pay", text }
  queue(edit tx, message, topic: :how_to_pay)
}

// Every line is marked, so that no part of the text can pass for the mail's own words.
fn quoted(text: Str) -> Text {
  if text.is_blank() { return "(blank)" }
  text.lines().map(line => "> {fitted_to_sentence(line)}").join("\n")
}

fn subject_matter(case: Case) -> Text { "{case.request.lines.phrase()} of “{case.poem.title}”" }

fn terms(case: Case, offer: Offer) -> Text {
  "{offer.lines.phrase()} of “{case.poem.title}” for {money.text(offer.fee)}"
}

fn all_editors(tx: Tx) -> List<Text> {
  all = tx.members.list().items.filter(member => roles.with_rank(member.role) is :editor)
  all.map(member => member.id)
}

// This leaves out an editor whose own request it is.
fn editors(tx: Tx, case: Case) -> List<Text> {
  all_editors(tx).filter(id => id != case.request.applicant_id)
}

// `topic_id` is the request's or the poem's. There's only one text on how to pay, so it has no id.
fn queue(edit tx: Tx, message: Message, topic: Topic, topic_id: Str = "") {
  Message { to, subject, text } = message
  for recipient_id in to {
    if recipient_id == tx.user_id { continue }  // Nobody is told of what they did themselves.
    Notices {}.add(edit tx, recipient_id, Notice { recipient_id, topic, topic_id, subject, text })
  }
}

// Sends the notices until the server stops.
pub fn send_all() { Notices {}.run_calls(database, :one_peer, send) }

// If this fails, it's called again later.
fn send(job: jobs.Job<Notice>) {
  // A notice may wait for days, so each try asks again whether its recipient may be told.
  claim before mail.try_send(_, _) {
    last State.may_be_told(_, member, topic, id) returned true
      and member.id == job.value.recipient_id
      and topic == job.value.topic
      and id == job.value.topic_id
  }

  // A server that can't send mail has logged that. It drops notices, or they'd all come weeks late.
  (mailer, site_url) = account_mail.read_settings() catch _ { return }
  notice = job.value
  recipient = database.members().get(notice.recipient_id) else return
  if not database.state().may_be_told(recipient, notice.topic, notice.topic_id) { return }
  address = smtp.Address.parse_international(recipient.name) else return

  link: Href = match notice.topic {
    :request => "{site_url}/requests/{notice.topic_id}"
    :poem => "{site_url}/poems/{notice.topic_id}"
    :how_to_pay => "{site_url}/fees"
  }

  message = smtp.Mail {
    sender: smtp.Mailbox { name: "Permission to Quote", address: mailer.sender },
    to: [smtp.Mailbox { name: "", address }],
    subject: notice.subject,
    text: "{notice.text}\n\n{link}\n",
  }

  with mail.Transport = mailer.relay {
    jobs.require_sent(mail.try_send(job.idempotency_key, message))
  }
}
