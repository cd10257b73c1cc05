// Mail that tells people when there's something for them at the desk, since a poet may not look for
// months. It's queued in the change that causes it, and never quotes a comment or a note.
import json { Json }
import smtp
import server/backend { Tx }
import server/jobs
import server/mail
import ../share/money
import ./account_mail
import ./records { Offer, Revision, Topic }
import ./requests { Stage, stage_of }
import ./roles
import ./state { acting_as, Case, database, poet_absence, State }
import ./text_checks { fitted_to_sentence }

data Notice {
  recipient_id: Text,
  topic: Topic = :request,
  topic_id: Text,
  subject: Text,
  text: Text,
}

Notice is Json {
  is_saved = true
  topic_id as "request_id"
}

data Notices {}

Notices is jobs.Queue {
  name = "notices"
  Value = Notice
}

// Where each of a poem's requests stands. Take this before a change, and `announce` it after, since
// one grant or a new share can move several requests from the editor to the poet.
pub type Stages { poem_id: Text, by_request: Map<Text, Stage> }

pub fn stages(db: State, tx: Tx, poem_id: Str) -> Stages {
  cases = db.cases(acting_as(tx), poem_id)
  Stages { poem_id, by_request: Map.of(cases, case => (case.id, stage_of(case))) }
}

pub fn announce(db: State, edit tx: Tx, before: Stages) {
  for case in db.cases(acting_as(tx), before.poem_id) {
    stage = stage_of(case)
    if before.by_request.get(case.id) == stage { continue }
    if case.request.offer() is some(offer) {
      announce_offer(db, edit tx, case, offer)
      continue
    }

    applicant_id = case.request.applicant_id
    asks = "{db.name_of(applicant_id)} asks for {subject_matter(case)}."
    match stage {
      :with_editor =>
        queue(edit tx, editors(tx, case), :request, case.id, "A request to decide", asks)
      :with_poet => {
        queue(edit tx, [case.poem.poet_id], :request, case.id, "A request to quote your poem", asks)
        if poet_absence(case.poem, tx.members) is none { continue }
        text = "{asks} Its poet has left, so you may decline it in their place."
        queue(edit tx, editors(tx, case), :request, case.id, "A request whose poet has left", text)
      }
      :granted | :granted_in_part | :declined => {
        text = "Your request for {subject_matter(case)} has been {outcome(stage)}."
        queue(edit tx, [applicant_id], :request, case.id, "Your request has been answered", text)
      }
      :on_offer | :withdrawn => {}
    }
  }
}

// An offer has just been made, or has just ended.
fn announce_offer(db: State, edit tx: Tx, case: Case, offer: Offer) {
  (applicant_id, poet_id) = (case.request.applicant_id, case.poem.poet_id)
  (applicant, fee) = (db.name_of(applicant_id), money.text(offer.fee))
  terms = "{offer.lines.phrase()} of “{case.poem.title}” for {fee}"
  both: List<Text> = [applicant_id, poet_id]
  match case.request.status {
    :offered(_) => {
      text = "{db.name_of(poet_id)} offers you {terms}. This isn't permission until it's paid."
      queue(edit tx, [applicant_id], :request, case.id, "An offer for your request", text)
    }
    :granted(_) => {
      text = "The offer to {applicant} of {terms} has been paid, so those lines are granted."
      queue(edit tx, both, :request, case.id, "A fee has been paid", text)
    }
    :cancelled(_, _) => {
      text = "The offer to {applicant} of {terms} has been cancelled, and the request declined."
      queue(edit tx, both, :request, case.id, "An offer has been cancelled", text)
    }
    :withdrawn_from(_, _) => {
      text = "{applicant} has withdrawn their request, which ends your offer of {terms}."
      queue(edit tx, [poet_id], :request, case.id, "A request has been withdrawn", text)
    }
    :waiting | :referred | :declined(_) | :withdrawn(_) => panic("those have no offer")
  }
}

pub fn announce_comment(db: State, edit tx: Tx, case: Case) {
  var insiders = editors(tx, case)
  if not insiders.has(case.poem.poet_id) { insiders.push(case.poem.poet_id) }
  text = "{db.name_of(tx.user_id)} has commented on a request for {subject_matter(case)}."
  queue(edit tx, insiders, :request, case.id, "A new comment", text)
}

pub fn announce_revision(db: State, edit tx: Tx, poem_id: Str, revision: Revision) {
  opening = "{db.name_of(revision.by_id)} has changed the listing of “{revision.was.title}”."
  changes = revision.differences().join("\n")
  poet_id = db.poem(poem_id).poet_id
  queue(edit tx, [poet_id], :poem, poem_id, "A change to your poem", "{opening}\n\n{changes}")
}

pub fn announce_how_to_pay(db: State, edit tx: Tx, was: Str) {
  if db.how_to_pay == was { return }
  opening = "{db.name_of(tx.user_id)} has changed how to pay."
  text = "{opening}\n\nOld text:\n{quoted(was)}\n\nNew text:\n{quoted(db.how_to_pay)}"
  queue(edit tx, all_editors(tx), :how_to_pay, "", "A change to how to pay", text)
}

// Every line is marked, so that no part of the text can pass for the mail's own words.
fn quoted(text: Str) -> Text {
  if text.is_blank() { return "(blank)" }
  text.lines().map(line => "> {fitted_to_sentence(line)}").join("\n")
}

fn subject_matter(case: Case) -> Text { "{case.request.lines.phrase()} of “{case.poem.title}”" }

table outcome(stage: Stage) -> Str {
  :granted         => "granted"
  :granted_in_part => "granted in part"
  else             => "declined"
}

fn all_editors(tx: Tx) -> List<Text> {
  all = tx.members.list().items.filter(member => roles.with_rank(member.role) is :editor)
  all.map(member => member.id)
}

// This leaves out an editor whose own request it is.
fn editors(tx: Tx, case: Case) -> List<Text> {
  all_editors(tx).filter(id => id != case.request.applicant_id)
}

// Nobody is told of what they did themselves.
fn queue(edit tx: Tx, recipient_ids: [Text], topic: Topic, topic_id: Str, subject: Str, text: Str) {
  for recipient_id in recipient_ids {
    if recipient_id == tx.user_id { continue }
    Notices {}.add(edit tx, recipient_id, Notice { recipient_id, topic, topic_id, subject, text })
  }
}

// Sends the notices until the server stops.
pub fn send_all() { Notices {}.run_calls(database, :one_peer, send) }

// If this fails, it's called again later.
fn send(job: jobs.Job<Notice>) {
  // A notice may wait for days, so each try asks again whether its recipient may be told.
  claim before mail.try_send(_, _) {
    last State.may_be_told(_, member, topic, id) returned true
      and member.id == job.value.recipient_id
      and topic == job.value.topic
      and id == job.value.topic_id
  }

  // A server that can't send mail has logged that. It drops notices, or they'd all come weeks late.
  (mailer, site_url) = account_mail.read_settings() catch _ { return }
  notice = job.value
  recipient = database.members().get(notice.recipient_id) else return
  if not database.state().may_be_told(recipient, notice.topic, notice.topic_id) { return }
  address = smtp.Address.parse_international(recipient.name) else return

  link: Href = match notice.topic {
    :request => "{site_url}/requests/{notice.topic_id}"
    :poem => "{site_url}/poems/{notice.topic_id}"
    :how_to_pay => "{site_url}/fees"
  }

  message = smtp.Mail {
    sender: smtp.Mailbox { name: "Permission to Quote", address: mailer.sender },
    to: [smtp.Mailbox { name: "", address }],
    subject: notice.subject,
    text: "{notice.text}\n\n{link}\n",
  }

  with mail.Transport = mailer.relay {
    jobs.require_sent(mail.try_send(job.idempotency_key, message))
  }
}
