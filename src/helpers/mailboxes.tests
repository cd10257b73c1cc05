// Reading the mail that a scene's server sends. Each of these first gives its queue time to empty.
import server/scenarios { Checkpoint, checkpoint, wait }

// A checkpoint from which no earlier mail is still to be sent.
pub fn after_mail() -> Checkpoint {
  wait(1m)
  checkpoint()
}

// The text of each mail to this person, oldest first.
pub fn mails_to(name: Str, since: Checkpoint) -> List<Text> {
  wait(1m)
  since.outgoing_calls("MAIL {name}@example.com").map(mail => mail.body)
}

pub fn last_mail_to(name: Str, since: Checkpoint) -> Text {
  copy mails_to(name, since).last() else panic("they weren't mailed")
}

pub fn subjects_to(name: Str, since: Checkpoint) -> List<Text> {
  wait(1m)
  since.outgoing_calls("MAIL {name}@example.com").map(mail => mail.header("subject"))
}

pub fn mails_in_all(since: Checkpoint) -> Int {
  wait(1m)
  since.outgoing_calls("MAIL").size
}
