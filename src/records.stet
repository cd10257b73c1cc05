// The rows that the server saves. A form shows the message that follows each `where`.
import ../share/free_share { Length, Percent }
import ../share/lines { Lines }
import ../share/money { Fee }
import ./titles { title_key }

pub type UserName = Text
  where not it.is_blank() and it.char_count() <= 100, "Enter a name of up to 100 characters."

pub type Title = Text
  where not it.is_blank() and it.char_count() <= 200, "Enter a title of up to 200 characters."

pub type Collection = Text where it.char_count() <= 200, "Keep this to 200 characters."

// Everyone who is signed in may see all of a poem's row.
pub data Poem {
  title: Title,
  collection: Collection,
  poet_id: Text,
  length: Length,
  free_percent: Percent,
  is_open: Bool = true,
}

pub fn Poem.free_lines(self) -> Int {
  // The rules and the mutations both call this, so only this claim would notice a slip in it.
  claim result * 100 <= @length * @free_percent < (result + 1) * 100

  free_share.free_lines(@length, @free_percent)
}

// What can't be changed in a poem without a record, since each bears on how much of it is free.
pub data Essentials { title: Title, length: Length, free_percent: Percent }

pub fn Poem.essentials(self) -> Essentials {
  Essentials { title: @title, length: @length, free_percent: @free_percent }
}

pub data Revision { by_id: Text, at: Moment, was: Essentials, now: Essentials }

// A line for each thing that changed, which the poem's page and the mail both give.
pub fn Revision.differences(self) -> List<Text> {
  var found = List<Text>()
  if @was.title != @now.title { found.push("Title: “{@was.title}” to “{@now.title}”") }
  if @was.length != @now.length {
    found.push("Length: {@was.length.with_commas()} to {@now.length.with_noun("line", "lines")}")
  }

  if @was.free_percent != @now.free_percent {
    found.push("Free share: {@was.free_percent}% to {@now.free_percent}%")
  }

  found
}

pub table Purpose | label: Str {
  anthology       | "Anthology"
  teaching        | "Teaching"
  epigraph        | "Epigraph"
  criticism       | "Criticism or biography"
  other           | "Something else"
}

pub type Publication = Text
  where not it.is_blank() and it.char_count() <= 200, "Say where, in up to 200 characters."

pub type Note = Text where it.char_count() <= 2_000, "Keep this to 2,000 characters."

// Only its status ever changes.
pub data Request {
  applicant_id: Text,
  poem_id: Text,
  lines: Lines,
  purpose: Purpose,
  publication: Publication,
  details: Note,
  asked_at: Moment,
  status: Status = :waiting,
}

// A request is `referred` if the editor has passed it to the poet, though it was within the share.
// One that's beyond the share is just `waiting`, since that can change with each grant. An offer is
// kept, however it ends.
pub type Status =
  | waiting
  | referred
  | granted(Grant)
  | declined(Decision)
  | withdrawn(Moment)
  | offered(Offer)
  | withdrawn_from(Offer, Moment)
  | cancelled(Offer, Decision)

pub type Decider = editor | poet

// The applicant sees `note`. `free_lines` is the poem's share as it was then.
pub data Decision { decider: Decider, by_id: Text, at: Moment, note: Note, free_lines: Int }

pub data Grant { lines: Lines, decision: Decision, payment: Payment? = none }

// Lines that the poet will grant once their fee is paid.
pub data Offer { lines: Lines, fee: Fee, decision: Decision }

// `by_id` is the editor who recorded it.
pub data Payment { offer: Offer, amount: Fee, by_id: Text, at: Moment }

pub type HowToPay = Text where it.char_count() <= 500, "Keep this to 500 characters."

// The parts of a letter that an editor could otherwise change after it's granted.
pub data Wording { title: Text, collection: Text, applicant: Text, poet: Text, decider: Text }

// Whether it's waiting for a decision, which one that's on offer has had.
pub fn Request.is_open(self) -> Bool { @status is :waiting | :referred }

pub fn Request.is_on_offer(self) -> Bool { @status is :offered(_) }

pub fn Request.is_closed(self) -> Bool { not @is_open() and not @is_on_offer() }

// Rule 2 of NOTES.md, for the claims.
pub spec fn Request.repeats(self, other: Request) -> Bool {
  other.status is :waiting | :referred | :offered(_)
    and other.applicant_id == @applicant_id
    and other.poem_id == @poem_id
    and other.lines == @lines
    and title_key(other.publication) == title_key(@publication)
}

// The two ways in which a line counts toward its applicant's share.
pub type Footing = granted | on_offer

pub fn Request.lines_that_are(self, footing: Footing) -> Lines {
  match (footing, @status) {
    (:granted, :granted(grant)) => grant.lines
    (:on_offer, :offered(offer)) => offer.lines
    else => Lines {}
  }
}

// It's written apart from `lines_that_are`, for the claims.
pub spec fn Request.gives(self, footing: Footing, line: Int) -> Bool {
  match footing {
    :granted => @status is :granted(grant) and grant.lines.has(line)
    :on_offer => @status is :offered(offer) and offer.lines.has(line)
  }
}

// Returns what was offered, even if that no longer stands.
pub fn Request.offer(self) -> Offer? {
  match @status {
    :offered(offer) | :withdrawn_from(offer, _) | :cancelled(offer, _) => offer
    else => @payment()?.offer
  }
}

pub fn Request.payment(self) -> Payment? {
  if @status is :granted(grant) { grant.payment } else { none }
}

// The lines that its poem has to go on having.
pub fn Request.lines_in_use(self) -> Lines {
  match @status {
    :waiting | :referred => @lines
    :granted(grant) => grant.lines
    :offered(offer) => offer.lines
    :declined(_) | :withdrawn(_) | :withdrawn_from(_, _) | :cancelled(_, _) => Lines {}
  }
}

pub fn Request.decision(self) -> Decision? {
  match @status {
    :granted(grant) => grant.decision
    :declined(decision) | :cancelled(_, decision) => decision
    else => none
  }
}

pub fn Request.last_changed(self) -> Moment {
  match @status {
    :withdrawn(at) | :withdrawn_from(_, at) => at
    :offered(offer) => offer.decision.at
    else => @decision()?.at else @asked_at
  }
}

pub type CommentText = Text
  where not it.is_blank() and it.char_count() <= 2_000, "Write a comment of up to 2,000 characters."

pub data Comment { author_id: Text, text: CommentText, at: Moment }

// What a mail is about.
pub type Topic = request | poem | how_to_pay
