// Requests as the page shows them.
import server/backend { Now, User }
import server/members { Members }
import ../share/coverage { Coverage }
import ../share/lines { Lines }
import ../share/marks { Mark }
import ../share/money { Fee }
import ./records { Decider, Decision, Payment, Purpose, Wording }
import ./state { Case, database, reading_as, Stall, State, Viewer }
import ./text_checks { fitted_to_sentence }

pub type Stage =
  | with_editor
  | with_poet
  | on_offer
  | granted
  | granted_in_part
  | declined
  | withdrawn

pub data ShownOffer { lines: Lines, fee: Fee, at: Moment }

// `granted` is empty unless the request has been granted. `offer` may have ended, and
// `comment_count` is of those that the user may read.
pub data Summary {
  key id: Text,
  poem_id: Text,
  title: Text,
  poet: Text,
  applicant: Text,
  is_mine: Bool,
  purpose: Purpose,
  publication: Text,
  asked: Lines,
  granted: Lines,
  offer: ShownOffer?,
  asked_at: Moment,
  changed_at: Moment,
  stage: Stage,
  coverage: Coverage,
  mark: Mark?,
  may_decide: Bool,
  comment_count: Int,
}

pub fn summary(db: State, viewer: Viewer, case: Case) -> Summary {
  request = case.request
  Summary {
    id: case.id,
    poem_id: request.poem_id,
    title: case.poem.title,
    poet: db.name_of(case.poem.poet_id),
    applicant: db.name_of(request.applicant_id),
    is_mine: viewer.has_made(request),
    purpose: request.purpose,
    publication: request.publication,
    asked: request.lines,
    granted: request.lines_that_are(:granted),
    offer: request.offer()
      .map(it => ShownOffer { lines: it.lines, fee: it.fee, at: it.decision.at }),
    asked_at: request.asked_at,
    changed_at: request.last_changed(),
    stage: stage_of(case),
    coverage: case.coverage,
    mark: db.mark_on(viewer, case),
    may_decide: viewer.decide_refusal(case) is none,
    comment_count: db.comments_on(viewer, case)?.size else 0,
  }
}

pub fn stage_of(case: Case) -> Stage {
  match case.request.status {
    :waiting | :referred => if case.decider() is some(:editor) { :with_editor } else { :with_poet }
    :granted(grant) => if grant.lines == case.request.lines { :granted } else { :granted_in_part }
    :declined(_) | :cancelled(_, _) => :declined
    :withdrawn(_) | :withdrawn_from(_, _) => :withdrawn
    :offered(_) => :on_offer
  }
}

// Gives every request that the user may see, or just those for one poem, newest first.
export query list(user: User, db: State, poem_id: Text? = none) -> List<Summary> {
  viewer = reading_as(user)
  db.cases(viewer, poem_id).reversed().map(case => summary(db, viewer, case))
}

// All that a decision depends on. The page sends back the Terms that it showed, and the decision is
// refused if they've changed, as when another of the applicant's requests has been granted.
pub data Terms { id: Text, stage: Stage, coverage: Coverage }

pub fn terms_of(case: Case) -> Terms {
  Terms { id: case.id, stage: stage_of(case), coverage: case.coverage }
}

pub data Answer { decider: Decider, name: Text, at: Moment, note: Text, free_lines: Int }

fn answer(db: State, decision: Decision) -> Answer {
  Decision { decider, by_id, at, note, free_lines } = decision
  Answer { decider, name: db.name_of(by_id), at, note, free_lines }
}

pub data ShownWording { title: Text, collection: Text, applicant: Text, poet: Text, decider: Text }

fn ShownWording.new(wording: Wording) -> ShownWording {
  ShownWording {
    title: fitted_to_sentence(wording.title),
    collection: fitted_to_sentence(wording.collection),
    applicant: fitted_to_sentence(wording.applicant),
    poet: fitted_to_sentence(wording.poet),
    decider: fitted_to_sentence(wording.decider),
  }
}

// A grant's wording, and what it would be if it were granted today.
pub data Letter { wording: ShownWording, today: ShownWording }

fn letter(db: State, case: Case) -> Letter? {
  :granted(grant) = case.request.status else return none
  Letter {
    wording: ShownWording(db.wording_of(case) else panic("every grant has its wording")),
    today: ShownWording(db.wording_today(case.request, case.poem, grant)),
  }
}

pub data Receipt { amount: Fee, recorded_by: Text, at: Moment }

fn receipt(db: State, payment: Payment) -> Receipt {
  Receipt { amount: payment.amount, recorded_by: db.name_of(payment.by_id), at: payment.at }
}

// `others` are the same applicant's other requests for the poem, newest first. `all_would_hold` is
// kept out of the Terms, since the applicant is sent those too. `counts_offers` says whether it has
// any.
pub data Detail {
  summary: Summary,
  terms: Terms,
  all_would_hold: Int?,
  counts_offers: Bool,
  details: Text,
  applicant_id: Text,
  offer_note: Text?,
  how_to_pay: Text?,
  answer: Answer?,
  letter: Letter?,
  receipt: Receipt?,
  others: List<Summary>,
  may_withdraw: Bool,
  may_offer: Bool,
  may_record_payment: Bool,
}

export query one(user: User, db: State, id: Text) -> Detail {
  viewer = reading_as(user)
  case = db.case(viewer, id)
  for_poem = db.cases(viewer, case.request.poem_id)
  others = others_like(case, for_poem)
  Detail {
    summary: summary(db, viewer, case),
    terms: terms_of(case),
    all_would_hold: db.all_would_hold(viewer, case)?.size(),
    counts_offers: for_poem.any(it => it.request.is_on_offer()),
    details: case.request.details,
    applicant_id: case.request.applicant_id,
    offer_note: case.request.offer()?.decision.note,
    how_to_pay: if case.request.is_on_offer() { db.how_to_pay } else { none },
    answer: case.request.decision().map(decision => answer(db, decision)),
    letter: letter(db, case),
    receipt: case.request.payment().map(payment => receipt(db, payment)),
    others: others.map(other => summary(db, viewer, other)),
    may_withdraw: viewer.withdraw_refusal(case) is none,
    may_offer: viewer.offer_refusal(case) is none,
    may_record_payment: viewer.payment_refusal(case) is none,
  }
}

// The same applicant's other requests among these, last first.
fn others_like(case: Case, cases: [Case]) -> List<Case> {
  claim every other in result {
    any given in cases { identical(other, given) }
  }

  applicant_id = case.request.applicant_id
  cases
    .filter(other => other.id != case.id and other.request.applicant_id == applicant_id)
    .reversed()
}

// What the user may do with a request that depends on the time or on its poet's account. The page
// asks for that every few seconds, so it's kept apart from the Detail, which can be large. `stall`
// is why they may decline it in the poet's place.
pub data Options { may_refer: Bool, stall: Stall?, may_cancel: Bool }

// A query that takes `db` can't read the accounts, so privacy.stet's proof is of `options_of`.
export query options(user: User, now: Now, id: Text) -> Options {
  claim before options_of(caller, _, _, _, _) { identical(caller, user) }
  claim if succeeds {
    any options_of(_, _, _, _, _) returned options { identical(options, result) }
  }

  options_of(user, database.state(), database.members(), now, id)
}

pub fn options_of(user: User, db: State, accounts: Members, now: Moment, id: Str) -> Options {
  viewer = reading_as(user)
  case = db.case(viewer, id)
  Options {
    may_refer: viewer.refer_refusal(case, accounts) is none,
    stall: viewer.reason_to_step_in(case, accounts, now),
    may_cancel: viewer.cancel_refusal(case, now) is none,
  }
}
