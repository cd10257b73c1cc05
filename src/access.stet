// Who may see and do what. Queries and mutations ask these functions, and don't test the user
// themselves.
part of state

// Whoever is making a call. Only this module can make one, so nobody can ask as someone else.
pub check Viewer { pub readonly id: Text, pub readonly role: Role }

pub fn reading_as(user: User) -> Viewer {
  // The queries and privacy.stet both call this, so only these claims would notice a slip in it.
  claim result.id == user.id
  claim (result.role is :editor) == (user.role >= Role.editor.rank())
  claim (result.role is :applicant) == (user.role < Role.poet.rank())

  Viewer { id: user.id, role: roles.with_rank(user.role) }
}

// The rules go by the Tx, so a mutation does too.
pub fn acting_as(tx: Tx) -> Viewer { Viewer { id: tx.user_id, role: roles.with_rank(tx.role) } }

pub fn Viewer.is_editor(self) -> Bool { @role is :editor }

pub fn Viewer.check_is_editor(self) {
  if not @is_editor() { fail calls.forbidden("Only an editor can do that.") }
}

// Someone who is no longer one of the press's poets loses sight of their poems' requests.
pub fn Viewer.is_poet_of(self, poem: Poem) -> Bool {
  @role is not :applicant and poem.poet_id == @id
}

// Whether they may see all that goes on with a poem, and not just their own requests for it.
pub fn Viewer.oversees(self, poem: Poem) -> Bool { @is_editor() or @is_poet_of(poem) }

pub fn Viewer.has_made(self, request: Request) -> Bool { request.applicant_id == @id }

// ## Seeing

fn Viewer.may_see(self, request: Request, poem: Poem) -> Bool {
  @has_made(request) or @is_editor() or @is_poet_of(poem)
}

// Rule 18 of NOTES.md, for the claims. It's written apart from `may_see`.
pub spec fn State.shows(self, viewer: Viewer, id: Str) -> Bool {
  request = @requests.row(id) else return false
  poem = @poems.row(request.poem_id) else return false
  request.applicant_id == viewer.id
    or viewer.role is :editor
    or (viewer.role is :poet and poem.poet_id == viewer.id)
}

// Rule 20 of NOTES.md, for the claims. It's written apart from `oversees`.
pub spec fn State.shows_revisions(self, viewer: Viewer, poem_id: Str) -> Bool {
  poem = @poems.row(poem_id) else return false
  viewer.role is :editor or (viewer.role is :poet and poem.poet_id == viewer.id)
}

pub fn Viewer.may_discuss(self, case: Case) -> Bool {
  not @has_made(case.request) and (@is_editor() or @is_poet_of(case.poem))
}

pub fn Viewer.has_fees(self) -> Bool { @role is not :applicant }

// Whether mail about a request, or about a change to a poem or to how to pay, may go to this
// person.
pub fn State.may_be_told(self, member: members.Member, topic: Topic, id: Str) -> Bool {
  spec viewer = Viewer { id: member.id, role: roles.with_rank(member.role) }
  claim result
    == (not member.disabled and match topic {
      :request => @shows(viewer, id)
      :poem => @shows_revisions(viewer, id)
      :how_to_pay => member.role >= Role.editor.rank()
    })

  recipient = Viewer { id: member.id, role: roles.with_rank(member.role) }
  not member.disabled and match topic {
    :request => @find_visible(recipient, id) is not none
    :poem => @poems.get(id) is some(poem) and recipient.oversees(poem)
    :how_to_pay => recipient.is_editor()
  }
}

// ## Asking

// Returns why they may not ask for lines of this poem, or none if they may.
pub fn Viewer.ask_refusal(self, poem: Poem) -> Str? {
  if @is_editor() { return "Editors can't make requests at their own desk." }
  if poem.poet_id == @id { return "This is your own poem, so you don't need to ask." }
  if not poem.is_open { return "The press isn't taking requests for this poem." }
  none
}

// ## Acting on a request

// Returns who has to decide the request, or none if it isn't open.
pub fn Case.decider(self) -> Decider? {
  // Unless it's all free, the editor can't leave one applicant with the whole poem. Several may
  // still come to hold it between them, which warnings.stet looks for.
  claim if result is some(:editor) and @poem.free_percent < 100 { @coverage.total() < @poem.length }

  claim (result is none) == (not @request.is_open())

  match @request.status {
    :waiting => if @coverage.is_within_share() { :editor } else { :poet }
    :referred => :poet
    else => none
  }
}

// Returns why this request isn't theirs to grant or decline, or none if it is. The page asks this
// too, so it offers only what the server would allow.
pub fn Viewer.decide_refusal(self, case: Case) -> Text? {
  // Whoever's turn it is can always decide, so no request is stuck by a slip here.
  claim (result is none)
    == (case.request.applicant_id != @id and match case.decider() {
      some(:editor) => @role is :editor
      some(:poet) => @role is not :applicant and case.poem.poet_id == @id
      none => false
    })

  if closed_reason(case.request.status) is some(reason) { return reason }
  if @has_made(case.request) { return "You can't decide your own request." }
  if case.decider() is some(:editor) {
    if @is_editor() { return none }
    return "This request is within the free share, so it's for the editor to decide."
  }

  if @is_poet_of(case.poem) { return none }
  if case.request.status is :referred { return "This request has been passed to the poet." }
  total = case.coverage.total().with_noun("line", "lines")
  "With any earlier grants and offers this comes to {total}, which is over the free share, so it's for the poet to decide."
}

// Whether a fee may be asked also depends on which of the lines are offered.
pub fn Viewer.offer_refusal(self, case: Case) -> Text? {
  claim (result is none)
    == (case.request.is_open()
      and case.coverage.total() > case.poem.free_lines()
      and case.request.applicant_id != @id
      and @role is not :applicant
      and case.poem.poet_id == @id)

  if @decide_refusal(case) is some(reason) { return reason }
  if not case.coverage.is_within_share() { return none }
  "This request is within the free share, so it can't have a fee."
}

pub fn Viewer.refer_refusal(self, case: Case, accounts: Members) -> Text? {
  if case.decider() is some(:poet) { return "This request is already with the poet." }
  if @decide_refusal(case) is some(reason) { return reason }
  if poet_absence(case.poem, accounts) is none { return none }
  "This poem's poet is disabled or is no longer a poet, so it can't be passed to them."
}

// Why a poet isn't expected to answer.
pub type Stall = poet_disabled | no_longer_a_poet | sixty_days

const sixty_days = 24h * 60

// Returns why they may decline this request in its poet's place, or none if they may not. An editor
// who is its poet decides it as the poet.
pub fn Viewer.reason_to_step_in(self, case: Case, accounts: Members, now: Moment) -> Stall? {
  if not @is_editor() or @is_poet_of(case.poem) or @has_made(case.request) { return none }
  if case.decider() is not some(:poet) { return none }
  if poet_absence(case.poem, accounts) is some(absence) { return absence }
  if now - case.request.asked_at >= sixty_days { :sixty_days } else { none }
}

pub fn poet_absence(poem: Poem, accounts: Members) -> Stall? {
  poet = accounts.get(poem.poet_id) else panic("nobody who has poems is removed")
  if poet.disabled { return :poet_disabled }
  if roles.with_rank(poet.role) is :applicant { :no_longer_a_poet } else { none }
}

pub fn Viewer.withdraw_refusal(self, case: Case) -> Text? {
  if not @has_made(case.request) { return "Only its applicant can withdraw a request." }
  if case.request.is_on_offer() { none } else { closed_reason(case.request.status) }
}

table closed_reason(status: Status) -> Text? {
  :waiting or :referred                  => none
  :granted(_)                            => "This request has already been granted, and a grant is final."
  :declined(_) or :cancelled(_, _)       => "This request has already been declined."
  :withdrawn(_) or :withdrawn_from(_, _) => "This request has been withdrawn."
  :offered(_)                            => "The poet has made an offer on this request, which is waiting for payment."
}

// ## Acting on an offer

pub fn Viewer.payment_refusal(self, case: Case) -> Text? {
  claim (result is none)
    == (case.request.status is :offered(_)
      and @role is :editor
      and case.request.applicant_id != @id)

  if not @is_editor() { return "Only an editor can record a payment." }
  if @has_made(case.request) { return "You can't record your own payment." }
  lack_of_offer(case.request)
}

const thirty_days = 24h * 30

pub fn Viewer.cancel_refusal(self, case: Case, now: Moment) -> Text? {
  claim (result is none)
    == (case.request.status is :offered(offer)
      and now - offer.decision.at >= 720h
      and case.request.applicant_id != @id
      and (@role is :editor or (@role is :poet and case.poem.poet_id == @id)))

  if @has_made(case.request) or not @oversees(case.poem) {
    return "Only the poet or an editor can cancel an offer, and not one that was made to them."
  }

  :offered(offer) = case.request.status else return lack_of_offer(case.request)
  if now - offer.decision.at >= thirty_days { return none }
  "An offer can't be cancelled until it's 30 days old."
}

fn lack_of_offer(request: Request) -> Text? {
  if request.is_on_offer() { return none }
  closed_reason(request.status) else "No offer has been made on this request."
}
