// Who may see and do what. Queries and mutations ask these functions, and don't test the user
// themselves.
part of state

// Whoever is making a call. Only this module can make one, so nobody can ask as someone else.
pub check Viewer { pub readonly id: Text, pub readonly role: Role }

pub fn reading_as(user: User) -> Viewer {
  // The queries and privacy.stet both call this, so only these claims would notice a slip in it.
  claim result.id == user.id
  claim (result.role is :editor) == (user.role >= Role.editor.rank())
  claim (result.role is :applicant) == (user.role < Role.poet.rank())

  Viewer { id: user.id, role: roles.with_rank(user.role) }
}

// The rules go by the Tx, so a mutation does too.
pub fn acting_as(tx: Tx) -> Viewer { Viewer { id: tx.user_id, role: roles.with_rank(tx.role) } }

pub fn Viewer.is_editor(self) -> Bool { @role is :editor }

pub fn Viewer.check_is_editor(self) {
  if not @is_editor() { fail calls.forbidden("Only an editor can do that.") }
}

// Someone who is no longer one of the press's poets loses sight of their poems' requests.
pub fn Viewer.is_poet_of(self, poem: Poem) -> Bool {
  @role is not :applicant and poem.poet_id == @id
}

// Whether they may see all that goes on with a poem, and not just their own requests for it.
pub fn Viewer.oversees(self, poem: Poem) -> Bool { @is_editor() or @is_poet_of(poem) }

pub fn Viewer.has_made(self, request: Request) -> Bool { request.applicant_id == @id }

// ## Asking

// Returns why they may not ask for lines of this poem, or none if they may.
pub fn Viewer.ask_refusal(self, poem: Poem) -> Str? {
  if @is_editor() { return "Editors can't make requests at their own desk." }
  if poem.poet_id == @id { return "This is your own poem, so you don't need to ask." }
  if not poem.is_open { return "The press isn't taking requests for this poem." }
  none
}

pub fn State.own_requests(self, viewer: Viewer) -> List<Request> {
  claim every id: Text {
    if @requests.row(id) is some(request) and request.applicant_id == viewer.id {
      any own in result { identical(own, request) }
    }
  }

  @requests.all_with_key(it => it.applicant, viewer.id).values()
}

// ## Seeing requests

// A request that its viewer may see, with what's needed to judge it. `coverage` has the lines that
// it asks for only while it's open.
pub type Case {
  pub readonly id: Text,
  pub readonly request: Request,
  pub readonly poem: Poem,
  pub readonly coverage: Coverage,
}
  claim @coverage.free_lines == @poem.free_lines()
  claim if @request.is_open() { @coverage.asked == @request.lines }

fn Viewer.may_see(self, request: Request, poem: Poem) -> Bool {
  @has_made(request) or @is_editor() or @is_poet_of(poem)
}

// Whether mail about a request, or about a change to a poem or to how to pay, may go to this
// person.
pub fn State.may_be_told(self, member: members.Member, topic: Topic, id: Str) -> Bool {
  spec viewer = Viewer { id: member.id, role: roles.with_rank(member.role) }
  claim result
    == (not member.disabled and match topic {
      :request => @shows(viewer, id)
      :poem => @shows_revisions(viewer, id)
      :how_to_pay => member.role >= Role.editor.rank()
    })

  recipient = Viewer { id: member.id, role: roles.with_rank(member.role) }
  not member.disabled and match topic {
    :request => @find_visible(recipient, id) is not none
    :poem => @poems.get(id) is some(poem) and recipient.oversees(poem)
    :how_to_pay => recipient.is_editor()
  }
}

// Rule 18 of NOTES.md, for the claims. It's written apart from `may_see`.
pub spec fn State.shows(self, viewer: Viewer, id: Str) -> Bool {
  request = @requests.row(id) else return false
  poem = @poems.row(request.poem_id) else return false
  request.applicant_id == viewer.id
    or viewer.role is :editor
    or (viewer.role is :poet and poem.poet_id == viewer.id)
}

// Whether every part of the case is what the saved rows say.
pub spec fn State.bears_out(self, case: Case) -> Bool {
  request = case.request
  identical(@requests.row(case.id), some(request))
    and identical(@poems.row(request.poem_id), some(case.poem))
    and case.coverage.length == case.poem.length
    and identical(
      case.coverage.asked.passages,
      if request.is_open() { request.lines.passages } else { [] },
    )
    and @are_lines_of(request.applicant_id, request.poem_id, :granted, case.coverage.held)
    and @are_lines_of(request.applicant_id, request.poem_id, :on_offer, case.coverage.on_offer)
}

// Whether these are all the requests that the viewer may see, or all for one poem, oldest first.
pub spec fn State.lists(self, viewer: Viewer, poem_id: Text?, cases: [Case]) -> Bool {
  (every case in cases { @bears_out(case) })
    and (every id: Text {
      (any case in cases { case.id == id }) == (@shows(viewer, id) and @is_for(id, poem_id))
    })
    and cases.strictly_sorted((a, b) => a.id < b.id)
}

pub spec fn State.is_for(self, id: Str, poem_id: Text?) -> Bool {
  poem_id is none or @requests.row(id)?.poem_id == poem_id
}

// Returns the request and its poem, if the viewer may see them. Every Case is made of these.
fn State.find_visible(self, viewer: Viewer, id: Str) -> (Request, Poem)? {
  claim (result is not none) == @shows(viewer, id)

  request = try @requests.get(id)
  poem = try @poems.get(request.poem_id)
  if viewer.may_see(request, poem) { (request, poem) } else { none }
}

fn make_case(
  id: Str,
  take request: Request,
  take poem: Poem,
  held: Lines,
  on_offer: Lines,
) -> Case {
  coverage = Coverage {
    length: poem.length,
    free_lines: poem.free_lines(),
    held,
    on_offer,
    asked: if request.is_open() { request.lines } else { Lines {} },
  }

  Case { id, request, poem, coverage }
}

// A stranger can't tell someone else's request from one that doesn't exist.
pub fn State.case(self, viewer: Viewer, id: Str) -> Case {
  claim succeeds == @shows(viewer, id)
  claim if succeeds { result.id == id and @bears_out(result) }

  (request, poem) =
    @find_visible(viewer, id) else fail calls.not_found("We can't find that request.")
  held = @lines_of(request.applicant_id, request.poem_id, :granted)
  on_offer = @lines_of(request.applicant_id, request.poem_id, :on_offer)
  make_case(id, request, poem, held, on_offer)
}

// All that the viewer may see, or just those for one poem, oldest first.
pub fn State.cases(self, viewer: Viewer, poem_id: Text? = none) -> List<Case> {
  claim @lists(viewer, poem_id, result)

  @find_cases(viewer, @ids_to_try(viewer, poem_id))
}

// An index saves going through every request.
fn State.ids_to_try(self, viewer: Viewer, poem_id: Text?) -> List<Text> {
  claim every id: Text {
    if @shows(viewer, id) { result.has(id) == @is_for(id, poem_id) }
  }

  claim result.strictly_sorted((a, b) => a < b)

  if poem_id is some(only) {
    @requests.all_with_key(it => it.poem, only).keys()
  } else if viewer.role is :applicant {
    @requests.all_with_key(it => it.applicant, viewer.id).keys()
  } else {
    @requests.all().keys()
  }
}

// Gathers an applicant's lines of a poem only once, however many of their requests it's given.
fn State.find_cases(self, viewer: Viewer, ids: [Text]) -> List<Case> {
  proved require ids.strictly_sorted((a, b) => a < b)
  claim every case in result { @bears_out(case) }
  claim every id: Text {
    (any case in result { case.id == id }) == (ids.has(id) and @shows(viewer, id))
  }

  claim result.strictly_sorted((a, b) => a.id < b.id)

  var found = List<Case>(), gathered = Map<(Text, Text), (Lines, Lines)>()
  for done, id in ids {
    invariant every holder, theirs in gathered {
      @are_lines_of(holder.0, holder.1, :granted, theirs.0)
        and @are_lines_of(holder.0, holder.1, :on_offer, theirs.1)
    }

    invariant every case in found { @bears_out(case) }
    invariant every other: Text {
      (any case in found { case.id == other }) == (ids[..done].has(other) and @shows(viewer, other))
    }

    invariant found.strictly_sorted((a, b) => a.id < b.id)
    invariant every case in found {
      every i in done..ids.size { case.id < ids[i] }
    }

    (request, poem) = @find_visible(viewer, id) else continue
    holder = (copy request.applicant_id, copy request.poem_id)
    if not gathered.has(holder) {
      gathered[holder] =
        (@lines_of(holder.0, holder.1, :granted), @lines_of(holder.0, holder.1, :on_offer))
    }

    (held, on_offer) = gathered[holder]
    found.push(make_case(id, request, poem, held, on_offer))
  }

  found
}

// Returns none unless the request has been granted.
pub fn State.wording_of(self, case: Case) -> Wording? { @letters.get(case.id) }

// Returns who has to decide the request, or none if it isn't open.
pub fn Case.decider(self) -> Decider? {
  // Unless it's all free, the editor can't leave one applicant with the whole poem. Several may
  // still come to hold it between them, which warnings.stet looks for.
  claim if result is some(:editor) and @poem.free_percent < 100 { @coverage.total() < @poem.length }

  claim (result is none) == (not @request.is_open())

  match @request.status {
    :waiting => if @coverage.is_within_share() { :editor } else { :poet }
    :referred => :poet
    else => none
  }
}

// ## Acting on a request

// Returns why this request isn't theirs to grant or decline, or none if it is. The page asks this
// too, so it offers only what the server would allow.
pub fn Viewer.decide_refusal(self, case: Case) -> Text? {
  // Whoever's turn it is can always decide, so no request is stuck by a slip here.
  claim (result is none)
    == (case.request.applicant_id != @id and match case.decider() {
      some(:editor) => @role is :editor
      some(:poet) => @role is not :applicant and case.poem.poet_id == @id
      none => false
    })

  if closed_reason(case.request.status) is some(reason) { return reason }
  if @has_made(case.request) { return "You can't decide your own request." }
  if case.decider() is some(:editor) {
    if @is_editor() { return none }
    return "This request is within the free share, so it's for the editor to decide."
  }

  if @is_poet_of(case.poem) { return none }
  if case.request.status is :referred { return "This request has been passed to the poet." }
  total = case.coverage.total().with_noun("line", "lines")
  "With any earlier grants and offers this comes to {total}, which is over the free share, so it's for the poet to decide."
}

// Whether a fee may be asked also depends on which of the lines are offered.
pub fn Viewer.offer_refusal(self, case: Case) -> Text? {
  claim (result is none)
    == (case.request.is_open()
      and case.coverage.total() > case.poem.free_lines()
      and case.request.applicant_id != @id
      and @role is not :applicant
      and case.poem.poet_id == @id)

  if @decide_refusal(case) is some(reason) { return reason }
  if not case.coverage.is_within_share() { return none }
  "This request is within the free share, so it can't have a fee."
}

pub fn Viewer.refer_refusal(self, case: Case, accounts: Members) -> Text? {
  if case.decider() is some(:poet) { return "This request is already with the poet." }
  if @decide_refusal(case) is some(reason) { return reason }
  if poet_absence(case.poem, accounts) is none { return none }
  "This poem's poet is disabled or is no longer a poet, so it can't be passed to them."
}

// Why a poet isn't expected to answer.
pub type Stall = poet_disabled | no_longer_a_poet | sixty_days

const sixty_days = 24h * 60

// Returns why they may decline this request in its poet's place, or none if they may not. An editor
// who is its poet decides it as the poet.
pub fn Viewer.reason_to_step_in(self, case: Case, accounts: Members, now: Moment) -> Stall? {
  if not @is_editor() or @is_poet_of(case.poem) or @has_made(case.request) { return none }
  if case.decider() is not some(:poet) { return none }
  if poet_absence(case.poem, accounts) is some(absence) { return absence }
  if now - case.request.asked_at >= sixty_days { :sixty_days } else { none }
}

pub fn poet_absence(poem: Poem, accounts: Members) -> Stall? {
  poet = accounts.get(poem.poet_id) else panic("nobody who has poems is removed")
  if poet.disabled { return :poet_disabled }
  if roles.with_rank(poet.role) is :applicant { :no_longer_a_poet } else { none }
}

pub fn Viewer.withdraw_refusal(self, case: Case) -> Text? {
  if not @has_made(case.request) { return "Only its applicant can withdraw a request." }
  if case.request.is_on_offer() { none } else { closed_reason(case.request.status) }
}

table closed_reason(status: Status) -> Text? {
  :waiting or :referred                  => none
  :granted(_)                            => "This request has already been granted, and a grant is final."
  :declined(_) or :cancelled(_, _)       => "This request has already been declined."
  :withdrawn(_) or :withdrawn_from(_, _) => "This request has been withdrawn."
  :offered(_)                            => "The poet has made an offer on this request, which is waiting for payment."
}

// ## Acting on an offer

pub fn Viewer.payment_refusal(self, case: Case) -> Text? {
  claim (result is none)
    == (case.request.status is :offered(_)
      and @role is :editor
      and case.request.applicant_id != @id)

  if not @is_editor() { return "Only an editor can record a payment." }
  if @has_made(case.request) { return "You can't record your own payment." }
  lack_of_offer(case.request)
}

const thirty_days = 24h * 30

pub fn Viewer.cancel_refusal(self, case: Case, now: Moment) -> Text? {
  claim (result is none)
    == (case.request.status is :offered(offer)
      and now - offer.decision.at >= 720h
      and case.request.applicant_id != @id
      and (@role is :editor or (@role is :poet and case.poem.poet_id == @id)))

  if @has_made(case.request) or not @oversees(case.poem) {
    return "Only the poet or an editor can cancel an offer, and not one that was made to them."
  }

  :offered(offer) = case.request.status else return lack_of_offer(case.request)
  if now - offer.decision.at >= thirty_days { return none }
  "An offer can't be cancelled until it's 30 days old."
}

pub fn Viewer.has_fees(self) -> Bool { @role is not :applicant }

fn lack_of_offer(request: Request) -> Text? {
  if request.is_on_offer() { return none }
  closed_reason(request.status) else "No offer has been made on this request."
}

// ## Comments

pub fn Viewer.may_discuss(self, case: Case) -> Bool {
  not @has_made(case.request) and (@is_editor() or @is_poet_of(case.poem))
}

// Returns none to anyone who isn't in on the conversation. main.stet claims that no other code can
// look inside a comment.
pub fn State.comments_on(self, viewer: Viewer, case: Case) -> List<Comment>? {
  claim (result is not none)
    == (viewer.id != case.request.applicant_id
      and (viewer.role is :editor or (viewer.role is :poet and viewer.id == case.poem.poet_id)))

  if not viewer.may_discuss(case) { return none }
  reader = private_rows.read_as(case.poem.poet_id)
  @thread(case.id).filter_map(stored => copy stored.read(reader))
}

fn State.thread(self, request_id: Str) -> List<Private<Comment>> {
  @thread_keys(request_id).filter_map(key => @comments.get(key))
}

fn State.thread_keys(self, request_id: Str) -> List<(Text, Int)> {
  claim every key: (Text, Int) {
    result.has(key) == (key.0 == request_id and @comments.row(key) is not none)
  }

  claim result.strictly_sorted((a, b) => a.1 < b.1)

  @comments.all().under(request_id).keys()
}

// ## Changes to a poem

// Returns the records, oldest first, or none to anyone but the poem's poet and the editors.
pub fn State.revisions_of(self, viewer: Viewer, poem_id: Str) -> List<Revision>? {
  claim (result is not none) == @shows_revisions(viewer, poem_id)
  claim if result is some(found) {
    every key: (Text, Int) {
      if key.0 == poem_id and @revisions.row(key) is some(revision) { found.has(revision) }
    }
  }

  if not viewer.oversees(try @poems.get(poem_id)) { return none }
  @revision_keys(poem_id).filter_map(key => @revisions.get(key))
}

// Rule 20 of NOTES.md, for the claims. It's written apart from `oversees`.
pub spec fn State.shows_revisions(self, viewer: Viewer, poem_id: Str) -> Bool {
  poem = @poems.row(poem_id) else return false
  viewer.role is :editor or (viewer.role is :poet and poem.poet_id == viewer.id)
}

fn State.revision_keys(self, poem_id: Str) -> List<(Text, Int)> {
  claim every key: (Text, Int) {
    result.has(key) == (key.0 == poem_id and @revisions.row(key) is not none)
  }

  claim result.strictly_sorted((a, b) => a.1 < b.1)

  @revisions.all().under(poem_id).keys()
}
