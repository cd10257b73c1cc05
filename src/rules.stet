// The rules that every change has to keep, whichever mutation, job or sign-up makes it. If one is
// broken, nothing is saved. Each `proved require` has `stet prove` show that no change can break
// it.
part of state

// Whoever is making a change. It's written apart from Viewer, so that a slip there can't change the
// rules too.
data Actor { id: Text, rank: Int }

fn Actor.new(tx: Tx) -> Actor { Actor { id: tx.user_id, rank: tx.role } }

fn Actor.is_editor(self) -> Bool { @rank >= Role.editor.rank() }

// A poem goes on naming someone who is no longer a poet, so their id isn't enough.
fn Actor.is_poet_of(self, poem: Poem) -> Bool { @id == poem.poet_id and @rank >= Role.poet.rank() }

pub State is saved_state.Stored {
  keeps_members = true
  keeps_jobs = true
  staff_role = Role.editor.rank()

  fn rules(before: State, after: State, edit tx: Tx) {
    // A new table won't compile until it's listed here, so that it gets rules of its own.
    State { names: _, poems: _, requests: _, comments: _, revisions: _, letters: _, how_to_pay } =
      after

    rules_for_names(before, after, edit tx)
    rules_for_poems(before, after, edit tx)
    rules_for_requests(before, after, edit tx)
    rules_for_offers(before, after, edit tx)
    rules_for_shares(before, after, edit tx)
    rules_for_letters(before, after, edit tx)
    rules_for_comments(before, after, edit tx)

    // Keep a `proved require` in this function itself. Without one, Stet would try to prove the
    // rules above of any two States, and not of the changes that the server makes.
    kept_how_to_pay = tx.keeps_rule(
      "only an editor changes how to pay",
      how_to_pay == before.how_to_pay or Actor(tx).is_editor(),
    )
    proved require kept_how_to_pay
  }

  // A new release also tests these on the rows that it starts with.
  fn invariants(before: State, after: State, edit checks: saved_state.Checks) {
    State { poems, requests, .. } = after

    asks_for_real_lines = requests.all_new_values(
      before.requests,
      request => (request.poem_id, request.lines_in_use()),
      ((id, in_use)) => poems.get(id) is some(poem) and in_use.are_in_poem(poem.length),
    )
    is_long_enough = poems.all_changes(before.poems, (id, was, now) => {
      was is none or (now is some(poem) and after.last_line_in_use(id) <= poem.length)
    })

    kept_lines = checks.keeps_rule(
      "a poem has the lines that are granted, on offer or waited for",
      asks_for_real_lines and is_long_enough,
    )
    proved require kept_lines

    kept_grants = checks.keeps_rule(
      "a grant or an offer has only lines that were asked for",
      requests.all_new_values(
        before.requests,
        request => (request.lines, lines_given(request)),
        ((asked, given)) => asked.has_all(given),
      ),
    )
    proved require kept_grants

    // The guard only looks at the rows that changed. These prove that it leaves no way round, first
    // for the requests that are new, and then for all of them.
    proved require if checks.have_passed() {
      every id: Text {
        before.requests.row(id) is not none or after.has_lines_of(id)
      }
    }

    proved require if before.has_all_lines() and checks.have_passed() { after.has_all_lines() }
  }
}

// ## Names and titles

fn rules_for_names(before: State, after: State, edit tx: Tx) {
  State { names, poems, requests, .. } = after
  actor = Actor(tx)

  only_own_name = names.all_changes(before.names, (id, _, _) => id == actor.id)
  tx.guard_rule("only an editor sets someone else's name", only_own_name or actor.is_editor())

  // Permissions are made out by name, so someone gives their own only as they join.
  kept_names = tx.keeps_rule(
    "only an editor changes a name",
    actor.is_editor() or names.all_old_rows(before.names, _ => false),
  )
  proved require kept_names

  kept_sentences = tx.keeps_rule(
    "a name or a title can't garble the sentence that it's in",
    names.all_new_values(before.names, name => name, fits_in_sentence)
      and poems.all_new_values(before.poems, it => it.title, fits_in_sentence)
      and poems.all_new_values(before.poems, it => it.collection, is_blank_or_fits)
      and requests.all_new_values(before.requests, it => it.publication, fits_in_sentence),
  )
  proved require kept_sentences

  kept_legible = tx.keeps_rule(
    "a name or a book's title has a letter or a digit that can be seen",
    names.all_new_values(before.names, name => name, has_letter_or_digit)
      and requests.all_new_values(before.requests, it => it.publication, has_letter_or_digit),
  )
  proved require kept_legible
}

fn is_blank_or_fits(text: Str) -> Bool { text.is_blank() or fits_in_sentence(text) }

// ## Poems

fn rules_for_poems(before: State, after: State, edit tx: Tx) {
  State { poems, revisions, .. } = after
  (actor, time) = (Actor(tx), tx.now)

  kept_poems = tx.keeps_rule(
    "only an editor changes a poem, and nobody removes one",
    poems.all_changes(before.poems, (_, _, now) => actor.is_editor() and now is not none),
  )
  proved require kept_poems

  kept_history = tx.keeps_rule(
    "a poem's title, length or share never changes without a record",
    poems.all_changes(before.poems, (id, was, now) => {
      key = (copy id, before.revisions.count_under(id))
      not needs_record(was, now) or (revisions.has(key) and not before.revisions.has(key))
    }),
  )
  proved require kept_history

  kept_revisions = tx.keeps_rule(
    "a record says what was done to its poem, and is never changed or removed",
    revisions.all_changes(before.revisions, (key, was, now) => {
      was is none
        and now is some(added)
        and added.by_id == actor.id
        and added.at == time
        and describes(added.was, before.poems.get(key.0))
        and describes(added.now, poems.get(key.0))
    }),
  )
  proved require kept_revisions

  kept_poets = tx.keeps_rule(
    "a poem that's been asked for keeps its poet",
    poems.all_changes(before.poems, (id, was, now) => {
      was is none or was?.poet_id == now?.poet_id or not after.is_asked_for(id)
    }),
  )
  proved require kept_poets

  // A second listing would have a free share of its own. Those that earlier releases saved stay.
  kept_titles = tx.keeps_rule(
    "a poet's poem is listed only once",
    poems.all_changes(before.poems, (id, was, now) => {
      (was?.title == now?.title and was?.poet_id == now?.poet_id)
        or not after.is_listed_again(id, now)
    }),
  )
  proved require kept_titles
}

// This and the next are written apart from `Poem.essentials`.
fn needs_record(old_poem: Poem?, new_poem: Poem?) -> Bool {
  (some(was), some(now)) = (old_poem, new_poem) else return false
  was.title != now.title or was.length != now.length or was.free_percent != now.free_percent
}

fn describes(recorded: records.Essentials, saved: Poem?) -> Bool {
  poem = saved else return false
  recorded.title == poem.title
    and recorded.length == poem.length
    and recorded.free_percent == poem.free_percent
}

fn State.is_listed_again(self, id: Str, saved: Poem?) -> Bool {
  claim result == (saved is some(it) and @lists_elsewhere(id, it.poet_id, it.title))

  poem = saved else return false
  title = title_key(poem.title)
  @poems.all().keys().any(other_id => {
    other_id != id
      and @poems.get(other_id) is some(other)
      and other.poet_id == poem.poet_id
      and title_key(other.title) == title
  })
}

// ## Requests and decisions

fn rules_for_requests(before: State, after: State, edit tx: Tx) {
  State { requests, .. } = after
  (actor, time) = (Actor(tx), tx.now)

  // So a grant is never widened.
  kept_requests = tx.keeps_rule(
    "a request changes only in status, and only while it's open or on offer",
    requests.all_changes(before.requests, (_, was, now) => is_only_answered(was, now)),
  )
  proved require kept_requests

  kept_deciders = tx.keeps_rule(
    "only the right person makes a request, or decides, passes on or withdraws an open one",
    requests.all_changes(before.requests, (_, old_request, new_request) => {
      now = new_request else return true
      was = old_request else return before.is_asking_allowed(now, actor)
      if was.status is :offered(_) { return true }  // That's among the rules for offers.
      before.is_move_allowed(was, now.status, actor, before.is_stalled(was, tx.members, time))
    }),
  )
  proved require kept_deciders

  // Earlier releases saved some repeats, which can still be decided.
  kept_unrepeated = tx.keeps_rule(
    "a request that's waiting or on offer isn't repeated",
    requests.all_changes(before.requests, (id, was, now) => {
      was is not none or not after.is_asked_again(id, now)
    }),
  )
  proved require kept_unrepeated

  kept_referrals = tx.keeps_rule(
    "a request isn't passed to a poet who has left",
    requests.all_changes(before.requests, (_, _, now) => {
      not (now is some(request)
        and request.status is :referred
        and before.has_lost_poet(request, tx.members))
    }),
  )
  proved require kept_referrals

  // The letter prints both of these.
  kept_decisions = tx.keeps_rule(
    "a decision records its time, and the share that applied",
    requests.all_changes(before.requests, (_, _, now) => before.is_truly_recorded(now, time)),
  )
  proved require kept_decisions
}

// A request is none before it's added, and after it's removed.
fn is_only_answered(old_request: Request?, new_request: Request?) -> Bool {
  was = old_request else return true
  now = new_request else return false
  was.status is :waiting | :referred | :offered(_) and now == Request { ..was, status: now.status }
}

fn State.is_asking_allowed(self, request: Request, actor: Actor) -> Bool {
  poem = @poems.get(request.poem_id) else return true  // The invariants refuse that.
  may_ask = poem.is_open and poem.poet_id != actor.id and not actor.is_editor()
  may_ask and request.status is :waiting and request.applicant_id == actor.id
}

// Whether this person may give an open request that status. It's written apart from access.stet,
// which the mutations go by, so that a slip there can't change it too.
fn State.is_move_allowed(
  self,
  request: Request,
  to: Status,
  actor: Actor,
  is_stalled: Bool,
) -> Bool {
  poem = @poems.get(request.poem_id) else return false
  is_applicant = request.applicant_id == actor.id
  total = @lines_counted(request, request.lines).size()
  is_for_editor = request.status is :waiting and total <= poem.free_lines()

  match to {
    :waiting | :withdrawn_from(_, _) | :cancelled(_, _) => false
    :withdrawn(_) => is_applicant
    :referred => actor.is_editor() and is_for_editor and not is_applicant
    :granted(Grant { decision, .. }) | :declined(decision) | :offered(Offer { decision, .. }) => {
      is_decider = match decision.decider {
        :editor => actor.is_editor() and match to {
          :granted(_) => is_for_editor
          :declined(_) => is_for_editor or is_stalled
          else => false
        }
        :poet => not is_for_editor and actor.is_poet_of(poem)
      }

      is_decider and decision.by_id == actor.id and not is_applicant
    }
  }
}

fn State.is_stalled(self, request: Request, accounts: Members, time: Moment) -> Bool {
  @has_lost_poet(request, accounts) or time - request.asked_at >= 24h * 60
}

fn State.has_lost_poet(self, request: Request, accounts: Members) -> Bool {
  @poems.get(request.poem_id) is some(poem)
    and accounts.get(poem.poet_id) is some(poet)
    and (poet.disabled or poet.role < Role.poet.rank())
}

// It's written apart from asking.stet.
fn State.is_asked_again(self, id: Str, saved: Request?) -> Bool {
  claim result
    == (saved is some(it) and any other_id: Text {
      other_id != id and @requests.row(other_id) is some(other) and it.repeats(other)
    })

  request = saved else return false
  holder = (copy request.applicant_id, copy request.poem_id)
  book = title_key(request.publication)
  ids = @requests.all_with_key(it => it.applicant_and_poem, holder).keys()
  prove every other_id in ids {
    @requests.row(other_id) is some(other)
      and other.applicant_id == request.applicant_id
      and other.poem_id == request.poem_id
  }

  ids.any(other_id => {
    other_id != id
      and @requests.get(other_id) is some(other)
      and other.status is :waiting | :referred | :offered(_)
      and other.lines == request.lines
      and title_key(other.publication) == book
  })
}

// This is true of a request that hasn't been decided.
fn State.is_truly_recorded(self, saved: Request?, time: Moment) -> Bool {
  request = saved else return true
  made = if request.status is :offered(offer) { some(offer.decision) } else { request.decision() }
  decision = made else return true
  decision.at == time and decision.free_lines == @poems.get(request.poem_id)?.free_lines()
}

// ## Offers and fees

fn rules_for_offers(before: State, after: State, edit tx: Tx) {
  State { requests, .. } = after
  (actor, time) = (Actor(tx), tx.now)

  kept_free_lines = tx.keeps_rule(
    "no fee is asked within the free share",
    requests.all_changes(before.requests, (_, _, now) => not before.charges_within_share(now)),
  )
  proved require kept_free_lines

  kept_offers = tx.keeps_rule(
    "an offer never changes",
    requests.all_changes(before.requests, (_, was, now) => {
      offer_in(was) is none or offer_in(now) == offer_in(was)
    }),
  )
  proved require kept_offers

  // A grant is never changed, so this happens only once.
  kept_fees = tx.keeps_rule(
    "an offer becomes a grant only by a payment of its fee, and for exactly its lines",
    requests.all_changes(before.requests, (_, was, now) => is_paid_for_rightly(was, now, time)),
  )
  proved require kept_fees

  kept_endings = tx.keeps_rule(
    "only the right person ends an offer, and nobody cancels one before it's 30 days old",
    requests.all_changes(before.requests, (_, old_request, new_request) => {
      (some(was), some(now)) = (old_request, new_request) else return true
      was.status is not :offered(_) or before.is_ending_allowed(was, now.status, actor, time)
    }),
  )
  proved require kept_endings
}

fn State.charges_within_share(self, saved: Request?) -> Bool {
  request = saved else return false
  :offered(offer) = request.status else return false
  poem = @poems.get(request.poem_id) else return true
  @lines_counted(request, offer.lines).size() <= poem.free_lines()
}

// It's written apart from `Request.offer`.
fn offer_in(saved: Request?) -> Offer? {
  match try saved?.status {
    :offered(offer) | :withdrawn_from(offer, _) | :cancelled(offer, _) => offer
    :granted(grant) => grant.payment?.offer
    :waiting | :referred | :declined(_) | :withdrawn(_) => none
  }
}

// This is true of any change but a grant, and of a free grant that follows no offer.
fn is_paid_for_rightly(old_request: Request?, new_request: Request?, time: Moment) -> Bool {
  some(:granted(grant)) = new_request?.status else return true
  some(:offered(offer)) = old_request?.status else return grant.payment is none
  (granting, offering) = (grant.decision, offer.decision)
  grant.payment is some(payment)
    and payment.amount == offer.fee
    and payment.at == time
    and grant.lines == offer.lines
    and granting.decider is :poet
    and granting.by_id == offering.by_id
    and granting.note == offering.note
}

// Whether this person may end a request's offer in that way.
fn State.is_ending_allowed(self, request: Request, to: Status, actor: Actor, time: Moment) -> Bool {
  poem = @poems.get(request.poem_id) else return false
  is_applicant = request.applicant_id == actor.id
  match to {
    :withdrawn_from(_, _) => is_applicant
    :granted(grant) => grant.payment?.by_id == actor.id and actor.is_editor() and not is_applicant
    :cancelled(offer, decision) => {
      is_decider = match decision.decider {
        :editor => actor.is_editor()
        :poet => actor.is_poet_of(poem)
      }

      is_old = time - offer.decision.at >= 24h * 30
      is_old and is_decider and decision.by_id == actor.id and not is_applicant
    }
    else => false
  }
}

// ## The free share

fn rules_for_shares(before: State, after: State, edit tx: Tx) {
  State { requests, .. } = after

  // This looks at the State after the change, so it also holds if one change makes two grants.
  kept_share = tx.keeps_rule(
    "an editor's grant stays within the free share",
    requests.all_changes(before.requests, (_, _, now) => not after.oversteps_share(now)),
  )
  proved require kept_share
}

// Whether an editor granted this request, and its applicant has more than the free share, counting
// what's on offer to them.
fn State.oversteps_share(self, saved: Request?) -> Bool {
  request = saved else return false
  :granted(grant) = request.status else return false
  poem = @poems.get(request.poem_id) else return true
  grant.decision.decider is :editor and @lines_counted(request, Lines {}).size() > poem.free_lines()
}

// These lines, with all that this request's applicant holds of its poem or has on offer.
fn State.lines_counted(self, request: Request, more: Lines) -> Lines {
  claim every line: Int {
    result.has(line)
      == (more.has(line)
        or @has_given(request.applicant_id, request.poem_id, :granted, line)
        or @has_given(request.applicant_id, request.poem_id, :on_offer, line))
  }

  claim if @has_room(request, more) and @poems.row(request.poem_id) is some(poem) {
    result.line_count() <= poem.free_lines()
  }

  held = @lines_of(request.applicant_id, request.poem_id, :granted)
  held.union(@lines_of(request.applicant_id, request.poem_id, :on_offer).union(more))
}

// ## Letters

fn rules_for_letters(before: State, after: State, edit tx: Tx) {
  State { requests, letters, .. } = after

  kept_letters = tx.keeps_rule(
    "a letter's wording never changes",
    letters.all_old_rows(before.letters, _ => false),
  )
  proved require kept_letters

  kept_wording = tx.keeps_rule(
    "a grant gets a letter, in the title and names of that moment",
    requests.all_changes(before.requests, (id, _, now) => {
      now?.status is not some(:granted(_)) or letters.has(id)
    }) and letters.all_changes(before.letters, (id, _, now) => after.is_worded_truly(id, now)),
  )
  proved require kept_wording
}

// It's written apart from `wording_today`.
fn State.is_worded_truly(self, id: Str, saved: Wording?) -> Bool {
  (some(wording), some(request)) = (saved, @requests.get(id)) else return false
  :granted(grant) = request.status else return false
  poem = @poems.get(request.poem_id) else return false
  wording.title == poem.title
    and wording.collection == poem.collection
    and wording.applicant == @name_of(request.applicant_id)
    and wording.poet == @name_of(poem.poet_id)
    and wording.decider == @name_of(grant.decision.by_id)
}

// ## Comments

fn rules_for_comments(before: State, after: State, edit tx: Tx) {
  State { comments, .. } = after
  actor = Actor(tx)

  kept_comments = tx.keeps_rule(
    "only the poet and the editors add comments, and nobody changes one",
    comments.all_changes(before.comments, (key, was, now) => {
      was is none and now is some(added) and after.is_comment_allowed(key.0, added, actor)
    }),
  )
  proved require kept_comments
}

fn State.is_comment_allowed(self, request_id: Str, added: Private<Comment>, actor: Actor) -> Bool {
  request = @requests.get(request_id) else return false
  poem = @poems.get(request.poem_id) else return false
  added.owner == poem.poet_id
    and actor.id != request.applicant_id
    and (actor.is_editor() or actor.is_poet_of(poem))
}

// ## For the invariants

// Whether this request's poem is listed, and has the lines that it was granted, has on offer or is
// waiting for. It's written apart from `lines_in_use`.
spec fn State.has_lines_of(self, id: Str) -> Bool {
  request = @requests.row(id) else return true
  poem = @poems.row(request.poem_id) else return false
  needed = match request.status {
    :waiting | :referred => request.lines
    :granted(grant) => grant.lines
    :offered(offer) => offer.lines
    else => return true
  }

  every passage in needed.passages { 1 <= passage.first and passage.last <= poem.length }
}

spec fn State.has_all_lines(self) -> Bool {
  every id: Text { @has_lines_of(id) }
}

pub proof fn new_state_has_all_lines() { claim State {}.has_all_lines() }

fn lines_given(request: Request) -> Lines {
  match request.status {
    :granted(grant) => grant.lines
    :offered(offer) => offer.lines
    else => Lines {}
  }
}
