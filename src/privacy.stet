// Proves that no query's reply or refusal depends on a request, a comment or a record of a change
// that its caller may not see. Each function makes the same query of two States that differ only in
// those. Nothing calls this code, so add a function here for each new query that reads them.
import server/backend { User }
import server/members { Members }
import ./comments
import ./desk
import ./fees
import ./holdings
import ./poems
import ./requests
import ./revisions
import ./state { reading_as, State }

type Outcome<T, E> = replied(T) | refused(E)

fn outcome<T, E>(query: fn() -> T fails E) -> Outcome<T, E> {
  :replied(query() catch refusal { return :refused(refusal) })
}

pub fn request_list_is_private(a: State, b: State, user: User, poem_id: Text?) -> ProofOnly<Bool>
    fails nothing {
  proved require a.looks_like(b, reading_as(user))
  claim result

  compare_cases(a, b, reading_as(user), poem_id)
  (in_a, in_b) =
    (outcome(() => requests.list(user, a, poem_id)), outcome(() => requests.list(user, b, poem_id)))
  proof_only(identical(in_a, in_b))
}

pub fn comments_are_private(a: State, b: State, user: User, id: Text) -> ProofOnly<Bool>
    fails nothing {
  proved require a.looks_like(b, reading_as(user))
  claim result

  compare_case(a, b, reading_as(user), id)
  (in_a, in_b) = (
    outcome(() => comments.on_request(user, a, id)),
    outcome(() => comments.on_request(user, b, id)),
  )
  proof_only(identical(in_a, in_b))
}

pub fn desk_is_private(
  a: State,
  b: State,
  user: User,
  accounts: Members,
  now: Moment,
) -> ProofOnly<Bool> fails nothing {
  proved require a.looks_like(b, reading_as(user))
  claim result

  compare_cases(a, b, reading_as(user), none)
  (in_a, in_b) = (desk.desk_of(user, a, accounts, now), desk.desk_of(user, b, accounts, now))
  proof_only(identical(in_a, in_b))
}

pub fn holdings_are_private(a: State, b: State, user: User, poem_id: Text?) -> ProofOnly<Bool>
    fails nothing {
  proved require a.looks_like(b, reading_as(user))
  claim result

  compare_cases(a, b, reading_as(user), poem_id)
  (in_a, in_b) =
    (outcome(() => holdings.list(user, a, poem_id)), outcome(() => holdings.list(user, b, poem_id)))
  proof_only(identical(in_a, in_b))
}

pub fn fees_are_private(a: State, b: State, user: User) -> ProofOnly<Bool> fails nothing {
  proved require a.looks_like(b, reading_as(user))
  claim result

  compare_cases(a, b, reading_as(user), none)
  (in_a, in_b) = (outcome(() => fees.statement(user, a)), outcome(() => fees.statement(user, b)))
  proof_only(identical(in_a, in_b))
}

pub fn request_is_private(a: State, b: State, user: User, id: Text) -> ProofOnly<Bool>
    fails nothing {
  proved require a.looks_like(b, reading_as(user))
  claim result

  viewer = reading_as(user)
  compare_case(a, b, viewer, id)
  if outcome(() => a.case(viewer, id)) is :replied(case) {
    proof state.same_total(a, b, viewer, case)
    compare_cases(a, b, viewer, case.request.poem_id)
  }

  (in_a, in_b) =
    (outcome(() => requests.one(user, a, id)), outcome(() => requests.one(user, b, id)))
  proof_only(identical(in_a, in_b))
}

pub fn options_are_private(
  a: State,
  b: State,
  user: User,
  accounts: Members,
  now: Moment,
  id: Text,
) -> ProofOnly<Bool> fails nothing {
  proved require a.looks_like(b, reading_as(user))
  claim result

  compare_case(a, b, reading_as(user), id)
  (in_a, in_b) = (
    outcome(() => requests.options_of(user, a, accounts, now, id)),
    outcome(() => requests.options_of(user, b, accounts, now, id)),
  )
  proof_only(identical(in_a, in_b))
}

pub fn catalog_is_private(a: State, b: State, user: User, id: Text) -> ProofOnly<Bool>
    fails nothing {
  proved require a.looks_like(b, reading_as(user))
  claim result

  (in_a, in_b) = (outcome(() => poems.one(user, a, id)), outcome(() => poems.one(user, b, id)))
  (all_a, all_b) = (outcome(() => poems.list(user, a)), outcome(() => poems.list(user, b)))
  proof_only(identical(in_a, in_b) and identical(all_a, all_b))
}

pub fn revisions_are_private(a: State, b: State, user: User, poem_id: Text) -> ProofOnly<Bool>
    fails nothing {
  proved require a.looks_like(b, reading_as(user))
  claim result

  proof state.same_revisions(a, b, reading_as(user), poem_id)
  (in_a, in_b) = (
    outcome(() => revisions.of_poem(user, a, poem_id)),
    outcome(() => revisions.of_poem(user, b, poem_id)),
  )
  proof_only(identical(in_a, in_b))
}

// This and the next only give the proofs above their steps.
inline fn compare_cases(a: State, b: State, viewer: state.Viewer, poem_id: Text?) {
  proved require a.looks_like(b, viewer)
  claim identical(a.cases(viewer, poem_id), b.cases(viewer, poem_id))
  claim every case in a.cases(viewer, poem_id) {
    identical(requests.summary(a, viewer, case), requests.summary(b, viewer, case))
  }

  (in_a, in_b) = (a.cases(viewer, poem_id), b.cases(viewer, poem_id))
  proof state.same_cases(a, b, viewer, poem_id, in_a, in_b)
  prove every case in in_a {
    identical(a.comments_on(viewer, case), b.comments_on(viewer, case))
  } by {
    state.same_comments(a, b, viewer, case)
  }

  prove every case in in_a { identical(a.mark_on(viewer, case), b.mark_on(viewer, case)) } by {
    state.same_mark(a, b, viewer, case)
  }
}

inline fn compare_case(a: State, b: State, viewer: state.Viewer, id: Str) {
  proved require a.looks_like(b, viewer)

  in_a = a.case(viewer, id) catch _ { return }
  in_b = b.case(viewer, id) catch _ { return }
  proof state.same_case(a, b, viewer, in_a, in_b)
  proof state.same_comments(a, b, viewer, in_a)
  proof state.same_mark(a, b, viewer, in_a)
}
