// The rules that every change has to keep, whichever mutation, job or sign-up makes it. If one is
// broken, nothing is saved. Each `proved require` has `stet prove` show that no change can break
// it.
part of state

pub State is saved_state.Stored {
  keeps_members = true
  keeps_jobs = true
  staff_role = Role.editor.rank()

  fn rules(before: State, after: State, edit tx: Tx) {
    // A new table won't compile until it's listed here.
    State { names, poems, requests, comments } = after
    is_editor = tx.role >= Role.editor.rank()

    only_own_name = names.all_changes(before.names, (id, _, _) => id == tx.user_id)
    tx.guard_rule("only an editor sets someone else's name", only_own_name or is_editor)

    only_editors = poems.all_changes(before.poems, (_, _, poem) => is_editor and poem is not none)
    kept_poems =
      tx.keeps_rule("only an editor changes a poem, and nobody removes one", only_editors)
    proved require kept_poems

    only_status_changes = requests.all_changes(before.requests, (_, old_request, new_request) => {
      was = old_request else return true
      was.is_open() and new_request is some(now) and now == Request { ..was, status: now.status }
    })

    kept_requests = tx.keeps_rule(
      "only an open request's status changes, so a grant is never widened",
      only_status_changes,
    )
    proved require kept_requests

    by_the_right_person = requests.all_changes(before.requests, (_, old_request, new_request) => {
      now = new_request else return true
      was = old_request else return now.status is :waiting and now.applicant_id == tx.user_id
      before.is_move_allowed(was, now.status, tx.user_id, is_editor)
    })

    kept_deciders = tx.keeps_rule(
      "a request is made, decided or withdrawn by the right person",
      by_the_right_person,
    )
    proved require kept_deciders

    // This looks at the State after the change, so it also holds if one change makes two grants.
    within_share = requests.all_changes(before.requests, (_, _, new_request) => {
      if new_request is some(now)
          and now.status is :granted(grant)
          and grant.decision.decider is :editor {
        after.holds_no_more_than_share(now.applicant_id, now.poem_id)
      } else {
        true
      }
    })

    kept_share = tx.keeps_rule("an editor's grant stays within the free share", within_share)
    proved require kept_share

    same_poet = poems.all_changes(before.poems, (id, old_poem, new_poem) => {
      old_poem is none or old_poem?.poet_id == new_poem?.poet_id or not after.is_asked_for(id)
    })

    kept_poets = tx.keeps_rule("a poem that's been asked for keeps its poet", same_poet)
    proved require kept_poets

    only_insiders = comments.all_changes(before.comments, (key, old_comment, new_comment) => {
      request = requests.get(key.0) else return false
      poet_id = poems.get(request.poem_id)?.poet_id else return false
      is_insider = tx.user_id != request.applicant_id and (is_editor or tx.user_id == poet_id)
      is_insider and old_comment is none and new_comment?.owner == poet_id
    })

    kept_comments = tx.keeps_rule(
      "only the poet and the editors add comments, and nobody changes one",
      only_insiders,
    )
    proved require kept_comments
  }

  // A new release also tests these on the rows that it starts with.
  fn invariants(before: State, after: State, edit checks: saved_state.Checks) {
    State { poems, requests, .. } = after

    asks_for_real_lines = requests.all_new_values(
      before.requests,
      request => (request.poem_id, request.lines),
      ((poem_id, asked)) => poems.get(poem_id) is some(poem)
        and lines.are_in_poem(asked, poem.length),
    )
    still_has_lines = poems.all_changes(before.poems, (id, _, poem) => {
      after.last_line_asked_for(id) <= (poem?.length else 0)
    })

    checks.guard_rule(
      "a request is for lines that its poem has",
      asks_for_real_lines and still_has_lines,
    )

    only_asked_lines = requests.all_changes(before.requests, (_, _, new_request) => {
      if new_request is some(now) and now.status is :granted(grant) {
        now.lines.has_all(grant.lines)
      } else {
        true
      }
    })

    kept_grants = checks.keeps_rule("a grant has only lines that were asked for", only_asked_lines)
    proved require kept_grants
  }
}

// Whether this person may give a request that status. It's written apart from access.stet, which
// the mutations go by, so that a slip there can't change it too.
fn State.is_move_allowed(
  self,
  request: Request,
  to: Status,
  user_id: Str,
  is_editor: Bool,
) -> Bool {
  poem = @poems.get(request.poem_id) else return false
  is_applicant = request.applicant_id == user_id
  total = @lines_held(request.applicant_id, request.poem_id).union(request.lines).size
  is_for_editor = request.status is :waiting and total <= poem.free_lines()

  match to {
    :waiting => false
    :withdrawn(_) => is_applicant
    :referred => is_editor and is_for_editor and not is_applicant
    :granted(Grant { decision, .. }) | :declined(decision) => {
      is_decider = match decision.decider {
        :editor => is_for_editor and is_editor
        :poet => not is_for_editor and poem.poet_id == user_id
      }

      is_decider and decision.by_id == user_id and not is_applicant
    }
  }
}

fn State.holds_no_more_than_share(self, applicant_id: Str, poem_id: Str) -> Bool {
  @poems.get(poem_id) is some(poem) and @lines_held(applicant_id, poem_id).size <= poem.free_lines()
}
