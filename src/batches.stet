// Granting a batch, which is the requests that an editor has ticked on their first screen.
// warnings.stet says why it leaves some of them.
import server/backend { Tx }
import ../share/batch { Batch }
import ./deciding { decision }
import ./notices
import ./records { Grant, Note }
import ./state { acting_as, Case, State }

// A ticked request that couldn't be granted, and was left as it was.
pub data Left { key id: Text, title: Text, applicant: Text, publication: Text, reason: Text }

// `granted` has the requests' ids. Both lists are oldest first.
pub data Report { granted: List<Text> = [], left: List<Left> = [] }

// This takes no `Seen`. What a request asks for never changes, and it's granted only if it's still
// within the share when its turn comes.
export mutation grant(edit db: State, edit tx: Tx, ticked: Batch, note: Note) -> Report {
  // The requests that the editor is told were granted are exactly the ones that changed.
  claim if succeeds {
    db.has_granted_only(old db, result.granted, (old tx).user_id, note)
  }

  // They're told of every ticked request once, and of no other.
  claim if succeeds {
    is_permutation(result.granted + result.left.map(it => it.id), ticked.keys())
  }

  // One person may be behind several accounts, so a batch never gives away the last of a poem.
  claim if succeeds { db.has_completed_no_poem(old db) }

  // Nor does it give an applicant a line that the poet has refused them, or has been passed.
  claim if succeeds { (old db).has_no_marks(result.granted) }

  editor = acting_as(tx)
  editor.check_is_editor()
  ids = ticked.keys().sorted()  // An id sorts after those that were made before it.
  poem_ids = Set.of(ids.map(id => db.case(editor, id).request.poem_id))

  before = poem_ids.map(poem_id => notices.stages(db, tx, poem_id))
  report = grant_in_turn(edit db, tx, ids, note)
  for stages in before { notices.announce(db, edit tx, stages) }
  report
}

// Each request is read afresh, so it's judged with the grants that were made just before it.
fn grant_in_turn(edit db: State, tx: Tx, ids: [Text], note: Note) -> Report {
  claim if succeeds {
    db.has_granted_only(old db, result.granted, tx.user_id, note)
  }

  claim if succeeds { db.has_kept_shares(old db, result.granted) }
  claim if succeeds { db.has_completed_no_poem(old db) }
  claim if succeeds { (old db).has_no_marks(result.granted) }
  claim if succeeds {
    is_permutation(result.granted + result.left.map(it => it.id), ids)
  }

  editor = acting_as(tx)
  spec start = db
  var report = Report {}
  for done, id in ids {
    invariant db.has_granted_only(start, report.granted, tx.user_id, note)
    invariant db.has_kept_shares(start, report.granted)
    invariant db.has_completed_no_poem(start)
    invariant start.has_no_marks(report.granted)
    invariant is_permutation(report.granted + report.left.map(it => it.id), ids[..done])

    case = db.case(editor, id)
    if db.batch_refusal(editor, case) is some(reason) {
      report.left.push(Left(db, case, reason))
    } else {
      in_full = Grant { lines: case.request.lines, decision: decision(tx, case, :editor, note) }
      spec was = db
      _ = db.save_grant(case, in_full)
      proof state.has_room_for(was, case, case.coverage.combined())
      proof state.had_room(start, was, report.granted, tx.user_id, note, case.request)
      proof state.keeps_shares(start, was, db, report.granted, case)
      report.granted.push(id)
    }
  }

  report
}

fn Left.new(db: State, case: Case, reason: Str) -> Left {
  Left {
    id: case.id,
    title: case.poem.title,
    applicant: db.name_of(case.request.applicant_id),
    publication: case.request.publication,
    reason,
  }
}
