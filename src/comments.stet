// What a poet and the editors say to each other about a request.
import calls
import server/backend { Tx, User }
import ./notices
import ./records { Comment, CommentText }
import ./state { acting_as, reading_as, State }

pub data ShownComment { author: Text, is_mine: Bool, text: Text, at: Moment }

// Gives the comments, oldest first, or none to the request's applicant.
export query on_request(user: User, db: State, id: Text) -> List<ShownComment>? {
  viewer = reading_as(user)
  thread = try db.comments_on(viewer, db.case(viewer, id))
  thread.map(comment => ShownComment {
    author: db.name_of(comment.author_id),
    is_mine: comment.author_id == viewer.id,
    text: comment.text,
    at: comment.at,
  })
}

export mutation add(edit db: State, edit tx: Tx, id: Text, text: CommentText) {
  author = acting_as(tx)
  case = db.case(author, id)
  if not author.may_discuss(case) {
    fail calls.forbidden("Comments are between the poet and the editor.")
  }

  db.add_comment(case, Comment { author_id: author.id, text, at: tx.now })
  notices.announce_comment(db, edit tx, case)
}
