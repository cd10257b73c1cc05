// The conversation between a poem's poet and the editors.
import avatar { Avatar }
import icons { Icon }
import widgets/relative_time { RelativeTime }
import ../../src/comments { ShownComment }
import ../../src/requests { Summary }

pub view CommentThread(request: Summary, thread: List<ShownComment>) {
  <section class="card stack private screen-only">
    <div>
      <h2>"Between poet and editor"</h2>
      <p class="muted notice"><Icon name={icons.lock}/>"{request.applicant} can't see this."</p>
    </div>
    <ol class="stack">
      for position, comment in thread key position { <Comment comment={comment}/> }
    </ol>
    <form
      key={request.id}
      on.submit={
        await Server.comments.add(request.id, form)
        form.reset()
      }
    >
      <div>
        <textarea
          name="text"
          aria-label="Private comment"
          placeholder="Write in private…"
          required
        ></textarea>
      </div>
      <button>"Add comment"</button>
    </form>
  </section>
}

view Comment(comment: ShownComment) {
  <li class="comment">
    <Avatar name={comment.author}/>
    <div>
      <p>
        <b>
          if comment.is_mine { "You" } else { {comment.author} }
        </b>
        " "
        <RelativeTime class="muted" at={comment.at} is_past={true}/>
      </p>
      <p class="typed">{comment.text}</p>
    </div>
  </li>
}
