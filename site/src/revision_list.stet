// The changes to a poem's title, length and share.
import locale
import ../../src/revisions { ShownRevision }

pub view RevisionList(history: List<ShownRevision>) {
  if history.is_empty() { return }

  <section class="card stack comes-last">
    <h2>"Changes to this poem"</h2>
    <ul class="list revisions">
      for position, revision in history key position {
        <li>
          <div>
            for difference in revision.differences { <p class="typed">{difference}</p> }
            <small>"{revision.editor} · {locale.date_time(revision.at)}"</small>
          </div>
        </li>
      }
    </ul>
  </section>
}
