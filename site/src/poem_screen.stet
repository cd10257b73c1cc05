// One poem. Its poet and the editors see who holds what and how it's been changed, and anyone else
// can ask for lines.
import icons { Icon }
import ../../share/lines { Lines }
import ../../src/holdings
import ../../src/poems { Listing }
import ../../src/requests
import ../../src/revisions
import ./ask_form { AskForm }
import ./holding_list { WhoHoldsWhat }
import ./layout { Shell }
import ./poem_form { PoemDialog }
import ./request_list { RequestList }
import ./revision_list { RevisionList }

view PoemScreen(id: Text) at "/poems/{id}" in Shell {
  live entry = await Server.poems.one(id)
  live granted = await Server.holdings.list(id)
  live asked = await Server.requests.list(id)
  live changes = await Server.revisions.of_poem(id)
  live listing = @entry.listing
  var is_editing = false

  <title>{@listing.details.title}</title>
  <header>
    <hgroup>
      <h1>{@listing.details.title}</h1>
      <p>{byline(@listing.poet, @listing.details.collection)}</p>
    </hgroup>
    if @entry.may_edit {
      <button on.click={@is_editing = true}><Icon name={icons.pencil}/>"Edit"</button>
    }
  </header>
  <div class="main-and-side">
    <div class="stack">
      if @entry.sees_all_requests {
        <WhoHoldsWhat holdings={@granted}/>
      } else if @entry.ask_refusal is some(reason) {
        <p class="alert">{reason}</p>
      } else {
        <AskForm
          listing={@listing}
          held={@granted.first()?.coverage.held else Lines {}}
          on_offer={@asked.first()?.coverage.on_offer else Lines {}}
        />
      }
      if @changes is some(history) { <RevisionList history={history}/> }
    </div>
    <aside class="stack">
      <ShareFacts listing={@listing}/>
      <RequestList
        heading={if @entry.sees_all_requests { "Requests" } else { "Your requests" }}
        requests={@asked}
      />
    </aside>
  </div>
  if @is_editing {
    <PoemDialog listing={@listing} on.close={@is_editing = false}/>
  }
}

view ShareFacts(listing: Listing) {
  <section class="card stack">
    <dl class="facts pair">
      <div>
        <dt>"Length"</dt><dd class="figure">{listing.details.length.with_noun("line", "lines")}</dd>
      </div>
      <div>
        <dt>"Free share ({listing.details.free_percent}%)"</dt>
        <dd class="figure">{listing.free_lines.with_noun("line", "lines")}</dd>
      </div>
    </dl>
    <p class="muted">
      "The share is for each applicant, over all of their requests. The editor decides within it, and the poet beyond it."
    </p>
    if not listing.details.is_open { <p class="badge warning">"Closed to new requests"</p> }
  </section>
}

fn byline(poet: Str, collection: Str) -> Text {
  if collection.is_blank() { "by {poet}" } else { "by {poet}, from {collection}" }
}
