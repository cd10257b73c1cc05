// Ticking the requests for a batch, and confirming that they're to be granted.
import widgets/dialog
import ../../share/batch { Batch, max_batch_size }
import ../../src/batches { Report }
import ../../src/records { Note }
import ../../src/requests { Summary }
import ./form_fields { NoteField }

// `tickable` has the ids of the requests that have a box, oldest first. A tick outlasts its box, so
// that the editor is told what became of every request that they ticked.
pub view TickBar(tickable: List<Text>, edit ticked: Set<Text>, on.grant) {
  if tickable.is_empty() and @ticked.is_empty() { return }

  <div class="row tick-bar">
    <button on.click={@ticked = Set.of(tickable[..min(tickable.size, max_batch_size)])}>
      "Tick all"
    </button>
    <button class="ghost" disabled={@ticked.is_empty()} on.click={@ticked.clear()}>
      "Untick all"
    </button>
    <span class="muted" role="status">{count_of(@ticked, tickable)}</span>
    <button class="primary end" disabled={@ticked.is_empty()} on.click={on.grant()}>
      "Grant ticked"
    </button>
  </div>
}

fn count_of(ticked: Set<Text>, tickable: [Text]) -> Text {
  gone = ticked.size - tickable.count(id => ticked.has(id))
  if gone > 0 {
    return "{ticked.size} ticked, {gone} no longer to decide here"
  }

  if ticked.size == max_batch_size { return "{max_batch_size} ticked, the most at once" }
  "{ticked.size} ticked"
}

pub view TickBox(request: Summary, edit ticked: Set<Text>) {
  live is_ticked = @ticked.has(request.id)

  <label class="tick-box">
    <input
      type="checkbox"
      aria-label="Tick {request.asked.phrase()} of {request.title} for {request.applicant}, in {request.publication}"
      checked={@is_ticked}
      disabled={not @is_ticked and @ticked.size >= max_batch_size}
      on.change={if checked { @ticked.add(request.id) } else { @ticked.swap_remove(request.id) }}
    />
  </label>
}

pub view ConfirmBatch(ticked: Batch, on.close, on.granted: Report) {
  action grant(note: Note) {
    skip if running

    report = await Server.batches.grant(ticked, note)
    await on.granted(report)
  }

  // Once it's been sent, it's too late to back out.
  <dialog.Dialog aria-label="Confirmation" on.close={if not grant.running { on.close() }}>
    <h2>"Grant {ticked.size.with_noun("request", "requests")} in full?"</h2>
    <p class="muted">"A grant is final. Its lines can't be changed afterward."</p>
    <form on.submit={grant(form)}>
      <NoteField label="A note or conditions for every letter (optional)"/>
      <footer>
        <button type="button" disabled={grant.running} on.click={on.close()}>"Cancel"</button>
        <button class="primary">"Grant permission"</button>
      </footer>
    </form>
  </dialog.Dialog>
}
