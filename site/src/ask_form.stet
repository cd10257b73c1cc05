// An applicant's request, which is added to their earlier grants and offers as they fill it in.
import router
import widgets/toasts
import ../../share/coverage { Coverage }
import ../../share/lines { Lines }
import ../../src/asking
import ../../src/poems { Listing }
import ../../src/records { Purpose }
import ./form_fields { Field }
import ./line_picker { chosen_lines, LinePicker }
import ./tally { Tally }

pub view AskForm(listing: Listing, held: Lines, on_offer: Lines) {
  var typed = ""
  live length = listing.details.length
  live coverage = Coverage {
    length: @length,
    free_lines: listing.free_lines,
    held,
    on_offer,
    asked: chosen_lines(@typed, @length),
  }

  // allow(unchecked-edit): It only adds a request, and no field starts from a saved value.
  <form
    class="card"
    key={listing.id}
    on.submit={
      id = await Server.asking.ask(listing.id, form)
      form.reset()
      toasts.show("Your request has been sent.", kind: :success)
      router.push("/requests/{id}")
    }
  >
    <h2>"Ask for lines"</h2>
    <LinePicker typed={edit @typed} label="Which lines?" name="lines" length={@length} held={held}/>
    <div class="inset stack"><Tally coverage={@coverage}/></div>
    <div class="pair">
      <label>
        "What for?"
        <select name="purpose" value="anthology">
          for purpose in Purpose.all { <option value={purpose.name}>{purpose.label}</option> }
        </select>
      </label>
      <Field label="Title of the book or course" name="publication" required/>
    </div>
    <div>
      <label>
        "Details (optional)"
        <textarea name="details" placeholder="Publisher, print run, territory and date"></textarea>
      </label>
    </div>
    <footer>
      <button class="primary">
        if @coverage.is_within_share() { "Send to the editor" } else { "Send to {listing.poet}" }
      </button>
    </footer>
  </form>
}
