// A poet's offer, and what's done about it. Once it's paid for, the letter takes its place.
import locale
import widgets/toasts
import ../../share/money
import ../../src/offers
import ../../src/requests { Detail, ShownOffer, Summary }
import ./form_fields { Field, NoteField }
import ./reference { reference_of }

// The screen's heading and badge aren't printed, so this names the poem, and says that it isn't
// permission.
pub view OfferCard(detail: Detail, offer: ShownOffer) {
  request = detail.summary
  is_standing = request.stage is :on_offer
  left_out = request.asked.difference(offer.lines)

  <article class="card stack offer">
    <h2>
      {if is_standing { "An offer, waiting for payment" } else { "What was offered" }}
    </h2>
    <p class="offer-terms">
      "{request.poet} {if is_standing { "offers" } else { "offered" }} {request.applicant} "
      <b>{offer.lines.phrase()}</b> " of “{request.title}”, for " <cite>{request.publication}</cite>
      ", at a fee of " <b>{money.text(offer.fee)}</b> "."
    </p>
    if not left_out.is_empty() { <p>"The offer leaves out {left_out.phrase()}."</p> }
    if detail.offer_note is some(note) and not note.is_blank() {
      <blockquote class="typed">{note}</blockquote>
    }
    <p class="alert" class.warning={is_standing}>
      if is_standing {
        "This isn't yet permission. It becomes permission once the press records the fee as paid."
      } else {
        "This offer ended unpaid, and isn't permission."
      }
    </p>
    <dl class="facts">
      if detail.how_to_pay is some(how) {
        <div>
          <dt>"How to pay"</dt>
          <dd class="typed">
            {if how.is_blank() { "Please ask the press." } else { how }}
          </dd>
        </div>
      }
      <div><dt>"Offered on"</dt><dd>{locale.moment_date(offer.at, :long)}</dd></div>
      <div><dt>"Reference"</dt><dd class="reference">{reference_of(request.id)}</dd></div>
    </dl>
    if is_standing {
      <small class="muted">
        "If it's still unpaid after 30 days, the poet or an editor may cancel it."
      </small>
    }
  </article>
}

pub view PaymentForm(request: Summary) {
  action record(amount: Text) {
    skip if running

    await Server.offers.record_payment(request.id, amount)
    toasts.show("The payment is recorded, and the lines are granted.", kind: :success)
  }

  <form class="card screen-only comes-last" key={request.id} on.submit={record(form)}>
    <h2>"Record the payment"</h2>
    <p class="muted">"That grants the offered lines, and a grant is final."</p>
    <Field
      label="Amount received, in dollars"
      name="amount"
      inputmode="decimal"
      autocomplete="off"
      required
    />
    <footer><button class="primary">"Record payment"</button></footer>
  </form>
}

pub view CancelForm(request: Summary) {
  // allow(unchecked-edit): An offer never changes, and the note doesn't start from a saved value.
  <form
    class="card screen-only comes-last"
    key={request.id}
    on.submit={await Server.offers.cancel(request.id, form)}
  >
    <h2>"Cancel the offer"</h2>
    <p class="muted">"It's at least 30 days old. Cancelling declines the request in your name."</p>
    <NoteField label="Your reason, which {request.applicant} will see"/>
    <footer><button class="danger">"Cancel this offer"</button></footer>
  </form>
}
