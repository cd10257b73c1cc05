// The editors' one text on how to pay, which every standing offer shows.
import editing { Draft }
import widgets/toasts
import ../../src/fees
import ../../src/records { HowToPay }

pub view HowToPayForm() {
  live saved = Server.fees.how_to_pay()

  if @saved is some(text) { <TextForm saved={text}/> }
}

view TextForm(saved: HowToPay) {
  var draft = Draft<HowToPay>.of(saved)

  <form
    class="card"
    edits={edit @draft}
    key={1}
    on.submit={
      await Server.fees.set_how_to_pay(form)
      toasts.show("Every standing offer now shows that.", kind: :success)
    }
  >
    <div>
      <label>"How to pay" <textarea value={edit @draft}></textarea></label>
    </div>
    <small class="muted">"Applicants see this with each offer. It can have 500 characters."</small>
    <footer><button>"Save"</button></footer>
  </form>
}
