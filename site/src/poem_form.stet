// The editor's form for listing a poem, or for changing one.
import editing { Draft }
import locale
import text_search
import widgets/combobox { Option }
import widgets/dialog
import widgets/toasts
import ../../share/free_share { free_lines }
import ../../src/poems { Details, Listing }
import ./form_fields { Field }

pub view PoemDialog(listing: Listing?, on.close) {
  <dialog.Dialog aria-label="Poem" on.close={on.close()}>
    if listing is some(saved) {
      <EditForm listing={saved} on.close={on.close()}/>
    } else {
      <AddForm on.close={on.close()}/>
    }
  </dialog.Dialog>
}

view AddForm(on.close) {
  var draft = Draft<Details>.blank()

  <h2>"List a poem"</h2>
  <form
    edits={edit @draft}
    key={1}
    on.submit={
      _ = await Server.poems.add(form)
      toasts.show("“{@draft.title.text()}” is listed.", kind: :success)
      form.reset()
      await on.close()
    }
  >
    <PoemFields poem={edit @draft} poet={none}/>
    <footer>
      <button type="button" on.click={on.close()}>"Cancel"</button>
      <button class="primary">"List it"</button>
    </footer>
  </form>
}

view EditForm(listing: Listing, on.close) {
  var draft = Draft.of(listing.details)

  <h2>"Edit this poem"</h2>
  <form
    edits={edit @draft}
    key={listing.id}
    on.submit={
      await Server.poems.update(listing.id, form)
      await on.close()
    }
  >
    <PoemFields
      poem={edit @draft}
      poet={Option { value: listing.details.poet_id, label: listing.poet }}
    />
    <label>
      <input type="checkbox" role="switch" checked={edit @draft.is_open}/> "Open to new requests"
    </label>
    <footer>
      <button type="button" on.click={on.close()}>"Cancel"</button>
      <button class="primary">"Save"</button>
    </footer>
  </form>
}

view PoemFields(edit poem: Draft<Details>, poet: Option?) {
  live poets = Server.poems.poets()
  var search = ""

  <Field label="Title" value={edit @poem.title} required autofocus/>
  <div>
    <label>
      "Poet"
      <combobox.SelectField
        value={edit @poem.poet_id}
        options={@poets.map(all => matching(all, @search))}
        saved={poet}
        no_options="No poet has that name. Invite them from People."
        on.search={@search = value}
        required
      />
    </label>
  </div>
  <Field label="Collection (optional)" value={edit @poem.collection}/>
  <div class="pair">
    <Field label="Length in lines" inputmode="numeric" value={edit @poem.length} required/>
    <Field label="Free share (%)" inputmode="numeric" value={edit @poem.free_percent} required/>
  </div>
  if @poem.length.value() is some(length) and @poem.free_percent.value() is some(percent) {
    <output class="muted">
      "You can grant each applicant {free_lines(length, percent).with_noun("line", "lines")} in all."
    </output>
  }
}

// Poets who share a name are told apart by their addresses.
fn matching(all: [poems.Poet], search: Str) -> List<Option> {
  var options = all.map(poet => {
    is_ambiguous = all.count(other => other.name == poet.name) > 1
    Option {
      value: poet.id,
      label: if is_ambiguous { "{poet.name} ({poet.email})" } else { poet.name },
    }
  })

  options.retain(option => text_search.contains(option.label, search))
  locale.sort_by(edit options, option => option.label)
  options
}
