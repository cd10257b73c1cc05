// Every poem that the press has listed.
import fields
import icons { Icon }
import extra/data_table { DataTable }
import ../../src/account
import ../../src/holdings { Holding }
import ../../src/poems { Listing }
import ./coverage_bar { CoverageBar }
import ./holding_list { together }
import ./layout { Shell }
import ./poem_form { PoemDialog }

data Row {
  id: Text,
  title: Text,
  collection: Text,
  poet: Text,
  length: Int,
  free_lines: Int,
  free_percent: Int,
  is_open: Bool,
}

Row is fields.Fields

fn Row.new(listing: Listing) -> Row {
  Listing { id, details, poet, free_lines } = listing
  poems.Details { title, collection, length, free_percent, is_open, .. } = details
  Row { id, title, collection, poet, length, free_lines, free_percent, is_open }
}

view CatalogScreen() at "/poems" in Shell {
  live me = await Server.account.me()
  live catalog = await Server.poems.list()
  live granted = await Server.holdings.list(none)
  live columns = [
    data_table.column("title", "Title", also_shows: ["collection"]),
    data_table.column("poet", "Poet", filter: true),
    data_table.column("length", "Lines", numeric: true),
    data_table.column("free_lines", "Free lines", numeric: true),
    data_table.column("granted", "Granted", sortable: false, width: 260, has_data: false),
  ]
  live table =
    data_table.table(@catalog.map(it => Row(it)), row => row.id, @columns, default_sort: "title")
  var is_adding = false

  <title>"Poems"</title>
  <header>
    <hgroup>
      <h1>"Poems"</h1>
      <p>
        if @me.role is :editor {
          "Each poem has a share that you can grant without asking its poet."
        } else {
          "Choose a poem to ask for its lines."
        }
      </p>
    </hgroup>
    if @me.role is :editor {
      <button class="primary" on.click={@is_adding = true}>
        <Icon name={icons.plus}/>
        "List a poem"
      </button>
    }
  </header>
  <DataTable table={@table} label="Poems" empty="No poems have been listed yet.">
    view cell(row, field) {
      match field {
        "title" => <TitleCell row={row}/>
        "free_lines" => <span>
          "{row.free_lines} " <span class="muted">"({row.free_percent}%)"</span>
        </span>
        "granted" => <GrantedCell holdings={@granted.filter(it => it.poem_id == row.id)}/>
        else => "{@table.cell_text(row, field)}"
      }
    }
  </DataTable>
  if @is_adding {
    <PoemDialog listing={none} on.close={@is_adding = false}/>
  }
}

view TitleCell(row: Row) {
  <div class="two-lines">
    <span>
      <a class="row-link poem-title" href="/poems/{row.id}">{row.title}</a>
      if not row.is_open { " " <span class="badge">"Closed"</span> }
    </span>
    if not row.collection.is_blank() { <small class="muted">{row.collection}</small> }
  </div>
}

// An applicant is sent only their own holding, and the poet and the editors everyone's.
view GrantedCell(holdings: List<Holding>) {
  all = together(holdings) else return
  count = all.held.size().with_noun("line", "lines")

  <div class="two-lines granted">
    <CoverageBar coverage={all}/>
    <small class="muted">
      if holdings.all(holding => holding.is_mine) {
        "{count} to you"
      } else {
        "{count} to {holdings.size.with_noun("applicant", "applicants")}"
      }
    </small>
  </div>
}
