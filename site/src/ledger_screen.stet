// Every request that this person may see, to search and sort.
import fields
import locale
import extra/data_table { DataTable, Query }
import ../../src/account
import ../../src/requests { Stage, Summary }
import ./layout { Shell }
import ./reference { reference_of }
import ./request_cell { RequestCell }
import ./stage_badge { stage_label, StageBadge }

data Row {
  id: Text,
  reference: Text,
  title: Text,
  poet: Text,
  applicant: Text,
  publication: Text,
  asked: Text,
  granted: Text,
  asked_at: Moment,
  stage: Stage,
}

Row is fields.Fields

fn Row.new(request: Summary) -> Row {
  Summary { id, title, poet, applicant, publication, asked_at, stage, .. } = request
  (asked, granted) = (request.asked.text(), request.granted.text())
  reference = reference_of(id)
  Row { id, reference, title, poet, applicant, publication, asked, granted, asked_at, stage }
}

fn columns(shows_applicants: Bool) -> List<data_table.Column> {
  stages = Stage.all.map(it => data_table.FilterOption { value: it.name, label: stage_label(it) })
  [
    data_table.column("title", "Poem", filter: true, also_shows: ["poet"]),
    data_table.column(
      "applicant",
      "Applicant",
      filter: shows_applicants,
      hidden: not shows_applicants,
    ),
    data_table.column("publication", "For"),
    data_table.column("asked", "Lines asked", sortable: false),
    data_table.column("granted", "Lines granted", sortable: false),
    data_table.column("asked_at", "Date", searchable: false),
    data_table.column("stage", "Status", filter: true, options: stages, also_shows: ["reference"]),
  ]
}

// The table's state is in the address, so that Back returns to the same rows.
view LedgerScreen(
  edit search: Text = "",
  edit filter: Text = "",
  edit sort: Text = "",
  edit page: Int = 1,
  edit page_size: Int = 25,
) at "/requests" in Shell {
  live me = await Server.account.me()
  live all = await Server.requests.list(none)
  live query = Query {
    search: @search,
    filter: @filter,
    sort: @sort,
    page: @page,
    page_size: @page_size,
  }

  live table = data_table.table(
    @all.map(request => Row(request)),
    row => row.id,
    columns(shows_applicants: @me.role is not :applicant),
    @query,
    default_sort: "-asked_at",
    on.query: (@search, @filter, @sort, @page, @page_size) = value.parts(),
  )

  <title>"Requests"</title>
  <header>
    <hgroup>
      <h1>"Requests"</h1>
      <p>"Search by poem, name, book, or the reference on a permission."</p>
    </hgroup>
  </header>
  <DataTable table={@table} label="Requests" empty="There are no requests yet.">
    view cell(row, field) {
      match field {
        "title" => <RequestCell id={row.id} title={row.title} poet={row.poet}/>
        "publication" => <cite>{row.publication}</cite>
        "asked" | "granted" => <span class="wraps">{@table.cell_text(row, field)}</span>
        "asked_at" => <span class="unbroken">{locale.moment_date(row.asked_at)}</span>
        "stage" => <StageBadge stage={row.stage}/>
        else => "{@table.cell_text(row, field)}"
      }
    }
  </DataTable>
}
