// What's been paid and what's on offer, for a poet's own poems or for all the press's.
import fields
import locale
import extra/data_table { DataTable }
import ../../share/money { Dollars }
import ../../src/account
import ../../src/fees { Charge, PoetTotals }
import ./how_to_pay_form { HowToPayForm }
import ./layout { Shell }
import ./reference { reference_of }
import ./request_cell { RequestCell }

data Row {
  id: Text,
  reference: Text,
  title: Text,
  poet: Text,
  applicant: Text,
  publication: Text,
  fee: Dollars,
  offered_at: Moment,
  paid_at: Moment?,
}

Row is fields.Fields

fn Row.new(charge: Charge) -> Row {
  Charge { id, title, poet, applicant, publication, fee, offered_at, paid_at, .. } = charge
  reference = reference_of(id)
  Row { id, reference, title, poet, applicant, publication, fee, offered_at, paid_at }
}

view FeesScreen() at "/fees" in Shell {
  live me = await Server.account.me()
  live statement = await Server.fees.statement()
  live columns = [
    data_table.column("title", "Poem", also_shows: ["poet"]),
    data_table.column("applicant", "Applicant", also_shows: ["reference"]),
    data_table.column("publication", "For"),
    data_table.column("fee", "Amount", numeric: true),
    data_table.column("offered_at", "Offered", searchable: false),
    data_table.column("paid_at", "Paid", searchable: false),
  ]
  live table = data_table.table(@statement.charges.map(it => Row(it)), row => row.id, @columns)

  <title>"Fees"</title>
  <header>
    <hgroup>
      <h1>"Fees"</h1>
      <p>
        "Standing offers and paid fees{if @me.role is :editor { "" } else { " for your poems" }}, newest offer first."
      </p>
    </hgroup>
  </header>
  <dl class="stats">
    <div><dt>"Paid in all"</dt><dd>{money.text(@statement.totals.paid)}</dd></div>
    <div><dt>"Unpaid in all"</dt><dd>{money.text(@statement.totals.unpaid)}</dd></div>
  </dl>
  <div id="charges">
    <DataTable table={@table} label="Fees" empty="There are no standing offers or paid fees.">
      view cell(row, field) {
        match field {
          "title" => <RequestCell id={row.id} title={row.title} poet={row.poet}/>
          "publication" => <cite>{row.publication}</cite>
          "fee" => "{money.text(row.fee)}"
          "offered_at" => <span class="unbroken">{locale.moment_date(row.offered_at)}</span>
          "paid_at" => <PaidCell paid_at={row.paid_at}/>
          else => "{@table.cell_text(row, field)}"
        }
      }
    </DataTable>
  </div>
  if not @statement.by_poet.is_empty() { <ByPoet poets={@statement.by_poet}/> }
  if @me.role is :editor { <HowToPayForm/> }
}

view PaidCell(paid_at: Moment?) {
  if paid_at is some(at) {
    <span class="unbroken">{locale.moment_date(at)}</span>
  } else {
    <span class="badge warning">"Unpaid"</span>
  }
}

data PoetRow { id: Text, poet: Text, paid: Dollars, unpaid: Dollars }

PoetRow is fields.Fields

view ByPoet(poets: List<PoetTotals>) {
  live rows = poets.map(it => PoetRow {
    id: it.id,
    poet: it.poet,
    paid: it.totals.paid,
    unpaid: it.totals.unpaid,
  })

  live columns = [
    data_table.column("poet", "Poet"),
    data_table.column("paid", "Paid", numeric: true),
    data_table.column("unpaid", "Unpaid", numeric: true),
  ]
  live table = data_table.table(@rows, row => row.id, @columns, default_sort: "poet")

  <section id="by-poet" class="stack">
    <h2>"Totals for each poet"</h2>
    <DataTable table={@table} label="Totals for each poet">
      view cell(row, field) {
        match field {
          "paid" => "{money.text(row.paid)}"
          "unpaid" => "{money.text(row.unpaid)}"
          else => "{row.poet}"
        }
      }
    </DataTable>
  </section>
}
