// The checks that this person has saved, each with the result that it has today.
import fields
import locale
import extra/data_table { DataTable, Query }
import ../../share/spelling { has_every_word, search_words }
import ../../src/shipments { Listed }
import ./check_marks { Caveat, caveat_of }
import ./layout { Shell }
import ./verdict { Outcome, outcome_of, tone_of }

data ShipmentRow {
  id: Text,
  reference: Text,
  names: Text,

  // The search's words that are in the names, in any spelling. The table only finds a word as it's
  // typed, so it looks here too.
  matched_words: Text,
  outcome: Outcome,
  summary: Text,
  caveat: Caveat?,
  has_changed: Bool,
  recorded_at: Moment,
}

ShipmentRow is fields.Fields

fn ShipmentRow.new(listed: Listed, query: Query) -> ShipmentRow {
  names = listed.mentions.map(mention => mention.name)
  matched = query.search_words().filter(word => has_every_word(search_words(word), names: names))
  finding = listed.today.finding
  outcome = outcome_of(finding)
  fit = finding.offered.size.with_noun("species fits", "species fit")
  ShipmentRow {
    id: listed.id,
    reference: listed.reference,
    names: names.join(", "),
    matched_words: matched.join(" "),
    outcome,
    summary: match outcome {
      :fits => fit
      :fits_in_part => "{fit}, {finding.unknown.size.with_noun("name", "names")} unknown"
      :clashes => "Names clash"
      :unrecognized => "No name recognized"
    },
    caveat: caveat_of(listed),
    has_changed: listed.has_changed,
    recorded_at: listed.recorded_at,
  }
}

view ShipmentListScreen() at "/shipments" in Shell {
  var query = Query {}
  live saved = await Server.shipments.list()
  live columns = [
    data_table.column("reference", "Reference"),
    data_table.column("names", "Names on the papers", cell_class: "wrap", also_shows: [
      "matched_words",
    ]),
    data_table.column("summary", "Result today"),
    data_table.column("recorded_at", "Recorded"),
  ]
  live table = data_table.table(
    @saved.map(listed => ShipmentRow(listed, @query)),
    row => row.id,
    @columns,
    @query,
    on.query: @query = value,
  )

  <title>"Shipments"</title>
  <header>
    <hgroup>
      <h1>"Shipments"</h1><p>"The checks that you've saved. Nobody else can see them."</p>
    </hgroup>
    <a class="button primary" href="/">"Check papers"</a>
  </header>
  <DataTable
    table={@table}
    label="Saved checks"
    empty="You haven't saved a check yet."
    cell={ShipmentCell}
  />
}

view ShipmentCell(row: ShipmentRow, field: Text) {
  match field {
    "reference" => <a class="row-link" href="/shipments/{row.id}">{row.reference}</a>
    "names" => "{row.names}"
    "summary" => {
      <div class="row">
        <span class="status {tone_of(row.outcome, row.caveat)}">{row.summary}</span>
        if row.caveat is some(caveat) { <span class="badge warning">{caveat.badge}</span> }
        if row.has_changed { <span class="badge danger">"Changed"</span> }
      </div>
    }
    else => "{locale.moment_date(row.recorded_at)}"
  }
}
