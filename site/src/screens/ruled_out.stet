// The pairs that look alike but can't be one person, each with its reason.
import fields
import extra/data_table { DataTable, column }
import ../desk
import ../matching/catalog { Pair }
import ../matching/survey { RuledOut }
import ../parts/pair_link { PairLink, names_of, parts_of }
import ../words/reasons
import ./layout { Layout }

data Row { names: Text, parts: Text, reason: Text, explanation: Text, pair: Pair }
Row is fields.Fields

fn row_for(found: RuledOut) -> Row {
  Row {
    names: names_of(found.pair),
    parts: parts_of(found.pair),
    reason: reasons.heading(found.obstacle),
    explanation: reasons.explanation(desk.registry, found.obstacle),
    pair: found.pair,
  }
}

view RuledOutPairs() at "/ruled-out" in Layout {
  live rows = desk.survey.ruled_out.map(row_for)
  live columns = [
    column("names", "Pair", also_shows: ["parts"]),
    column("reason", "Reason", filter: true),
    column("explanation", "Why", sortable: false, cell_class: "wrap"),
  ]
  live table =
    data_table.table(@rows, row => "{row.pair.a} {row.pair.b}", @columns, default_sort: "names")

  <title>"Ruled out · One Life, Several Records"</title>
  <main class="flow">
    <header>
      <hgroup>
        <h1>"Ruled out"</h1>
        <p>"These look alike, but can't be one person as the entries and your answers stand."</p>
      </hgroup>
    </header>
    <DataTable table={@table} label="Pairs that are ruled out" empty="Nothing has been ruled out.">
      view cell(row, field) {
        if field == "names" {
          <div class="pair"><PairLink pair={row.pair}/></div>
        } else {
          "{@table.cell_text(row, field)}"
        }
      }
    </DataTable>
  </main>
}
