// Everyone in the books, as far as the links have got.
import browser
import fields
import icons { Icon }
import extra/data_table { DataTable, column }
import ../desk
import ../matching/people { Person }
import ../words/history
import ./layout { Layout }

// Ranges are written with the earlier year first, so they sort as text.
data Row {
  id: Int,
  name: Text,
  born: Text,
  died: Text,
  parents: Text,
  partners: Text,
  entries: Int,
}

Row is fields.Fields

fn row_for(person: Person) -> Row {
  Row {
    id: person.id,
    name: person.name,
    born: person.born.in_words(),
    died: person.died.in_words(),
    parents: desk.survey.people.names(person.related(:father) + person.related(:mother)),
    partners: desk.survey.people.names(person.related(:partner)),
    entries: person.mentions.size,
  }
}

view Everyone() at "/people" in Layout {
  live rows = desk.survey.people.all().map(row_for)
  live columns = [
    column("name", "Name"),
    column("born", "Born"),
    column("died", "Died"),
    column("parents", "Parents", cell_class: "wrap"),
    column("partners", "Spouses or co-parents", cell_class: "wrap"),
    column("entries", "Entries"),
  ]
  live table = data_table.table(@rows, row => "{row.id}", @columns, default_sort: "-entries,born")

  <title>"People · One Life, Several Records"</title>
  <main class="flow">
    <header>
      <hgroup>
        <h1>"People"</h1>
        <p>
          "{desk.survey.people.name_count().with_noun("name", "names")} in the books, which your links have brought to "
          "{@rows.size.with_noun("person", "people")}."
        </p>
      </hgroup>
      <button class="primary" on.click={export()}>
        <Icon name={icons.download}/>"Export all life histories"
      </button>
    </header>
    <DataTable table={@table} label="People">
      view cell(row, field) {
        match field {
          "name" => <a class="row-link" href="/people/{row.id}">{row.name}</a>
          else => "{@table.cell_text(row, field)}"
        }
      }
    </DataTable>
  </main>
}

fn export() {
  Files.download(File([history.all_documents(desk.registry, desk.survey)], "Life histories.txt"))
}
