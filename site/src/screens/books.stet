// The entries as they were transcribed, and the ways to load others.
import browser
import fields
import icons { Icon }
import uploads
import extra/data_table { DataTable, actions_column, column }
import widgets/menus
import widgets/toasts
import ../books/invented { Extent }
import ../books/westerveen
import ../books/work { Work }
import ../desk
import ../parts/amended { Amended }
import ../parts/corrector { Corrector }
import ../parts/loader { Loader }
import ../parts/slip { Wording }
import ../words/changes
import ../words/prose
import ./layout { Layout }

// `at` is the entry's position, and `subject` is its first mention.
data Row {
  at: Size,
  subject: Int,
  date: Text,
  kind: Text,
  source: Text,
  wording: Text,
  note: Text,
  amended: Text,
}

Row is fields.Fields

fn rows() -> List<Row> {
  var found = List<Row>()
  for subject, mention in desk.registry.mentions {
    if mention.role != :subject { continue }
    entry = desk.registry.entries[mention.entry]
    found.push(Row {
      at: mention.entry,
      subject,
      date: entry.date.in_digits(),
      kind: entry.kind.title,
      source: entry.citation(),
      wording: prose.plain_sentence(entry),
      note: entry.note,
      amended: changes.lines(desk.registry, mention.entry).join(" "),
    })
  }

  found
}

view Books() at "/books" in Layout {
  var is_loading = false
  var correcting: Size? = none
  live columns = [
    column("source", "Book and page"),
    column("date", "Date"),
    column("kind", "Kind", filter: true),
    column("wording", "Entry", sortable: false, cell_class: "wrap", also_shows: [
      "note", "amended",
    ]),
    actions_column("Amend", width: 96),
  ]
  live table = data_table.table(rows(), row => "{row.subject}", @columns, default_sort: "date")

  <title>"Books · One Life, Several Records"</title>
  <main class="flow">
    <header>
      <hgroup>
        <h1>"Books"</h1>
        <p>
          "{desk.registry.entries.size.with_noun("entry", "entries")}. No answer ever alters them."
        </p>
      </hgroup>
      <div class="row">
        <InventMenu/>
        <button class="primary" on.click={@is_loading = true}>
          <Icon name={icons.upload}/>"Load transcriptions"
        </button>
      </div>
    </header>
    <DataTable table={@table} label="Entries">
      view cell(row, field) {
        if field == "wording" {
          <span class="wording"><Wording mention={row.subject}/>" "<i>{row.note}</i></span>
          <Amended entry={row.at}/>
        } else if field == "actions" {
          <button class="small" aria-label="Correct {row.source}" on.click={@correcting = row.at}>
            "Correct"
          </button>
        } else {
          "{@table.cell_text(row, field)}"
        }
      }
    </DataTable>
    <Backup/>
    if @is_loading { <Loader on.close={@is_loading = false}/> }
    if @correcting is some(at) { <Corrector at={at} on.close={@correcting = none}/> }
  </main>
}

view InventMenu() {
  <menus.Menu>
    view label() { <Icon name={icons.dices}/>"Invent books" }
    for extent in Extent.all {
      <menus.MenuItem
        on.click={loader.open_books(Work.of(invented.invent(Random.below(1_000_000), extent)))}
      >
        {extent.title}
      </menus.MenuItem>
    }
    <menus.MenuItem on.click={loader.open_books(Work.of(westerveen.books()))}>
      "The sample, Westerveen"
    </menus.MenuItem>
  </menus.Menu>
}

view Backup() {
  <section>
    <h2>"Backup"</h2>
    <p class="muted">
      "Your entries, corrections and answers are kept in this browser alone. A backup holds them all."
    </p>
    <div class="row">
      <button on.click={Files.download(File([desk.backup()], "Registry backup.json"))}>
        "Download a backup"
      </button>
      <uploads.FileButton
        accept=".json"
        multiple={false}
        on.files={for file in value { restore(file) }}
      >
        "Restore a backup"
      </uploads.FileButton>
    </div>
  </section>
}

action restore(file: File) {
  queue if running

  text = await Files.read_text(file) else ""
  work = Work.read(text) else return toasts.show(
    "That file isn't a backup, or its answers can't all be true.",
    kind: :error,
  )

  loader.open_books(work)
}
