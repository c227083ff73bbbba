// The entries as they were transcribed, and the ways to amend them or load others.
import browser
import fields
import icons { Icon }
import uploads
import extra/data_table { DataTable, actions_column, column }
import widgets/menus
import widgets/toasts
import ../books/invented { Extent }
import ../books/westerveen
import ../books/work { Work }
import ../desk
import ../parts/amended { Amended }
import ../parts/corrector { Corrector }
import ../parts/loader { Loader }
import ../parts/single_click { SingleClickButton }
import ../parts/slip { Wording }
import ../parts/withdrawer { Withdrawer }
import ../words/changes
import ../words/prose
import ./layout { Layout }

// `at` is the entry's position, and `subject` is its first mention. The last two are empty unless
// it's corrected or withdrawn.
data Row {
  at: Size,
  subject: Int,
  date: Text,
  kind: Text,
  source: Text,
  wording: Text,
  note: Text,
  correction: Text,
  withdrawal: Text,
}

Row is fields.Fields

fn rows() -> List<Row> {
  var found = List<Row>()
  for subject, mention in desk.registry.mentions {
    if mention.role != :subject { continue }
    entry = desk.registry.entries[mention.entry]
    found.push(Row {
      at: mention.entry,
      subject,
      date: entry.date.in_digits(),
      kind: entry.kind.title,
      source: entry.citation(),
      wording: prose.plain_sentence(entry),
      note: entry.note,
      correction: changes.lines(desk.registry, mention.entry).join(" "),
      withdrawal: desk.registry.amendments.withdrawals.get(mention.entry) else "",
    })
  }

  found
}

fn Row.is_withdrawn(self) -> Bool { not @withdrawal.is_empty() }
fn Row.is_amended(self) -> Bool { @is_withdrawn() or not @correction.is_empty() }

view Books(edit amended: Bool = false) at "/books" in Layout {
  var is_loading = false
  var correcting: Size? = none
  var withdrawing: Size? = none
  live listed = rows().filter(row => not @amended or row.is_amended())
  live columns = [
    column("source", "Book and page"),
    column("date", "Date"),
    column("kind", "Kind", filter: true),
    column("wording", "Entry", sortable: false, cell_class: "wrap", also_shows: [
      "note", "correction", "withdrawal",
    ]),
    actions_column("Amend", width: 172),
  ]
  live table = data_table.table(@listed, row => "{row.subject}", @columns, default_sort: "date")

  <title>"Books · One Life, Several Records"</title>
  <main class="flow">
    <header>
      <hgroup>
        <h1>"Books"</h1>
        <p>
          "{desk.registry.entries.size.with_noun("entry", "entries")}. No answer ever alters them."
        </p>
      </hgroup>
      <div class="row">
        <InventMenu/>
        <button class="primary" on.click={@is_loading = true}>
          <Icon name={icons.upload}/>"Load transcriptions"
        </button>
      </div>
    </header>
    <DataTable
      table={@table}
      label="Entries"
      empty={if @amended { "No entry is corrected or withdrawn." } else { "" }}
    >
      view filters() {
        <label>
          <input type="checkbox" role="switch" checked={edit @amended}/>
          "Only corrected and withdrawn"
        </label>
      }
      view cell(row, field) {
        if field == "wording" {
          <span class="wording" class.muted={row.is_withdrawn()}>
            <Wording mention={row.subject}/>" "<i>{row.note}</i>
          </span>
          <Amended entry={row.at}/>
        } else if field == "actions" {
          <AmendButtons
            row={row}
            on.correct={@correcting = row.at}
            on.withdraw={@withdrawing = row.at}
          />
        } else {
          "{@table.cell_text(row, field)}"
        }
      }
    </DataTable>
    <Backup/>
    if @is_loading { <Loader on.close={@is_loading = false}/> }
    if @correcting is some(at) { <Corrector at={at} on.close={@correcting = none}/> }
    if @withdrawing is some(at) { <Withdrawer at={at} on.close={@withdrawing = none}/> }
  </main>
}

view AmendButtons(row: Row, on.correct, on.withdraw) {
  verb = if row.is_withdrawn() { "Put back" } else { "Withdraw" }

  <div class="amend">
    if not row.is_withdrawn() {
      <button class="small" aria-label="Correct {row.source}" on.click={on.correct()}>
        "Correct"
      </button>
    }
    // One button does both, so that it keeps the focus.
    <SingleClickButton
      class="small"
      aria-label="{verb} {row.source}"
      on.press={if row.is_withdrawn() { desk.put_back(row.at) } else { on.withdraw() }}
    >
      {verb}
    </SingleClickButton>
  </div>
}

view InventMenu() {
  <menus.Menu>
    view label() { <Icon name={icons.dices}/>"Invent books" }
    for extent in Extent.all {
      <menus.MenuItem
        on.click={loader.open_books(Work.of(invented.invent(Random.below(1_000_000), extent)))}
      >
        {extent.title}
      </menus.MenuItem>
    }
    <menus.MenuItem on.click={loader.open_books(Work.of(westerveen.books()))}>
      "The sample, Westerveen"
    </menus.MenuItem>
  </menus.Menu>
}

view Backup() {
  <section>
    <h2>"Backup"</h2>
    <p class="muted">
      "Your entries, corrections, withdrawals and answers are kept in this browser alone. A backup holds them all."
    </p>
    <div class="row">
      <button on.click={Files.download(File([desk.backup()], "Registry backup.json"))}>
        "Download a backup"
      </button>
      <uploads.FileButton
        accept=".json"
        multiple={false}
        on.files={for file in value { restore(file) }}
      >
        "Restore a backup"
      </uploads.FileButton>
    </div>
  </section>
}

action restore(file: File) {
  queue if running

  text = await Files.read_text(file) else ""
  work = Work.read(text) else return toasts.show(
    "That file isn't a backup, or its answers can't all be true.",
    kind: :error,
  )

  loader.open_books(work)
}
