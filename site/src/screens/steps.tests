// Steps that the page's tests share.
import json { Json }
import test_tabs { BrowserTab, css, open_tab }
import ../books/sheet
import ../rules/answers { Answer }
import ../rules/registry { Saved }

// Two entries of one man. With both parents in each, he and they are mentions 0, 1 and 2 at his
// birth, and 3, 4 and 5 at his death. `deceased` has his name, sex and age.
pub fn two_jans(
  child: Str = "Jan Smit",
  parents_at_birth: Str = "Piet Smit,Anna Bos",
  deceased: Str = "Jan Smit,m,56",
  parents_at_death: Str = "Piet Smit,Anna Bos",
) -> Text {
  """
    kind,book,page,date,name,sex,age,father,mother
    birth,Births,1,1800-03-01,{child},m,,{parents_at_birth}
    death,Deaths,2,1856-06-01,{deceased},{parents_at_death}
    """
}

// Jan is mention 0 at his birth, and could be either of the dead, who are 1 and 2.
pub const rival_deaths = """
  kind,book,page,date,name,age
  birth,B,1,1800,Jan Smit,
  death,D,2,1856,Jan Smit,56
  death,D,3,1860,Jan Smit,60
  """

pub const sheet_field = "Paste your cells, or drop a CSV file here"

// The tab has to be on Books.
pub fn open_loader(tab: BrowserTab) { tab.click("Load transcriptions") }

// Opens the loader, and fills it in.
pub fn type_sheet(tab: BrowserTab, rows: Str) {
  open_loader(tab)
  tab.type(sheet_field, rows)
}

// Drops a file on the loader, which has to be open.
pub fn drop_file(tab: BrowserTab, name: Str, contents: [u8]) {
  tab.add_file(name, "text/csv", contents)
  tab.drop_files(css(".drop-zone"), [name])
}

// A tab whose loader holds this sheet.
pub fn with_sheet(rows: Str) -> BrowserTab {
  tab = open_tab("/books")
  type_sheet(tab, rows)
  tab
}

// A tab in which this sheet has been opened as new books.
pub fn with_books(rows: Str) -> BrowserTab {
  tab = with_sheet(rows)
  tab.click("Open as new books")
  tab
}

pub fn saved(tab: BrowserTab) -> Text? { tab.stored(:unsent, "work") }

pub fn backup_of(tab: BrowserTab) -> Text {
  tab.visit("/books")
  tab.click("Download a backup")
  downloaded(tab).1
}

// The tab has to be on Books.
pub fn restore_backup(tab: BrowserTab, backup: Str) {
  tab.add_file("backup.json", "application/json", backup.bytes)
  tab.type(css("input[type=file]"), "backup.json")
}

// A tab in another browser, in which this backup has been restored.
pub fn with_backup(backup: Str) -> BrowserTab {
  tab = open_tab("/books", browser: "other")
  restore_backup(tab, backup)
  tab
}

data OlderWork { registry: Saved, edition: Int }
OlderWork is Json

// A tab that holds this sheet and these links, as the rules' third edition saved them.
pub fn with_older_work(rows: Str, links: [(Size, Size)]) -> BrowserTab {
  answers = links.map(((a, b)) => Answer { a, b, verdict: :same })
  work = OlderWork { registry: Saved { entries: sheet.read(rows).entries, answers }, edition: 3 }
  tab = open_tab("/")
  tab.store(:unsent, "work", json.encode(work))
  tab
}

pub fn answer(tab: BrowserTab, a: Int, b: Int, verdict: Str) {
  tab.visit("/?a={a}&b={b}")
  tab.click(verdict)
}

pub fn link(tab: BrowserTab, a: Int, b: Int) { answer(tab, a, b, "Same person") }

// The reason that's given for a pair that can't be linked.
pub fn refusal(tab: BrowserTab, a: Int, b: Int) -> Text {
  tab.visit("/?a={a}&b={b}")
  expect tab.is_disabled("Same person")
  tab.texts(css(".question .alert.danger span")).join("")
}

pub fn downloaded(tab: BrowserTab) -> (Text, Text) {
  file = tab.downloads().last() else panic("nothing was downloaded")
  (file.name, file.text())
}

// What a chart says of each of its lines, as in "Born 1815, died 1871".
pub fn chart_years(tab: BrowserTab) -> List<Text> {
  List.filled_by(tab.count(css(".lifelines .track")), i => {
    tab.attribute(css(".lifelines .line:nth-child({i + 1}) .track"), "aria-label") else "no label"
  })
}

// The mention that's marked on one of the two slips, which its link gives away.
pub fn marked(tab: BrowserTab, slip: Int) -> Int {
  address = tab.attribute(css(".slip:nth-child({slip}) a:has(mark)"), "href") else ""
  address.strip_prefix("/people/")?.to_int() else panic("a marked name leads to its person")
}

// How many pairs are waiting, answered and ruled out.
pub fn progress(tab: BrowserTab) -> List<Text> {
  tab.visit("/")
  tab.texts(css(".progress dd"))
}

// What the heading of someone's history says of them.
pub fn life_of(tab: BrowserTab, mention: Int) -> Text {
  tab.visit("/people/{mention}")
  tab.texts(css("hgroup p")).join("")
}

pub fn export_of_all(tab: BrowserTab) -> Text {
  tab.visit("/people")
  tab.click("Export all life histories")
  downloaded(tab).1
}

// Fills in one field of the dialog that's open, and a reason, and saves.
pub fn save_correction(tab: BrowserTab, field: Str, text: Str, reason: Str = "Misread") {
  tab.type(field, text)
  tab.type("Reason", reason)
  tab.click("Save correction")
}

pub fn correct(tab: BrowserTab, source: Str, field: Str, text: Str) {
  tab.visit("/books")
  tab.click("Correct {source}")
  save_correction(tab, field, text)
}

pub fn withdraw(tab: BrowserTab, row: Int, reason: Str) {
  tab.visit("/books")
  tab.click(css("tbody tr:nth-child({row}) button", text: "Withdraw"))
  tab.type("Reason", reason)
  tab.press("enter")
}

pub fn entry_count(tab: BrowserTab) -> Text {
  tab.visit("/books")
  tab.texts(css("hgroup p"))[0].cut(' ').0
}
