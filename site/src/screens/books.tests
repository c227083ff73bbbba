import test_tabs { BrowserTab, css, open_tab, role }
import ./steps {
  backup_of, drop_file, link, open_loader, restore_backup, sheet_field, type_sheet, with_backup,
  with_books, with_sheet,
}

with test_tabs

const header = "kind,book,page,date,name,age\n"
const two_rows = "{header}birth,Baptisms,4,1700,Ada Roy,\ndeath,Burials,9v,1760,Ada Roy,60\n"

fn entry_count(tab: BrowserTab) -> Text {
  tab.visit("/books")
  tab.texts(css("hgroup p"))[0].cut(' ').0
}

test "a pasted sheet opens as new books, and its pair is asked about" {
  tab = with_sheet(two_rows)
  expect tab.is_visible("Read 2 entries, with 2 that the open books don't have.")
  tab.click("Open as new books")
  expect tab.texts(css(".slip cite")) == ["Baptisms, p. 4", "Burials, p. 9v"]
  tab.click("Same person")
  expect tab.is_visible("The 2 names in these books come to 1 person.")
}

test "added entries keep the answers, and aren't added twice" {
  tab = open_tab("/")
  link(tab, 6, 17)
  tab.visit("/books")
  open_loader(tab)
  drop_file(tab, "more.csv", two_rows.bytes)
  tab.click("Add to the open books")
  type_sheet(tab, two_rows)
  expect tab.is_disabled("Add to the open books")
  expect entry_count(tab) == "29"
  tab.visit("/people/6")
  expect tab.texts(css("hgroup p")) == ["Born 1813 · died 1814 · 2 entries"]
}

test "a twin whose row reads just like the other's is still added" {
  twin = "death,Burials,12,1761-03-05,Unnamed child,0\n"
  tab = with_books("{header}{twin}")
  tab.visit("/books")
  type_sheet(tab, "{header}{twin}{twin}")
  expect tab.texts(css(".verdict")) == ["Read 2 entries, with 1 that the open books don't have."]
  tab.click("Add to the open books")
  expect entry_count(tab) == "2"
}

test "a sheet with a mistake loads nothing, and says which line is wrong" {
  tab = with_sheet("{two_rows}death,Burials,10,1761,Eva Roy,old\n")
  expect tab.texts(css(".verdict li"))
    == ["Line 4: The age “old” isn't a whole number of years from 0 to 110."]
  expect tab.is_disabled("Open as new books") and tab.is_disabled("Add to the open books")
  tab.type(sheet_field, header)
  expect tab.is_disabled("Open as new books")
}

test "a file that isn't text is refused" {
  tab = with_sheet("")
  drop_file(tab, "old.csv", [0xe9, 0xff])
  expect tab.has_text(css(".verdict"), "isn't UTF-8 text")
}

test "several files that are dropped at once aren't taken for just the last" {
  tab = with_sheet("")
  tab.add_file("births.csv", "text/csv", "{header}birth,Baptisms,4,1700,Ada Roy,\n".bytes)
  tab.add_file("deaths.csv", "text/csv", "{header}death,Burials,9v,1760,Ada Roy,60\n".bytes)
  tab.drop_files(css(".drop-zone"), ["births.csv", "deaths.csv"])
  expect tab.texts(css(".verdict"))
    == ["Load one file at a time. You can add the others afterward."]
  expect tab.is_disabled("Open as new books")
}

test "rows that were typed are still there after Escape" {
  tab = with_sheet(two_rows)
  tab.press("escape")
  open_loader(tab)
  expect tab.value(sheet_field) == two_rows
}

type Mishap = escape | cancel | reload | leave | unreadable_file | declined

fn suffer(tab: BrowserTab, mishap: Mishap) {
  match mishap {
    :escape => tab.press("escape")
    :cancel => tab.click("Cancel")
    :reload => tab.reload()
    :leave => {
      tab.back()
      tab.forward()
    }
    :unreadable_file => { drop_file(tab, "old.csv", [0xe9, 0xff]) }
    :declined => {
      tab.click("Open as new books")
      tab.press("escape")
    }
  }
}

test "typed rows are kept through any mishap, until they're loaded" {
  set_time_limit(120s)
  tab = open_tab("/")
  tab.press("s")
  tab.click("Books")
  type_sheet(tab, two_rows)
  suffer(tab, Mishap.all[each(0..Mishap.all.size)])
  if tab.count(css("textarea")) == 0 { open_loader(tab) }
  expect tab.value(sheet_field) == two_rows

  if each(true, false) {
    tab.click("Add to the open books")
  } else {
    tab.click("Open as new books")
    tab.click("Replace")
  }

  tab.visit("/books")
  open_loader(tab)
  expect tab.value(sheet_field) == ""
}

test "a sheet can be loaded though there's no room to keep it" {
  tab = open_tab("/books")
  tab.set_storage_full(true)
  type_sheet(tab, two_rows)
  expect tab.value(sheet_field) == two_rows and not tab.is_disabled("Open as new books")
}

test "answers are only thrown away after a yes" {
  tab = open_tab("/")
  link(tab, 6, 17)
  for (choice, is_kept) in [("Cancel", true), ("Replace", false)] {
    tab.visit("/books")
    tab.click("Invent books")
    tab.click("A hamlet")
    expect tab.is_visible(
      "Its 27 entries and 1 answer will be gone, unless you've downloaded a backup."
    )
    tab.click(choice)
    tab.visit("/")
    expect tab.is_visible("Undo last answer") == is_kept
  }
}

test "the clerk's own transcriptions aren't thrown away unasked either" {
  tab = with_books(two_rows)
  tab.click("Books")
  tab.click("Invent books")
  tab.click("The sample, Westerveen")
  tab.click("Cancel")
  expect entry_count(tab) == "2"
}

test "linking and undoing leave every transcription as it was" {
  tab = open_tab("/books")
  before = tab.texts(css("tbody td"))
  expect before[..3] == ["Marriages I, p. 3", "1812-05-03", "Marriage"] and before.size == 25 * 5
  tab.visit("/")
  for key in ["s", "s", "s", "d", "s", "z", "u"] { tab.press(key) }
  tab.click("Books")
  expect tab.texts(css("tbody td")) == before
}

test "a backup carries the work to another browser, unless it's been made impossible" {
  tab = open_tab("/")
  link(tab, 6, 17)
  backup = backup_of(tab)

  other = with_backup(backup.replace(`"b":17`, `"b":20`))
  expect other.is_visible("That file isn't a backup, or its answers can't all be true.")
  restore_backup(other, backup)
  other.visit("/people/6")
  expect other.texts(css("hgroup p")) == ["Born 1813 · died 1814 · 2 entries"]
}

test "saved work that can't be read is reported" {
  tab = open_tab("/")
  tab.store(:unsent, "work", "\{")
  tab.reload()
  expect tab.has_text(role(:alert), "couldn't be read")
}

test "the books can't grow past their limit" {
  set_time_limit(120s)
  rows = List.filled_by(3001, i => "birth,B,{i},1800,Ada N{i},\n")
  tab = with_sheet("")
  drop_file(tab, "over.csv", "{header}{rows.join("")}".bytes)
  expect tab.has_text(css(".verdict"), "3,000 entries at most")
    and tab.is_disabled("Open as new books")
  drop_file(tab, "full.csv", "{header}{rows[..3000].join("")}".bytes)
  expect tab.has_text(css(".verdict"), "would pass the limit")
    and tab.is_disabled("Add to the open books")
  expect not tab.is_disabled("Open as new books")
}

test "other tabs follow when the books are replaced by smaller ones" {
  queue = open_tab("/?a=26&b=58")
  queue.click("Same person")
  life = open_tab("/people/58")
  loading = with_books(two_rows)
  loading.click("Replace")
  expect queue.texts(css("h1")) == ["Is this the same Ada Roy?"]
    and queue.count(css(".changes")) == 0
  expect life.is_visible("These books have nobody at that address.")
}
