// Loading a sheet, from pasted cells or a file.
import test_tabs { BrowserTab, css, open_tab }
import ./steps {
  drop_file, entry_count, export_of_all, link, open_loader, sheet_field, type_sheet, with_books,
  with_sheet,
}

with test_tabs

const header = "kind,book,page,date,name,age\n"
const two_rows = "{header}birth,Baptisms,4,1700,Ada Roy,\ndeath,Burials,9v,1760,Ada Roy,60\n"

test "a pasted sheet opens as new books, and its pair is asked about" {
  tab = with_sheet(two_rows)
  expect tab.is_visible("Read 2 entries, with 2 that the open books don't have.")
  tab.click("Open as new books")
  expect tab.texts(css(".slip cite")) == ["Baptisms, p. 4", "Burials, p. 9v"]
  tab.click("Same person")
  expect tab.is_visible("The 2 names in these books come to 1 person.")
}

test "added entries keep the answers, and aren't added twice" {
  tab = open_tab("/")
  link(tab, 6, 17)
  tab.visit("/books")
  open_loader(tab)
  drop_file(tab, "more.csv", two_rows.bytes)
  tab.click("Add to the open books")
  type_sheet(tab, two_rows)
  expect tab.is_disabled("Add to the open books")
  expect entry_count(tab) == "29"
  tab.visit("/people/6")
  expect tab.texts(css("hgroup p")) == ["Born 1813 · died 1814 · 2 entries"]
}

test "a twin whose row reads just like the other's is still added" {
  twin = "death,Burials,12,1761-03-05,Unnamed child,0\n"
  tab = with_books("{header}{twin}")
  tab.visit("/books")
  type_sheet(tab, "{header}{twin}{twin}")
  expect tab.texts(css(".verdict")) == ["Read 2 entries, with 1 that the open books don't have."]
  tab.click("Add to the open books")
  expect entry_count(tab) == "2"
}

test "a sheet with a mistake loads nothing, and says which line is wrong" {
  tab = with_sheet("{two_rows}death,Burials,10,1761,Eva Roy,old\n")
  expect tab.texts(css(".verdict li"))
    == ["Line 4: The age “old” isn't a whole number of years from 0 to 110."]
  expect tab.is_disabled("Open as new books") and tab.is_disabled("Add to the open books")
  tab.type(sheet_field, header)
  expect tab.is_disabled("Open as new books")
}

test "a file that isn't text is refused" {
  tab = with_sheet("")
  drop_file(tab, "old.csv", [0xe9, 0xff])
  expect tab.has_text(css(".verdict"), "isn't UTF-8 text")
}

test "several files that are dropped at once aren't taken for just the last" {
  tab = with_sheet("")
  tab.add_file("births.csv", "text/csv", "{header}birth,Baptisms,4,1700,Ada Roy,\n".bytes)
  tab.add_file("deaths.csv", "text/csv", "{header}death,Burials,9v,1760,Ada Roy,60\n".bytes)
  tab.drop_files(css(".drop-zone"), ["births.csv", "deaths.csv"])
  expect tab.texts(css(".verdict"))
    == ["Load one file at a time. You can add the others afterward."]
  expect tab.is_disabled("Open as new books")
}

test "the books can't grow past their limit" {
  set_time_limit(120s)
  rows = List.filled_by(3001, i => "birth,B,{i},1800,Ada N{i},\n")
  tab = with_sheet("")
  drop_file(tab, "over.csv", "{header}{rows.join("")}".bytes)
  expect tab.has_text(css(".verdict"), "3,000 entries at most")
    and tab.is_disabled("Open as new books")
  drop_file(tab, "full.csv", "{header}{rows[..3000].join("")}".bytes)
  expect tab.has_text(css(".verdict"), "would pass the limit")
    and tab.is_disabled("Add to the open books")
  expect not tab.is_disabled("Open as new books")
}

test "rows that were typed are still there after Escape" {
  tab = with_sheet(two_rows)
  tab.press("escape")
  open_loader(tab)
  expect tab.value(sheet_field) == two_rows
}

type Mishap = escape | cancel | reload | leave | unreadable_file | declined

fn suffer(tab: BrowserTab, mishap: Mishap) {
  match mishap {
    :escape => tab.press("escape")
    :cancel => tab.click("Cancel")
    :reload => tab.reload()
    :leave => {
      tab.back()
      tab.forward()
    }
    :unreadable_file => { drop_file(tab, "old.csv", [0xe9, 0xff]) }
    :declined => {
      tab.click("Open as new books")
      tab.press("escape")
    }
  }
}

test "typed rows are kept through any mishap, until they're loaded" {
  set_time_limit(120s)
  tab = open_tab("/")
  tab.press("s")
  tab.click("Books")
  type_sheet(tab, two_rows)
  suffer(tab, Mishap.all[each(0..Mishap.all.size)])
  if tab.count(css("textarea")) == 0 { open_loader(tab) }
  expect tab.value(sheet_field) == two_rows

  if each(true, false) {
    tab.click("Add to the open books")
  } else {
    tab.click("Open as new books")
    tab.click("Replace")
  }

  tab.visit("/books")
  open_loader(tab)
  expect tab.value(sheet_field) == ""
}

test "a sheet can be loaded though there's no room to keep it" {
  tab = open_tab("/books")
  tab.set_storage_full(true)
  type_sheet(tab, two_rows)
  expect tab.value(sheet_field) == two_rows and not tab.is_disabled("Open as new books")
}

const pasted_header = "kind|book|page|date|place|name|note\n"

// Three births, with this place, name and note for each of the last two.
fn births(second: Str, third: Str, separator: Str = "\t") -> Text {
  rows = """
    {pasted_header}birth|Births|1|1800-03-01|Westerveen|Jan Smit|twin
    birth|Births|1|1800-04-02|{second}
    birth|Births|2|1800-05-03|{third}
    """
  rows.replace("|", separator)
}

fn refusal_of(rows: Str) -> List<Text> {
  tab = with_sheet(rows)
  expect tab.is_disabled("Open as new books") and tab.is_disabled("Add to the open books")
  tab.texts(css(".verdict li"))
}

test "a sheet with ditto marks is refused at the first" {
  rows = each(
    births(`"|Eva Kok|`, `"|Kees Visser|`),
    births(`"|Eva Kok|`, `"|Kees Visser|`, separator: ","),
    births(`Veen|Eva Kok|"`, `Veen|Kees Visser|"`),
  )
  expect refusal_of(rows)
    == [`Line 3: A cell has only a ditto mark ("). Write out the words that it stands for.`]
}

test "other quotation marks that would join pasted cells are refused where they open" {
  expect refusal_of(births(`Veen|" Kok|`, `Veen|Kees "|`)) == [
    "Line 3: A quotation mark opens here and would join several cells. Remove it, or write out the words that it stands for.",
  ]
}

test "a pasted note keeps its two lines, or its quotation marks" {
  rows = "{pasted_header}birth|B|1|1800||Jan|\"one\ntwo\"\nbirth|B|2|1801||Eva|called \"Evie\""
  text = export_of_all(with_books(rows.replace("|", "\t")))
  expect text.contains("Note in the entry: one\ntwo\n  Source: B, p. 1")
  expect text.contains("Note in the entry: called \"Evie\"\n  Source: B, p. 2")
}
