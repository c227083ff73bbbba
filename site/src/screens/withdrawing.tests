import test_tabs { BrowserTab, css, open_tab, wait }
import ./steps {
  answer, backup_of, correct, export_of_all, life_of, link, progress, saved, type_sheet,
  with_backup, with_books, withdraw,
}

with test_tabs

const header = "kind,book,page,date,name,sex,father,mother\n"
const jan = "birth,Births,1,1800-03-01,Jan Smit,m,Piet Smit,Anna Bos\n"
const doubled = "{header}{jan}{jan}"

fn head_count(tab: BrowserTab) -> Text {
  tab.visit("/people")
  tab.texts(css("hgroup p"))
    .join("")
    .replace(" in the books, which your links have brought to", ",")
}

test "a doubled row is withdrawn once its answer is undone, and can be put back" {
  set_time_limit(120s)
  tab = with_books(doubled)
  expect head_count(tab) == "6 names, 6 people."
  answer(tab, 2, 5, "Unsure")
  withdraw(tab, 2, "Typed twice")
  expect tab.texts(css(".in-way span"))
    == ["Answer 1, “Unsure”: Anna Bos (mother, 1800 · mother, 1800)"]
  expect tab.is_disabled("Withdraw entry")
  tab.click("Undo answer 1")
  tab.press("enter")
  expect tab.count(css("tbody tr")) == 2 and tab.is_focused("Put back Births, p. 1")
  expect tab.texts(css("tbody tr:nth-child(2) .amended > *"))
    == ["Withdrawn", "Reason: Typed twice"]
  expect tab.count(css(".amended")) == 1 and tab.count(css("tbody a")) == 3

  tab.click("Queue")
  expect tab.texts(css(".progress dd")) == ["0", "0", "0"]
  expect tab.is_visible("The 3 names in these books come to 3 people.")
  expect head_count(tab) == "3 names, 3 people."
  expect export_of_all(tab).split_text("\n\n\n").list().size == 3

  tab.visit("/books")
  type_sheet(tab, doubled)
  expect tab.is_visible("Read 2 entries, with 0 that the open books don't have.")
  tab.click("Cancel")
  tab.click("Put back Births, p. 1")
  expect head_count(tab) == "6 names, 6 people." and progress(tab) == ["2", "0", "1"]
}

test "every answer about the entry's own names is listed, and no other" {
  tab = with_books("{doubled}{jan}")
  link(tab, 2, 5)
  link(tab, 5, 8)
  answer(tab, 0, 3, "Different")
  withdraw(tab, 1, "Typed twice")
  expect tab.texts(css(".in-way strong")) == ["Answer 1, “Same person”:", "Answer 3, “Different”:"]
  tab.click("Undo answer 3")
  tab.click("Undo answer 1")
  tab.click("Withdraw entry")
  expect progress(tab)[1] == "1" and life_of(tab, 8).ends_with("2 entries")
}

test "a withdrawal needs a reason" {
  tab = with_books(doubled)
  withdraw(tab, 2, "  ")
  expect tab.is_visible("Give a reason.") and tab.count(css(".amended")) == 0
}

test "a withdrawn name can't be reached by its address or a search, and the others keep theirs" {
  tab = with_books("{doubled}birth,Births,2,1810,Jan Kok,m,,")
  pair = open_tab("/?a=2&b=5")
  life = open_tab("/people/0")
  withdraw(tab, 1, "Typed twice")
  expect life.is_visible("These books have nobody at that address.")
  pair.press("s")
  expect pair.is_visible("The queue is clear") and progress(pair)[1] == "0"

  tab.visit("/people/6")
  tab.type("Compare with someone else", "Jan")
  expect tab.texts(css("h1, [role=option]")) == ["Jan Kok", "Jan Smit (born 1800)"]
}

test "the only entry can be withdrawn" {
  tab = with_books("{header}{jan}")
  withdraw(tab, 1, "Wrong page")
  expect head_count(tab) == "0 names, 0 people." and export_of_all(tab) == ""
  expect progress(tab) == ["0", "0", "0"] and tab.is_visible("The queue is clear")
}

test "Books lists just what's corrected or withdrawn, and a correction outlasts a withdrawal" {
  tab = open_tab("/books")
  tab.click("Only corrected and withdrawn")
  expect tab.is_visible("No entry is corrected or withdrawn.")
  correct(tab, "Deaths I, p. 9", "Deceased's age", "62")
  correct(tab, "Deaths I, p. 48", "Deceased's age", "33")
  withdraw(tab, 2, "Wrong page")
  withdraw(tab, 3, "Wrong book")
  tab.click("Only corrected and withdrawn")
  expect tab.texts(css("tbody td:first-child"))
    == ["Births I, p. 14", "Deaths I, p. 9", "Deaths I, p. 48"]
  tab.click("Put back Deaths I, p. 9")
  expect tab.texts(css(".amended strong")) == ["Withdrawn", "Corrected", "Corrected"]
}

test "a withdrawal is held in a backup, and isn't replaced without asking" {
  tab = open_tab("/")
  withdraw(tab, 1, "Wrong page")
  other = with_backup(backup_of(tab))
  other.visit("/books")
  expect other.is_visible("Reason: Wrong page")
  other.click("Invent books")
  other.click("A hamlet")
  expect other.has_text(css("dialog"), "Its 27 entries, 1 withdrawal and 0 answers will be gone")
}

test "an entry that another tab withdraws meanwhile keeps that tab's reason" {
  tab = with_books(doubled)
  tab.visit("/books")
  tab.click(css("tbody tr:nth-child(2) button", text: "Withdraw"))
  withdraw(open_tab("/"), 2, "Typed twice")
  expect tab.has_text(css("dialog"), "already withdrawn") and tab.is_disabled("Withdraw entry")
}

test "a tab that missed a withdrawal takes no answer about it, and drops its report of the last" {
  tab = with_books(doubled)
  other = open_tab("/", browser: "other")
  other.store(:unsent, "work", saved(tab) else "")
  for key in ["s", "z"] { other.press(key) }
  withdraw(tab, 2, "Typed twice")
  other.store(:unsent, "work", saved(tab) else "", is_heard: false)
  expect other.count(css(".changes")) == 1
  other.press("s")
  expect other.texts(css(".progress dd")) == ["0", "0", "0"] and other.count(css(".changes")) == 0
}

test "a double click undoes one answer that's in the way, and only puts an entry back" {
  tab = with_books(doubled)
  link(tab, 1, 4)
  link(tab, 2, 5)
  withdraw(tab, 2, "Typed twice")
  tab.double_click("Undo answer 1")
  expect tab.count(css(".in-way")) == 1
  wait(1s)
  tab.click("Undo answer 1")
  tab.click("Withdraw entry")
  tab.double_click("Put back Births, p. 1")
  expect tab.count(css(".amended")) == 0 and tab.count(css("dialog")) == 0
}
