// The list of entries, backups, and replacing the clerk's work.
import test_tabs { css, open_tab, role }
import ./steps { backup_of, entry_count, link, restore_backup, two_jans, with_backup, with_books }

with test_tabs

test "answers are only thrown away after a yes" {
  tab = open_tab("/")
  link(tab, 6, 17)
  for (choice, is_kept) in [("Cancel", true), ("Replace", false)] {
    tab.visit("/books")
    tab.click("Invent books")
    tab.click("A hamlet")
    expect tab.is_visible(
      "Its 27 entries and 1 answer will be gone, unless you've downloaded a backup."
    )
    tab.click(choice)
    tab.visit("/")
    expect tab.is_visible("Undo last answer") == is_kept
  }
}

test "the clerk's own transcriptions aren't thrown away unasked either" {
  tab = with_books(two_jans())
  tab.click("Books")
  tab.click("Invent books")
  tab.click("The sample, Westerveen")
  tab.click("Cancel")
  expect entry_count(tab) == "2"
}

test "linking and undoing leave every transcription as it was" {
  tab = open_tab("/books")
  before = tab.texts(css("tbody td"))
  expect before[..3] == ["Marriages I, p. 3", "1812-05-03", "Marriage"] and before.size == 25 * 5
  tab.visit("/")
  for key in ["s", "s", "s", "d", "s", "z", "u"] { tab.press(key) }
  tab.click("Books")
  expect tab.texts(css("tbody td")) == before
}

test "a backup carries the work to another browser, unless it's been made impossible" {
  tab = open_tab("/")
  link(tab, 6, 17)
  backup = backup_of(tab)

  other = with_backup(backup.replace(`"b":17`, `"b":20`))
  expect other.is_visible("That file isn't a backup, or its answers can't all be true.")
  restore_backup(other, backup)
  other.visit("/people/6")
  expect other.texts(css("hgroup p")) == ["Born 1813 · died 1814 · 2 entries"]
}

test "saved work that can't be read is reported" {
  tab = open_tab("/")
  tab.store(:unsent, "work", "\{")
  tab.reload()
  expect tab.has_text(role(:alert), "couldn't be read")
}

test "other tabs follow when the books are replaced by smaller ones" {
  queue = open_tab("/?a=26&b=58")
  queue.click("Same person")
  life = open_tab("/people/58")
  loading = with_books(two_jans())
  loading.click("Replace")
  expect queue.texts(css("h1")) == ["Is this the same Jan Smit?"]
    and queue.count(css(".changes")) == 0
  expect life.is_visible("These books have nobody at that address.")
}
