import json
import test_tabs { BrowserTab, css, open_tab }
import ./books/invented { Books }
import ./rules/samples { birth, death, named }

with test_tabs

fn saved_books(one: Str, other: Str) -> Text {
  json.encode(Work.of(Books {
    entries: [birth("1700", one), death("1760", named(other, age: 60))],
  }))
}

// A tab that's frozen, or that Back returns to, has missed what the others saved meanwhile.
fn save_unheard(tab: BrowserTab, text: Str) { tab.store(:unsent, "work", text, is_heard: false) }

test "an answer about books that have since been replaced links nobody in the new ones" {
  tab = open_tab("/")
  tab.store(:unsent, "work", saved_books("Ada", "Ada"))
  save_unheard(tab, saved_books("Piet", "Klaas"))
  expect tab.texts(css("h1")) == ["Is this the same Ada?"]
  tab.press("s")
  expect tab.stored(:unsent, "work") == saved_books("Piet", "Klaas")
  expect tab.texts(css("h1")) == ["The queue is clear"]
}

test "a tab that missed the clerk's work still asks before replacing it" {
  tab = open_tab("/books")
  save_unheard(tab, saved_books("Ada", "Ada"))
  tab.click("Invent books")
  tab.click("A hamlet")
  expect tab.stored(:unsent, "work") == saved_books("Ada", "Ada")
  expect tab.has_text(css("dialog"), "Its 2 entries and 0 answers will be gone")
}
