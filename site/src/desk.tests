import json
import test_tabs { BrowserTab, css, open_tab }
import ./books/invented { Books }
import ./rules/samples { birth, correction, death, named }
import ./screens/steps { downloaded, save_correction, saved, type_sheet }

with test_tabs

fn saved_books(one: Str, other: Str) -> Text {
  json.encode(Work.of(Books {
    entries: [birth("1700", one), death("1760", named(other, age: 60))],
  }))
}

// A tab that's frozen, or that Back returns to, has missed what the others saved meanwhile.
fn save_unheard(tab: BrowserTab, text: Str) { tab.store(:unsent, "work", text, is_heard: false) }

test "an answer about books that have since been replaced links nobody in the new ones" {
  tab = open_tab("/")
  tab.store(:unsent, "work", saved_books("Ada", "Ada"))
  save_unheard(tab, saved_books("Piet", "Klaas"))
  expect tab.texts(css("h1")) == ["Is this the same Ada?"]
  tab.press("s")
  expect saved(tab) == saved_books("Piet", "Klaas")
  expect tab.texts(css("h1")) == ["The queue is clear"]
}

test "a tab that missed the clerk's work still asks before replacing it" {
  tab = open_tab("/books")
  save_unheard(tab, saved_books("Ada", "Ada"))
  tab.click("Invent books")
  tab.click("A hamlet")
  expect saved(tab) == saved_books("Ada", "Ada")
  expect tab.has_text(css("dialog"), "Its 2 entries and 0 answers will be gone")
}

// Each way to change the work, as the screen that it's on and the button that does it.
fn changes() -> List<(Text, Text)> {
  [
    ("/", "Same person"),
    ("/", "Different"),
    ("/", "Unsure"),
    ("/", "Undo last answer"),
    ("/", css(".taken-back button")),
    ("/answers", "Undo answer 1"),
    ("/books", "Add to the open books"),
    ("/books", "Save correction"),
    ("/books", "Remove correction"),
    ("/books", "Withdraw entry"),
    ("/books", css("tbody tr:last-child button")),
  ]
}

// Work on which each of those buttons does something. It has two people, with two entries each,
// and a last entry that's withdrawn.
fn work_on(one: Str, other: Str) -> Text {
  entries =
    [one, other].flat_map(name => [birth("1700", name), death("1760", named(name, age: 60))])
  var work = Work.of(Books { entries: entries + [birth("1790", "Jan")] })
  expect work.registry.withdraw(4, "Doubled")
  expect work.registry.give(Answer { a: 0, b: 1, verdict: :same })
  expect work.registry.correct(0, correction(birth("1700-05", "Kim")))
  work.taken_back.push(Answer { a: 0, b: 2, verdict: :same })
  json.encode(work)
}

fn open_dialog_for(tab: BrowserTab, button: Str) {
  match button {
    "Add to the open books" => {
      type_sheet(tab, "kind,book,page,date,name\nbirth,B,1,1800,Jan")
    }
    "Save correction" | "Remove correction" => {
      tab.click(css("tbody tr:first-child button:first-child"))
      tab.type("Date", "1701")
    }
    "Withdraw entry" => {
      tab.click(css("tbody tr:nth-child(4) button:last-child"))
      tab.type("Reason", "Doubled")
    }
    else => {}
  }
}

fn ready_for_change(address: Str, button: Str) -> BrowserTab {
  tab = open_tab(address)
  tab.store(:unsent, "work", work_on("Ada", "Eva"))
  open_dialog_for(tab, button)
  tab
}

test "no button changes work that the clerk hasn't been shown" {
  (address, button) = changes()[each(0..changes().size)]
  tab = ready_for_change(address, button)
  save_unheard(tab, work_on("Piet", "Klaas"))
  tab.click(button)
  expect saved(tab) == work_on("Piet", "Klaas")

  // By now she has been shown it. A dialog that was about the other books has to be opened again.
  if button is "Save correction" | "Remove correction" | "Withdraw entry" {
    tab.click("Close")
    open_dialog_for(tab, button)
  }

  tab.click(button)
  expect saved(tab) != work_on("Piet", "Klaas")
}

test "any change to the books drops the report of the last answer" {
  of_books = changes().filter(it => it.0 == "/books")
  button = of_books[each(0..5)].1
  tab = ready_for_change("/?a=0&b=2", "Different")
  tab.click("Different")
  expect of_books.size == 5 and tab.count(css(".changes")) == 1
  tab.click("Books")
  open_dialog_for(tab, button)
  tab.click(button)
  tab.click("Queue")
  expect tab.count(css(".changes")) == 0
}

test "the report outlasts a refused correction and a dismissed notice" {
  tab = ready_for_change("/", "Different")
  tab.click("Different")
  tab.click("Dismiss")
  tab.click("Books")
  tab.click(css("tbody tr:first-child button:first-child"))
  save_correction(tab, "Date", "1750")
  expect tab.count(css(".in-way")) == 1
  tab.click("Cancel")
  tab.click("Queue")
  expect tab.count(css(".changes")) == 1
}

test "a backup has the work that's saved, whatever the tab has missed" {
  tab = open_tab("/books")
  save_unheard(tab, work_on("Piet", "Klaas"))
  tab.click("Download a backup")
  expect downloaded(tab).1 == work_on("Piet", "Klaas")
}

test "answers that there's no room to save are kept in the tab, and saved once there is" {
  tab = open_tab("/")
  tab.press("s")
  tab.set_storage_full(true)
  for key in ["s", "s"] { tab.press(key) }
  expect tab.is_visible("Your changes couldn't be saved on this device.")
  tab.set_storage_full(false)
  tab.press("s")
  tab.reload()
  expect tab.texts(css(".progress dd"))[1] == "4"
}

// As a later release might save it, or a damaged disk leave it.
const unreadable = `{"registry":{"entries":[{"kind":"baptism"}]}}`

test "work that can't be read isn't replaced by an answer about the sample" {
  tab = open_tab("/")
  tab.store(:unsent, "work", unreadable)
  tab.reload()
  tab.press("s")
  expect saved(tab) == unreadable
}

test "work that can't be read is left alone and can be downloaded, until she agrees to replace it" {
  tab = open_tab("/")
  tab.store(:unsent, "work", unreadable)
  always(
    () => saved(tab) == unreadable,
    () => {
      for key in ["s", "d", "u", "z"] { tab.press(key) }
      tab.visit("/books")
      type_sheet(tab, "kind,book,page,date,name\nbirth,B,1,1800,Jan")
      tab.click("Add to the open books")
      tab.click("Open as new books")
      tab.press("escape")
      tab.visit("/books")
      tab.click("Download a backup")
      tab.click("Invent books")
      tab.click("A hamlet")
    },
  )

  expect downloaded(tab).1 == unreadable
  tab.click("Replace")
  tab.press("s")
  expect tab.texts(css(".progress dd"))[1] == "1" and tab.count(css(".alert.danger")) == 0
}
