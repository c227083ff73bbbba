import test_tabs { BrowserTab, css, open_tab }
import ./steps {
  answer, backup_of, life_of, link, progress, refusal, save_correction, saved, two_jans,
  with_backup, with_books,
}

with test_tabs

const header = "kind,book,page,date,name,sex,age,father,mother,spouse\n"
const button = "Same, with family"

// Puts a pair before her, and returns the relatives whom the page says it will link.
fn offered(tab: BrowserTab, a: Int, b: Int) -> List<Text> {
  tab.visit("/?a={a}&b={b}")
  names = tab.texts(css(".family strong"))
  expect tab.is_disabled(button) == names.is_empty()
  names
}

fn linked_jans() -> BrowserTab {
  tab = with_books(two_jans())
  expect offered(tab, 0, 3) == ["Piet Smit", "Anna Bos"]
  tab.press("f")
  tab
}

fn undo_last(tab: BrowserTab) {
  tab.visit("/")
  tab.press("z")
}

fn people(tab: BrowserTab) -> Int {
  tab.visit("/people")
  tab.count(css("tbody tr"))
}

// Each answer's pair, verdict and number, from the first.
fn answers(tab: BrowserTab) -> List<Text> {
  tab.visit("/answers")
  if tab.count(css("tbody button")) == 0 { return [] }
  List
    .filled_by(tab.count(css("tbody tr")), i => {
      cells = tab.texts(css("tbody tr:nth-child({i + 1}) td"))
      "{cells[3]} {cells[2]}: {cells[0]}"
    })
    .reversed()
}

test "one press links a man and both of his parents" {
  tab = linked_jans()
  expect people(tab) == 3 and progress(tab) == ["0", "3", "0"]
  expect answers(tab)
    == ["1 Same person: Jan Smit", "2 Same person: Piet Smit", "3 Same person: Anna Bos"]
  expect life_of(tab, 1).starts_with("Born 1720–1787 ")
    and life_of(tab, 2).starts_with("Born 1745–1787 ")
}

test "one Z takes the press back, after a reload or in a restored backup" {
  var tab = linked_jans()
  tab.reload()
  if each(false, true) { tab = with_backup(backup_of(tab)) }
  undo_last(tab)
  expect tab.address() == "/?a=0&b=3" and tab.texts(css(".slip mark")) == ["Jan Smit", "Jan Smit"]
  expect people(tab) == 6 and progress(tab) == ["3", "0", "0"]
  expect life_of(tab, 3).starts_with("Born 1797–1802 ")
    and life_of(tab, 4).starts_with("Born 1717–1789 ")
}

test "one of its links is undone by itself, and one that's given again isn't part of the press" {
  tab = linked_jans()
  tab.visit("/answers")
  tab.click("Undo answer 2")
  expect people(tab) == 4 and progress(tab) == ["1", "2", "0"]
  tab.press("s")
  tab.press("z")
  expect answers(tab) == ["1 Same person: Jan Smit", "2 Same person: Anna Bos"]
  undo_last(tab)
  expect answers(tab).is_empty()
}

test "a groom is linked with his parents and wife, and his wife only with him" {
  tab = with_books("""
    {header}marriage,Marriages,1,1825-05-01,Jan Smit,m,25,Piet Smit,Anna Bos,Eva Kok
    death,Deaths,2,1856-06-01,Johannes Smit,m,56,the late Piet Smit,the late Anna Bos,Eva Kok
    """)

  expect offered(tab, 0, 4) == ["Piet Smit", "Anna Bos", "Eva Kok"]
  expect tab.texts(css(".family"))
    == ["“With family” also links father Piet Smit; mother Anna Bos; spouse or co-parent Eva Kok."]
  tab.press("f")
  expect answers(tab).size == 4 and people(tab) == 4
  expect life_of(tab, 1).contains(" died 1796–1856 ")

  undo_last(tab)
  expect offered(tab, 3, 7) == ["Jan Smit and Johannes Smit"]
  tab.press("f")
  expect answers(tab) == ["1 Same person: Eva Kok", "2 Same person: Jan Smit"] and people(tab) == 6
}

test "two mothers are linked with the fathers, and not with their sons" {
  tab = with_books("""
    {header}birth,Births,1,1820-03-01,Jan Smit,m,,Piet Smit,Anna Bos,
    birth,Births,2,1822-06-01,Jan Smit,m,,Piet Smit,Anna Bos,
    """)

  expect offered(tab, 0, 3).is_empty()
  tab.press("f")
  expect offered(tab, 2, 5) == ["Piet Smit"]
  tab.press("f")
  expect answers(tab) == ["1 Same person: Anna Bos", "2 Same person: Piet Smit"]
    and people(tab) == 4
  expect life_of(tab, 2).starts_with("Born 1767–1807 ")
    and life_of(tab, 1).starts_with("Born 1742–1807 ")
}

test "there's nobody to link until a name is corrected" {
  tab = with_books(
    two_jans(parents_at_birth: "unknown,Anna Bos", parents_at_death: "unknown,Anna Kok")
  )
  before = saved(tab)
  expect offered(tab, 0, 3).is_empty()
  tab.press("f")
  expect saved(tab) == before

  tab.click("Correct Deaths, p. 2")
  tab.press_in("Reason", "f")
  save_correction(tab, "Mother's name", "Anna Bos")
  expect tab.texts(css(".progress dd"))[1] == "0"
  tab.press("f")
  expect answers(tab) == ["1 Same person: Jan Smit", "2 Same person: Anna Bos"] and people(tab) == 4
}

test "fathers who are set aside stay so" {
  tab = with_books(two_jans())
  answer(tab, 1, 4, "Unsure")
  expect offered(tab, 0, 3) == ["Anna Bos"]
  tab.press("f")
  expect tab.texts(css(".unsure a")) == ["Piet Smit"]
  expect answers(tab).size == 3 and people(tab) == 4
  undo_last(tab)
  expect answers(tab) == ["1 Unsure: Piet Smit"]
}

test "fathers who are linked already stay so" {
  tab = with_books(two_jans())
  link(tab, 1, 4)
  expect offered(tab, 0, 3) == ["Anna Bos"]
  tab.press("f")
  expect answers(tab).size == 3 and people(tab) == 3
  undo_last(tab)
  expect answers(tab) == ["1 Same person: Piet Smit"]
}

test "the button and its names are in view on a phone, either way up, and in a narrow window" {
  (width, height) = each((320, 568), (390, 800), (667, 375), (1000, 800))
  tab = open_tab("/")
  tab.resize(width, height)
  (question, nav) = (tab.bounding_box(css(".question")), tab.bounding_box(css("nav")))
  for target in [css(".family"), "Same person", button, "Different", "Unsure"] {
    box = tab.bounding_box(target)
    expect box.x + box.width <= question.x + question.width + 0.5
    expect box.y + box.height <= if nav.y > 100.0 { nav.y } else { F64(height) }
  }

  tab.click(button)
  expect tab.texts(css(".progress dd"))[1] == "4"
}

test "the margin says who was linked and what the links changed together, and so does their undoing" {
  tab = linked_jans()
  expect tab.texts(css(".changes h2")) == ["Same, with family: Jan Smit"]
  expect tab.texts(css(".changes h3")) == ["Also linked", "Birth years tightened"]
  expect tab.texts(css(".also li")) == ["Piet Smit", "Anna Bos"]
  expect tab.texts(css(".shifts .years"))
    == ["1797–1802 → 1800", "1742–1789 → 1745–1787", "1717–1789 → 1720–1787"]

  // The parents are linked, so they aren't suggested.
  expect tab.count(css(".changes p")) == 0
  tab.click("Undo last answer")
  expect tab.texts(css(".changes h2")) == ["Undone: Jan Smit"]
  expect tab.texts(css(".changes h3")) == ["Also undone", "Birth years restored"]
  expect tab.texts(css(".also li")) == ["Piet Smit", "Anna Bos"]
  expect tab.texts(css(".shifts .years"))
    == ["1800 → 1797–1802", "1745–1787 → 1742–1789", "1720–1787 → 1717–1789"]
}

test "Z straight after F leaves the saved work as it was, and S still links only the pair" {
  tab = with_books(two_jans())
  before = saved(tab)
  expect offered(tab, 3, 0).size == 2
  tab.press("f")
  tab.press("z")
  expect saved(tab) == before and tab.address() == "/?a=3&b=0"
  tab.press("s")
  expect answers(tab) == ["1 Same person: Jan Smit"]
}

test "Z brings back the pair of a press whose own link was undone in a dialog" {
  tab = linked_jans()
  tab.visit("/books")
  tab.click("Correct Deaths, p. 2")
  save_correction(tab, "Deceased's age", "60")
  tab.click("Undo answer 1")
  tab.click("Save correction")
  expect answers(tab) == ["1 Same person: Piet Smit", "2 Same person: Anna Bos"]
  undo_last(tab)
  expect tab.address() == "/?a=0&b=3" and answers(tab).is_empty()
}

test "a father who can't be linked isn't shown, and the mother is linked without him" {
  tab = with_books("""
    kind,book,page,date,name,age,father,father_age,mother
    birth,Births,1,1800-03-01,Jan Smit,,Piet Smit,30,Anna Bos
    death,Deaths,2,1856-06-01,Jan Smit,56,Piet Smit,78,Anna Bos
    """)

  expect refusal(tab, 1, 4).contains("Birth years don't meet")
  expect offered(tab, 0, 3) == ["Anna Bos"]
  tab.press("f")
  expect answers(tab) == ["1 Same person: Jan Smit", "2 Same person: Anna Bos"]
}

// In the sample, each of the first two pairs has three relatives to link.
test "F answers once if it's held down or its button is double-clicked, and each link is marked" {
  tab = open_tab("/")
  if each(false, true) {
    tab.double_click(button)
  } else {
    tab.key_down("f")
    tab.key_repeat("f")
    tab.key_up("f")
  }

  expect tab.texts(css(".progress dd"))[1] == "4" and not tab.is_disabled(button)
  tab.visit("/answers?marked=true")
  expect tab.has_text(css(".alert"), "You have 4 right and 0 wrong.")
}

test "F does nothing in a dialog, with Ctrl or on another screen" {
  tab = open_tab("/")
  tab.press("ctrl+f")
  tab.click("Correct Deaths I, p. 48")
  tab.press_in("Cancel", "f")
  tab.visit("/people")
  tab.press("f")
  expect progress(tab)[1] == "0"
}

test "the keys still work once a click has left the button disabled" {
  tab = with_books("""
    {header}birth,Births,1,1800-03-01,Jan Smit,m,,Piet Smit,Anna Bos,
    death,Deaths,2,1856-06-01,Jan Smit,m,56,Piet Smit,Anna Bos,
    birth,Births,3,1810-03-01,Eva Kok,f,,,,
    death,Deaths,4,1860-06-01,Eva Kok,f,50,,,
    """)

  // Asking for a size moves this test to Chromium, where a disabled button could keep the keys.
  tab.visit("/")
  expect tab.bounding_box(button).width > 0.0
  tab.click(button)
  expect tab.is_disabled(button)
  tab.press("s")
  expect tab.texts(css(".progress dd"))[1] == "4"
}

test "what another tab answers changes who is shown and linked, and either tab can undo the press" {
  first = with_books(two_jans())
  expect offered(first, 0, 3).size == 2
  second = open_tab("/")
  answer(second, 1, 4, "Different")
  expect first.texts(css(".family strong")) == ["Anna Bos"]
  first.press("f")
  expect answers(second).size == 3
  undo_last(second)
  expect answers(first) == ["1 Different: Piet Smit"]
}

test "F links nobody if the tab has missed another's answer" {
  tab = with_books(two_jans())
  answer(tab, 1, 4, "Unsure")
  theirs = saved(tab) else panic("an answer is saved")
  tab.press("z")
  expect offered(tab, 0, 3).size == 2
  tab.store(:unsent, "work", theirs, is_heard: false)
  tab.press("f")
  expect saved(tab) == theirs and tab.texts(css(".family strong")) == ["Anna Bos"]
}
