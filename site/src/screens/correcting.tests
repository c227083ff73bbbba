import test_tabs { BrowserTab, css, open_tab }
import ./steps {
  backup_of, correct, downloaded, export_of_all, life_of, link, open_loader, progress, refusal,
  save_correction, saved, sheet_field, two_jans, with_backup, with_books,
}

with test_tabs

const header = "kind,book,page,date,name,sex,age,father,mother,spouse\n"
const age = "Deceased's age"

// He was 56, so this rules the two Jans out.
const rounded_age = two_jans(deceased: "Jan Smit,m,60")

fn correct_and_link(tab: BrowserTab) {
  tab.visit("/?a=0&b=3")
  tab.click("Correct Deaths, p. 2")
  save_correction(tab, age, "56", reason: "Rounded by the informant")
  tab.click("Same person")
}

fn in_way(tab: BrowserTab) -> List<Text> { tab.texts(css(".in-way span")) }

test "a rounded age is corrected from the pair that it rules out" {
  tab = with_books(rounded_age)
  expect refusal(tab, 0, 3).contains("the other in 1793–1798")
  tab.click("Correct Deaths, p. 2")
  save_correction(tab, age, "56", reason: "Rounded by the informant")
  expect tab.texts(css(".fact .right"))[0] == "1797–1802"
  expect tab.texts(css(".progress dd")) == ["3", "0", "0"]
  expect tab.has_text(css(".slip:nth-child(2) .wording"), "aged 60")
  changes: List<Text> = [
    "Deceased's age: written as 60, corrected to 56.",
    "Reason: Rounded by the informant",
  ]
  expect tab.texts(css(".slip .amended div")) == changes

  tab.click("Same person")
  expect life_of(tab, 0) == "Born 1800 · died 1856 · 2 entries"
  cited = "  Source: Deaths, p. 2\n    {changes.join("\n    ")}\n"
  tab.click("Export life history")
  expect downloaded(tab).1.contains("Died. Stated age 56.\n{cited}")
  tab.visit("/people/4")
  tab.click("Export life history")
  expect downloaded(tab).1.contains("the father at the death of Jan Smit.\n{cited}")
}

test "a correction can only be changed or removed so far as the link allows" {
  set_time_limit(120s)
  tab = with_books(rounded_age)
  uncorrected = export_of_all(tab)
  correct_and_link(tab)
  before = saved(tab)
  the_link: List<Text> = ["Answer 1, “Same person”: Jan Smit (born 1800 · died 1856)"]

  tab.visit("/books")
  tab.click("Correct Deaths, p. 2")
  tab.click("Remove correction")
  expect in_way(tab) == the_link and saved(tab) == before
  correct(tab, "Deaths, p. 2", age, "70")
  expect in_way(tab) == the_link and saved(tab) == before

  for (typed, shown) in [("55", "55"), ("", "blank")] {
    correct(tab, "Deaths, p. 2", age, typed)
    expect tab.is_visible("Deceased's age: written as 60, corrected to {shown}.")
  }

  tab.click("Queue")
  tab.press("z")
  expect tab.texts(css(".fact .right"))[0] == "1746–1856" and tab.count(css(".amended")) == 1
  tab.click("Correct Deaths, p. 2")
  tab.click("Remove correction")
  expect refusal(tab, 0, 3).contains("the other in 1793–1798")
  expect export_of_all(tab) == uncorrected
}

test "a corrected name brings up its namesake, and typing the reason answers nothing" {
  tab = with_books(two_jans(deceased: "Jan Kok,m,56"))
  expect tab.texts(css("h1, .next a")) == ["Is this the same Piet Smit?", "Anna Bos"]
  tab.click("Correct Deaths, p. 2")
  tab.type("Deceased's name", "Jan Smit")
  for letter in "used a second surname".chars {
    tab.press_in("Reason", if letter == ' ' { "space" } else { "{letter}" })
  }

  tab.press("enter")
  expect tab.is_visible("Reason: used a second surname")
  expect progress(tab) == ["3", "0", "0"]
  expect tab.texts(css("h1")) == ["Is this the same Jan Smit?"]
  tab.click("Same person")
  tab.visit("/people/3")
  expect tab.texts(css("h1")) == ["Jan Smit"]
  expect tab.is_visible("Deceased's name: written as “Jan Kok”, corrected to “Jan Smit”.")
}

test "a corrected date orders the life, and holds the other dates to it" {
  tab = with_books("""
    {header}marriage,Marriages,1,1845-05-01,Jan Smit,m,,,,Eva Kok
    death,Deaths,2,1835-06-01,Jan Smit,m,,,,Eva Kok
    """)

  expect refusal(tab, 0, 2).contains("Alive after death")
  correct(tab, "Deaths, p. 2", "Date", "1853-06-01")
  link(tab, 0, 2)
  expect life_of(tab, 0) == "Born 1743–1833 · died 1853 · 2 entries"
  expect tab.texts(css(".events cite")) == ["Marriages, p. 1", "Deaths, p. 2"]
  correct(tab, "Marriages, p. 1", "Date", "1854")
  expect in_way(tab).size == 1
  save_correction(tab, "Date", "1853")
  expect life_of(tab, 0) == "Born 1743–1841 · died 1853 · 2 entries"
}

// The mothers are mentions 2, 5 and 8.
fn three_sons() -> BrowserTab {
  tab = with_books("""
    {header}birth,Births,1,1820-03-01,Jan,m,,Piet Smit,Anna Bos,
    birth,Births,2,1822-06-01,Kees,m,,Piet Smit,Anna Bos,
    birth,Births,3,1824-09-01,Dirk,m,,Piet Smit,Anna Bos,
    """)

  link(tab, 2, 5)
  link(tab, 5, 8)
  tab
}

test "a refusal names the first answer that couldn't stand" {
  tab = three_sons()
  expect life_of(tab, 2).starts_with("Born 1769–1807")
  correct(tab, "Births, p. 3", "Date", "1820-06-01")
  expect in_way(tab) == ["Answer 2, “Same person”: Anna Bos (mother, 1822 · mother, 1824)"]
  correct(tab, "Births, p. 1", "Date", "1822-03-01")
  expect in_way(tab) == ["Answer 1, “Same person”: Anna Bos (mother, 1820 · mother, 1822)"]
  correct(tab, "Births, p. 3", "Date", "1830-09-01")
  expect life_of(tab, 2).starts_with("Born 1775–1807")
}

test "the answer in the way is undone from the dialog, which keeps what she typed and her pair" {
  tab = three_sons()
  tab.visit("/")
  pair = tab.texts(css(".slip cite"))
  tab.click("Correct Births, p. 1")
  save_correction(tab, "Date", "1822-03-01")
  tab.press("tab")
  expect tab.is_focused("Undo answer 1")
  tab.press("enter")

  // The button that had the focus has gone, and no key may reach the pair behind the dialog.
  for key in ["s", "d", "u", "z"] { tab.press(key) }
  expect tab.value("Date") == "1822-03-01" and tab.value("Reason") == "Misread"
  tab.click("Save correction")
  expect tab.texts(css(".slip cite")) == pair and tab.is_focused("Correct Births, p. 1")
  tab.click("Answers")
  expect tab.texts(css("tbody td:nth-child(2)")) == ["mother, 1822 · mother, 1824"]
}

test "a correction that a sheet would refuse, or that lacks a change or a reason, says why" {
  set_time_limit(120s)
  (field, text, reason, words) = each(
    ("Date", "1845-02-30", "Misread", "“1845-02-30” isn't a date"),
    ("Groom's age", "111", "Misread", "from 0 to 110"),
    ("Groom's age", "5", "Misread", "at these ages"),
    ("Bride's name", "", "Misread", "Bride's name is blank"),
    ("Bride's name", "Eva Kok", "Late", "can be “late”"),
    ("Groom's age", "26", "   ", "Give a reason"),
    ("Groom's age", "25", "Misread", "has to differ"),
  )

  tab = with_books("{header}marriage,Marriages,1,1845-05-01,Jan Smit,m,25,,,Eva Kok")
  before = saved(tab)
  tab.visit("/books")
  tab.click("Correct Marriages, p. 1")
  if reason == "Late" { tab.click("Bride is late") }
  save_correction(tab, field, text, reason: reason)
  expect tab.has_text(css("#refusal"), words) and saved(tab) == before
}

test "a sex can be changed or blanked" {
  (choice, shown, is_ruled_out) = each(("female", "female", true), ("Blank", "blank", false))
  tab = with_books(two_jans())
  tab.click("Correct Deaths, p. 2")
  save_correction(tab, "Deceased's sex", choice)
  expect tab.is_visible("Deceased's sex: written as male, corrected to {shown}.")
  expect tab.is_disabled("Same person") == is_ruled_out
}

test "adding the sheet again adds nothing, whether or not it has been mended" {
  tab = with_books(rounded_age)
  correct_and_link(tab)
  tab.click("Books")
  open_loader(tab)
  for (stated, lacking) in [(60, 0), (56, 0), (57, 1)] {
    tab.type(sheet_field, two_jans(deceased: "Jan Smit,m,{stated}"))
    expect tab.is_visible("Read 2 entries, with {lacking} that the open books don't have.")
  }
}

test "a correction and its link outlast a reload, and a backup carries them to another browser" {
  tab = with_books(rounded_age)
  correct_and_link(tab)
  histories = export_of_all(tab)
  expect histories.contains("Reason: Rounded by the informant")
  tab.reload()
  expect export_of_all(tab) == histories
  other = with_backup(backup_of(tab))
  expect export_of_all(other) == histories and progress(other)[1] == "1"
}

test "one correction to the sample is work that isn't replaced without asking" {
  tab = open_tab("/")
  correct(tab, "Marriages I, p. 3", "Groom's age", "29")
  tab.click("Invent books")
  tab.click("A hamlet")
  expect tab.has_text(css("dialog"), "Its 27 entries, 1 correction and 0 answers will be gone")
}

test "a correction that another tab makes meanwhile is shown before it's overwritten" {
  tab = with_books(rounded_age)
  tab.click("Correct Deaths, p. 2")
  correct(open_tab("/"), "Deaths, p. 2", "Date", "1860")
  theirs = saved(tab)
  save_correction(tab, age, "56")
  expect tab.has_text(css("#refusal"), "Another tab") and saved(tab) == theirs
  expect tab.has_text(css(".quoted"), "corrected to 1860")
  tab.click("Save correction")
  expect tab.texts(css(".amended div"))[0] == "Deceased's age: written as 60, corrected to 56."
}

test "a correction isn't saved into smaller books that another tab has opened" {
  tab = open_tab("/")
  tab.click("Correct Deaths I, p. 48")
  _ = with_books(rounded_age)
  expect tab.has_text(css("dialog"), "no longer here") and not tab.is_visible("Save correction")
  tab.press("s")
  tab.click("Close")
  expect progress(tab)[1] == "0"
}

test "an older entry's ages are used for as long as it's corrected" {
  tab = open_tab("/")
  tab.store(
    :unsent,
    "work",
    """
      \{"registry":\{"entries":[
      \{"kind":"marriage","book":"M","page":"1","date":\{"year":1850,"month":12,"day":31},
      "subject":\{"name":"Jan","age":10},"spouse":\{"name":"Anna","age":20}}
      ],"answers":[]}}
      """,
  )

  correct(tab, "M, p. 1", "First spouse's age", "30")
  expect life_of(tab, 1).starts_with("Born 1828–1832")
  tab.visit("/?a=0&b=1")
  expect tab.count(css(".slip .note")) == 0
  tab.click(css(".slip:first-child button"))
  tab.click("Remove correction")
  expect tab.count(css(".slip .note")) == 2 and life_of(tab, 1).starts_with("Born 1740–1838")
}

test "the dialog fits a phone, with six names in it" {
  tab = open_tab("/")
  tab.resize(360, 740)
  tab.click("Correct Marriages I, p. 3")
  box = tab.bounding_box(css("dialog"))
  expect box.x >= 0.0 and box.x + box.width <= 360.0 and box.y + box.height <= 740.0
  expect not tab.overflows_horizontally(css("dialog"))

  // A click on no control takes the focus from the fields.
  tab.click(css("dialog h2"))
  tab.press("s")
  save_correction(tab, "Bride's mother's age", "50")
  expect tab.count(css(".slip .amended")) == 1 and progress(tab)[1] == "0"
}
