// An entry happened on one day, however vague its date.
import test_tabs { BrowserTab, css }
import ./steps { link, refusal, with_books, with_older_work }

with test_tabs

// The Jans are mentions 0 and 3, and the Piets are 2 and 4.
fn wedding_and_deaths(jan_dies: Str, piet_dies: Str) -> Text {
  """
    kind,book,page,date,name,sex,spouse,spouse_father
    marriage,M,1,1850,Jan Smit,,Eva Kok,late Piet Kok
    death,D,2,{jan_dies},Jan Smit,m,,
    death,D,3,{piet_dies},Piet Kok,m,,
    """
}

test "a groom can't die before the bride's late father, whichever is linked first" {
  (first, second) = each(((0, 3), (2, 4)), ((2, 4), (0, 3)))
  tab = with_books(wedding_and_deaths("1850-02-10", "1850-09-05"))
  link(tab, first.0, first.1)
  expect refusal(tab, second.0, second.1)
    == "Ruled out. Death dates don't meet. One died by 10 February 1850, and the other not before 5 September 1850."
  tab.click("Undo last answer")
  link(tab, second.0, second.1)
  expect tab.texts(css(".progress dd"))[1] == "1"
}

test "he can die after her father, or on the same day" {
  tab = with_books(wedding_and_deaths(each("1850-09-05", "1850-02-10"), "1850-02-10"))
  link(tab, 0, 3)
  link(tab, 2, 4)
  expect tab.texts(css(".progress dd"))[1] == "2"
}

test "work that was saved with both links keeps the earlier, and lists the later" {
  tab = with_older_work(wedding_and_deaths("1850-02-10", "1850-09-05"), [(2, 4), (0, 3)])
  tab.visit("/?a=2&b=4")
  expect tab.is_visible("Your links have already made these one person.")
  expect tab.texts(css(".withdrawn a")) == ["Jan Smit"]
}

fn grooms_life(tab: BrowserTab) -> List<Text> {
  tab.visit("/people/0")
  tab.texts(css("hgroup p")) + tab.texts(css(".events time"))
}

test "a wedding's day narrows the groom's years of birth, and is still shown as written" {
  tab = with_books("""
    kind,book,page,date,name,sex,age,spouse,spouse_father
    marriage,M,1,1850,Jan Smit,,30,Eva Kok,late Piet Kok
    death,D,2,1850-12-31,Piet Kok,m,,,
    """)
  expect grooms_life(tab) == ["Born 1817–1822 · died 1850–1932 · 1 entry", "1850"]
  link(tab, 2, 3)
  expect grooms_life(tab) == ["Born 1818–1822 · died 1850–1932 · 1 entry", "1850"]
  tab.visit("/")
  tab.click("Undo last answer")
  expect grooms_life(tab) == ["Born 1817–1822 · died 1850–1932 · 1 entry", "1850"]
}

test "a death entry's day is the day of death" {
  tab = with_books("""
    kind,book,page,date,name,sex,father,spouse
    death,D,1,1850,Jan Smit,m,late Piet Smit,
    death,D,2,1850-09-10,Piet Smit,m,,
    death,D,3,1850-03-05,Eva Kok,f,,late Jan Smit
    """)
  link(tab, 1, 2)
  expect refusal(tab, 0, 4)
    == "Ruled out. Death dates don't meet. One died by 5 March 1850, and the other not before 10 September 1850."
}
