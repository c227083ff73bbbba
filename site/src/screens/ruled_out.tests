// Links that would make a life impossible, and the reasons that the page gives.
import test_tabs { BrowserTab, css, open_tab, role, wait }
import ./steps { link, refusal, with_books, with_older_work }

with test_tabs

fn reasons_for(tab: BrowserTab, words: Str) -> List<Text> {
  tab.visit("/ruled-out")
  tab.type("Search", words)
  wait(1s)
  tab.texts(css("tbody tr:has(.pair) td:nth-child(2)"))
}

test "a link rules out a rival pair, until it's undone" {
  tab = open_tab("/")
  expect reasons_for(tab, "1818 1839").is_empty()
  link(tab, 26, 58)
  expect reasons_for(tab, "1818 1839") == ["Alive after death"]
  expect tab.is_visible(
    "They would marry on 3 October 1841 (Marriages II, p. 26), after dying on 6 December 1839 (Deaths II, p. 27)."
  )
  tab.visit("/")
  tab.press("z")
  expect reasons_for(tab, "1818 1839").is_empty()
}

test "a dead infant isn't the brother who was given his name" {
  expect reasons_for(open_tab("/"), "Pieter 1813 1815 again") == ["Two births"]
}

// In the sample, mentions 6 and 20 are the births of two Pieter Vissers.
test "two births can't be linked, and the page says why" {
  tab = open_tab("/?a=6&b=20")
  expect tab.has_text(role(:alert), "Ruled out. Two births. They would be born on 9 March 1813")
  expect tab.is_disabled("Same person") and tab.is_disabled("Unsure")
}

test "entries that were judged different can't be joined through a third" {
  tab = open_tab("/?a=0&b=7")
  tab.click("Different")
  tab.visit("/?a=7&b=18")
  tab.click("Same person")
  tab.visit("/?a=0&b=18")
  expect tab.has_text(role(:alert), "Ruled out. Judged different.")
  expect tab.is_disabled("Same person") and tab.is_disabled("Different")
}

test "the page won't give a mother two births that only a link brings close" {
  sheet = """
    kind,book,page,date,name,mother
    birth,Births,1,1820-03-01,Jan,Anna
    birth,Births,2,1820-06-01,Piet,
    death,Deaths,3,1880,Piet,Anna
    """

  tab = with_books(sheet)
  link(tab, 2, 3)
  tab.visit("/?a=1&b=4")
  expect tab.has_text(
    role(:alert),
    "Births too close. Anna would give birth on 1 March 1820 (Births, p. 1) and again on 1 June 1820 (Births, p. 2).",
  )
  expect tab.is_disabled("Same person")
}

// The Jans are mentions 0, 2 and 4, and the Annas are 1 and 3.
const son_and_groom = """
  kind,book,page,date,name,sex,age,mother,spouse
  birth,B,1,1820-03-01,Jan Smit,m,,Anna Bos,
  marriage,M,2,1845-05-01,Jan Smit,m,25,,Anna Bos
  death,D,3,1880-06-01,Jan Smit,m,60,,
  """

const married = "Ruled out. Paired with their own parent. Jan Smit and Anna Bos would be married (M, p. 2), though one is the other's parent (B, p. 1)."

test "a man can't be his mother's husband, whichever of them is linked first" {
  (first, second) = each(((0, 2), (1, 3)), ((1, 3), (0, 2)))
  tab = with_books(son_and_groom)
  link(tab, first.0, first.1)
  expect refusal(tab, second.0, second.1) == married
}

test "that's also refused if the link joins neither of the couple's names directly" {
  tab = with_books(son_and_groom)
  link(tab, 1, 3)
  link(tab, 2, 4)
  expect refusal(tab, 0, 4) == married
  tab.visit("/ruled-out")
  expect tab.texts(css("tbody td:nth-child(2)")) == ["Paired with their own parent"]
}

test "a man can't have a child with his mother, though his father can" {
  tab = with_books("""
    kind,book,page,date,name,sex,father,mother
    birth,B,1,1800-03-01,Jan Smit,m,Jan Smit,Anna Bos
    birth,B,2,1820-06-01,Kees Smit,m,Jan Smit,Anna Bos
    """)
  link(tab, 2, 5)
  expect refusal(tab, 0, 4)
    == "Ruled out. Paired with their own parent. Jan Smit and Anna Bos would have a child together (B, p. 2), though one is the other's parent (B, p. 1)."
  tab.visit("/")
  expect tab.texts(css(".why span"))
    == ["Strong likeness", "Suggested by your links. Both had a child with the same Anna Bos."]
  link(tab, 1, 4)
  expect tab.texts(css(".progress dd"))[1] == "2"
}

test "saved work in which a man married his mother opens without the later link" {
  tab = with_older_work(son_and_groom, [(0, 2), (1, 3), (2, 4)])
  tab.visit("/")
  expect tab.texts(css(".taken-back a")) == ["Anna Bos"]
  expect tab.texts(css(".progress dd"))[1] == "2"
}

// The Jans are mentions 0 and 3, and the Piets are 2 and 4.
fn wedding_and_deaths(jan_dies: Str, piet_dies: Str) -> Text {
  """
    kind,book,page,date,name,sex,spouse,spouse_father
    marriage,M,1,1850,Jan Smit,,Eva Kok,late Piet Kok
    death,D,2,{jan_dies},Jan Smit,m,,
    death,D,3,{piet_dies},Piet Kok,m,,
    """
}

test "a groom can't die before the bride's late father, whichever is linked first" {
  (first, second) = each(((0, 3), (2, 4)), ((2, 4), (0, 3)))
  tab = with_books(wedding_and_deaths("1850-02-10", "1850-09-05"))
  link(tab, first.0, first.1)
  expect refusal(tab, second.0, second.1)
    == "Ruled out. Death dates don't meet. One died by 10 February 1850, and the other not before 5 September 1850."
  tab.click("Undo last answer")
  link(tab, second.0, second.1)
  expect tab.texts(css(".progress dd"))[1] == "1"
}

test "he can die after her father, or on the same day" {
  tab = with_books(wedding_and_deaths(each("1850-09-05", "1850-02-10"), "1850-02-10"))
  link(tab, 0, 3)
  link(tab, 2, 4)
  expect tab.texts(css(".progress dd"))[1] == "2"
}

test "work that was saved with both links keeps the earlier, and lists the later" {
  tab = with_older_work(wedding_and_deaths("1850-02-10", "1850-09-05"), [(2, 4), (0, 3)])
  tab.visit("/?a=2&b=4")
  expect tab.is_visible("Your links have already made these one person.")
  expect tab.texts(css(".taken-back a")) == ["Jan Smit"]
}

fn grooms_life(tab: BrowserTab) -> List<Text> {
  tab.visit("/people/0")
  tab.texts(css("hgroup p")) + tab.texts(css(".events time"))
}

test "a wedding's day narrows the groom's years of birth, and is still shown as written" {
  tab = with_books("""
    kind,book,page,date,name,sex,age,spouse,spouse_father
    marriage,M,1,1850,Jan Smit,,30,Eva Kok,late Piet Kok
    death,D,2,1850-12-31,Piet Kok,m,,,
    """)
  expect grooms_life(tab) == ["Born 1817–1822 · died 1850–1932 · 1 entry", "1850"]
  link(tab, 2, 3)
  expect grooms_life(tab) == ["Born 1818–1822 · died 1850–1932 · 1 entry", "1850"]
  tab.visit("/")
  tab.click("Undo last answer")
  expect grooms_life(tab) == ["Born 1817–1822 · died 1850–1932 · 1 entry", "1850"]
}

test "a death entry's day is the day of death" {
  tab = with_books("""
    kind,book,page,date,name,sex,father,spouse
    death,D,1,1850,Jan Smit,m,late Piet Smit,
    death,D,2,1850-09-10,Piet Smit,m,,
    death,D,3,1850-03-05,Eva Kok,f,,late Jan Smit
    """)
  link(tab, 1, 2)
  expect refusal(tab, 0, 4)
    == "Ruled out. Death dates don't meet. One died by 5 March 1850, and the other not before 10 September 1850."
}
