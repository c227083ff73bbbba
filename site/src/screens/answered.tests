import test_tabs { css, open_tab }
import ./steps { answer, link }

with test_tabs

test "an old link is undone while later ones stand" {
  tab = open_tab("/")
  link(tab, 20, 46)
  link(tab, 46, 87)
  tab.visit("/people/87")
  expect tab.texts(css("hgroup p")) == ["Born 1815 · died 1871 · 3 entries"]
  tab.click("Answers")
  expect tab.texts(css("tbody td:nth-child(2)"))
    == ["groom, 1840 · died 1871", "born 1815 · groom, 1840"]
  tab.click("Undo answer 1")

  // He was 25 in 1840, which gives 1812–1817, and 55 in 1871, which gives 1813–1818.
  tab.visit("/people/87")
  expect tab.texts(css("hgroup p")) == ["Born 1813–1817 · died 1871 · 2 entries"]
}

test "a double click undoes only one answer" {
  tab = open_tab("/")
  for key in ["s", "s", "s"] { tab.press(key) }
  tab.click("Answers")
  tab.double_click("Undo answer 2")
  expect tab.count(css("tbody tr")) == 2
}

test "answers about invented books are marked, but only when she asks" {
  tab = open_tab("/answers")
  expect tab.is_visible("You haven't answered anything yet. Start with the queue.")
  link(tab, 6, 17)
  link(tab, 26, 45)
  answer(tab, 20, 73, "Different")
  answer(tab, 23, 73, "Unsure")
  tab.click("Answers")
  expect not tab.is_visible("Wrong")
  tab.click("Mark my answers")
  expect tab.texts(css("tbody td:nth-child(4)")) == ["", "Right", "Wrong", "Right"]
  expect tab.has_text(css(".alert"), "You have 2 right and 1 wrong.") and tab.is_visible("Wrong")
}
