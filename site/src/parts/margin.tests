// In the sample, mention 26 is Anna Visser's birth in 1818, 58 is her wedding in 1841, and 45 is
// the death of her cousin of the same name in 1839.
import test_tabs { BrowserTab, css, open_tab }
import ../screens/steps { answer, rival_deaths, with_books }

with test_tabs

fn counts(tab: BrowserTab) -> List<Int> {
  tab.texts(css(".progress dd")).map(text => text.to_int() else panic("that's a number"))
}

test "a link reports the ranges that it tightened, and what it suggests and rules out" {
  tab = open_tab("/?a=26&b=58")
  tab.click("Same person")
  expect tab.texts(css(".changes h2")) == ["Same person: Anna Visser"]
  expect tab.texts(css(".shifts .years"))
    == ["1816–1821 → 1818", "1761–1808 → 1763–1805", "1736–1808 → 1738–1805"]
  expect tab.texts(css(".ruled-out small")) == ["born 1818 · died 1839", "Alive after death"]
  expect tab.is_visible("Suggests 2 links among relatives.")
}

test "undoing a link restores the ranges, and asks the question again" {
  tab = open_tab("/?a=26&b=58")
  (facts, figures) = (tab.texts(css(".fact dd")), counts(tab))
  tab.click("Same person")
  tab.click("Undo last answer")
  expect tab.texts(css(".shifts .years"))
    == ["1818 → 1816–1821", "1763–1805 → 1761–1808", "1738–1805 → 1736–1808"]
  expect tab.is_visible("Reopens 1 pair that it had ruled out.")
  expect tab.texts(css(".fact dd")) == facts and counts(tab) == figures
  expect not tab.is_visible("Undo last answer")
}

test "each answer moves a pair out of those that are waiting" {
  tab = open_tab("/")
  [waiting, 0, ruled_out] = counts(tab) else panic("nothing has been answered")
  tab.press("u")
  expect counts(tab) == [waiting - 1, 1, ruled_out]
  expect tab.texts(css(".unsure small")) == ["bride, 1812 · died 1821"]
  expect tab.is_visible("No birth years changed.")
  tab.press("d")
  expect counts(tab) == [waiting - 2, 2, ruled_out + 1]
  expect tab.texts(css(".next .more")) == ["and {waiting - 6} more"]
}

test "a pair that was set aside can be answered later" {
  tab = open_tab("/")
  tab.click("Unsure")
  tab.click(css(".unsure a"))
  expect tab.texts(css("h1")) == ["Is this the same Maria de Boer?"] and tab.is_disabled("Unsure")
  tab.press("s")
  expect tab.count(css(".unsure")) == 0
}

test "the keys can't give an answer that the buttons refuse, or undo what isn't there" {
  tab = open_tab("/?a=6&b=20")
  for key in ["s", "u", "z"] { tab.press(key) }
  expect counts(tab)[1] == 0
  tab.press("d")
  tab.press("d")
  tab.press("z")
  expect counts(tab)[1] == 1
}

test "another tab's answer replaces this tab's report" {
  first = open_tab("/")
  second = open_tab("/")
  first.click("Same person")
  expect first.count(css(".changes")) == 1
  second.click("Undo last answer")
  expect first.count(css(".changes")) == 0 and counts(first)[1] == 0
}

test "the report follows an undo on another screen, and goes when an entry is withdrawn" {
  tab = with_books(rival_deaths)
  answer(tab, 0, 1, "Different")
  expect tab.texts(css(".changes h2")) == ["Different: Jan Smit"]
  for target in ["Answers", "Undo answer 1", "Queue"] { tab.click(target) }
  expect tab.texts(css(".changes h2")) == ["Undone: Jan Smit"]
  tab.click("Books")
  tab.click("Withdraw D, p. 3")
  tab.type("Reason", "Wrong page")
  tab.press("enter")
  tab.click("Queue")
  expect tab.count(css(".changes")) == 0 and counts(tab)[0] == 1
}
