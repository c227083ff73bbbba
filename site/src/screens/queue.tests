// In the sample, mentions 6, 20 and 23 are the births of three Pieter Vissers, 17 is the death of
// the first, and 46 is the wedding of the second.
import test_tabs { css, open_tab, role }
import ./steps { link }

with test_tabs

test "the first question shows both entries, with the name in question marked" {
  tab = open_tab("/")
  expect tab.texts(css("h1")) == ["Is this the same Maria de Boer?"]
  expect tab.texts(css(".slip cite")) == ["Marriages I, p. 3", "Deaths I, p. 48"]
  expect tab.texts(css(".slip mark")) == ["Maria de Boer", "Maria de Boer"]
  expect tab.texts(css(".why")) == ["Strong likeness"]
}

test "a link brings up her relatives, and outlasts a reload" {
  tab = open_tab("/")
  tab.click("Same person")
  tab.reload()
  expect tab.texts(css("h1")) == ["Is this the same Cornelis de Boer?"]
  expect tab.is_visible(
    "Suggested by your links. Both are named as a parent of the same Maria de Boer."
  )
}

test "a double click answers only one question" {
  tab = open_tab("/")
  tab.double_click("Same person")
  expect tab.texts(css("h1")) == ["Is this the same Cornelis de Boer?"]
}

test "a pair that's already one person takes no answer" {
  tab = open_tab("/?a=6&b=17")
  tab.click("Same person")
  tab.visit("/?a=6&b=17")
  expect tab.is_visible("Your links have already made these one person.")
  expect tab.is_disabled("Same person")
    and tab.is_disabled("Different")
    and tab.is_disabled("Unsure")
}

test "an address that names no such mentions shows the next question" {
  tab = open_tab("/?a=-1&b=9999")
  expect tab.texts(css("h1")) == ["Is this the same Maria de Boer?"]
}

test "two tabs that answer in turn can't make a life impossible between them" {
  first = open_tab("/?a=6&b=17")
  second = open_tab("/?a=20&b=17")
  first.click("Same person")
  expect second.has_text(role(:alert), "Two births") and second.is_disabled("Same person")
}

test "the comparison gives both people's facts, and what a link would leave of their years" {
  // She's 24 in 1812 and 35 in 1821, each give or take two years.
  tab = open_tab("/")
  expect tab.texts(css(".fact dt")) == ["Born", "Died", "Father", "Mother", "Spouse or co-parent"]
  expect tab.texts(css(".fact .left"))
    == ["1785–1790", "1812–1900", "Cornelis de Boer", "Grietje Smit", "Jan Visser"]
  expect tab.texts(css(".fact .right"))
    == ["1783–1788", "1821", "Cornelis de Boer", "Grietje Smit", "Jan Visser"]
  expect tab.texts(css(".fact .finding"))
    == ["1785–1788 if linked", "1821 if linked", "Names agree", "Names agree", "Names agree"]
}

test "cousins differ in their parents, and a link's other records are listed" {
  tab = open_tab("/?a=23&b=46")
  expect tab.texts(css(".fact .finding"))[2..] == ["Names differ", "Names differ", ""]
  expect tab.texts(css(".fact .left"))[2..] == ["Kornelis Visser", "Anna Smit", "—"]
  expect tab.texts(css(".fact .right"))[2..] == ["Jan Visscher", "Maria de Boer", "Grietje Smit"]
  tab.visit("/?a=20&b=46")
  tab.click("Same person")
  tab.visit("/?a=46&b=53")
  expect tab.texts(css(".fact .left")).last() == "born 1815"
}

test "the chart draws each range where the years put it" {
  // The chart runs from 1780 to 1829, so each year is a fiftieth of it.
  tab = open_tab("/")
  expect tab.texts(css(".lifelines .label")) == ["bride, 1812", "died 1821", "as one life"]
  expect tab.texts(css(".years span")) == ["1780", "1790", "1800", "1810", "1820"]
  expect tab.attribute(css(".main .born"), "style") == "left: 10%; right: 82%;"
  expect tab.attribute(css(".main .alive"), "style") == "left: 18%; right: 18%;"
  expect tab.attribute(css(".main .died"), "style") == "left: 82%; right: 16%;"
  expect tab.attribute(css(".main .kind-marriage"), "style") == "left: 65%;"
}

test "a pair that's ruled out isn't drawn as one life" {
  tab = open_tab("/?a=6&b=20")
  expect tab.texts(css(".lifelines .label")) == ["born 1813", "born 1815"]
  expect tab.texts(css(".fact .finding")).first() == "No year in common"
}

test "the chart has no mark for an entry that doesn't show someone alive" {
  // The first is the father at a birth, and the second is only named at his daughter's wedding.
  tab = open_tab("/?a=27&b=59")
  expect tab.count(css(".line:nth-child(1) .mark")) == 1
  expect tab.count(css(".line:nth-child(2) .mark")) == 0
}

test "a suggestion names the child that two people share, before their spouse" {
  tab = open_tab("/")
  link(tab, 26, 58)
  link(tab, 27, 59)
  tab.visit("/?a=28&b=60")
  expect tab.has_text(css(".why"), "Both are named as a parent of the same Anna Visser.")
}

test "a key that's held down answers only one question" {
  tab = open_tab("/")
  tab.key_down("s")
  tab.key_repeat("s")
  tab.key_up("s")
  expect tab.texts(css(".progress dd"))[1] == "1"
}
