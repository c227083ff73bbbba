// In the sample, the second Pieter Visser is mention 20 at his birth, 46 at his wedding, 53 at his
// son's birth and 87 at his death.
import test_tabs { BrowserTab, css, open_tab, role }
import ./steps { chart_years, downloaded, drop_file, link, with_sheet }

with test_tabs

fn with_pieter_linked() -> BrowserTab {
  tab = open_tab("/")
  for other in [87, 46, 53] { link(tab, 20, other) }
  tab.visit("/people/53")
  tab
}

test "a life lists its events in order of date, each with its source" {
  tab = with_pieter_linked()
  expect tab.texts(css("hgroup p")) == ["Born 1815 · died 1871 · 4 entries"]
  expect tab.texts(css(".events time"))
    == ["17 June 1815", "10 May 1840", "22 July 1841", "25 March 1871"]
  expect tab.texts(css(".events cite"))
    == ["Births I, p. 31", "Marriages II, p. 19", "Births III, p. 4", "Deaths IV, p. 12"]
  expect tab.is_visible(
    "Married Grietje Smit in Westerveen. Stated age 25. Written as “Pieter Visscher”."
  )
  expect tab.is_visible("The entries name 2 fathers who aren't linked as one person.")
}

test "the family's chart leads to each relative" {
  tab = open_tab("/people/20")
  expect tab.texts(css(".lifelines .label"))
    == ["Johannes Visser father", "Maria de Boer mother", "Pieter Visser"]
  tab.click("Johannes Visser")
  expect tab.texts(css("hgroup p")) == ["Born 1781–1786 · died 1815–1896 · 1 entry"]
}

test "the family's chart has each relative's years, with the eldest of a kind first" {
  // The skipper's son is only named at a wedding in 1840, but was born before his daughter.
  tab = open_tab("/")
  for other in [27, 36, 47] { link(tab, 0, other) }
  tab.visit("/people/0")
  (labels, years) = (tab.texts(css(".lifelines .label")), chart_years(tab))
  expect List.filled_by(labels.size, i => "{labels[i]}: {years[i]}") == [
    "Pieter Visser father: Born 1701–1773, died 1780–1883",
    "Pieter Visser father: Born 1701–1773, died 1780–1823",
    "Anna Bakker mother: Born 1726–1773, died 1781–1883",
    "Anna Bakker mother: Born 1726–1773, died 1781–1883",
    "Jan Visser: Born 1781–1786, died 1823–1896",
    "Maria de Boer spouse: Born 1785–1790, died 1812–1900",
    "Maria Dekker spouse: Born 1792–1797, died 1823–1907",
    "Maria de Boer had a child with: Born 1757–1804, died 1812–1840",
    "Maria de Boer had a child with: Born 1763–1805, died 1818–1915",
    "Pieter Visscher child: Born 1812–1817, died 1840–1927",
    "Anna Visser child: Born 1818, died 1818–1928",
  ]
}

test "a life history is exported with its citations" {
  tab = with_pieter_linked()
  tab.click("Export life history")
  (name, text) = downloaded(tab)
  expect name == "Pieter Visser, born 1815.txt"
  expect text.lines().filter_map(line => line.strip_prefix("  Source: "))
    == ["Births I, p. 31", "Marriages II, p. 19", "Births III, p. 4", "Deaths IV, p. 12"]
}

test "anyone can be compared by hand, whatever their name" {
  tab = open_tab("/people/15")
  tab.type("Compare with someone else", "hendrik de")
  tab.click(role(:option, "Hendrik Dekker (bride's father, 1823)"))
  expect tab.texts(css("h1")) == ["Are Jan Smit and Hendrik Dekker one person?"]
  tab.press("d")
  expect tab.texts(css(".changes h2")) == ["Different: Jan Smit and Hendrik Dekker"]
}

test "someone can be compared with any of forty namesakes" {
  rows = List.filled_by(40, i => "birth,B,{i},{1800 + i},Jan Smit\n").join("")
  sheet = "kind,book,page,date,name\nbirth,B,1,1800,Hans Smit\n{rows}"
  tab = with_sheet("")
  drop_file(tab, "births.csv", sheet.bytes)
  tab.click("Open as new books")
  tab.visit("/people/0")
  tab.type("Compare with someone else", "Jan Smit")
  expect tab.count(role(:option)) == 40
}

test "a name in an entry leads to its life, and a wrong address says so" {
  tab = open_tab("/")
  tab.click("Anna Bakker")
  expect tab.texts(css("h1")) == ["Anna Bakker"] and tab.address() == "/people/2"
  tab.visit("/people/99")
  expect tab.is_visible("These books have nobody at that address.")
}

test "the list of people puts the fullest life first, and exports everyone" {
  tab = with_pieter_linked()
  tab.click("People")
  expect tab.texts(css("hgroup p"))
    == ["99 names in the books, which your links have brought to 96 people."]
  expect tab.texts(css("tbody tr:first-child td")) == [
    "Pieter Visser",
    "1815",
    "1871",
    "Johannes Visser, Jan Visscher, Maria de Boer",
    "Grietje Smit",
    "4",
  ]
  tab.click("Export all life histories")
  lines = downloaded(tab).1.lines()
  expect lines.count(line => line.starts_with("Born: ")) == 96
  expect lines.count(line => line.starts_with("  Source: ")) == 99
}
