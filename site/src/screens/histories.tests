// Life histories, on screen and in exports.
import test_tabs { BrowserTab, css, open_tab, role, wait }
import ./steps {
  answer, chart_years, downloaded, drop_file, export_of_all, link, rival_deaths, sheet_field,
  with_books, with_sheet,
}

with test_tabs

// In the sample, the second Pieter Visser is mention 20 at his birth, 46 at his wedding, 53 at his
// son's birth and 87 at his death.
fn with_pieter_linked() -> BrowserTab {
  tab = open_tab("/")
  for other in [87, 46, 53] { link(tab, 20, other) }
  tab.visit("/people/53")
  tab
}

test "a life lists its events in order of date, each with its source" {
  tab = with_pieter_linked()
  expect tab.texts(css("hgroup p")) == ["Born 1815 · died 1871 · 4 entries"]
  expect tab.texts(css(".events time"))
    == ["17 June 1815", "10 May 1840", "22 July 1841", "25 March 1871"]
  expect tab.texts(css(".events cite"))
    == ["Births I, p. 31", "Marriages II, p. 19", "Births III, p. 4", "Deaths IV, p. 12"]
  expect tab.is_visible(
    "Married Grietje Smit in Westerveen. Stated age 25. Written as “Pieter Visscher”."
  )
  expect tab.is_visible("The entries name 2 fathers who aren't linked as one person.")
}

test "the family's chart leads to each relative" {
  tab = open_tab("/people/20")
  expect tab.texts(css(".lifelines .label"))
    == ["Johannes Visser father", "Maria de Boer mother", "Pieter Visser"]
  tab.click("Johannes Visser")
  expect tab.texts(css("hgroup p")) == ["Born 1781–1786 · died 1815–1896 · 1 entry"]
}

test "the family's chart has each relative's years, with the eldest of a kind first" {
  // The skipper's son is only named at a wedding in 1840, but was born before his daughter.
  tab = open_tab("/")
  for other in [27, 36, 47] { link(tab, 0, other) }
  tab.visit("/people/0")
  (labels, years) = (tab.texts(css(".lifelines .label")), chart_years(tab))
  expect List.filled_by(labels.size, i => "{labels[i]}: {years[i]}") == [
    "Pieter Visser father: Born 1701–1773, died 1780–1883",
    "Pieter Visser father: Born 1701–1773, died 1780–1823",
    "Anna Bakker mother: Born 1726–1773, died 1781–1883",
    "Anna Bakker mother: Born 1726–1773, died 1781–1883",
    "Jan Visser: Born 1781–1786, died 1823–1896",
    "Maria de Boer spouse: Born 1785–1790, died 1812–1900",
    "Maria Dekker spouse: Born 1792–1797, died 1823–1907",
    "Maria de Boer had a child with: Born 1757–1804, died 1812–1840",
    "Maria de Boer had a child with: Born 1763–1805, died 1818–1915",
    "Pieter Visscher child: Born 1812–1817, died 1840–1927",
    "Anna Visser child: Born 1818, died 1818–1928",
  ]
}

test "a life history is exported with its citations" {
  tab = with_pieter_linked()
  tab.click("Export life history")
  (name, text) = downloaded(tab)
  expect name == "Pieter Visser, born 1815.txt"
  expect text.lines().filter_map(line => line.strip_prefix("  Source: "))
    == ["Births I, p. 31", "Marriages II, p. 19", "Births III, p. 4", "Deaths IV, p. 12"]
}

test "anyone can be compared by hand, whatever their name" {
  tab = open_tab("/people/15")
  tab.type("Compare with someone else", "hendrik de")
  tab.click(role(:option, "Hendrik Dekker (bride's father, 1823)"))
  expect tab.texts(css("h1")) == ["Are Jan Smit and Hendrik Dekker one person?"]
  tab.press("d")
  expect tab.texts(css(".changes h2")) == ["Different: Jan Smit and Hendrik Dekker"]
}

test "someone can be compared with any of forty namesakes" {
  rows = List.filled_by(40, i => "birth,B,{i},{1800 + i},Jan Smit\n").join("")
  sheet = "kind,book,page,date,name\nbirth,B,1,1800,Hans Smit\n{rows}"
  tab = with_sheet("")
  drop_file(tab, "births.csv", sheet.bytes)
  tab.click("Open as new books")
  tab.visit("/people/0")
  tab.type("Compare with someone else", "Jan Smit")
  expect tab.count(role(:option)) == 40
}

test "a name in an entry leads to its life, and a wrong address says so" {
  tab = open_tab("/")
  tab.click("Anna Bakker")
  expect tab.texts(css("h1")) == ["Anna Bakker"] and tab.address() == "/people/2"
  tab.visit("/people/99")
  expect tab.is_visible("These books have nobody at that address.")
}

test "the list of people puts the fullest life first, and exports everyone" {
  tab = with_pieter_linked()
  tab.click("People")
  expect tab.texts(css("hgroup p"))
    == ["99 names in the books, which your links have brought to 96 people."]
  expect tab.texts(css("tbody tr:first-child td")) == [
    "Pieter Visser",
    "1815",
    "1871",
    "Johannes Visser, Jan Visscher, Maria de Boer",
    "Grietje Smit",
    "4",
  ]
  tab.click("Export all life histories")
  lines = downloaded(tab).1.lines()
  expect lines.count(line => line.starts_with("Born: ")) == 96
  expect lines.count(line => line.starts_with("  Source: ")) == 99
}

test "everyone is exported in good time, with 780,900 pairs waiting" {
  set_time_limit(60s)
  rows =
    List.filled_by(1000, i => "birth,Births,{i + 1},{1800 + i / 10},Jan Smit,m,Piet Smit,Anna Bos")
  tab = with_sheet("")
  tab.paste(sheet_field, "kind,book,page,date,name,sex,father,mother\n{rows.join("\n")}")
  tab.click("Open as new books")
  expect tab.texts(css(".progress dd"))[0] == "780,900"
  tab.click("People")
  tab.click("Export all life histories")
  text = downloaded(tab).1
  lines = text.lines()
  expect lines.count(line => line.starts_with("Born: ")) == 3000

  // Each pair is counted for both of its people.
  cautions = lines.filter_map(
    line => (try line.strip_prefix("Caution: ")).cut(' ').0.replace(",", "").to_int()
  )
  expect cautions.sum() == 2 * 780_900
}

// Eva is mention 1, and her parents are 2 and 3.
fn with_in_laws(kind: Str) -> BrowserTab {
  with_books("""
    kind,book,page,date,place,name,sex,age,spouse,spouse_father,spouse_mother
    {kind},B,2,1856-06-01,Westerveen,Jan Smit,m,56,Eva Kok,Hendrik Kok,late Maria Bos
    """)
}

// The one event in someone's history, which both exports have to give as the screen does.
fn event_of(tab: BrowserTab, mention: Int) -> Text {
  tab.visit("/people/{mention}")
  shown = tab.texts(css(".events p")).join("")
  tab.click("Export life history")
  line = "1 June 1856: {shown}\n"
  expect downloaded(tab).1.contains(line) and export_of_all(tab).contains(line)
  shown
}

test "a widow's parents are named at her husband's death, and not at hers" {
  tab = with_in_laws("death")
  expect [1, 2, 3].map(mention => event_of(tab, mention)) == [
    "Named as the wife at the death of Jan Smit in Westerveen.",
    "Named as the father of Eva Kok at the death of Jan Smit in Westerveen.",
    "Named as the late mother of Eva Kok at the death of Jan Smit in Westerveen.",
  ]
}

test "a bride's father is named at her marriage" {
  expect event_of(with_in_laws("marriage"), 2)
    == "Named as the father at the marriage of Eva Kok in Westerveen."
}

// The Piets are mentions 1 and 3, and the Annas are 2 and 4.
const birth_and_wedding = """
  kind,book,page,date,name,father,mother,spouse
  birth,B,1,1820-03-01,Jan Smit,Piet Smit,Anna Bos,
  marriage,M,2,1815-05-01,Piet Smit,,,Anna Bos
  """

// The lines of the father's export that list an Anna Bos as a relative.
fn annas(tab: BrowserTab) -> List<Text> {
  tab.visit("/people/1")
  wait(2s)
  tab.click("Export life history")
  downloaded(tab).1.lines().filter(line => line.contains(": Anna Bos (")).map(line => "{line}")
}

fn titles(tab: BrowserTab) -> List<Text> { annas(tab).map(line => "{line.cut(':').0}") }

test "a child's parents aren't spouses until both are linked to a wedding" {
  tab = with_books(birth_and_wedding)
  expect annas(tab) == ["Had a child with: Anna Bos (born 1765–1807, died 1820–1917)"]
  link(tab, 1, 3)
  expect titles(tab) == ["Spouse", "Had a child with"]
  link(tab, 2, 4)
  expect titles(tab) == ["Spouse"]
  tab.visit("/")
  tab.click("Undo last answer")
  expect titles(tab) == ["Spouse", "Had a child with"]
}

test "the chart, the list of people and the comparison don't call them spouses either" {
  tab = with_books(birth_and_wedding)
  tab.visit("/people/1")
  expect tab.texts(css(".lifelines .label"))
    == ["Piet Smit", "Anna Bos had a child with", "Jan Smit child"]
  tab.visit("/people")
  expect tab.texts(css("thead th"))[4] == "Spouses or co-parents"
  tab.visit("/?a=1&b=3")
  expect tab.texts(css(".fact dt"))[2] == "Spouse or co-parent"
  expect tab.texts(css(".finding.for")) == ["Names agree"]
}

test "a suggestion only speaks of a marriage for whoever had one" {
  // The later Piets are mentions 6 and 8, and their Annas are 7 and 9.
  tab = with_books("""
    {birth_and_wedding}
    birth,B,3,1822-03-01,Kees Smit,Piet Smit,Anna Bos,
    death,D,4,1850-01-01,Piet Smit,,,Anna Bos
    """)
  for anna in [4, 7, 9] { link(tab, 2, anna) }
  for (a, b, reason) in [
    (1, 6, "Both had a child with"),
    (3, 8, "Both are named as the spouse of"),
    (1, 3, "One was married to, and the other had a child with,"),
    (3, 1, "One was married to, and the other had a child with,"),
  ] {
    tab.visit("/?a={a}&b={b}")
    expect tab.texts(css(".why span"))
      == ["Strong likeness", "Suggested by your links. {reason} the same Anna Bos."]
  }
}

test "undecided links are counted alike on screen and in both exports" {
  tab = with_books(rival_deaths)
  answer(tab, 0, 1, "Unsure")
  (one, two) = ("1 possible link is still undecided.", "2 possible links are still undecided.")
  everyone = export_of_all(tab)
  for mention, caution in [two, one, one] {
    tab.visit("/people/{mention}")
    expect tab.texts(css(".doubt")) == [caution]
    tab.click("Export life history")
    history = downloaded(tab).1
    expect history.ends_with("Caution: {caution}\n") and everyone.contains(history)
  }
}
