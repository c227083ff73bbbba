// Two people are only called spouses if an entry names them as a couple.
import test_tabs { BrowserTab, css, wait }
import ./steps { downloaded, link, with_books }

with test_tabs

// The Piets are mentions 1 and 3, and the Annas are 2 and 4.
const birth_and_wedding = """
  kind,book,page,date,name,father,mother,spouse
  birth,B,1,1820-03-01,Jan Smit,Piet Smit,Anna Bos,
  marriage,M,2,1815-05-01,Piet Smit,,,Anna Bos
  """

// The lines of the father's export that list an Anna Bos as a relative.
fn annas(tab: BrowserTab) -> List<Text> {
  tab.visit("/people/1")
  wait(2s)
  tab.click("Export life history")
  downloaded(tab).1.lines().filter(line => line.contains(": Anna Bos (")).map(line => "{line}")
}

fn titles(tab: BrowserTab) -> List<Text> { annas(tab).map(line => "{line.cut(':').0}") }

test "a child's parents aren't spouses until both are linked to a wedding" {
  tab = with_books(birth_and_wedding)
  expect annas(tab) == ["Had a child with: Anna Bos (born 1765–1807, died 1820–1917)"]
  link(tab, 1, 3)
  expect titles(tab) == ["Spouse", "Had a child with"]
  link(tab, 2, 4)
  expect titles(tab) == ["Spouse"]
  tab.visit("/")
  tab.click("Undo last answer")
  expect titles(tab) == ["Spouse", "Had a child with"]
}

test "the chart, the list of people and the comparison don't call them spouses either" {
  tab = with_books(birth_and_wedding)
  tab.visit("/people/1")
  expect tab.texts(css(".lifelines .label"))
    == ["Piet Smit", "Anna Bos had a child with", "Jan Smit child"]
  tab.visit("/people")
  expect tab.texts(css("thead th"))[4] == "Spouses or co-parents"
  tab.visit("/?a=1&b=3")
  expect tab.texts(css(".fact dt"))[2] == "Spouse or co-parent"
  expect tab.texts(css(".finding.for")) == ["Names agree"]
}

test "a suggestion only speaks of a marriage for whoever had one" {
  // The later Piets are mentions 6 and 8, and their Annas are 7 and 9.
  tab = with_books("""
    {birth_and_wedding}
    birth,B,3,1822-03-01,Kees Smit,Piet Smit,Anna Bos,
    death,D,4,1850-01-01,Piet Smit,,,Anna Bos
    """)
  for anna in [4, 7, 9] { link(tab, 2, anna) }
  for (a, b, reason) in [
    (1, 6, "Both had a child with"),
    (3, 8, "Both are named as the spouse of"),
    (1, 3, "One was married to, and the other had a child with,"),
    (3, 1, "One was married to, and the other had a child with,"),
  ] {
    tab.visit("/?a={a}&b={b}")
    expect tab.texts(css(".why span"))
      == ["Strong likeness", "Suggested by your links. {reason} the same Anna Bos."]
  }
}
