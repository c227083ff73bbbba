// "Unknown" isn't a name.
import test_tabs { BrowserTab, css }
import ./steps { link, marked, two_jans, with_books }

with test_tabs

const father_unknown = "unknown,Anna Bos"

fn fathers_row(tab: BrowserTab) -> List<Text> {
  tab.visit("/?a=0&b=3")
  expect tab.texts(css(".wording"))[0].ends_with("son of unknown and Anna Bos.")
  tab.texts(css(".fact:nth-child(3) dd")).filter(it => not it.is_empty())
}

test "an unknown father doesn't count against a named one" {
  tab = with_books(two_jans(parents_at_birth: father_unknown))
  expect (marked(tab, 1), marked(tab, 2)) == (0, 3)
  expect tab.texts(css(".why")) == ["Fair likeness"]
  expect fathers_row(tab) == ["unknown", "Piet Smit"]
}

test "two unknown fathers don't agree, and are no reason to ask" {
  tab = with_books(two_jans(parents_at_birth: father_unknown, parents_at_death: "Unknown,Eva Kok"))
  expect tab.texts(css("h1")) == ["The queue is clear"]
  expect fathers_row(tab) == ["unknown", "Unknown"]
}

test "two unknown fathers whom the clerk has linked are still one man" {
  tab = with_books(two_jans(parents_at_birth: father_unknown, parents_at_death: "N.N.,Anna Bos"))
  link(tab, 1, 4)
  expect fathers_row(tab) == ["unknown", "unknown", "Already linked"]
}

test "an unknown father counts by any of his real names for as long as he's linked" {
  // Only a father's name can bring up the Jans, who are mentions 0 and 2.
  tab = with_books("""
    kind,book,page,date,name,father
    birth,B,1,1820-03-01,Jan Smit,NN
    death,D,2,1880-06-01,Jan Smit,Piet Smit
    birth,B,3,1790-01-01,Piet Bakker,
    death,D,4,1850-01-01,Pieter Smid,
    """)
  link(tab, 4, 5)
  expect tab.texts(css("h1")) == ["The queue is clear"]
  link(tab, 1, 4)
  expect tab.texts(css("h1")) == ["Is this the same Jan Smit?"]
  expect tab.texts(css(".finding.for")) == ["Names agree"]
  tab.click("Undo last answer")
  tab.click("Queue")
  expect tab.texts(css("h1")) == ["The queue is clear"]
}

test "his history goes by his real name, and still gives the word as written" {
  tab = with_books(two_jans(parents_at_birth: father_unknown))
  link(tab, 1, 4)
  tab.visit("/people/1")
  expect tab.texts(css("h1")) == ["Piet Smit"]
  expect tab.is_visible("Named as the father at the birth of Jan Smit. Written as “unknown”.")
}
