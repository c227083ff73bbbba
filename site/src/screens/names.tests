// Which names agree, and how an unknown relative counts.
import test_tabs { BrowserTab, css }
import ./steps { link, marked, progress, two_jans, with_books }

with test_tabs

// Puts a pair before the clerk, and returns what's found of the first two kinds of relative that
// they have.
fn findings(tab: BrowserTab, a: Int, b: Int) -> List<Text> {
  tab.visit("/?a={a}&b={b}")
  [3, 4].map(row => tab.texts(css(".fact:nth-child({row}) .finding")).join(""))
}

test "different surnames don't agree, whatever stands before or after them" {
  (at_birth, at_death) = each(
    (`"de Boer, Piet","van Dijk, Anna"`, `"de Vries, Piet","van Dam, Anna"`),
    ("Piet Smit Sr.,Anna Bos (?)", "Piet Bos Sr.,Anna Kok (?)"),
  )
  tab = with_books(two_jans(parents_at_birth: at_birth, parents_at_death: at_death))
  expect findings(tab, 0, 3) == ["Names differ", "Names differ"]
  expect tab.is_disabled("Same, with family")
}

test "one name agrees however it's written, and is still quoted as written" {
  tab = with_books(
    two_jans(
      child: `"Smit, Jan"`,
      parents_at_birth: `"Boer, Piet de",Anna [Bos]`,
      parents_at_death: `"Pieter de Boer, Sr.",Anna Bos (?)`,
    )
  )
  expect progress(tab) == ["3", "0", "0"]
  expect findings(tab, 0, 3) == ["Names agree", "Names agree"]
  expect tab.texts(css(".wording")) == [
    "On 1 March 1800 was born Smit, Jan, son of Boer, Piet de and Anna [Bos].",
    "On 1 June 1856 died Jan Smit, aged 56, son of Pieter de Boer, Sr. and Anna Bos (?).",
  ]
  tab.press("f")
  expect progress(tab) == ["0", "3", "0"]
}

test "two fathers who are written as a question mark neither agree nor differ" {
  tab = with_books(two_jans(parents_at_birth: "?,Anna Bos", parents_at_death: "?,Anna Bos"))
  expect findings(tab, 0, 3) == ["", "Names agree"]
  tab.press("f")
  expect progress(tab)[1] == "2" and findings(tab, 0, 3)[1] == "Already linked"
}

test "a father agrees by any of his names, for as long as they're linked" {
  // Jan is mentions 0, 3 and 7, and his father is 1, 4 and 8.
  tab = with_books("""
    kind,book,page,date,name,sex,age,father,mother,spouse
    birth,Births,1,1800-03-01,Jan Smit,m,,Peer Smit,Anna Bos,
    marriage,Marriages,2,1825-05-01,Jan Smit,m,25,Klaas Smit,Anna Bos,Eva Kok
    death,Deaths,3,1856-06-01,Jan Smit,m,56,Klaas Smit,Anna Bos,Eva Kok
    """)
  link(tab, 1, 4)
  expect findings(tab, 0, 7)[0] == "Names agree" and tab.is_visible("Strong likeness")
  tab.press("z")
  expect findings(tab, 0, 7)[0] == "Names differ" and tab.is_visible("Weak likeness")
  link(tab, 1, 4)
  link(tab, 0, 3)
  expect findings(tab, 3, 7)[0] == "Names agree"
  expect tab.texts(css(".family strong")) == ["Peer Smit and Klaas Smit", "Anna Bos", "Eva Kok"]
  tab.press("f")
  expect progress(tab)[1] == "6"
  tab.visit("/people")
  expect tab.count(css("tbody tr")) == 5
}

const father_unknown = "unknown,Anna Bos"

fn fathers_row(tab: BrowserTab) -> List<Text> {
  tab.visit("/?a=0&b=3")
  expect tab.texts(css(".wording"))[0].ends_with("son of unknown and Anna Bos.")
  tab.texts(css(".fact:nth-child(3) dd")).filter(it => not it.is_empty())
}

test "an unknown father doesn't count against a named one" {
  tab = with_books(two_jans(parents_at_birth: father_unknown))
  expect (marked(tab, 1), marked(tab, 2)) == (0, 3)
  expect tab.texts(css(".why")) == ["Fair likeness"]
  expect fathers_row(tab) == ["unknown", "Piet Smit"]
}

test "two unknown fathers don't agree, and are no reason to ask" {
  tab = with_books(two_jans(parents_at_birth: father_unknown, parents_at_death: "Unknown,Eva Kok"))
  expect tab.texts(css("h1")) == ["The queue is clear"]
  expect fathers_row(tab) == ["unknown", "Unknown"]
}

test "two unknown fathers whom the clerk has linked are still one man" {
  tab = with_books(two_jans(parents_at_birth: father_unknown, parents_at_death: "N.N.,Anna Bos"))
  link(tab, 1, 4)
  expect fathers_row(tab) == ["unknown", "unknown", "Already linked"]
}

test "an unknown father counts by any of his real names for as long as he's linked" {
  // Only a father's name can bring up the Jans, who are mentions 0 and 2.
  tab = with_books("""
    kind,book,page,date,name,father
    birth,B,1,1820-03-01,Jan Smit,NN
    death,D,2,1880-06-01,Jan Smit,Piet Smit
    birth,B,3,1790-01-01,Piet Bakker,
    death,D,4,1850-01-01,Pieter Smid,
    """)
  link(tab, 4, 5)
  expect tab.texts(css("h1")) == ["The queue is clear"]
  link(tab, 1, 4)
  expect tab.texts(css("h1")) == ["Is this the same Jan Smit?"]
  expect tab.texts(css(".finding.for")) == ["Names agree"]
  tab.click("Undo last answer")
  tab.click("Queue")
  expect tab.texts(css("h1")) == ["The queue is clear"]
}

test "his history goes by his real name, and still gives the word as written" {
  tab = with_books(two_jans(parents_at_birth: father_unknown))
  link(tab, 1, 4)
  tab.visit("/people/1")
  expect tab.texts(css("h1")) == ["Piet Smit"]
  expect tab.is_visible("Named as the father at the birth of Jan Smit. Written as “unknown”.")
}

test "any linked name compares a pair, but only an unknown relative's chooses one" {
  // The Jans are mentions 0 and 2, the first one's father is 1, and the Piet who's born is 4.
  (father, heading) =
    each(("NN", "Is this the same Jan Smit?"), ("Klaas Smit", "The queue is clear"))
  tab = with_books("""
    kind,book,page,date,name,father
    birth,B,1,1820-03-01,Jan Smit,{father}
    death,D,2,1880-06-01,Jan Smit,Piet Smit
    birth,B,3,1790-01-01,Piet Smit,
    """)
  expect tab.texts(css("h1")) == ["The queue is clear"]
  link(tab, 1, 4)
  expect tab.texts(css("h1")) == [heading]
  expect findings(tab, 0, 2)[0] == "Names agree"
}

test "fathers are compared by their names as they're read" {
  (at_birth, at_death, finding) = each(
    ("[unknown]", "Sr.", ""),
    ("N. N.", "N. N.", "Names agree"),
    ("Piet Smit Sr.", "Piet Smit Jr.", "Names agree"),
    ("Piet Smit senior", "Piet Smit", "Names differ"),
  )
  tab = with_books(two_jans(parents_at_birth: "{at_birth},", parents_at_death: "{at_death},"))
  expect findings(tab, 0, 2)[0] == finding
}

test "a child's N.N. stops agreeing once a link gives a real name, but still makes a namesake" {
  // The children are mentions 0 and 2, their fathers are 1 and 3, and Jan is 4.
  tab = with_books("""
    kind,book,page,date,name,father
    birth,B,1,1820,N.N.,Dirk Kok
    birth,B,2,1820,N.N.,Dirk Kok
    death,D,3,1821,Jan Kok,
    """)
  expect findings(tab, 1, 3)[0] == "Names agree" and tab.texts(css(".fact dt"))[2] == "Child"
  link(tab, 0, 4)
  expect findings(tab, 1, 3)[0] == "Names differ"
  tab.visit("/?a=0&b=2")
  expect tab.texts(css("h1")) == ["Is this the same Jan Kok?"]
}
