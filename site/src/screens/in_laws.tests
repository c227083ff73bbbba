// An entry may name the parents of its subject's spouse.
import test_tabs { BrowserTab, css }
import ./steps { downloaded, export_of_all, with_books }

with test_tabs

// Eva is mention 1, and her parents are 2 and 3.
fn with_entry(kind: Str) -> BrowserTab {
  with_books("""
    kind,book,page,date,place,name,sex,age,spouse,spouse_father,spouse_mother
    {kind},B,2,1856-06-01,Westerveen,Jan Smit,m,56,Eva Kok,Hendrik Kok,late Maria Bos
    """)
}

// The one event in someone's history, which both exports have to give as the screen does.
fn event_of(tab: BrowserTab, mention: Int) -> Text {
  tab.visit("/people/{mention}")
  shown = tab.texts(css(".events p")).join("")
  tab.click("Export life history")
  line = "1 June 1856: {shown}\n"
  expect downloaded(tab).1.contains(line) and export_of_all(tab).contains(line)
  shown
}

test "a widow's parents are named at her husband's death, and not at hers" {
  tab = with_entry("death")
  expect [1, 2, 3].map(mention => event_of(tab, mention)) == [
    "Named as the wife at the death of Jan Smit in Westerveen.",
    "Named as the father of Eva Kok at the death of Jan Smit in Westerveen.",
    "Named as the late mother of Eva Kok at the death of Jan Smit in Westerveen.",
  ]
}

test "a bride's father is named at her marriage" {
  expect event_of(with_entry("marriage"), 2)
    == "Named as the father at the marriage of Eva Kok in Westerveen."
}
