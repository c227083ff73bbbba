import test_tabs { css, open_tab }
import ./books/westerveen
import ./screens/steps { downloaded, marked, with_books }

with test_tabs

test "an address that isn't a screen leads back to the queue" {
  tab = open_tab("/nowhere")
  tab.click("Go to the queue")
  expect tab.count(css(".slip")) == 2
}

test "a clerk who's never wrong clears the sample's queue, and gets whole lives" {
  set_time_limit(120s)
  truth = westerveen.books().truth
  tab = open_tab("/")
  while tab.count(css(".slip")) > 0 {
    tab.press(if truth[marked(tab, 1)] == truth[marked(tab, 2)] { "s" } else { "d" })
  }

  expect tab.is_visible("The 99 names in these books come to 39 people.")
  expect tab.texts(css(".lives .label")).has("Jan Visser b. 1782–1786")
  tab.click("Mark my answers")
  expect tab.has_text(css(".alert"), "right and 0 wrong")
  tab.visit("/people/0")
  expect tab.texts(css("hgroup p")) == ["Born 1782–1786 · died 1851 · 11 entries"]
}

test "the example in README.md runs as shown" {
  tab = with_books("""
    kind,book,page,date,name,sex,age,father,mother,spouse
    birth,Births I,14,1800-03-01,Jan Smit,m,,Piet Smit,Anna Bos,
    marriage,Marriages I,3,1825-05-01,Jan Smit,m,25,Piet Smit,Anna Bos,Eva Kok
    death,Deaths II,27,1856-06-01,Johannes Smit,m,56,late Piet Smit,late Anna Bos,Eva Kok
    """)

  expect tab.texts(css("h1")) == ["Is this the same Jan Smit?"]
  expect tab.texts(css(".slip cite")) == ["Marriages I, p. 3", "Deaths II, p. 27"]
  tab.press("f")
  expect tab.texts(css("h1")) == ["Is this the same Jan Smit?"]
  expect tab.texts(css(".slip cite")) == ["Births I, p. 14", "Marriages I, p. 3"]
  tab.press("f")
  expect tab.is_visible("The queue is clear")
  for target in ["People", "Jan Smit", "Export life history"] { tab.click(target) }
  expect downloaded(tab).1 == """
    Jan Smit
    ========
    Born: 1800
    Died: 1856
    Father: Piet Smit (born 1720–1787, died 1799–1856)
    Mother: Anna Bos (born 1745–1787, died 1800–1856)
    Spouse: Eva Kok (born 1715–1813, died 1825–1923)

    1 March 1800: Born.
      Source: Births I, p. 14

    1 May 1825: Married Eva Kok. Stated age 25.
      Source: Marriages I, p. 3

    1 June 1856: Died. Stated age 56. Written as “Johannes Smit”.
      Source: Deaths II, p. 27

    """
}

test "nothing that's clicked or typed breaks the page" {
  set_time_limit(120s)
  open_tab(each("/", "/books", "/people/0")).run_random_steps(60)
}

test "each screen fits a phone, where the answers are clear of the nav" {
  tab = open_tab("/")
  tab.resize(360, 740)
  button = tab.bounding_box("Unsure")
  expect button.y + button.height <= tab.bounding_box(css("nav")).y
  tab.click("Same person")
  for address in ["/", "/people", "/people/0", "/ruled-out", "/answers", "/books"] {
    tab.visit(address)
    expect not tab.overflows_horizontally(css("html"))
  }

  // That left the tab on the books, where an entry's sentence needs its card's whole width.
  expect tab.bounding_box(css("tbody tr:first-child .wrap")).width > 300.0
}

test "the keys work after coming to the queue by the nav, and on no other screen" {
  tab = open_tab("/people")
  tab.press("s")
  tab.click("Queue")
  tab.press("s")
  tab.click("Queue")
  tab.press("s")
  expect tab.texts(css(".progress dd"))[1] == "2"
}
