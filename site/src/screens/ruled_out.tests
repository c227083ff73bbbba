import test_tabs { BrowserTab, css, open_tab, wait }
import ./steps { link }

with test_tabs

fn reasons_for(tab: BrowserTab, words: Str) -> List<Text> {
  tab.visit("/ruled-out")
  tab.type("Search", words)
  wait(1s)
  tab.texts(css("tbody tr:has(.pair) td:nth-child(2)"))
}

test "a link rules out a rival pair, until it's undone" {
  tab = open_tab("/")
  expect reasons_for(tab, "1818 1839").is_empty()
  link(tab, 26, 58)
  expect reasons_for(tab, "1818 1839") == ["Alive after death"]
  expect tab.is_visible(
    "They would marry on 3 October 1841 (Marriages II, p. 26), after dying on 6 December 1839 (Deaths II, p. 27)."
  )
  tab.visit("/")
  tab.press("z")
  expect reasons_for(tab, "1818 1839").is_empty()
}

test "a dead infant isn't the brother who was given his name" {
  expect reasons_for(open_tab("/"), "Pieter 1813 1815 again") == ["Two births"]
}
