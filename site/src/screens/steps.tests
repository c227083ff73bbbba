// Steps that the page's tests share.
import test_tabs { BrowserTab }

pub fn answer(tab: BrowserTab, a: Int, b: Int, verdict: Str) {
  tab.visit("/?a={a}&b={b}")
  tab.click(verdict)
}

pub fn link(tab: BrowserTab, a: Int, b: Int) { answer(tab, a, b, "Same person") }

pub fn downloaded(tab: BrowserTab) -> (Text, Text) {
  file = tab.downloads().last() else panic("nothing was downloaded")
  (file.name, file.text())
}
