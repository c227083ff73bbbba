// Steps that the page's tests share.
import test_tabs { BrowserTab, css }

pub fn answer(tab: BrowserTab, a: Int, b: Int, verdict: Str) {
  tab.visit("/?a={a}&b={b}")
  tab.click(verdict)
}

pub fn link(tab: BrowserTab, a: Int, b: Int) { answer(tab, a, b, "Same person") }

pub fn downloaded(tab: BrowserTab) -> (Text, Text) {
  file = tab.downloads().last() else panic("nothing was downloaded")
  (file.name, file.text())
}

// What a chart says of each of its lines, as in "Born 1815, died 1871".
pub fn chart_years(tab: BrowserTab) -> List<Text> {
  List.filled_by(tab.count(css(".lifelines .track")), i => {
    tab.attribute(css(".lifelines .line:nth-child({i + 1}) .track"), "aria-label") else "no label"
  })
}

// The mention that's marked on one of the two slips, which its link gives away.
pub fn marked(tab: BrowserTab, slip: Int) -> Int {
  address = tab.attribute(css(".slip:nth-child({slip}) a:has(mark)"), "href") else ""
  address.strip_prefix("/people/")?.to_int() else panic("a marked name leads to its person")
}
