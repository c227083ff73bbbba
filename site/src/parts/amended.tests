import json
import test_tabs { BrowserTab, becomes_true, css, open_tab }
import ../books/invented { Books }
import ../books/work { Work }
import ../rules/answers { Answer }
import ../rules/entries { Entry }
import ../rules/samples { birth, correction, death, named }
import ../screens/steps { downloaded }

with test_tabs

const shown: List<Text> = [
  "Date: written as 1865, corrected to 1856.",
  "Deceased's name: written as “Jan Kok”, corrected to “Jan Smid”.",
  "Reason: Misread",
]

// The death's name is corrected to a spelling that neither book has, and its Jan is linked.
fn with_correction(address: Str) -> BrowserTab {
  var work =
    Work.of(Books { entries: [birth("1800", "Jan Smit"), death("1865", named("Jan Kok"))] })
  mended = Entry { ..death("1856", named("Jan Smid")), page: "65" }
  expect work.registry.correct(1, correction(mended))
  expect work.registry.give(Answer { a: 0, b: 1, verdict: :same })
  tab = open_tab(address)
  tab.store(:unsent, "work", json.encode(work))
  tab
}

test "a pair quotes an entry as transcribed, with the changes and the reason beside it" {
  tab = with_correction("/?a=0&b=1")
  expect tab.texts(css(".slip .kind"))[1] == "Death, 1865"
  expect tab.texts(css(".slip .wording"))[1] == "In 1865 died Jan Kok."
  expect tab.texts(css(".slip:nth-child(2) .amended div")) == shown
  expect tab.count(css(".amended")) == 1
}

test "so does Books, whose search finds it by the correction too" {
  tab = with_correction("/books")
  tab.type(css("input[type=search]"), "smid")
  expect becomes_true(2s, () => tab.texts(css(".wording")) == ["In 1865 died Jan Kok."])
  expect tab.texts(css("tbody td"))[1] == "1865" and tab.texts(css(".amended div")) == shown
}

test "a history goes by the correction, and gives what was written with the citation" {
  tab = with_correction("/people/0")
  expect tab.texts(css(".events time")) == ["1800", "1856"]
  expect tab.texts(css(".events p")) == ["Born.", "Died. Written as “Jan Kok”."]
  expect tab.texts(css(".events li:nth-child(2) cite + .amended div")) == shown
  tab.click("Export life history")
  expect downloaded(tab).1.ends_with("  Source: Death, p. 65\n    {shown.join("\n    ")}\n")
}
