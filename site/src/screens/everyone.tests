import test_tabs { css }
import ./steps { downloaded, sheet_field, with_sheet }

with test_tabs

test "everyone is exported in good time, with 780,900 pairs waiting" {
  set_time_limit(60s)
  rows =
    List.filled_by(1000, i => "birth,Births,{i + 1},{1800 + i / 10},Jan Smit,m,Piet Smit,Anna Bos")
  tab = with_sheet("")
  tab.paste(sheet_field, "kind,book,page,date,name,sex,father,mother\n{rows.join("\n")}")
  tab.click("Open as new books")
  expect tab.texts(css(".progress dd"))[0] == "780,900"
  tab.click("People")
  tab.click("Export all life histories")
  text = downloaded(tab).1
  lines = text.lines()
  expect lines.count(line => line.starts_with("Born: ")) == 3000

  // Each pair is counted for both of its people.
  cautions = lines.filter_map(
    line => (try line.strip_prefix("Caution: ")).cut(' ').0.replace(",", "").to_int()
  )
  expect cautions.sum() == 2 * 780_900
}
