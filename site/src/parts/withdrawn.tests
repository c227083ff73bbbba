import test_tabs { css, open_tab, role }

with test_tabs

// As the first release saved it. Its second link can't be true.
const older_work = """
  \{"registry":\{"entries":[
  \{"kind":"birth","book":"B","page":"1","date":\{"year":1820},"subject":\{"name":"Jan"}},
  \{"kind":"death","book":"D","page":"2","date":\{"year":1880},"subject":\{"name":"Jan"}},
  \{"kind":"birth","book":"B","page":"3","date":\{"year":1822},"subject":\{"name":"Jan"}}
  ],"answers":[
  \{"a":0,"b":1,"verdict":"same"},
  \{"a":2,"b":1,"verdict":"same"},
  \{"a":0,"b":2,"verdict":"different"}
  ]},"truth":[]}
  """

test "older work loses only the link that can't be true, and the page says so until it's dismissed" {
  tab = open_tab("/")
  expect tab.count(css(".withdrawn")) == 0
  tab.store(:unsent, "work", older_work)
  tab.visit("/answers")
  expect tab.texts(css("tbody td:nth-child(3)")) == ["Different", "Same person"]
  expect tab.has_text(role(:alert), "has taken back 1 answer that can't be true")
  tab.click("Undo answer 2")
  tab.reload()
  expect tab.texts(css(".withdrawn small")) == ["born 1822 · died 1880"]
  tab.click(css(".withdrawn a"))
  expect tab.has_text(css(".question"), "Ruled out. Two births.")
  tab.click("Dismiss")
  tab.reload()
  expect tab.count(css(".withdrawn")) == 0 and tab.texts(css(".progress dd"))[1] == "1"
}
