import test_tabs { css, open_tab, role }
import ../screens/steps { backup_of, with_backup, withdraw }

with test_tabs

// As the first release saved it. Its second link can't be true.
const older_work = """
  \{"registry":\{"entries":[
  \{"kind":"birth","book":"B","page":"1","date":\{"year":1820},"subject":\{"name":"Jan"}},
  \{"kind":"death","book":"D","page":"2","date":\{"year":1880},"subject":\{"name":"Jan"}},
  \{"kind":"birth","book":"B","page":"3","date":\{"year":1822},"subject":\{"name":"Jan"}}
  ],"answers":[
  \{"a":0,"b":1,"verdict":"same"},
  \{"a":2,"b":1,"verdict":"same"},
  \{"a":0,"b":2,"verdict":"different"}
  ]},"truth":[]}
  """

test "older work loses only the link that can't be true, and the page says so until it's dismissed" {
  tab = open_tab("/")
  expect tab.count(css(".taken-back")) == 0
  tab.store(:unsent, "work", older_work)
  tab.visit("/answers")
  expect tab.texts(css("tbody td:nth-child(3)")) == ["Different", "Same person"]
  expect tab.has_text(role(:alert), "has taken back 1 answer that can't be true")
  tab.click("Undo answer 2")
  tab.reload()
  expect tab.texts(css(".taken-back small")) == ["born 1822 · died 1880"]
  tab.click(css(".taken-back a"))
  expect tab.has_text(css(".question"), "Ruled out. Two births.")
  tab.click("Dismiss")
  tab.reload()
  expect tab.count(css(".taken-back")) == 0 and tab.texts(css(".progress dd"))[1] == "1"
}

test "a link that was taken back isn't listed while one of its entries is withdrawn" {
  tab = open_tab("/answers")
  tab.store(:unsent, "work", older_work)
  tab.click("Undo answer 2")
  withdraw(tab, 2, "Wrong page")
  expect tab.is_visible("Reason: Wrong page") and tab.count(css(".taken-back")) == 0
  tab.click("Put back B, p. 3")
  expect tab.texts(css(".taken-back small")) == ["born 1822 · died 1880"]
}

test "an older entry whose ages can't be true is shown as written, and says that they aren't used" {
  tab = open_tab("/")
  tab.store(
    :unsent,
    "work",
    """
      \{"registry":\{"entries":[
      \{"kind":"marriage","book":"M","page":"1","date":\{"year":1850,"month":12,"day":31},
      "subject":\{"name":"Jan","age":10},"spouse":\{"name":"Anna"}},
      \{"kind":"death","book":"D","page":"2","date":\{"year":1880},"subject":\{"name":"Jan","age":60}}
      ],"answers":[]}}
      """,
  )

  doubt = "This entry's ages can't all be true, so they aren't used."
  tab.visit("/?a=0&b=2")
  expect tab.texts(css(".slip .note")) == [doubt]
  tab.click("Same person")
  tab.visit("/people/0")
  expect tab.texts(css("hgroup p")) == ["Born 1817–1822 · died 1880 · 2 entries"]
  expect tab.texts(css(".events p"))
    == ["Married Anna. Stated age 10. {doubt}", "Died. Stated age 60."]
}

test "a backup keeps an answer that was taken back, in the form that it has always had" {
  taken_back = `"withdrawn":[{"a":0,"b":1,"verdict":"same"}]`
  tab = with_backup("""
    \{"registry":\{"entries":[
    \{"kind":"birth","book":"B","page":"1","date":\{"year":1820},"subject":\{"name":"Jan"}},
    \{"kind":"birth","book":"B","page":"2","date":\{"year":1822},"subject":\{"name":"Jan"}}
    ],"answers":[]},"edition":5,{taken_back}}
    """)
  expect tab.has_text(css(".taken-back"), "has taken back 1 answer")
  expect backup_of(tab).contains(taken_back)
  tab.click("Dismiss")
  tab.reload()
  expect tab.count(css(".taken-back")) == 0
}
