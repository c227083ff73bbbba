import test_tabs { css, open_tab }

with test_tabs

test "an address that isn't a screen leads back to the queue" {
  tab = open_tab("/nowhere")
  tab.click("Go to the queue")
  expect tab.count(css(".slip")) == 2
}
