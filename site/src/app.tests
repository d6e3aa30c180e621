import test_tabs { css, open_tab, wait }

with test_tabs

test "the message is the phrases that can be seen on the paper" {
  tab = open_tab("/")
  expect tab.count(css(".phrase span")) == 15
  for line in ["row 2", "column 3", "row 4", "row 3"] { tab.click("Pleat {line}") }
  wait(1s)
  expect tab.texts(css(".phrase span")) == ["I", "am", "so", "sorry"]
  expect tab.texts(css(".message")) == ["I am so sorry"]

  tab.click("Pleat row 3")
  expect tab.texts(css(".message")) == ["I am not one penny so sorry"]
}
