import test_tabs { css, open_tab }

with test_tabs

test "at dawn the net holds three balloons" {
  tab = open_tab("/")
  expect tab.texts(css("#net text")) == ["2", "2", "3"]
}
