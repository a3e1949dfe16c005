import test_tabs { css, open_tab }

with test_tabs

test "the page opens on a neighborhood" {
  tab = open_tab("/")
  expect tab.texts(css("h1")) == ["Home by Lamplight"]
  expect tab.count(css(".road")) == 1
}
