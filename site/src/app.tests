import test_tabs { css, open_tab }

with test_tabs

test "the page opens on a link that needs work" {
  tab = open_tab("/")
  expect tab.has_text(css(".verdict h2"), "Link fails")
  expect tab.has_text(css(".obstacle"), "Miller's Ridge")
  expect tab.texts(css(".antenna text")) == ["30 m", "28 m"]
}
