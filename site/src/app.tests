import test_tabs { css, open_tab }

test "the board begins with every solution standing" with test_tabs {
  tab = open_tab("/")
  expect tab.texts(css(".count")) == ["144"]
  expect tab.count(css(".mark.standing")) == 144
  expect tab.texts(css(".tally")) == ["6 suspects · 6 methods · 4 motives"]
}
