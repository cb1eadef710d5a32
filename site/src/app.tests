import test_tabs { css, open_tab }

test "a paper shows six answers, and no score" with test_tabs {
  tab = open_tab("/")
  expect tab.count(css(".written")) == 6
  expect tab.texts(css(".score")) == ["Score sealed"]
}
