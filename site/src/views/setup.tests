import test_tabs { css, open_tab }

with test_tabs

test "the round can't begin while a name is missing or repeated" {
  tab = open_tab("/")
  tab.click("Add a panelist")
  expect tab.is_focused("Name of panelist 5")
  expect tab.is_visible("Panelist 5 needs a name.") and tab.is_disabled("Begin the round")
  tab.type("Name of panelist 5", "ms. okafor")
  tab.press("enter")
  expect tab.is_visible("Panelist 5 needs a name that nobody else has.")
  tab.type("Name of panelist 5", "Ana")
  tab.press("enter")
  tab.click("Start my turn")
  expect tab.count(css(".sheet .written")) == 6
  expect tab.texts(css(".score")) == ["Score sealed"]
}

test "a half-filled form outlasts a reload, and removing a row leaves the others as they were" {
  tab = open_tab("/")
  tab.type("Name of panelist 3", "Ben")
  tab.type("Kind of panelist 3", "Person")
  tab.click("32")
  tab.click("Remove panelist 2")
  tab.reload()
  expect [1, 2, 3].map(n => tab.value("Name of panelist {n}")) == ["You", "Ben", "Mrs. Delgado"]
  expect tab.value("Kind of panelist 2") == "person"
  expect tab.attribute("32", "aria-pressed") == "true"
}

test "a panel has from one to eight seats" {
  tab = open_tab("/")
  for _ in 0..4 { tab.click("Remove panelist 1") }
  expect tab.is_visible("A panel needs at least one panelist.")
  for _ in 0..8 { tab.click("Add a panelist") }
  expect tab.is_disabled("Add a panelist")
}
