import test_tabs { css, open_tab }

with test_tabs

test "a skill's target decides where it's short" {
  tab = open_tab("/skills")
  tab.click("Edit Data structures")
  tab.type("Families wanted in each band", "5")
  tab.click("Save")
  expect tab.texts(css(".gauge"))[3..6] == ["2 of 5", "5", "2 of 5"]
}

test "only a skill that nothing uses can be removed" {
  tab = open_tab("/skills")
  tab.click("New skill")
  tab.type("Name", "Security")
  tab.click("Save")
  expect tab.texts(css(".gauge.out")) == ["0 of 3", "0 of 3", "0 of 3"]
  tab.click("Remove Security")
  tab.click("Remove SQL")
  expect tab.is_visible("Edit SQL") and not tab.is_visible("Edit Security")
}
