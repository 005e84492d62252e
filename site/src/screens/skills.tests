import json
import test_tabs { css, open_tab }
import ../page_helpers { saved_bank }
import ../rules/helpers { ada, bank_of, brief_for, graphs, march, variant }

with test_tabs

test "a skill's target decides where it's short" {
  tab = open_tab("/skills")
  tab.click("Edit Data structures")
  tab.type("Families wanted in each band", "5")
  tab.click("Save")
  expect tab.texts(css(".gauge"))[3..6] == ["2 of 5", "5", "2 of 5"]
}

test "only a skill that nothing uses can be removed" {
  tab = open_tab("/skills")
  tab.click("New skill")
  tab.type("Name", "Security")
  tab.click("Save")
  expect tab.texts(css(".gauge.out")) == ["0 of 3", "0 of 3", "0 of 3"]
  tab.click("Remove Security")
  tab.click("Remove SQL")
  expect tab.is_visible("Edit SQL") and not tab.is_visible("Edit Security")
}

test "removing a skill leaves a bank's only booking as it was" {
  maze = variant(1, 1, [graphs])
  var bank = bank_of([copy maze])
  _ = bank.book(march(2) + 10h, brief_for(ada, [graphs]), [maze], march(1))
  tab = open_tab("/skills")
  tab.store(:unsent, "bank", json.encode(bank))
  tab.click("Remove Design")
  expect tab.is_visible("Edit SQL") and not tab.is_visible("Edit Design")
  saved = saved_bank(tab)
  expect saved.schedule == bank.schedule
}
