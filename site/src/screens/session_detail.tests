import test_tabs { css, open_tab }

with test_tabs

test "a past session shows the wording that was asked, and a booked one the latest" {
  tab = open_tab("/sessions/2")
  expect tab.texts(css(".wording"))[1].ends_with("and its longest single outage.")
  expect tab.is_visible("This has been reworded since")
  expect tab.is_visible("Retired on Feb 27, 2027: Leaked")
  tab.visit("/sessions/11")
  expect tab.texts(css(".wording"))[0].ends_with("how many minutes the service was down in all.")
  expect not tab.is_visible("This has been reworded since")
}

test "the time bar gives each question its share of the session" {
  tab = open_tab("/sessions/8")
  expect tab.texts(css(".coverage > span"))
    == ["Concurrency", "System design", "SQL", "50 of 60 minutes"]
  expect tab.texts(css(".time-bar small")) == ["20 min", "30 min"]
  expect (tab.attribute(css(".time-bar div:last-child"), "style") else "").contains("50")
}
