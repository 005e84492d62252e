import test_tabs { BrowserTab, css, open_tab, role }

with test_tabs

fn record_downtime(candidate: Str, day: Str) -> BrowserTab {
  tab = open_tab("/sessions")
  tab.click("Record a past session")
  tab.type(css("#candidate"), candidate)
  tab.type(css("dialog select"), "Theo Park")
  tab.type("Date", day)
  tab.type("Time", "09:30")
  tab.type("Questions that were asked", "downtime")
  tab.click(role(:option, "Total downtime"))
  tab.press_in("Time", "enter")
  tab
}

test "a recorded session has the wording of its day, and counts as seen" {
  tab = record_downtime("Yuki Tanaka", "2027-02-01")
  expect tab.texts(css(".wording"))[0].ends_with("and its longest single outage.")
  tab.click(role(:link, "Yuki Tanaka"))
  expect tab.texts(css("[data-status=held] b")).has("Interval merging")
}

test "a record needs a known candidate and a past time, and mustn't spoil a booking" {
  (candidate, day, problem) = each(
    ("Yuki", "2027-02-01", "Choose a candidate"),
    ("Yuki Tanaka", "2027-04-01", "hasn't come yet"),
    ("Omar Haddad", "2027-02-01", "would spoil Omar Haddad's session"),
  )
  expect record_downtime(candidate, day).has_text(role(:alert), problem)
}
