import test_tabs { open_tab }

with test_tabs

test "a new length doesn't move back a session that another tab has rescheduled" {
  (tab, other) = (open_tab("/sessions/8"), open_tab("/sessions/8"))
  tab.click("Reschedule")
  other.click("Reschedule")
  other.type("Date", "2027-03-20")
  other.click("Save")
  tab.type("Minutes", "90")
  tab.click("Save")
  other.click("Reschedule")
  expect other.value("Date") == "2027-03-20"
}
