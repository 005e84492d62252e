import test_tabs { css, open_blank_tab, open_tab, role, wait }

with test_tabs

test "a session can be started early, and then marked as not having taken place" {
  tab = open_tab("/sessions/8")
  tab.click("Start now")
  expect tab.is_visible("What was asked") and tab.has_text(css("hgroup"), "March 1, 2027")
  tab.click("It didn't take place")
  tab.click("Keep it")
  expect tab.is_visible("Held")
  tab.click("It didn't take place")
  tab.click("None were asked")
  expect tab.is_visible("What was planned") and tab.count(css(".wording")) == 2
}

test "a cancellation that's confirmed after the session has started is refused" {
  tab = open_tab("/sessions/8")
  tab.click("Cancel session")
  delay = each(1h, 25h)
  wait(delay)
  tab.click("Cancel it")
  expect tab.is_visible(if delay == 1h { "Canceled" } else { "Held" })
}

test "a session goes only to an interviewer who's trained on its questions" {
  tab = open_tab("/sessions/8")
  tab.click("Reschedule")
  tab.type("Interviewer", "Kofi Mensah")
  tab.click("Save")
  expect tab.has_text(role(:alert), "isn't trained on it")
  tab.type("Interviewer", "Mara Lindqvist")
  tab.type("Minutes", "49")
  tab.click("Save")
  expect tab.has_text(role(:alert), "wouldn't fit")
  tab.type("Minutes", "50")
  tab.click("Save")
  expect tab.has_text(css("hgroup"), "Mara Lindqvist") and tab.is_visible("50 of 50 minutes")
}

test "times are in the reader's zone, and an overlap is pointed out" {
  tab = open_blank_tab()
  tab.set_time_zone("Asia/Tokyo")
  tab.visit("/sessions/13")
  tab.click("Reschedule")
  expect tab.value("Time") == "13:00" and not tab.is_visible(css(".clash"))
  tab.type("Date", "2027-03-04")
  tab.type("Time", "15:59")
  expect tab.texts(css(".clash")) == ["This overlaps Omar Haddad's session on Mar 4, 2027."]
  tab.type("Time", "16:00")
  expect not tab.is_visible(css(".clash"))
  tab.click("Save")
  expect tab.has_text(css("hgroup"), "March 4, 2027 at 4:00")
}

test "a canceled session counts neither for its candidate nor for its questions" {
  tab = open_tab("/sessions/8")
  tab.click("Cancel session")
  tab.click("Cancel it")
  tab.click(role(:link, "Luis Herrera"))
  expect tab.texts(css(".families b")) == ["Interval merging", "Cache eviction"]
  tab.visit("/questions?search=limiter")
  expect tab.texts(css("tbody td"))[5] == "3"
}
