import test_tabs { css, open_tab, wait }
import ../page_helpers { saved_text }

with test_tabs

test "a past session shows the wording that was asked, and a booked one the latest" {
  tab = open_tab("/sessions/2")
  expect tab.texts(css(".wording"))[1].ends_with("and its longest single outage.")
  expect tab.is_visible("This has been reworded since")
  expect tab.is_visible("Retired on Feb 27, 2027: Leaked")
  tab.visit("/sessions/11")
  expect tab.texts(css(".wording"))[0].ends_with("how many minutes the service was down in all.")
  expect not tab.is_visible("This has been reworded since")
}

test "the time bar gives each question its share of the session" {
  tab = open_tab("/sessions/8")
  expect tab.texts(css(".coverage > span"))
    == ["Concurrency", "System design", "SQL", "50 of 60 minutes"]
  expect tab.texts(css(".time-bar small")) == ["20 min", "30 min"]
  expect (tab.attribute(css(".time-bar div:last-child"), "style") else "").contains("50")
}

test "a swap offers only what fits, and can be undone" {
  tab = open_tab("/sessions/9")
  tab.click("Swap Warehouse robot")

  // Count the islands is left out, since Noah is booked for its family.
  expect tab.texts(css(".option b")) == [
    "Total downtime",
    "Build order",
    "Merge busy times",
    "Meeting rooms needed",
    "Course planner",
  ]
  tab.click("Choose Build order")
  expect tab.texts(css("h3")) == ["Build order", "Top earners by team", "Fails only at midnight"]
  expect tab.is_visible("55 of 60 minutes")
  tab.click("Undo")
  tab.reload()
  expect tab.texts(css("h3"))[0] == "Warehouse robot"
}

test "removing a question shows the gap, and what fills it is listed first" {
  tab = open_tab("/sessions/9")
  tab.click("Remove Top earners by team")
  expect tab.is_visible("SQL isn't covered") and tab.is_visible("Needs a question")
  tab.click("Add a question")
  expect tab.texts(css(".option b"))[..2] == ["Top earners by team", "Balance after each payment"]
  tab.click("Choose Balance after each payment")
  expect tab.is_visible("Booked") and not tab.is_visible("SQL isn't covered")
}

test "a swap that's left open goes when the session starts" {
  tab = open_tab("/sessions/8")
  tab.click("Swap Balance after each payment")
  expect tab.is_visible(css("dialog"))
  wait(25h)
  expect tab.is_visible("What was asked") and not tab.is_visible(css("dialog"))
}

test "Undo doesn't change a session that has started since" {
  tab = open_tab("/sessions/8")
  wait(25h - 5s)
  tab.click("Remove Balance after each payment")
  wait(6s)
  tab.click("Undo")
  expect tab.texts(css("h3")) == ["API rate limiter"]
}

test "Undo doesn't erase another tab's work" {
  (tab, other) = (open_tab("/sessions/8"), open_tab("/sessions/9"))
  tab.click("Remove Balance after each payment")
  other.click("Remove Warehouse robot")
  tab.click("Undo")
  expect tab.is_visible("That can't be undone, because the bank has changed since.")
  expect other.count(css("h3")) == 2
}

test "a change can't reach a session that started before the page's timer noticed" {
  tab = open_tab("/sessions/8")
  saved = saved_text(tab)
  tab.store(:unsent, "bank", saved.replace("2027-03-02T10:00:00", "2027-03-01T09:00:30"))
  wait(40s)
  tab.click("Remove Balance after each payment")
  expect tab.has_text(css(".toast"), "This session has started") and tab.count(css("h3")) == 2
}
