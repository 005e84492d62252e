import json
import test_tabs { BrowserTab, css, open_tab, role, wait }
import ../page_helpers { asked_in, not_asked }
import ../rules/helpers { tangled_bank }

with test_tabs

fn preview(session: Int, title: Str) -> BrowserTab {
  tab = open_tab("/sessions/{session}")
  tab.click(role(:link, title))
  tab.click("Retire…")
  tab
}

test "sessions with no replacement lose the question, and are flagged" {
  tab = preview(8, "API rate limiter")
  expect tab.texts(css(".impact h3")) == ["Luis Herrera", "Elena Petrova", "Sofia Rossi"]

  // Luis and Elena have too little time left for two questions. Sofia has seen the only other
  // family.
  expect tab.texts(css(".impact .alert")) == [
    "Concurrency and System design won't be covered.",
    "Concurrency and System design won't be covered.",
    "Concurrency won't be covered.",
  ]
  tab.click("Retire 1 question")
  expect tab.has_text(css(".alert"), "Retired on Mar 1, 2027: Leaked")
  expect asked_in(tab, 8) == ["Balance after each payment"]
  expect asked_in(tab, 3) == ["Top earners by team", "API rate limiter"]
  expect not_asked(tab).is_empty()
  tab.visit("/")
  expect tab.is_visible("3 in need of a question")
}

test "the nearest in difficulty is chosen, unless someone picks another" {
  tab = preview(11, "Total downtime")
  expect tab.texts(css(".impact b"))
    == ["Warehouse robot", "Build order", "Count the islands", "Course planner"]
  expect tab.is_checked(role(:radio, "Warehouse robot"))
  title = each("Warehouse robot", "Course planner")
  if title == "Course planner" { tab.click(role(:radio, title)) }
  tab.click("Retire 1 question")
  expect asked_in(tab, 11) == [title, "Price alerts"]
}

test "retiring a whole family shows which skills run short" {
  tab = preview(8, "API rate limiter")
  expect tab.is_visible("No skill loses a family.")
  tab.click(role(:checkbox))
  expect tab.texts(css(".thinned")) == [
    "System design drops to 1 family in the Medium band, short of its target of 2.",
    "Concurrency drops to 1 family in the Medium band, short of its target of 3.",
  ]
  expect tab.texts(css(".gauge.short")) == ["1 of 2", "2 of 3", "1 of 3"]
  tab.click("Retire 2 questions")
  tab.visit("/")
  expect tab.texts(css(".gauge.short")) == ["1 of 2", "2 of 3", "1 of 3"]
}

test "a preview that's left changes nothing" {
  tab = preview(11, "Total downtime")
  tab.click(role(:radio, "Don't replace it"))
  expect tab.is_visible("Algorithms won't be covered.")
  tab.click("Keep it")
  expect asked_in(tab, 11) == ["Total downtime", "Price alerts"]
}

test "a session that starts during the preview keeps its question" {
  tab = preview(8, "API rate limiter")
  wait(25h)
  expect tab.texts(css(".impact h3")) == ["Elena Petrova", "Sofia Rossi"]
  tab.click("Retire 1 question")
  expect asked_in(tab, 8) == ["Balance after each payment", "API rate limiter"]
  expect not_asked(tab).is_empty()
}

test "a retired question can be brought back" {
  tab = open_tab("/sessions/2")
  tab.click(role(:link, "LRU cache"))
  tab.click("Bring it back")
  expect tab.texts(css(".variants .status")) == ["Ready", "Ready"]
}

test "the reason and the note are kept, and only a leak counts as one" {
  tab = preview(11, "Total downtime")
  tab.type("Reason", "Flawed")
  tab.type("Note", "It has two answers.")
  tab.click("Retire 1 question")
  expect tab.texts(css(".alert")) == ["Retired on Mar 1, 2027: Flawed. It has two answers."]
  tab.visit("/")
  expect tab.texts(css(".stats dd"))[4..6] == ["2", "1 leaked"]
}

test "a preview or a swap whose search gives up doesn't say that nothing fits" {
  set_time_limit(120s)
  tab = open_tab("/backup")
  tab.store(:unsent, "bank", json.encode(tangled_bank()))
  gave_up = "No single question fits, and there were too many combinations of several to try."
  tab.visit("/questions/1/retire")
  expect tab.texts(css(".impact p"))[0] == gave_up
  tab.visit("/sessions/1")
  tab.click("Swap Question 1")
  expect tab.texts(css("dialog .empty")) == [gave_up]
}
