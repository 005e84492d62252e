import test_tabs { BrowserTab, css, open_tab, role }
import ../page_helpers {
  add_question, asked, corrections, not_asked, not_picked, offer_for_yuki, saved_text,
  start_correcting,
}

with test_tabs

// Returns the SQL questions that Amara could be offered by Inés, in the Medium band. Those
// that fill a gap are listed first.
fn offers_for_amara(tab: BrowserTab) -> List<Text> {
  tab.visit("/sessions/new?returning=11")
  tab.type("Interviewer", "Inés Duarte")
  tab.click("SQL")
  tab.click("Remove {tab.texts(css(".question h3"))[0]}")
  tab.click("Add a question")
  skills = tab.texts(css(".option .facts"))
  titles = tab.texts(css(".option b"))
  titles[..skills.count(it => it.contains("SQL"))].sorted()
}

test "a correction changes what a candidate has seen, and can be corrected back" {
  set_time_limit(120s)
  tab = open_tab("/")
  at_first = offers_for_amara(tab)
  start_correcting(tab, 4)
  tab.click(role(:checkbox, "The 400-query page"))
  add_question(tab, "Latest reading per sensor")
  tab.type("Note", "Ran out of time")
  tab.click("Save")
  expect not tab.is_visible(css("dialog"))
  expect asked(tab) == ["Build order", "Latest reading per sensor"]
  expect not_asked(tab) == ["The 400-query page"] and tab.count(css(".not-asked .wording")) == 1
  first: List<Text> = [
    "Mar 1, 2027, 9:00 AM",
    "Marked as not asked: The 400-query page",
    "Added: Latest reading per sensor",
    "Ran out of time",
  ]
  expect corrections(tab) == first
  expect offers_for_amara(tab)
    == ["Balance after each payment", "The 400-query page", "The ignored index"]

  start_correcting(tab, 4)
  tab.click(role(:checkbox, "The 400-query page"))
  tab.click(role(:checkbox, "Latest reading per sensor"))
  tab.click("Save")
  expect asked(tab) == ["Build order", "The 400-query page"]
  expect not_asked(tab) == ["Latest reading per sensor"]
  expect corrections(tab)
    == first + [
      "Mar 1, 2027, 9:00 AM",
      "Marked as asked: The 400-query page",
      "Marked as not asked: Latest reading per sensor",
    ]
  expect offers_for_amara(tab) == at_first
}

test "an added question may be retired, in another band, untrained and over the time" {
  tab = open_tab("/")
  start_correcting(tab, 5)
  for title in ["Total downtime", "LRU cache", "Top earners by team"] { add_question(tab, title) }
  tab.click("Save")
  expect asked(tab)[2..] == ["Total downtime", "LRU cache", "Top earners by team"]
  expect tab.texts(css("hgroup .badge")) == ["Hard", "Held"]
  expect tab.has_text(css("hgroup"), "led by Kofi Mensah") and tab.is_visible("115 of 60 minutes")
  expect tab.texts(css(".wording"))[2].ends_with("its longest single outage.")
}

test "a correction has to leave something asked, and change more than its note" {
  tab = open_tab("/")
  saved = saved_text(tab)
  start_correcting(tab, 2)
  tab.type("Note", "Just a note")
  tab.click("Save")
  expect tab.has_text(role(:alert), "A note alone isn't a correction.")
  for title in ["LRU cache", "Total downtime"] { tab.click(role(:checkbox, title)) }
  tab.click("Save")
  expect tab.has_text(role(:alert), "At least one question must have been asked.")
  expect saved_text(tab) == saved
}

test "a question that wasn't asked counts nowhere, and keeps its wording" {
  set_time_limit(120s)
  tab = open_tab("/")
  start_correcting(tab, 2)
  tab.click(role(:checkbox, "Total downtime"))
  tab.click("Save")
  expect tab.is_visible("Algorithms isn't covered")
  expect tab.texts(css("hgroup .badge")) == ["Medium", "Held"]
  tab.visit("/")
  expect tab.is_visible("0 in need of a question")
  tab.visit("/candidates/12")
  expect tab.texts(css("[data-status=held] b")) == ["Cache eviction"]
  expect tab.texts(css(".asks")).last() == "LRU cache"
  tab.visit("/candidates")
  tab.type(css("input[type=search]"), "luis")
  expect tab.texts(css("tbody td"))[3..] == ["1", "1"]
  tab.visit("/questions?search=downtime")
  expect tab.texts(css("tbody td"))[5] == "1"
  tab.visit("/questions/17")
  expect tab.texts(css(".sessions a")) == ["Omar Haddad"]

  tab.click("Edit")
  tab.type("Wording", "Add up the outages.")
  tab.click("Save")
  start_correcting(tab, 2)
  tab.click(role(:checkbox, "Total downtime"))
  tab.click("Save")
  expect asked(tab) == ["LRU cache", "Total downtime"] and not_asked(tab).is_empty()
  expect tab.texts(css(".wording"))[1].ends_with("its longest single outage.")
}

test "only a past session can be corrected" {
  tab = open_tab("/sessions/8")
  expect not tab.is_visible("Correct what was asked")
  is_started = each(true, false)
  tab.click(if is_started { "Start now" } else { "Cancel session" })
  if not is_started { tab.click("Cancel it") }
  expect tab.is_visible("Correct what was asked") == is_started
}

test "a corrected session that didn't take place shows all its questions as not asked" {
  tab = open_tab("/")
  start_correcting(tab, 4)
  tab.click(role(:checkbox, "The 400-query page"))
  add_question(tab, "Latest reading per sensor")
  tab.click("Save")
  tab.click("It didn't take place")
  tab.click("None were asked")
  expect asked(tab).is_empty() and tab.count(css(".corrections li")) == 1
  expect not_asked(tab) == ["Build order", "Latest reading per sensor", "The 400-query page"]
}

test "a correction isn't saved over another tab's change to that session" {
  (tab, other) = (open_tab("/"), open_tab("/sessions/4"))
  start_correcting(tab, 4)
  tab.click(role(:checkbox, "Build order"))
  if each(true, false) {
    start_correcting(other, 4)
    add_question(other, "Autocomplete")
    other.click("Save")
  } else {
    other.click("It didn't take place")
    other.click("None were asked")
  }

  saved = saved_text(other)
  tab.click("Save")
  expect tab.has_text(role(:alert), "changed in another tab")
  expect saved_text(tab) == saved
}

test "a title that's typed but not picked stops a correction, which keeps its entries" {
  tab = open_tab("/")
  saved = saved_text(tab)
  start_correcting(tab, 5)
  tab.click(role(:checkbox, "Running median"))
  tab.type(css("#asked"), "Diff two files")
  tab.press("tab")
  tab.type("Note", "Swapped on the day")
  tab.click("Save")
  expect saved_text(tab) == saved
  expect tab.texts(role(:alert)) == [not_picked("Diff two files")]
  expect tab.value("Note") == "Swapped on the day" and tab.value(css("#asked")) == "Diff two files"
  expect not tab.is_checked(role(:checkbox, "Running median"))

  add_question(tab, "Diff two files")
  tab.click("Save")
  expect asked(tab) == ["Never charge twice", "Diff two files"]
  expect offer_for_yuki(tab, "Hard", ["Algorithms"]) == ["Running median"]
}
