import json
import test_tabs { BrowserTab, css, open_tab, role, wait }
import ../page_helpers {
  add_question, asked, asked_in, choose, chosen, corrections, not_asked, offered_for, saved_bank,
  saved_text, start_correcting,
}

with test_tabs

// Sofia turns out to have seen the family of a question in her booking, which is session 13.
fn preview_for_sofia(frees_a_family: Bool = true) -> BrowserTab {
  tab = open_tab("/")
  start_correcting(tab, 7)
  add_question(tab, "Login throttle")
  if frees_a_family { tab.click(role(:checkbox, "Producer and consumer")) }
  tab.click("Save")
  tab
}

// Books one question with Inés for March 10, as session 14.
fn book(tab: BrowserTab, candidate: Int, skill: Str, title: Str) {
  tab.visit("/sessions/new?returning={candidate}")
  tab.type("Interviewer", "Inés Duarte")
  tab.type("Date", "2027-03-10")
  tab.click(skill)
  tab.click("Remove {tab.texts(css(".question h3"))[0]}")
  tab.click("Add a question")
  tab.click("Choose {title}")
  tab.click("Book this session")
  expect tab.address() == "/sessions/14" and asked(tab) == [title]
}

test "a preview says what a booking loses, and canceling it changes nothing" {
  saved = saved_text(open_tab("/"))
  tab = preview_for_sofia(frees_a_family: false)
  expect tab.texts(css(".impact :is(h3, small, h4, p)")) == [
    "Sofia Rossi",
    "Mar 8, 2027, 1:00 PM with Kofi Mensah",
    "Loses “API rate limiter”",
    "No replacement fits this session.",
    "Concurrency won't be covered.",
  ]
  tab.click(css("dialog:has(.impact) button", text: "Cancel"))
  expect saved_text(tab) == saved and not tab.is_visible(css(".impact"))

  // The form is still there, as it was filled in.
  tab.click("Save")
  expect tab.is_visible("Loses “API rate limiter”")
}

test "a family that's freed can be a replacement, and one Undo takes back both changes" {
  saved = saved_text(open_tab("/"))
  (tab, booking) = (preview_for_sofia(), open_tab("/sessions/13"))
  expect offered_for(tab, "API rate limiter") == ["Producer and consumer", "Connection pool"]
  expect chosen(tab) == ["Producer and consumer"]
  tab.click("Save it all")
  expect asked(booking) == ["Build order", "Producer and consumer"]
  expect not_asked(tab) == ["Producer and consumer"] and not tab.is_visible(css("dialog"))
  tab.click("Undo")
  expect asked(booking) == ["Build order", "API rate limiter"] and corrections(tab).is_empty()
  expect saved_text(tab) == saved
}

test "a booking that starts during the preview is left as it is" {
  set_time_limit(120s)
  tab = preview_for_sofia()
  wait(24h * 7 + 4h)
  expect tab.is_visible("No booking is spoiled any more, so none will change.")
  tab.click("Save it all")
  expect not_asked(tab) == ["Producer and consumer"]
  expect asked_in(tab, 13) == ["Build order", "API rate limiter"] and tab.is_visible("Held")
}

test "a start that the timer hasn't noticed is shown before anything is saved" {
  tab = preview_for_sofia()
  tab.store(:unsent, "bank", saved_text(tab).replace("2027-03-08T13:00:00", "2027-03-01T09:00:30"))
  wait(40s)
  expect tab.is_visible("Loses “API rate limiter”")
  tab.click("Save it all")
  expect tab.has_text(role(:alert), "nothing was saved") and corrections(tab).is_empty()
  expect tab.is_visible("No booking is spoiled any more, so none will change.")
  tab.click("Save it all")
  expect not_asked(tab) == ["Producer and consumer"]
  expect asked_in(tab, 13) == ["Build order", "API rate limiter"]
}

test "another tab's change to the replacements is shown before anything is saved" {
  tab = preview_for_sofia()
  var bank = saved_bank(tab)
  best = bank.schedule.sessions[6].questions.filter(it => it.title == "Producer and consumer")
  bank.set_training([best[0].id], bank.schedule.sessions[12].brief.interviewer, false)
  is_heard = each(true, false)
  tab.store(:unsent, "bank", json.encode(bank), is_heard: is_heard)
  if not is_heard { tab.click("Save it all") }
  expect saved_text(tab) == json.encode(bank) and chosen(tab) == ["Connection pool"]
  tab.click("Save it all")
  expect asked_in(tab, 13) == ["Build order", "Connection pool"]
}

test "a booking that this tab hadn't heard of gets a preview too" {
  tab = open_tab("/")
  booked = saved_text(tab)
  tab.store(:unsent, "bank", booked.replace(`"status":"booked"`, `"status":"canceled"`))
  start_correcting(tab, 7)
  add_question(tab, "Login throttle")
  tab.store(:unsent, "bank", booked, is_heard: false)
  tab.click("Save")
  expect tab.is_visible("Loses “API rate limiter”") and saved_text(tab) == booked
}

test "a preview says so if another tab changes the session that's being corrected" {
  (tab, other) = (preview_for_sofia(), open_tab("/sessions/7"))
  other.click("It didn't take place")
  other.click("None were asked")
  expect tab.has_text(role(:alert), "changed in another tab")
  saved = saved_text(other)
  tab.click("Save it all")
  expect saved_text(tab) == saved
}

test "two bookings are never given the same family, and the sooner chooses first" {
  set_time_limit(120s)
  tab = open_tab("/")
  book(tab, 15, "Algorithms", "Warehouse robot")
  start_correcting(tab, 6)
  for title in ["Merge busy times", "Count the islands"] { add_question(tab, title) }
  tab.click("Save")
  expect tab.texts(css(".swap h4")) == ["Loses “Total downtime”", "Loses “Warehouse robot”"]
  expect offered_for(tab, "Total downtime") == ["Build order", "Course planner"]
  expect chosen(tab) == ["Build order"] and offered_for(tab, "Warehouse robot").is_empty()

  choose(tab, "Total downtime", "Don't replace it")
  expect offered_for(tab, "Warehouse robot") == ["Build order", "Course planner"]
  expect tab.texts(css(".impact .alert")) == ["Algorithms won't be covered."]
  tab.click("Save it all")
  expect asked_in(tab, 11) == ["Price alerts"] and tab.is_visible("Needs a question")
  expect asked_in(tab, 14) == ["Build order"]
}

test "a session that didn't take place begins with nothing asked, and is then held" {
  set_time_limit(120s)
  tab = open_tab("/sessions/3")
  tab.click("It didn't take place")
  tab.click("None were asked")
  tab.reload()
  book(tab, 13, "SQL", "Latest reading per sensor")
  start_correcting(tab, 3)
  expect tab.count(css("dialog :checked")) == 0
  tab.click(role(:checkbox, "Top earners by team"))
  tab.click("Save")
  expect offered_for(tab, "Latest reading per sensor")
    == ["Balance after each payment", "The 400-query page", "The ignored index"]
  tab.click("Save it all")
  expect tab.is_visible("Held") and asked(tab) == ["Top earners by team"]
  expect not_asked(tab) == ["API rate limiter"]
  expect corrections(tab)[1..]
    == ["It took place after all.", "Marked as asked: Top earners by team"]
  tab.visit("/candidates/13")
  expect tab.texts(css("[data-status=held] b")) == ["Top per group"]
}
