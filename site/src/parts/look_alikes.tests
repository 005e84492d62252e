import test_tabs { BrowserTab, css, open_tab, role }
import ../page_helpers { fill_in_record, saved_bank, saved_text, start_recording }

with test_tabs

fn add_candidate(name: Str, email: Str) -> BrowserTab {
  tab = open_tab("/candidates")
  tab.click("New candidate")
  tab.type("Full name", name)
  tab.type("Email address", email)
  tab.click("Save")
  tab
}

// Returns the name, and then the details, of each look-alike that's shown.
fn shown(tab: BrowserTab) -> List<Text> { tab.texts(css(".look-alikes :is(b, small)")) }

fn answer(tab: BrowserTab, button: Str) { tab.click(css(".look-alikes button", text: button)) }

fn count_candidates(tab: BrowserTab) -> Int { saved_bank(tab).directory.candidates.size }

const amara: List<Text> = ["Amara Okafor", "okafor@example.com · 2 sessions held"]

test "a known name with a new address is added only as someone else" {
  set_time_limit(120s)
  tab = add_candidate("Amara Okafor", "amara@new.example")
  expect shown(tab) == amara and count_candidates(tab) == 8
  (button, count, address) = each(
    ("Cancel", 8, "/candidates"),
    ("Choose", 8, "/candidates/11"),
    ("This is someone else", 9, "/candidates"),
  )
  answer(tab, button)
  expect shown(tab).is_empty() and count_candidates(tab) == count and tab.address() == address
  expect tab.is_visible("Full name") == (button == "Cancel") and tab.browser_messages().is_empty()
}

test "a name that shares just one word is added with no question" {
  tab = add_candidate("Amara Okoro", "")
  expect shown(tab).is_empty() and tab.count(css(".row-link")) == 9
}

test "a returning candidate who's chosen in the planner isn't offered what she has seen" {
  tab = open_tab("/sessions/new")
  tab.type("Candidate", "Okafor, Amara")
  tab.click("Add “Okafor, Amara” as a new candidate")
  expect shown(tab) == amara
  answer(tab, "Choose")
  tab.type("Interviewer", "Inés Duarte")
  tab.click(role(:checkbox, "SQL"))
  expect tab.value("Candidate") == "Amara Okafor" and count_candidates(tab) == 8
  [offered] = tab.texts(css("h3")) else panic("one question should cover SQL")
  tab.click("Swap {offered}")
  titles = tab.texts(css(".option b")) + [offered]
  expect titles.size > 1
  expect not titles.has("The 400-query page") and not titles.has("The ignored index")
}

test "a name that differs by an accent is asked about while a past session is recorded" {
  set_time_limit(120s)
  tab = start_recording()
  tab.type(css("#candidate"), "Sofía Rossi")
  tab.click("Add “Sofía Rossi” as a new candidate")
  expect shown(tab) == ["Sofia Rossi", "rossi@example.com · 1 session held"]
  (button, count, name) = each(
    ("Cancel", 8, "Sofía Rossi"),
    ("Choose", 8, "Sofia Rossi"),
    ("This is someone else", 9, "Sofía Rossi"),
  )
  answer(tab, button)
  expect count_candidates(tab) == count and tab.value(css("#candidate")) == name
  fill_in_record(tab, none, ["Balanced brackets"], day: "2027-02-01")
  tab.press_in("Time", "enter")
  if button == "Cancel" {
    expect tab.has_text(role(:alert), "Choose a candidate")
  } else {
    expect tab.texts(css("h1")) == ["Session with {name}"]
  }
}

test "Escape closes the question, and leaves the form that asked it" {
  tab = start_recording()
  tab.type(css("#candidate"), "Rossi Sofia")
  tab.click("Add “Rossi Sofia” as a new candidate")
  tab.press("escape")
  expect tab.count(role(:dialog)) == 1 and tab.value(css("#candidate")) == "Rossi Sofia"
  expect count_candidates(tab) == 8
}

test "a look-alike that another tab has just added is shown before anyone else is added" {
  tab = add_candidate("Amara Okafor", "amara@new.example")
  saved = saved_text(tab)
  with_another =
    saved.replace(`"Noah Fischer","email":"fischer@example.com"`, `"Okafor, Amara","email":""`)
  tab.store(:unsent, "bank", with_another, is_heard: false)
  answer(tab, "This is someone else")
  expect shown(tab) == amara + ["Okafor, Amara", "No email address · 0 sessions held"]
  expect count_candidates(tab) == 8
  answer(tab, "This is someone else")
  expect count_candidates(tab) == 9
}
