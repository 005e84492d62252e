import test_tabs { BrowserTab, css, open_tab, role }

with test_tabs

fn add_candidate(name: Str, email: Str) -> BrowserTab {
  tab = open_tab("/candidates")
  tab.click("New candidate")
  tab.type("Full name", name)
  tab.type("Email address", email)
  tab.click("Save")
  tab
}

// Returns the name, and then the details, of each look-alike that's shown.
fn shown(tab: BrowserTab) -> List<Text> { tab.texts(css(".look-alikes :is(b, small)")) }

fn answer(tab: BrowserTab, button: Str) { tab.click(css(".look-alikes button", text: button)) }

fn count_candidates() -> Int { open_tab("/candidates").count(css(".row-link")) }

const amara: List<Text> = ["Amara Okafor", "okafor@example.com · 2 sessions held"]

test "a known name with a new address is added only as someone else" {
  tab = add_candidate("Amara Okafor", "amara@new.example")
  expect shown(tab) == amara and count_candidates() == 8
  (button, count, address) = each(
    ("Cancel", 8, "/candidates"),
    ("Choose", 8, "/candidates/11"),
    ("This is someone else", 9, "/candidates"),
  )
  answer(tab, button)
  expect shown(tab).is_empty() and count_candidates() == count and tab.address() == address
  expect tab.is_visible("Full name") == (button == "Cancel") and tab.browser_messages().is_empty()
}

test "a name that shares just one word is added with no question" {
  expect shown(add_candidate("Amara Okoro", "")).is_empty() and count_candidates() == 9
}

test "a returning candidate who's chosen in the planner isn't offered what she has seen" {
  tab = open_tab("/sessions/new")
  tab.type("Candidate", "Okafor, Amara")
  tab.click("Add “Okafor, Amara” as a new candidate")
  expect shown(tab) == amara
  answer(tab, "Choose")
  tab.type("Interviewer", "Inés Duarte")
  tab.click(role(:checkbox, "SQL"))
  expect tab.value("Candidate") == "Amara Okafor" and count_candidates() == 8
  [offered] = tab.texts(css("h3")) else panic("one question should cover SQL")
  tab.click("Swap {offered}")
  titles = tab.texts(css(".option b")) + [offered]
  expect titles.size > 1
  expect not titles.has("The 400-query page") and not titles.has("The ignored index")
}

test "a name that differs by an accent is asked about while a past session is recorded" {
  tab = open_tab("/sessions")
  tab.click("Record a past session")
  tab.type(css("#candidate"), "Sofía Rossi")
  tab.click("Add “Sofía Rossi” as a new candidate")
  expect shown(tab) == ["Sofia Rossi", "rossi@example.com · 1 session held"]
  (button, count, name) = each(
    ("Cancel", 8, "Sofía Rossi"),
    ("Choose", 8, "Sofia Rossi"),
    ("This is someone else", 9, "Sofía Rossi"),
  )
  answer(tab, button)
  expect count_candidates() == count and tab.value(css("#candidate")) == name
  tab.type(css("dialog select"), "Theo Park")
  tab.type("Date", "2027-02-01")
  tab.type("Time", "09:30")
  tab.type("Questions that were asked", "brackets")
  tab.click(role(:option, "Balanced brackets"))
  tab.press_in("Time", "enter")
  if button == "Cancel" {
    expect tab.has_text(role(:alert), "Choose a candidate")
  } else {
    expect tab.texts(css("h1")) == ["Session with {name}"]
  }
}
