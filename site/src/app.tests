import test_tabs { BrowserTab, css, open_blank_tab, open_tab, role, wait }
import ./page_helpers { asked_in, saved_text }
import ./rules/backups { read_backup }

with test_tabs

test "an unknown address says so" {
  tab = open_tab("/nowhere")
  expect tab.texts(css("h1")) == ["There's no such page"]
}

test "a saved bank that can't be read is reported, and isn't replaced by the example" {
  tab = open_tab("/")
  tab.store(:unsent, "bank", "nonsense")
  tab.reload()
  expect tab.has_text(role(:alert), "can't be read")
  expect saved_text(tab) == "nonsense"
}

test "Ctrl+K goes to a question by its name" {
  tab = open_tab("/backup")
  tab.press("ctrl+k")
  tab.type(css("dialog input"), "retry storm")
  tab.press("enter")
  expect tab.texts(css("h1")) == ["The retry storm"]
}

test "every screen fits a phone" {
  set_time_limit(120s)
  tab = open_tab("/")
  tab.resize(360, 740)
  for address in [
    "/", "/sessions", "/sessions/new", "/sessions/7", "/sessions/9", "/questions", "/questions/17",
    "/questions/17/retire", "/candidates", "/candidates/12", "/interviewers", "/interviewers/8",
    "/skills", "/backup",
  ] {
    tab.visit(address)
    expect not tab.overflows_horizontally(css("html"))
  }

  expect not tab.overflows_horizontally(css(".shell > header nav"))
}

test "clicking and typing at random breaks nothing" {
  set_time_limit(120s)
  tab = open_tab(
    each("/sessions/new?returning=11", "/sessions/7", "/sessions/9", "/questions/17/retire")
  )
  tab.run_random_steps(40)
  expect read_backup(saved_text(tab)) is not none
}

test "an empty bank says so on each screen" {
  tab = open_tab("/backup")
  tab.click("Start an empty bank")
  tab.click("Replace it")
  for name in ["sessions", "questions", "candidates", "interviewers", "skills"] {
    tab.visit("/{name}")
    expect tab.is_visible("There are no {name} yet.")
  }
}

// Every place where something can be made and not yet saved.
table Work    | address: Str                 | opens: Str?              | field: Str? | text: Str {
  question    | "/questions"                 | "New question"           | "Wording"   | "Half"
  training    | "/questions/1"               | "Edit"                   | none        | "Remove: Theo Park"
  family      | "/questions/1"               | "Rename"                 | "Name"      | "Half"
  candidate   | "/candidates/12"             | "Edit"                   | "Full name" | "Half"
  interviewer | "/interviewers/8"            | "Edit"                   | "Full name" | "Half"
  skill       | "/skills"                    | "New skill"              | "Name"      | "Half"
  record      | "/sessions"                  | "Record a past session"  | "Time"      | "09:30"
  correction  | "/sessions/4"                | "Correct what was asked" | "Note"      | "Half"
  reschedule  | "/sessions/8"                | "Reschedule"             | "Minutes"   | "70"
  set         | "/sessions/new?returning=14" | "System design"          | none        | "Remove Price alerts"
  note        | "/questions/17/retire"       | none                     | "Note"      | "Half"
  replacement | "/questions/17/retire"       | none                     | none        | "Don't replace it"
}

test "a reload asks first just when there's unsaved work" {
  set_time_limit(120s)
  (work, is_begun) = (each(Work.all), each(false, true))
  tab = open_tab(work.address)
  if work.opens is some(control) { tab.click(control) }
  if is_begun {
    if work.field is some(field) { tab.type(field, work.text) } else { tab.click(work.text) }
  }

  tab.reload()
  expect tab.browser_messages().has("Leave site?") == is_begun
}

fn open_session_for_yuki(tab: BrowserTab) -> List<Text> {
  tab.click(role(:link, "Overview"))
  tab.click(role(:link, "Open a session"))
  tab.type("Candidate", "Yuki Tanaka")
  tab.click(role(:option, "Yuki Tanaka tanaka@example.com"))
  tab.click(role(:checkbox, "System design"))
  tab.texts(css(".question h3"))
}

// The later days are the night before the clocks go forward, and the last of a year.
test "the example in README.md runs as it's shown, whatever the day" {
  set_time_limit(120s)
  tab = open_blank_tab()
  tab.set_time_zone("America/New_York")
  wait(each(0h, 12 * 24h + 19h, 305 * 24h + 12h))
  tab.visit("/")
  tab.click(role(:link, "Backup"))
  tab.click("Load the example")
  tab.click("Replace it")
  for title in ["Price alerts", "API rate limiter"] {
    expect open_session_for_yuki(tab) == [title]
    tab.click("Book this session")
  }

  expect open_session_for_yuki(tab).is_empty()
  expect tab.has_text(css(".no-set"), "No fresh question is left for System design.")

  tab.click(role(:link, "Questions"))
  tab.type(css("input[type=search]"), "Total downtime")
  tab.click(role(:link, "Total downtime"))
  tab.click("Retire…")
  expect tab.texts(css(".impact h3")) == ["Omar Haddad"]
  expect tab.is_checked(role(:radio, "Warehouse robot"))
  tab.click("Retire 1 question")
  expect asked_in(tab, 11) == ["Warehouse robot", "Price alerts"]
  expect asked_in(tab, 2) == ["LRU cache", "Total downtime"]
}
