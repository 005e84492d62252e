import test_tabs { BrowserTab, css, open_tab, role }
import ../page_helpers { fill_in_record, saved_text }

with test_tabs

test "a new length doesn't move back a session that another tab has rescheduled" {
  (tab, other) = (open_tab("/sessions/8"), open_tab("/sessions/8"))
  tab.click("Reschedule")
  other.click("Reschedule")
  other.type("Date", "2027-03-20")
  other.click("Save")
  tab.type("Minutes", "90")
  tab.click("Save")
  other.click("Reschedule")
  expect other.value("Date") == "2027-03-20"
}

// Every form that edits a record, with one of its fields and two new values for that.
table Editor  | address: Str      | button: Str  | field: Str      | first: Str      | second: Str {
  candidate   | "/candidates/12"  | "Edit"       | "Email address" | "a@example.com" | "b@example.com"
  interviewer | "/interviewers/8" | "Edit"       | "Full name"     | "Kofi A"        | "Kofi B"
  skill       | "/skills"         | "Edit SQL"   | "Name"          | "Queries"       | "Databases"
  question    | "/questions/1"    | "Edit"       | "Title"         | "Brackets"      | "Braces"
  family      | "/questions/1"    | "Rename"     | "Name"          | "Stacks"        | "Nesting"
  session     | "/sessions/8"     | "Reschedule" | "Minutes"       | "70"            | "80"
}

fn start_editing(editor: Editor, text: Str) -> BrowserTab {
  tab = open_tab(editor.address)
  tab.click(editor.button)
  tab.type(editor.field, text)
  tab
}

test "no form saves over an edit that it didn't show, and each saves once it's opened again" {
  set_time_limit(120s)
  editor = each(Editor.all)
  tab = start_editing(editor, editor.second)
  other = start_editing(editor, editor.first)
  other.click("Save")
  saved = saved_text(other)
  tab.click("Save")
  expect saved_text(tab) == saved
  expect tab.has_text(role(:alert), "changed in another tab")

  tab.click("Cancel")
  tab.click(if editor == :skill { "Edit Queries" } else { editor.button })
  expect tab.value(editor.field) == editor.first
  tab.type(editor.field, editor.second)
  tab.click("Save")
  expect saved_text(tab) != saved
}

test "a session can be rescheduled after another tab has changed its questions, and keeps those" {
  tab = start_editing(:session, "70")
  open_tab("/sessions/8").click("Remove API rate limiter")
  tab.click("Save")
  expect tab.is_visible("20 of 70 minutes")
}

table Form    | address: Str      | button: Str {
  candidate   | "/candidates/12"  | "Edit"
  interviewer | "/interviewers/8" | "Edit"
  skill       | "/skills"         | "Edit SQL"
  question    | "/questions/1"    | "Edit"
  family      | "/questions/1"    | "Rename"
  session     | "/sessions/8"     | "Reschedule"
  record      | "/sessions"       | "Record a past session"
  correction  | "/sessions/5"     | "Correct what was asked"
}

// Opens a form, and enters enough for it to save a change.
fn fill_in(form: Form, browser: Str) -> BrowserTab {
  tab = open_tab(form.address, browser: browser)
  tab.click(form.button)
  match form {
    :candidate | :interviewer => tab.type("Full name", "Someone Else")
    :skill | :family => tab.type("Name", "Something else")
    :question => tab.type("Title", "Something else")
    :session => tab.type("Minutes", "70")
    :correction => tab.click(role(:checkbox, "Running median"))
    :record => fill_in_record(tab, "Yuki Tanaka", ["Autocomplete"])
  }

  tab
}

// The fields are found on the page, so this covers any that a form gains later.
test "whatever is typed in a form's field is saved with it, or else nothing is and it stays" {
  set_time_limit(120s)
  (form, text) = (each(Form.all), "stray@example.com")
  untouched = fill_in(form, "untouched")
  saved = saved_text(untouched)
  labels = untouched.texts(
    css(
      "dialog label:is([for], :has(textarea, input:not([type=checkbox], [type=date], [type=time])))"
    )
  )
  untouched.click(css("dialog footer .primary"))
  expect saved_text(untouched) != saved and not labels.is_empty()

  for label in labels {
    tab = fill_in(form, label)
    field = if label == "Candidate" { css("#candidate") } else { copy label }
    tab.type(field, text)
    tab.click(css("dialog h2"))
    tab.click(css("dialog footer .primary"))
    after = saved_text(tab)
    expect after.contains(text) or (after == saved and tab.value(field) == text)
    tab.close()
  }
}
