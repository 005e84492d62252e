import test_tabs { BrowserTab, open_tab, role }

with test_tabs

test "a new length doesn't move back a session that another tab has rescheduled" {
  (tab, other) = (open_tab("/sessions/8"), open_tab("/sessions/8"))
  tab.click("Reschedule")
  other.click("Reschedule")
  other.type("Date", "2027-03-20")
  other.click("Save")
  tab.type("Minutes", "90")
  tab.click("Save")
  other.click("Reschedule")
  expect other.value("Date") == "2027-03-20"
}

// Every form that edits a record, with one of its fields and two new values for that.
table Editor  | address: Str      | button: Str  | field: Str      | first: Str      | second: Str {
  candidate   | "/candidates/12"  | "Edit"       | "Email address" | "a@example.com" | "b@example.com"
  interviewer | "/interviewers/8" | "Edit"       | "Full name"     | "Kofi A"        | "Kofi B"
  skill       | "/skills"         | "Edit SQL"   | "Name"          | "Queries"       | "Databases"
  question    | "/questions/1"    | "Edit"       | "Title"         | "Brackets"      | "Braces"
  family      | "/questions/1"    | "Rename"     | "Name"          | "Stacks"        | "Nesting"
  session     | "/sessions/8"     | "Reschedule" | "Minutes"       | "70"            | "80"
}

fn start_editing(editor: Editor, text: Str) -> BrowserTab {
  tab = open_tab(editor.address)
  tab.click(editor.button)
  tab.type(editor.field, text)
  tab
}

test "no form saves over an edit that it didn't show, and each saves once it's opened again" {
  set_time_limit(120s)
  editor = each(Editor.all)
  tab = start_editing(editor, editor.second)
  other = start_editing(editor, editor.first)
  other.click("Save")
  saved = other.stored(:unsent, "bank")
  tab.click("Save")
  expect tab.stored(:unsent, "bank") == saved
  expect tab.has_text(role(:alert), "changed in another tab")

  tab.click("Cancel")
  tab.click(if editor == :skill { "Edit Queries" } else { editor.button })
  expect tab.value(editor.field) == editor.first
  tab.type(editor.field, editor.second)
  tab.click("Save")
  expect tab.stored(:unsent, "bank") != saved
}

test "a session can be rescheduled after another tab has changed its questions, and keeps those" {
  tab = start_editing(:session, "70")
  open_tab("/sessions/8").click("Remove API rate limiter")
  tab.click("Save")
  expect tab.is_visible("20 of 70 minutes")
}
