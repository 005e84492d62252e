import json
import test_tabs { BrowserTab, css, open_tab, role, wait }
import ../page_helpers {
  add_question, asked, autocomplete, corrections, diff_two_files, download_backup, download_by,
  drop_backup, fill_in_record, frozen_transfers, not_asked, rename_family, robot, saved_bank,
  saved_text, start_correcting,
}

with test_tabs

const no_loss = "No held or booked session would be lost."
const one_loss = "1 session would be lost, and its questions may be offered again."
const one_reworded = "1 held session would show a wording that wasn't asked."
const one_revived = "1 retired question would come back into use."
const one_moved = "1 question would go to a family of another name."

// Returns what the question says about sessions, and then each one that it lists.
fn losses(tab: BrowserTab) -> List<Text> { tab.texts(css(".losses :is(p, li)")) }

// Returns what the question says besides the lost sessions.
fn taken_back(tab: BrowserTab) -> List<Text> { tab.texts(css(".taken-back :is(p, li)")) }

fn count_sessions(text: Str) -> Int { json.decode<Bank>(text).schedule.sessions.size }

fn edit_question(tab: BrowserTab, id: Int, field: Str, text: Str) {
  tab.visit("/questions/{id}")
  tab.click("Edit")
  tab.type(field, text)
  tab.press_in("Title", "enter")
  expect not tab.is_visible(css("dialog"))
}

fn retire(tab: BrowserTab, id: Int) {
  tab.visit("/questions/{id}/retire")
  tab.click("Retire 1 question")
}

test "a restore question that's declined or left restores nothing, and can be asked again" {
  set_time_limit(120s)
  tab = open_tab("/")
  tab.click(role(:link, "Backup"))
  saved = saved_text(tab)
  drop_backup(tab, json.encode(Bank()))
  expect tab.is_visible("Replace it")
  match each("Cancel", "Escape", "Back") {
    "Cancel" => tab.click("Cancel")
    "Escape" => tab.press("escape")
    else => tab.back()
  }

  tab.click(role(:link, "Backup"))
  expect not tab.is_visible("Replace it") and saved_text(tab) == saved
  drop_backup(tab, json.encode(Bank()))
  tab.click("Replace it")
  expect saved_text(tab) == json.encode(Bank())
}

test "restoring says which session would be lost, and offers a copy that has it" {
  set_time_limit(120s)
  tab = open_tab("/backup")
  backup = download_backup(tab)
  tab.visit("/sessions")
  tab.click("Record a past session")
  fill_in_record(tab, "Yuki Tanaka", ["Build order"], day: "2027-02-01")
  tab.press_in("Time", "enter")
  tab.visit("/backup")
  drop_backup(tab, backup)
  expect losses(tab) == [one_loss, "Yuki Tanaka, Feb 1, 2027, 9:30 AM"]
  expect count_sessions(download_by(tab, "Download this bank first")) == 14
  (button, count) = each(("Cancel", 14), ("Replace it", 13))
  tab.click(button)
  expect count_sessions(saved_text(tab)) == count and losses(tab).is_empty()
}

test "a backup from before a correction would lose it, and one from after brings it back" {
  set_time_limit(120s)
  tab = open_tab("/backup")
  first = download_backup(tab)
  start_correcting(tab, 4)
  tab.click(role(:checkbox, "The 400-query page"))
  add_question(tab, "Latest reading per sensor")
  tab.type("Note", "Ran out of time")
  tab.click("Save")
  listed = corrections(tab)
  tab.visit("/backup")
  second = download_backup(tab)

  // Without these fields, a backup is as the last release wrote it.
  older = first.replace(`,"not_asked":[],"corrections":[]`, "")
  expect not older.contains("corrections")
  drop_backup(tab, each(first, older))
  expect losses(tab) == [one_loss, "Amara Okafor, Feb 5, 2027, 3:00 PM"]
  tab.click("Replace it")
  tab.visit("/sessions/4")
  expect asked(tab) == ["Build order", "The 400-query page"] and corrections(tab).is_empty()

  tab.visit("/backup")
  drop_backup(tab, second)
  tab.click("Replace it")
  tab.visit("/sessions/4")
  expect not_asked(tab) == ["The 400-query page"]
  expect corrections(tab) == listed and listed.last() == "Ran out of time"
}

test "a booking that has started since the backup isn't said to be lost" {
  set_time_limit(120s)
  tab = open_tab("/backup")
  backup = download_backup(tab)
  wait(35h)
  saved = saved_bank(tab)
  expect saved.schedule.sessions[7].status == :held
  drop_backup(tab, backup)
  expect losses(tab) == [no_loss] and not tab.is_visible("Download this bank first")
}

// Ways in which a backup can differ from the bank, and how many sessions each would lose.
table Difference | was: Str                | edited: Str           | lost: Int {
  start          | "2027-01-08T10:00"      | "2027-01-08T10:01"    | 1
  name           | "Amara Okafor"          | "Amara Okoro"         | 2
  person         | `"candidate":14`        | `"candidate":18`      | 1
  title          | "The missing last page" | "The lost page"       | 1
  not_held       | `"status":"held"`       | `"status":"missed"`   | 7
  canceled       | `"status":"booked"`     | `"status":"canceled"` | 6
  started        | `"status":"booked"`     | `"status":"held"`     | 0
  capitals       | "Amara Okafor"          | "AMARA OKAFOR"        | 0
  email          | "okafor@"               | "amara@"              | 0
  wording        | "shows only ten pages"  | "has ten pages"       | 0
  interviewer    | `"interviewer":10,"skills":[1,4,5],"band":"easy"` | `"interviewer":7,"skills":[1,4,5],"band":"easy"` | 0
}

test "however a backup differs, the question lists as many sessions as would be lost" {
  set_time_limit(120s)
  tab = open_tab("/backup")
  backup = download_backup(tab)
  for difference in Difference.all {
    expect backup.contains(difference.was)
    drop_backup(tab, backup.replace(difference.was, difference.edited))
    expect losses(tab).size == difference.lost + 1
    expect losses(tab)[0]
      .starts_with(if difference.lost == 0 { no_loss } else { "{difference.lost} session" })
    tab.click("Cancel")
  }
}

test "all that would be lost are counted, and the ten latest are listed" {
  tab = open_tab("/sessions/13")
  tab.click("Cancel session")
  tab.click("Cancel it")
  tab.visit("/backup")
  drop_backup(tab, json.encode(Bank()))
  expect losses(tab) == [
    "12 sessions would be lost, and their questions may be offered again. These are the 10 latest.",
    "Elena Petrova, Mar 5, 2027, 9:00 AM",
    "Omar Haddad, Mar 4, 2027, 3:00 PM",
    "Priya Nair, Mar 3, 2027, 11:00 AM",
    "Noah Fischer, Mar 2, 2027, 2:00 PM",
    "Luis Herrera, Mar 2, 2027, 10:00 AM",
    "Sofia Rossi, Feb 25, 2027, 4:00 PM",
    "Omar Haddad, Feb 19, 2027, 1:00 PM",
    "Yuki Tanaka, Feb 12, 2027, 9:00 AM",
    "Amara Okafor, Feb 5, 2027, 3:00 PM",
    "Priya Nair, Jan 29, 2027, 11:00 AM",
  ]
}

test "a session that another tab saves while the question is open isn't lost unannounced" {
  set_time_limit(120s)
  tab = open_tab("/backup")
  backup = download_backup(tab)
  drop_backup(tab, backup)
  newer = backup.replace("2027-01-08T10:00", "2027-01-09T10:00")
  is_heard = each(true, false)
  tab.store(:unsent, "bank", newer, is_heard: is_heard)
  if not is_heard { tab.click("Replace it") }
  expect saved_text(tab) == newer
  expect losses(tab) == [one_loss, "Amara Okafor, Jan 9, 2027, 10:00 AM"]
  tab.click("Replace it")
  expect saved_text(tab) == backup
}

test "restoring says which held session would have its wording changed" {
  set_time_limit(120s)
  tab = open_tab("/backup")
  backup = download_backup(tab)
  edit_question(tab, robot, "Wording", "Find the shelf.")
  tab.visit("/backup")
  drop_backup(tab, backup)
  expect losses(tab) == [no_loss] and taken_back(tab).is_empty()
  tab.click("Cancel")

  wait(72h)
  drop_backup(tab, backup)
  expect taken_back(tab) == [one_reworded, "Noah Fischer, Mar 2, 2027, 2:00 PM"]
  expect losses(tab) == [no_loss]
  expect download_by(tab, "Download this bank first") == saved_text(tab)
  (button, wording) = each(("Cancel", "Find the shelf."), ("Replace it", "A robot moves"))
  tab.click(button)
  tab.visit("/sessions/9")
  expect tab.texts(css(".wording"))[0].starts_with(wording)
}

test "restoring says which retirements and moves it would take back, even another tab's" {
  set_time_limit(120s)
  tab = open_tab("/backup")
  backup = download_backup(tab)
  retire(tab, diff_two_files)
  edit_question(tab, frozen_transfers, "Family of variants", "Exactly once")
  first = saved_text(tab)
  retire(tab, autocomplete)
  newer = saved_text(tab)
  tab.store(:unsent, "bank", first)

  tab.visit("/backup")
  drop_backup(tab, backup)
  move: List<Text> = [one_moved, "Frozen transfers, from “Exactly once” to “Deadlocks”"]
  expect taken_back(tab) == [one_revived, "Diff two files"] + move
  expect losses(tab) == [no_loss] and tab.is_visible("Download this bank first")

  is_heard = each(true, false)
  tab.store(:unsent, "bank", newer, is_heard: is_heard)
  if not is_heard { tab.click("Replace it") }
  expect saved_text(tab) == newer
  expect taken_back(tab)
    == ["2 retired questions would come back into use.", "Autocomplete", "Diff two files"] + move
  tab.click("Replace it")
  expect saved_text(tab) == backup
}

test "questions that share a title aren't taken for each other" {
  set_time_limit(120s)
  tab = open_tab("/")
  retire(tab, diff_two_files)
  edit_question(tab, frozen_transfers, "Title", "Diff two files")
  tab.visit("/backup")
  backup = download_backup(tab)
  drop_backup(tab, backup)
  expect losses(tab) == [no_loss] and taken_back(tab).is_empty()
  expect not tab.is_visible("Download this bank first")

  retire(tab, frozen_transfers)
  tab.visit("/backup")
  drop_backup(tab, backup)
  expect taken_back(tab) == [one_revived, "Diff two files"]
}

test "a renamed family's questions are listed, unless only its capitals have changed" {
  set_time_limit(120s)
  tab = open_tab("/backup")
  backup = download_backup(tab)
  tab.visit("/questions/{autocomplete}")
  rename_family(tab, "PREFIX LOOKUP")
  tab.visit("/backup")
  drop_backup(tab, backup)
  expect losses(tab) == [no_loss] and taken_back(tab).is_empty()
  expect not tab.is_visible("Download this bank first")
  tab.click("Cancel")

  tab.visit("/questions/{autocomplete}")
  rename_family(tab, "Tries")
  tab.visit("/backup")
  drop_backup(tab, backup)
  expect taken_back(tab) == [
    "2 questions would go to a family of another name.",
    "Autocomplete, from “Tries” to “Prefix lookup”",
    "Route a phone call, from “Tries” to “Prefix lookup”",
  ]
  expect losses(tab) == [no_loss] and tab.is_visible("Download this bank first")
}

test "each list is counted in full and cut at ten, and the buttons stay in sight" {
  set_time_limit(120s)
  tab = open_tab("/backup")
  backup = download_backup(tab)
  wait(8 * 24h)
  newer = saved_text(tab)
    .replace(`"wording":"`, `"wording":"Now: `)
    .replace(
      `"earlier":[]}`,
      `"earlier":[],"retirement":{"reason":"flawed","at":"2027-03-09T00:00:00Z"}}`,
    )
  tab.store(:unsent, "bank", newer)
  tab.resize(360, 640)
  drop_backup(tab, backup.replace(`"family":1,`, `"family":2,`))
  expect tab.texts(css(".taken-back p")) == [
    "13 held sessions would show a wording that wasn't asked. These are the 10 latest.",
    "49 retired questions would come back into use. These are the 10 oldest.",
    "2 questions would go to a family of another name.",
  ]
  listed = tab.texts(css(".taken-back li"))
  expect listed.size == 22 and listed[0] == "Sofia Rossi, Mar 8, 2027, 1:00 PM"
  for part in ["Replace it", "Download this bank first", css(".losses")] {
    box = tab.bounding_box(part)
    expect box.y >= 0.0 and box.y + box.height <= 640.0
  }
}

// README.md gives both of these as known limits.
test "a restore takes back a cancellation, and a retitled question's retirement, unlisted" {
  set_time_limit(120s)
  tab = open_tab("/backup")
  backup = download_backup(tab)
  retire(tab, diff_two_files)
  edit_question(tab, diff_two_files, "Title", "Compare files")
  tab.visit("/sessions/8")
  tab.click("Cancel session")
  tab.click("Cancel it")
  tab.visit("/backup")
  drop_backup(tab, backup)
  expect losses(tab) == [no_loss] and taken_back(tab).is_empty()

  tab.click("Replace it")
  tab.visit("/sessions/8")
  expect tab.texts(css("h1")) == ["Session with Luis Herrera"] and tab.is_visible("Booked")
  tab.visit("/questions/{diff_two_files}")
  expect tab.texts(css("h1")) == ["Diff two files"] and tab.is_visible("Retire…")
}
