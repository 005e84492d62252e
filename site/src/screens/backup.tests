import json
import test_tabs { BrowserTab, css, open_tab, role, wait }
import ../page_helpers {
  add_question, asked, autocomplete, corrections, diff_two_files, download_backup, download_by,
  drop_backup, fill_in_record, frozen_transfers, not_asked, rename_family, robot, saved_bank,
  saved_text, start_correcting,
}

with test_tabs

test "a backup brings back a bank that was erased" {
  tab = open_tab("/backup")
  backup = download_backup(tab)
  tab.click("Start an empty bank")
  tab.click("Replace it")
  tab.reload()
  expect tab.is_visible("First, add the skills that your interviews test.")
  tab.visit("/backup")
  drop_backup(tab, backup)
  tab.click("Replace it")
  expect tab.count(css(".sessions li")) == 6 and saved_text(tab) == backup
}

test "a file that isn't a backup, or that books a family twice, is turned down" {
  tab = open_tab("/backup")
  backup = download_backup(tab)

  // Priya (13) has seen the family that Luis (12) is booked for.
  drop_backup(tab, each(Text(`{}`), backup.replace(`"candidate":12`, `"candidate":13`)))
  expect tab.is_visible("That file isn't a backup, or it breaks the bank's rules.")
}

test "a backup whose next id is already taken is turned down" {
  tab = open_tab("/backup")

  // The next new candidate would take the place of Amara (11).
  drop_backup(tab, download_backup(tab).replace(`"last_id":18`, `"last_id":10`))
  expect tab.is_visible("That file isn't a backup, or it breaks the bank's rules.")
}

test "a backup that lacks a booked candidate is turned down" {
  tab = open_tab("/backup")
  noah = `[17,{"name":"Noah Fischer","email":"fischer@example.com"}],`
  drop_backup(tab, download_backup(tab).replace(noah, ""))
  expect tab.is_visible("That file isn't a backup, or it breaks the bank's rules.")
}

test "the tour leads where it says, and stays hidden once it's closed" {
  tab = open_tab("/")
  tab.click("retiring a question")
  expect tab.texts(css(".impact h3")) == ["Omar Haddad"]
  tab.back()
  tab.click("opening a session")
  expect tab.value("Candidate") == "Amara Okafor"
  tab.back()
  tab.click("Hide this")
  tab.reload()
  expect not tab.is_visible(css(".welcome"))
}

test "a change that can't be saved is reported, and is in the backup" {
  tab = open_tab("/sessions/8")
  tab.set_storage_full(true)
  tab.click("Cancel session")
  tab.click("Cancel it")
  expect tab.has_text(role(:alert), "couldn't save")
  tab.click("Backup")
  expect download_backup(tab).contains(`"canceled"`)
}

test "a bank that Undo brings back isn't called an example" {
  tab = open_tab("/backup")
  for button in ["Start an empty bank", "Load the example"] {
    tab.click(role(:link, "Backup"))
    tab.click(button)
    tab.click("Replace it")
  }

  tab.click("Undo")
  expect tab.texts(css(".welcome")) == ["First, add the skills that your interviews test."]
}

test "a change that can't be saved isn't announced as saved, and a reload asks first" {
  tab = open_tab("/candidates/12")
  is_full = each(true, false)
  tab.set_storage_full(is_full)
  tab.click("Edit")
  tab.type("Full name", "Luis H")
  tab.click("Save")
  expect tab.is_visible("Luis H was saved.") == not is_full
  tab.click("Backup")
  expect tab.address() == "/backup" and tab.browser_messages().is_empty()
  tab.reload()
  expect tab.browser_messages().has("Leave site?") == is_full
}

test "whenever storage is full, no toast tells of a success" {
  set_time_limit(120s)
  (address, button, answer) = each(
    ("/backup", "Start an empty bank", "Replace it"),
    ("/backup", "Load the example", "Replace it"),
    ("/sessions/8", "Cancel session", "Cancel it"),
    ("/sessions/2", "It didn't take place", "None were asked"),
  )
  is_full = each(true, false)
  tab = open_tab("/sessions/9")
  tab.click("Start now")
  tab.visit(address)
  tab.set_storage_full(is_full)
  tab.click(button)
  tab.click(answer)
  expect tab.attribute(css(".toast"), "data-kind") == if is_full { "error" } else { "success" }
}

test "a half-written form still asks at Back while storage is full" {
  tab = open_tab("/sessions/8")
  tab.set_storage_full(true)
  tab.click("Remove Balance after each payment")
  tab.click(role(:link, "API rate limiter"))
  tab.click("Edit")
  tab.type("Wording", "Half a thought")
  tab.back()
  expect tab.value("Wording") == "Half a thought"
}

test "a bank that can't be read isn't backed up as an empty one" {
  tab = open_tab("/backup")
  damaged = saved_text(tab).replace(`"last_id":18`, `"last_id":10`)
  tab.store(:unsent, "bank", damaged)
  tab.reload()
  expect tab.is_disabled("Download a backup")
  expect download_by(tab, "Download it as it is") == damaged
}

test "a bank that can't be read can still be downloaded, whatever is saved after it" {
  set_time_limit(120s)
  tab = open_tab("/backup")
  backup = saved_text(tab)
  expect not tab.is_visible("Download it as it is")
  damaged = each(Text("nonsense"), backup.first_bytes(5000))
  tab.store(:unsent, "bank", damaged)
  next = each("New skill", "Start an empty bank", "Load the example")
  if next == "New skill" {
    tab.click(role(:link, "Skills"))
    tab.click(next)
    tab.type("Name", "Security")
    tab.click("Save")
  } else {
    tab.click(next)
    tab.click("Replace it")
  }

  tab.visit("/backup")
  expect download_by(tab, "Download it as it is") == damaged
}

test "a tab that still shows the bank from before it was damaged can back that up" {
  tab = open_tab("/backup")
  backup = saved_text(tab)
  tab.store(:unsent, "bank", "nonsense")
  expect download_backup(tab) == backup
}

// Returns what the question says about sessions, and then each one that it lists.
fn losses(tab: BrowserTab) -> List<Text> { tab.texts(css(".losses :is(p, li)")) }

fn count_sessions(text: Str) -> Int { json.decode<Bank>(text).schedule.sessions.size }

const no_loss = "No held or booked session would be lost."
const one_loss = "1 session would be lost, and its questions may be offered again."

test "restoring says which session would be lost, and offers a copy that has it" {
  set_time_limit(120s)
  tab = open_tab("/backup")
  backup = download_backup(tab)
  tab.visit("/sessions")
  tab.click("Record a past session")
  fill_in_record(tab, "Yuki Tanaka", ["Build order"], day: "2027-02-01")
  tab.press_in("Time", "enter")
  tab.visit("/backup")
  drop_backup(tab, backup)
  expect losses(tab) == [one_loss, "Yuki Tanaka, Feb 1, 2027, 9:30 AM"]
  expect count_sessions(download_by(tab, "Download this bank first")) == 14
  (button, count) = each(("Cancel", 14), ("Replace it", 13))
  tab.click(button)
  expect count_sessions(saved_text(tab)) == count and losses(tab).is_empty()
}

test "a backup from before a correction would lose it, and one from after brings it back" {
  set_time_limit(120s)
  tab = open_tab("/backup")
  first = download_backup(tab)
  start_correcting(tab, 4)
  tab.click(role(:checkbox, "The 400-query page"))
  add_question(tab, "Latest reading per sensor")
  tab.type("Note", "Ran out of time")
  tab.click("Save")
  listed = corrections(tab)
  tab.visit("/backup")
  second = download_backup(tab)

  // Without these fields, a backup is as the last release wrote it.
  older = first.replace(`,"not_asked":[],"corrections":[]`, "")
  expect not older.contains("corrections")
  drop_backup(tab, each(first, older))
  expect losses(tab) == [one_loss, "Amara Okafor, Feb 5, 2027, 3:00 PM"]
  tab.click("Replace it")
  tab.visit("/sessions/4")
  expect asked(tab) == ["Build order", "The 400-query page"] and corrections(tab).is_empty()

  tab.visit("/backup")
  drop_backup(tab, second)
  tab.click("Replace it")
  tab.visit("/sessions/4")
  expect not_asked(tab) == ["The 400-query page"]
  expect corrections(tab) == listed and listed.last() == "Ran out of time"
}

test "a restore question that's declined or left restores nothing, and can be asked again" {
  set_time_limit(120s)
  tab = open_tab("/")
  tab.click(role(:link, "Backup"))
  saved = saved_text(tab)
  drop_backup(tab, json.encode(Bank()))
  expect tab.is_visible("Replace it")
  match each("Cancel", "Escape", "Back") {
    "Cancel" => tab.click("Cancel")
    "Escape" => tab.press("escape")
    else => tab.back()
  }

  tab.click(role(:link, "Backup"))
  expect not tab.is_visible("Replace it") and saved_text(tab) == saved
  drop_backup(tab, json.encode(Bank()))
  tab.click("Replace it")
  expect saved_text(tab) == json.encode(Bank())
}

test "a booking that has started since the backup isn't said to be lost" {
  set_time_limit(120s)
  tab = open_tab("/backup")
  backup = download_backup(tab)
  wait(35h)
  saved = saved_bank(tab)
  expect saved.schedule.sessions[7].status == :held
  drop_backup(tab, backup)
  expect losses(tab) == [no_loss] and not tab.is_visible("Download this bank first")
}

// Ways in which a backup can differ from the bank, and how many sessions each would lose.
table Difference | was: Str                | edited: Str           | lost: Int {
  start          | "2027-01-08T10:00"      | "2027-01-08T10:01"    | 1
  name           | "Amara Okafor"          | "Amara Okoro"         | 2
  person         | `"candidate":14`        | `"candidate":18`      | 1
  title          | "The missing last page" | "The lost page"       | 1
  not_held       | `"status":"held"`       | `"status":"missed"`   | 7
  canceled       | `"status":"booked"`     | `"status":"canceled"` | 6
  started        | `"status":"booked"`     | `"status":"held"`     | 0
  capitals       | "Amara Okafor"          | "AMARA OKAFOR"        | 0
  email          | "okafor@"               | "amara@"              | 0
  wording        | "shows only ten pages"  | "has ten pages"       | 0
  interviewer    | `"interviewer":10,"skills":[1,4,5],"band":"easy"` | `"interviewer":7,"skills":[1,4,5],"band":"easy"` | 0
}

test "however a backup differs, the question lists as many sessions as would be lost" {
  set_time_limit(120s)
  tab = open_tab("/backup")
  backup = download_backup(tab)
  for difference in Difference.all {
    expect backup.contains(difference.was)
    drop_backup(tab, backup.replace(difference.was, difference.edited))
    expect losses(tab).size == difference.lost + 1
    expect losses(tab)[0]
      .starts_with(if difference.lost == 0 { no_loss } else { "{difference.lost} session" })
    tab.click("Cancel")
  }
}

test "all that would be lost are counted, and the ten latest are listed" {
  tab = open_tab("/sessions/13")
  tab.click("Cancel session")
  tab.click("Cancel it")
  tab.visit("/backup")
  drop_backup(tab, json.encode(Bank()))
  expect losses(tab) == [
    "12 sessions would be lost, and their questions may be offered again. These are the 10 latest.",
    "Elena Petrova, Mar 5, 2027, 9:00 AM",
    "Omar Haddad, Mar 4, 2027, 3:00 PM",
    "Priya Nair, Mar 3, 2027, 11:00 AM",
    "Noah Fischer, Mar 2, 2027, 2:00 PM",
    "Luis Herrera, Mar 2, 2027, 10:00 AM",
    "Sofia Rossi, Feb 25, 2027, 4:00 PM",
    "Omar Haddad, Feb 19, 2027, 1:00 PM",
    "Yuki Tanaka, Feb 12, 2027, 9:00 AM",
    "Amara Okafor, Feb 5, 2027, 3:00 PM",
    "Priya Nair, Jan 29, 2027, 11:00 AM",
  ]
}

test "a session that another tab saves while the question is open isn't lost unannounced" {
  set_time_limit(120s)
  tab = open_tab("/backup")
  backup = download_backup(tab)
  drop_backup(tab, backup)
  newer = backup.replace("2027-01-08T10:00", "2027-01-09T10:00")
  is_heard = each(true, false)
  tab.store(:unsent, "bank", newer, is_heard: is_heard)
  if not is_heard { tab.click("Replace it") }
  expect saved_text(tab) == newer
  expect losses(tab) == [one_loss, "Amara Okafor, Jan 9, 2027, 10:00 AM"]
  tab.click("Replace it")
  expect saved_text(tab) == backup
}

test "a backup takes the place of a bank that can't be read, and Undo takes back a restore" {
  set_time_limit(120s)
  tab = open_tab("/backup")
  example = download_backup(tab)
  tab.store(:unsent, "bank", "nonsense")
  tab.reload()
  for backup in [copy example, json.encode(Bank())] {
    drop_backup(tab, backup)
    tab.click("Replace it")
    expect saved_text(tab) == backup
    tab.click(role(:link, "Backup"))
  }

  tab.click("Undo")
  expect saved_text(tab) == example
}

test "a restore that can't be saved says so, and shows the backup" {
  tab = open_tab("/backup")
  drop_backup(tab, download_backup(tab).replace("Luis Herrera", "Luis Herrera Vega"))
  tab.set_storage_full(true)
  tab.click("Replace it")
  expect tab.attribute(css(".toast"), "data-kind") == "error"
  expect tab.is_visible("Luis Herrera Vega")
}

test "a backup with the largest last_id, a skill twice or an unknown skill is turned down" {
  set_time_limit(120s)
  tab = open_tab("/backup")
  backup = download_backup(tab)
  (after, was, edited) = each(
    ("interviewers", `"last_id":18`, `"last_id":9223372036854775807`),
    ("Balanced brackets", `"skills":[2]`, `"skills":[2,2]`),
    ("schedule", `"skills":[1,4,5]`, `"skills":[1,1,4,5]`),
    ("schedule", `"skills":[1,2]`, `"skills":[1,99]`),
  )
  (start, some(rest)) = backup.cut_text(after) else panic("no {after}")
  (middle, some(end)) = rest.cut_text(was) else panic("no {was}")
  drop_backup(tab, "{start}{after}{middle}{edited}{end}")
  expect tab.is_visible("That file isn't a backup, or it breaks the bank's rules.")
  expect not tab.is_visible("Replace it") and saved_text(tab) == backup
}

test "a bank that was saved from a damaged backup still opens, and adding to it doesn't crash" {
  set_time_limit(120s)
  tab = open_tab("/backup")
  warning =
    "This bank came from a damaged backup. A copy has to be mended before it can be restored."
  expect not tab.is_visible(warning)
  damaged = download_backup(tab)
    .replace(`"last_id":18`, `"last_id":9223372036854775807`)
    .replace(`"skills":[2]`, `"skills":[2,2]`)
  tab.store(:unsent, "bank", damaged)
  tab.reload()
  expect tab.has_text(css("hgroup"), "51 questions and 13 sessions") and tab.is_visible(warning)
  tab.visit("/sessions/new")
  tab.type("Candidate", "Zoe Adams")
  tab.click("Add “Zoe Adams” as a new candidate")
  expect tab.has_text(css(".toast"), "no ids left") and saved_text(tab) == damaged
}

fn with_unreadable_bank() -> BrowserTab {
  tab = open_tab("/backup")
  tab.store(:unsent, "bank", "nonsense")
  tab.reload()
  tab
}

fn load_example(tab: BrowserTab) {
  tab.click("Load the example")
  tab.click("Replace it")
  tab.click(role(:link, "Backup"))
}

fn discard(tab: BrowserTab) {
  tab.click("Discard it")
  tab.click("Discard")
}

fn holds(tab: BrowserTab, text: Str) -> Bool {
  tab.stored_keys(:unsent).any(key => tab.stored(:unsent, key) == text)
}

test "an unreadable bank that was set aside can be discarded, after asking" {
  set_time_limit(120s)
  tab = with_unreadable_bank()
  load_example(tab)
  example = saved_text(tab)
  tab.click("Discard it")
  tab.click("Cancel")
  expect holds(tab, "nonsense") and tab.is_visible("Rescue a bank")
  discard(tab)
  expect not tab.is_visible("Rescue a bank")
  tab.reload()
  expect not holds(tab, "nonsense") and not tab.is_visible("Rescue a bank")
  expect saved_text(tab) == example
}

// What may have happened since the saved bank became unreadable, and the sessions that then show.
table Sequel  | sessions: Int {
  still_shown | 13
  reloaded    | 0
  emptied     | 0
  set_aside   | 13
  no_room     | 13
}

test "wherever an unreadable bank is, discarding frees its room and keeps the bank that's shown" {
  set_time_limit(120s)
  sequel = each(Sequel.all)
  tab = open_tab("/backup")
  tab.store(:unsent, "bank", "nonsense")
  if sequel != :still_shown { tab.reload() }
  match sequel {
    :still_shown | :reloaded => {}
    :emptied => {
      tab.click("Start an empty bank")
      tab.click("Replace it")
      tab.click(role(:link, "Backup"))
    }
    :set_aside | :no_room => {
      tab.set_storage_full(sequel == :no_room)
      load_example(tab)
      tab.set_storage_full(false)
    }
  }

  discard(tab)
  for _ in 0..2 {
    expect not holds(tab, "nonsense") and not tab.is_visible("Rescue a bank")
    expect tab.has_text(css("hgroup"), "and {sequel.sessions} sessions")
    expect tab.count(css("main > .alert")) == 0
    tab.reload()
  }
}

test "discarding removes nothing that staff weren't asked about" {
  set_time_limit(120s)
  (tab, other) = (with_unreadable_bank(), open_tab("/backup"))
  tab.click("Discard it")
  load_example(other)
  example = saved_text(other)
  other.store(:unsent, "bank.unread", "other nonsense")
  tab.click("Discard")
  expect saved_text(tab) == example and holds(tab, "other nonsense")
  discard(tab)
  expect not holds(tab, "other nonsense") and not other.is_visible("Rescue a bank")
}

test "discarding a large unreadable bank makes room for its mended copy" {
  set_time_limit(120s)
  tab = open_tab("/backup")
  mended = download_backup(tab).replace("Posted on a forum", "x".repeat(3_000_000))
  tab.store(:unsent, each("bank", "bank.unread"), mended.first_bytes(3_010_000))
  tab.reload()
  drop_backup(tab, mended)
  tab.click("Replace it")
  tab.click(role(:link, "Backup"))
  expect tab.has_text(css("main"), "couldn't save")
  discard(tab)
  expect saved_text(tab) == mended and tab.stored(:unsent, "bank.unread") is none
  expect tab.count(css("main > .alert")) == 0
}

test "an empty bank takes the place of one that can't be read, which can still be rescued" {
  set_time_limit(120s)
  tab = open_tab("/backup")
  tab.store(:unsent, "bank", "garbage")
  tab.reload()
  expect tab.has_text(css("main > .alert"), "can't be read")
  tab.click("Start an empty bank")
  tab.click("Replace it")
  expect tab.count(css("main > .alert")) == 0
  tab.visit("/backup")
  expect tab.count(css("main > .alert")) == 0
  expect tab.has_text(css("hgroup"), "0 questions and 0 sessions")
  expect download_by(tab, "Download it as it is") == "garbage"
}

// The new bank may be the very one that's shown: the empty one after a reload, or else the example.
test "whichever bank is said to have been saved over an unreadable one, is saved" {
  set_time_limit(120s)
  (is_example, is_restored, is_reloaded) = (each(false, true), each(false, true), each(false, true))
  tab = open_tab("/backup")
  wanted = if is_example { download_backup(tab) } else { json.encode(Bank()) }
  tab.store(:unsent, "bank", "garbage")
  if is_reloaded { tab.reload() }
  if is_restored {
    drop_backup(tab, wanted)
  } else {
    tab.click(if is_example { "Load the example" } else { "Start an empty bank" })
  }

  tab.click("Replace it")
  expect tab.is_visible("The bank was replaced.") and saved_text(tab) == wanted
  expect tab.count(css("main > .alert")) == 0 and tab.stored(:unsent, "bank.unread") == "garbage"
}

test "a form that's saved as it was also takes the place of an unreadable bank" {
  tab = open_tab("/candidates/12")
  shown = saved_text(tab)
  tab.store(:unsent, "bank", "garbage", is_heard: each(true, false))
  tab.click("Edit")
  tab.click("Save")
  expect tab.is_visible("Luis Herrera was saved.") and saved_text(tab) == shown
  expect tab.stored(:unsent, "bank.unread") == "garbage"
}

test "an empty bank that there's no room for isn't said to have replaced an unreadable one" {
  tab = with_unreadable_bank()
  tab.set_storage_full(true)
  tab.click("Start an empty bank")
  tab.click("Replace it")
  expect tab.attribute(css(".toast"), "data-kind") == "error"
  expect saved_text(tab) == "nonsense"
}

// Returns what the question says besides the lost sessions.
fn taken_back(tab: BrowserTab) -> List<Text> { tab.texts(css(".taken-back :is(p, li)")) }

const one_reworded = "1 held session would show a wording that wasn't asked."
const one_revived = "1 retired question would come back into use."
const one_moved = "1 question would go to a family of another name."

fn edit_question(tab: BrowserTab, id: Int, field: Str, text: Str) {
  tab.visit("/questions/{id}")
  tab.click("Edit")
  tab.type(field, text)
  tab.press_in("Title", "enter")
  expect not tab.is_visible(css("dialog"))
}

fn retire(tab: BrowserTab, id: Int) {
  tab.visit("/questions/{id}/retire")
  tab.click("Retire 1 question")
}

test "restoring says which held session would have its wording changed" {
  set_time_limit(120s)
  tab = open_tab("/backup")
  backup = download_backup(tab)
  edit_question(tab, robot, "Wording", "Find the shelf.")
  tab.visit("/backup")
  drop_backup(tab, backup)
  expect losses(tab) == [no_loss] and taken_back(tab).is_empty()
  tab.click("Cancel")

  wait(72h)
  drop_backup(tab, backup)
  expect taken_back(tab) == [one_reworded, "Noah Fischer, Mar 2, 2027, 2:00 PM"]
  expect losses(tab) == [no_loss]
  expect download_by(tab, "Download this bank first") == saved_text(tab)
  (button, wording) = each(("Cancel", "Find the shelf."), ("Replace it", "A robot moves"))
  tab.click(button)
  tab.visit("/sessions/9")
  expect tab.texts(css(".wording"))[0].starts_with(wording)
}

test "restoring says which retirements and moves it would take back, even another tab's" {
  set_time_limit(120s)
  tab = open_tab("/backup")
  backup = download_backup(tab)
  retire(tab, diff_two_files)
  edit_question(tab, frozen_transfers, "Family of variants", "Exactly once")
  first = saved_text(tab)
  retire(tab, autocomplete)
  newer = saved_text(tab)
  tab.store(:unsent, "bank", first)

  tab.visit("/backup")
  drop_backup(tab, backup)
  move: List<Text> = [one_moved, "Frozen transfers, from “Exactly once” to “Deadlocks”"]
  expect taken_back(tab) == [one_revived, "Diff two files"] + move
  expect losses(tab) == [no_loss] and tab.is_visible("Download this bank first")

  is_heard = each(true, false)
  tab.store(:unsent, "bank", newer, is_heard: is_heard)
  if not is_heard { tab.click("Replace it") }
  expect saved_text(tab) == newer
  expect taken_back(tab)
    == ["2 retired questions would come back into use.", "Autocomplete", "Diff two files"] + move
  tab.click("Replace it")
  expect saved_text(tab) == backup
}

test "questions that share a title aren't taken for each other" {
  set_time_limit(120s)
  tab = open_tab("/")
  retire(tab, diff_two_files)
  edit_question(tab, frozen_transfers, "Title", "Diff two files")
  tab.visit("/backup")
  backup = download_backup(tab)
  drop_backup(tab, backup)
  expect losses(tab) == [no_loss] and taken_back(tab).is_empty()
  expect not tab.is_visible("Download this bank first")

  retire(tab, frozen_transfers)
  tab.visit("/backup")
  drop_backup(tab, backup)
  expect taken_back(tab) == [one_revived, "Diff two files"]
}

test "each list is counted in full and cut at ten, and the buttons stay in sight" {
  set_time_limit(120s)
  tab = open_tab("/backup")
  backup = download_backup(tab)
  wait(8 * 24h)
  newer = saved_text(tab)
    .replace(`"wording":"`, `"wording":"Now: `)
    .replace(
      `"earlier":[]}`,
      `"earlier":[],"retirement":{"reason":"flawed","at":"2027-03-09T00:00:00Z"}}`,
    )
  tab.store(:unsent, "bank", newer)
  tab.resize(360, 640)
  drop_backup(tab, backup.replace(`"family":1,`, `"family":2,`))
  expect tab.texts(css(".taken-back p")) == [
    "13 held sessions would show a wording that wasn't asked. These are the 10 latest.",
    "49 retired questions would come back into use. These are the 10 oldest.",
    "2 questions would go to a family of another name.",
  ]
  listed = tab.texts(css(".taken-back li"))
  expect listed.size == 22 and listed[0] == "Sofia Rossi, Mar 8, 2027, 1:00 PM"
  for part in ["Replace it", "Download this bank first", css(".losses")] {
    box = tab.bounding_box(part)
    expect box.y >= 0.0 and box.y + box.height <= 640.0
  }
}

test "a renamed family's questions are listed, unless only its capitals have changed" {
  set_time_limit(120s)
  tab = open_tab("/backup")
  backup = download_backup(tab)
  tab.visit("/questions/{autocomplete}")
  rename_family(tab, "PREFIX LOOKUP")
  tab.visit("/backup")
  drop_backup(tab, backup)
  expect losses(tab) == [no_loss] and taken_back(tab).is_empty()
  expect not tab.is_visible("Download this bank first")
  tab.click("Cancel")

  tab.visit("/questions/{autocomplete}")
  rename_family(tab, "Tries")
  tab.visit("/backup")
  drop_backup(tab, backup)
  expect taken_back(tab) == [
    "2 questions would go to a family of another name.",
    "Autocomplete, from “Tries” to “Prefix lookup”",
    "Route a phone call, from “Tries” to “Prefix lookup”",
  ]
  expect losses(tab) == [no_loss] and tab.is_visible("Download this bank first")
}

// README.md gives both of these as known limits.
test "a restore takes back a cancellation, and a retitled question's retirement, unlisted" {
  set_time_limit(120s)
  tab = open_tab("/backup")
  backup = download_backup(tab)
  retire(tab, diff_two_files)
  edit_question(tab, diff_two_files, "Title", "Compare files")
  tab.visit("/sessions/8")
  tab.click("Cancel session")
  tab.click("Cancel it")
  tab.visit("/backup")
  drop_backup(tab, backup)
  expect losses(tab) == [no_loss] and taken_back(tab).is_empty()

  tab.click("Replace it")
  tab.visit("/sessions/8")
  expect tab.texts(css("h1")) == ["Session with Luis Herrera"] and tab.is_visible("Booked")
  tab.visit("/questions/{diff_two_files}")
  expect tab.texts(css("h1")) == ["Diff two files"] and tab.is_visible("Retire…")
}
