import json
import test_tabs { BrowserTab, css, open_tab, role }
import ../page_helpers { download_backup, download_by, drop_backup, saved_text }

with test_tabs

fn with_unreadable_bank() -> BrowserTab {
  tab = open_tab("/backup")
  tab.store(:unsent, "bank", "nonsense")
  tab.reload()
  tab
}

fn load_example(tab: BrowserTab) {
  tab.click("Load the example")
  tab.click("Replace it")
  tab.click(role(:link, "Backup"))
}

test "a bank that can't be read isn't backed up as an empty one" {
  tab = open_tab("/backup")
  damaged = saved_text(tab).replace(`"last_id":18`, `"last_id":10`)
  tab.store(:unsent, "bank", damaged)
  tab.reload()
  expect tab.is_disabled("Download a backup")
  expect download_by(tab, "Download it as it is") == damaged
}

test "a tab that still shows the bank from before it was damaged can back that up" {
  tab = open_tab("/backup")
  backup = saved_text(tab)
  tab.store(:unsent, "bank", "nonsense")
  expect download_backup(tab) == backup
}

test "a bank that can't be read can still be downloaded, whatever is saved after it" {
  set_time_limit(120s)
  tab = open_tab("/backup")
  backup = saved_text(tab)
  expect not tab.is_visible("Download it as it is")
  damaged = each(Text("nonsense"), backup.first_bytes(5000))
  tab.store(:unsent, "bank", damaged)
  next = each("New skill", "Start an empty bank", "Load the example")
  if next == "New skill" {
    tab.click(role(:link, "Skills"))
    tab.click(next)
    tab.type("Name", "Security")
    tab.click("Save")
  } else {
    tab.click(next)
    tab.click("Replace it")
  }

  tab.visit("/backup")
  expect download_by(tab, "Download it as it is") == damaged
}

test "a backup takes the place of a bank that can't be read, and Undo takes back a restore" {
  set_time_limit(120s)
  tab = open_tab("/backup")
  example = download_backup(tab)
  tab.store(:unsent, "bank", "nonsense")
  tab.reload()
  for backup in [copy example, json.encode(Bank())] {
    drop_backup(tab, backup)
    tab.click("Replace it")
    expect saved_text(tab) == backup
    tab.click(role(:link, "Backup"))
  }

  tab.click("Undo")
  expect saved_text(tab) == example
}

test "an empty bank takes the place of one that can't be read, which can still be rescued" {
  set_time_limit(120s)
  tab = open_tab("/backup")
  tab.store(:unsent, "bank", "garbage")
  tab.reload()
  expect tab.has_text(css("main > .alert"), "can't be read")
  tab.click("Start an empty bank")
  tab.click("Replace it")
  expect tab.count(css("main > .alert")) == 0
  tab.visit("/backup")
  expect tab.count(css("main > .alert")) == 0
  expect tab.has_text(css("hgroup"), "0 questions and 0 sessions")
  expect download_by(tab, "Download it as it is") == "garbage"
}

// The new bank may be the very one that's shown: the empty one after a reload, or else the example.
test "whichever bank is said to have been saved over an unreadable one, is saved" {
  set_time_limit(120s)
  (is_example, is_restored, is_reloaded) = (each(false, true), each(false, true), each(false, true))
  tab = open_tab("/backup")
  wanted = if is_example { download_backup(tab) } else { json.encode(Bank()) }
  tab.store(:unsent, "bank", "garbage")
  if is_reloaded { tab.reload() }
  if is_restored {
    drop_backup(tab, wanted)
  } else {
    tab.click(if is_example { "Load the example" } else { "Start an empty bank" })
  }

  tab.click("Replace it")
  expect tab.is_visible("The bank was replaced.") and saved_text(tab) == wanted
  expect tab.count(css("main > .alert")) == 0 and tab.stored(:unsent, "bank.unread") == "garbage"
}

test "a form that's saved as it was also takes the place of an unreadable bank" {
  tab = open_tab("/candidates/12")
  shown = saved_text(tab)
  tab.store(:unsent, "bank", "garbage", is_heard: each(true, false))
  tab.click("Edit")
  tab.click("Save")
  expect tab.is_visible("Luis Herrera was saved.") and saved_text(tab) == shown
  expect tab.stored(:unsent, "bank.unread") == "garbage"
}

test "an empty bank that there's no room for isn't said to have replaced an unreadable one" {
  tab = with_unreadable_bank()
  tab.set_storage_full(true)
  tab.click("Start an empty bank")
  tab.click("Replace it")
  expect tab.attribute(css(".toast"), "data-kind") == "error"
  expect saved_text(tab) == "nonsense"
}

fn discard(tab: BrowserTab) {
  tab.click("Discard it")
  tab.click("Discard")
}

fn holds(tab: BrowserTab, text: Str) -> Bool {
  tab.stored_keys(:unsent).any(key => tab.stored(:unsent, key) == text)
}

test "an unreadable bank that was set aside can be discarded, after asking" {
  set_time_limit(120s)
  tab = with_unreadable_bank()
  load_example(tab)
  example = saved_text(tab)
  tab.click("Discard it")
  tab.click("Cancel")
  expect holds(tab, "nonsense") and tab.is_visible("Rescue a bank")
  discard(tab)
  expect not tab.is_visible("Rescue a bank")
  tab.reload()
  expect not holds(tab, "nonsense") and not tab.is_visible("Rescue a bank")
  expect saved_text(tab) == example
}

// What may have happened since the saved bank became unreadable, and the sessions that then show.
table Sequel  | sessions: Int {
  still_shown | 13
  reloaded    | 0
  emptied     | 0
  set_aside   | 13
  no_room     | 13
}

test "wherever an unreadable bank is, discarding frees its room and keeps the bank that's shown" {
  set_time_limit(120s)
  sequel = each(Sequel.all)
  tab = open_tab("/backup")
  tab.store(:unsent, "bank", "nonsense")
  if sequel != :still_shown { tab.reload() }
  match sequel {
    :still_shown | :reloaded => {}
    :emptied => {
      tab.click("Start an empty bank")
      tab.click("Replace it")
      tab.click(role(:link, "Backup"))
    }
    :set_aside | :no_room => {
      tab.set_storage_full(sequel == :no_room)
      load_example(tab)
      tab.set_storage_full(false)
    }
  }

  discard(tab)
  for _ in 0..2 {
    expect not holds(tab, "nonsense") and not tab.is_visible("Rescue a bank")
    expect tab.has_text(css("hgroup"), "and {sequel.sessions} sessions")
    expect tab.count(css("main > .alert")) == 0
    tab.reload()
  }
}

test "discarding removes nothing that staff weren't asked about" {
  set_time_limit(120s)
  (tab, other) = (with_unreadable_bank(), open_tab("/backup"))
  tab.click("Discard it")
  load_example(other)
  example = saved_text(other)
  other.store(:unsent, "bank.unread", "other nonsense")
  tab.click("Discard")
  expect saved_text(tab) == example and holds(tab, "other nonsense")
  discard(tab)
  expect not holds(tab, "other nonsense") and not other.is_visible("Rescue a bank")
}

test "discarding a large unreadable bank makes room for its mended copy" {
  set_time_limit(120s)
  tab = open_tab("/backup")
  mended = download_backup(tab).replace("Posted on a forum", "x".repeat(3_000_000))
  tab.store(:unsent, each("bank", "bank.unread"), mended.first_bytes(3_010_000))
  tab.reload()
  drop_backup(tab, mended)
  tab.click("Replace it")
  tab.click(role(:link, "Backup"))
  expect tab.has_text(css("main"), "couldn't save")
  discard(tab)
  expect saved_text(tab) == mended and tab.stored(:unsent, "bank.unread") is none
  expect tab.count(css("main > .alert")) == 0
}
