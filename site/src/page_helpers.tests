// Steps and readings that the page tests share.
import json
import test_tabs { BrowserTab, css, open_tab, role }
import ./rules/bank { Bank }

// The ids of some of the example's questions, which are numbered in the order of families.json.
pub const first_bad_build = 5
pub const robot = 24
pub const autocomplete = 25
pub const phone_call = 26
pub const diff_two_files = 41
pub const frozen_transfers = 47
pub const double_booked = 50

pub fn open_question(id: Int) -> BrowserTab { open_tab("/questions/{id}") }

pub fn saved_text(tab: BrowserTab) -> Text {
  tab.stored(:unsent, "bank") else panic("nothing was saved")
}

pub fn saved_bank(tab: BrowserTab) -> Bank { json.decode<Bank>(saved_text(tab)) }

// Presses a button that downloads a file, and returns that file's text.
pub fn download_by(tab: BrowserTab, button: Str) -> Text {
  earlier = tab.downloads().size
  tab.click(button)
  tab.downloads()[earlier].text()
}

// These two are for the Backup screen.
pub fn download_backup(tab: BrowserTab) -> Text { download_by(tab, "Download a backup") }

pub fn drop_backup(tab: BrowserTab, text: Str) {
  tab.add_file("backup.json", "application/json", text.bytes)
  tab.drop_files(css(".drop-zone"), ["backup.json"])
}

pub fn start_recording() -> BrowserTab {
  tab = open_tab("/sessions")
  tab.click("Record a past session")
  tab
}

// Enters a session that Theo led. With no candidate, that field is left as it is.
pub fn fill_in_record(
  tab: BrowserTab,
  candidate: Str?,
  titles: [Str],
  day: Str = "2027-02-20",
  time: Str = "09:30",
) {
  if candidate is some(name) { tab.type(css("#candidate"), name) }
  tab.type(css("dialog select"), "Theo Park")
  tab.type("Date", day)
  tab.type("Time", time)
  for title in titles { add_question(tab, title) }
}

pub fn start_correcting(tab: BrowserTab, session: Int) {
  tab.visit("/sessions/{session}")
  tab.click("Correct what was asked")
}

// Adds a question in the form for a correction or a record.
pub fn add_question(tab: BrowserTab, title: Str) {
  tab.type(css("#asked"), title)
  tab.click(role(:option, title))
  tab.click(css("dialog h2"))
}

// Renames the family of the question whose screen is open.
pub fn rename_family(tab: BrowserTab, name: Str) {
  tab.click("Rename")
  tab.type("Name", name)
  tab.click("Save")
}

// These read a session's screen.
pub fn asked(tab: BrowserTab) -> List<Text> { tab.texts(css(".asked .question h3")) }

pub fn not_asked(tab: BrowserTab) -> List<Text> { tab.texts(css(".not-asked h3")) }

pub fn corrections(tab: BrowserTab) -> List<Text> { tab.texts(css(".corrections li > div > *")) }

pub fn asked_in(tab: BrowserTab, session: Int) -> List<Text> {
  tab.visit("/sessions/{session}")
  asked(tab)
}

// These read and change the preview of spoiled bookings.
pub fn offered_for(tab: BrowserTab, outgoing: Str) -> List<Text> {
  tab.texts(css("[aria-label='Instead of {outgoing}'] b"))
}

pub fn chosen(tab: BrowserTab) -> List<Text> { tab.texts(css(".swap label:has(:checked) b")) }

pub fn choose(tab: BrowserTab, outgoing: Str, incoming: Str) {
  tab.click(css("[aria-label='Instead of {outgoing}'] label", showing: incoming))
}

// Returns the set that the planner offers Yuki, with Inés.
pub fn offer_for_yuki(tab: BrowserTab, band: Str, skills: [Str]) -> List<Text> {
  tab.visit("/sessions/new?returning=14")
  tab.type("Band", band)
  for skill in skills { tab.click(role(:checkbox, skill)) }
  tab.texts(css(".question h3"))
}

pub fn not_picked(text: Str) -> Text {
  "“{text}” hasn't been picked. Pick it from the list, or clear it."
}
