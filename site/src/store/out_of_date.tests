import test_tabs { BrowserTab, css, open_tab, role, wait }
import ../page_helpers {
  add_question, asked, download_backup, drop_backup, offer_for_yuki, saved_text,
}

with test_tabs

const new_wording = "Finish the word."

// Returns a tab that couldn't save a rewording, though there's room by now.
fn with_unsaved_change(address: Str) -> BrowserTab {
  tab = open_tab(address)
  tab.press("ctrl+k")
  tab.type(css("dialog input"), "Autocomplete")
  tab.press("enter")
  tab.set_storage_full(true)
  tab.click("Edit")
  tab.type("Wording", new_wording)
  tab.click("Save")
  tab.set_storage_full(false)
  tab.back()
  expect tab.address() == address and tab.has_text(css("main > .alert"), "couldn't save")
  tab
}

// A visit would load the page again, so this follows links.
fn plan(tab: BrowserTab, candidate: Str, skills: [Str]) {
  tab.click(role(:link, "Overview"))
  tab.click(role(:link, "Open a session"))
  tab.type("Candidate", candidate)
  tab.press("escape")
  for skill in skills { tab.click(role(:checkbox, skill)) }
}

fn book_yuki(tab: BrowserTab) {
  plan(tab, "Yuki Tanaka", ["System design"])
  expect tab.texts(css(".question h3")) == ["Price alerts"]
  tab.click("Book this session")
}

fn says_out_of_date(tab: BrowserTab) -> Bool {
  tab.texts(css("main > .alert")).any(it => it.starts_with("This tab is out of date"))
}

test "a tab that couldn't save is out of date once another has, until it's reloaded" {
  set_time_limit(120s)
  tab = with_unsaved_change("/")
  other = open_tab("/")
  expect not says_out_of_date(tab)
  book_yuki(other)
  newest = saved_text(other)
  plan(tab, "Yuki Tanaka", ["System design"])
  expect tab.texts(css(".question h3")) == [] and tab.is_disabled("Book this session")
  expect says_out_of_date(tab) and not says_out_of_date(other)

  tab.type("Candidate", "Zoe Adams")
  tab.click("Add “Zoe Adams” as a new candidate")
  tab.click(role(:link, "Backup"))
  backup = download_backup(tab)
  expect backup.contains(new_wording) and not backup.contains("Zoe Adams")
  expect saved_text(tab) == newest

  tab.reload()
  expect tab.has_text(css("hgroup"), "14 sessions") and tab.count(css("main > .alert")) == 0
  expect offer_for_yuki(tab, "Medium", ["System design"]) == ["API rate limiter"]
}

test "if no other tab has saved, the next change saves the earlier one too" {
  set_time_limit(120s)
  tab = with_unsaved_change("/")
  open_tab("/").click("Hide this")
  tab.store(:unsent, "bank.unread", "nonsense")
  book_yuki(tab)
  expect tab.address() == "/sessions/14" and tab.count(css("main > .alert")) == 0
  expect saved_text(tab).contains(new_wording)

  // It follows the others again.
  open_tab("/sessions/14").click("Remove Price alerts")
  expect tab.count(css(".question")) == 0 and not says_out_of_date(tab)
}

// Returns the set that's offered to Luis for half an hour.
fn plan_for_luis(tab: BrowserTab) -> List<Text> {
  plan(tab, "Luis Herrera", ["System design", "Concurrency"])
  tab.type("Minutes", "30")
  tab.type("Interviewer", "Inés Duarte")
  tab.type("Band", "Medium")
  tab.texts(css(".question h3"))
}

test "while no other tab has saved, a family that an unsaved change has freed is offered" {
  set_time_limit(120s)
  tab = open_tab("/")
  expect plan_for_luis(tab).is_empty()
  expect tab.is_visible("The shortest set that covers these skills takes 50 minutes.")

  tab.visit("/sessions/8")
  tab.set_storage_full(true)
  tab.click("Cancel session")
  tab.click("Cancel it")
  expect plan_for_luis(tab) == ["API rate limiter"]
  expect tab.has_text(css("main > .alert"), "couldn't save") and not says_out_of_date(tab)

  tab.set_storage_full(false)
  tab.click("Book this session")
  tab.reload()
  expect tab.address() == "/sessions/14" and tab.is_visible("Booked")
  expect asked(tab) == ["API rate limiter"]
  tab.visit("/sessions/8")
  expect tab.is_visible("Canceled")
}

// Returns the bank that another tab has now saved.
fn save_elsewhere(tab: BrowserTab, is_heard: Bool = true) -> Text {
  newest = saved_text(tab).replace("Elena Petrova", "Elena Orlova")
  tab.store(:unsent, "bank", newest, is_heard: is_heard)
  newest
}

// Every place that offers questions, and the buttons that lead there.
table Offering | address: Str                 | clicks: [Str] {
  set          | "/sessions/new?returning=14" | ["System design"]
  hand_picked  | "/sessions/new?returning=14" | ["System design", "Swap Price alerts", "Choose Login throttle"]
  swap         | "/sessions/9"                | ["Swap Warehouse robot"]
  addition     | "/sessions/8"                | ["Remove API rate limiter", "Add a question"]
  retirement   | "/questions/17/retire"       | []
  correction   | "/sessions/6"                | ["Correct what was asked"]
}

test "whatever was on offer goes as soon as the tab is out of date" {
  set_time_limit(120s)
  offering = each(Offering.all)
  tab = with_unsaved_change(offering.address)
  tab.set_storage_full(true)
  for button in offering.clicks { tab.click(button) }
  if offering == :correction {
    add_question(tab, "Total downtime")
    tab.click("Save")
  }

  offered = css(".planner .question, .funnel, .option, .impact label")
  expect tab.count(offered) > 0
  _ = save_elsewhere(tab)
  expect tab.count(offered) == 0 and says_out_of_date(tab)

  // Nor does it say that there's nothing to offer.
  expect not tab.texts(css("p")).any(it => it.starts_with("No ") and not it.contains("skill"))
}

// Every way in which the page writes to the saved bank.
table Writing | address: Str  | clicks: [Str] {
  change      | "/sessions/9" | ["Start now"]
  call_off    | "/sessions/9" | ["Cancel session", "Cancel it"]
  report      | "/sessions/5" | ["Correct what was asked", "Running median", "Save", "Cancel"]
  start_again | "/backup"     | ["Start an empty bank", "Replace it"]
  restore     | "/backup"     | ["Replace it"]
  undo        | "/sessions"   | ["Undo"]
}

fn own_bank(tab: BrowserTab) -> Text {
  tab.click(role(:link, "Backup"))
  download_backup(tab)
}

test "a tab that's out of date changes neither bank, even if it missed the other's save" {
  set_time_limit(120s)
  writing = each(Writing.all)
  tab = with_unsaved_change(writing.address)
  own = own_bank(tab)
  if writing.address != "/backup" { tab.back() }
  newest = save_elsewhere(tab, is_heard: false)
  if writing == :restore { drop_backup(tab, newest) }
  for button in writing.clicks {
    tab.click(if button == "Running median" { role(:checkbox, button) } else { copy button })
  }

  expect saved_text(tab) == newest and own_bank(tab) == own
  expect says_out_of_date(tab)
}

test "a tab stays out of date if the other undoes its change, and its clock saves nothing" {
  set_time_limit(120s)
  tab = with_unsaved_change("/")
  first = saved_text(tab)
  _ = save_elsewhere(tab)
  tab.store(:unsent, "bank", first)
  wait(26h)
  expect says_out_of_date(tab) and saved_text(tab) == first
}
