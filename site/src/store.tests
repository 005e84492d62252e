import test_tabs { BrowserTab, css, open_tab, role }
import ./parts/helpers { offer_for_yuki }

with test_tabs

const new_wording = "Finish the word."

// Returns a tab that couldn't save a rewording, though there's room by now.
fn with_unsaved_change(address: Str) -> BrowserTab {
  tab = open_tab(address)
  tab.press("ctrl+k")
  tab.type(css("dialog input"), "Autocomplete")
  tab.press("enter")
  tab.set_storage_full(true)
  tab.click("Edit")
  tab.type("Wording", new_wording)
  tab.click("Save")
  tab.set_storage_full(false)
  tab.back()
  expect tab.address() == address and tab.has_text(css("main > .alert"), "couldn't save")
  tab
}

// A visit would load the page again, so this follows links.
fn plan_for_yuki(tab: BrowserTab) {
  tab.click(role(:link, "Overview"))
  tab.click(role(:link, "Open a session"))
  tab.type("Candidate", "Yuki Tanaka")
  tab.press("escape")
  tab.click(role(:checkbox, "System design"))
}

fn book_yuki(tab: BrowserTab) {
  plan_for_yuki(tab)
  expect tab.texts(css(".question h3")) == ["Price alerts"]
  tab.click("Book this session")
}

fn says_out_of_date(tab: BrowserTab) -> Bool {
  tab.texts(css("main > .alert")).any(it => it.starts_with("This tab is out of date"))
}

test "a tab that couldn't save is out of date once another has, until it's reloaded" {
  set_time_limit(120s)
  tab = with_unsaved_change("/")
  other = open_tab("/")
  expect not says_out_of_date(tab)
  book_yuki(other)
  newest = other.stored(:unsent, "bank")
  plan_for_yuki(tab)
  expect tab.texts(css(".question h3")) == [] and tab.is_disabled("Book this session")
  expect says_out_of_date(tab) and not says_out_of_date(other)

  tab.type("Candidate", "Zoe Adams")
  tab.click("Add “Zoe Adams” as a new candidate")
  tab.click(role(:link, "Backup"))
  tab.click("Download a backup")
  backup = tab.downloads()[0].text()
  expect backup.contains(new_wording) and not backup.contains("Zoe Adams")
  expect tab.stored(:unsent, "bank") == newest

  tab.reload()
  expect tab.has_text(css("hgroup"), "14 sessions") and tab.count(css("main > .alert")) == 0
  expect offer_for_yuki(tab, "Medium", ["System design"]) == ["API rate limiter"]
}

test "if no other tab has saved, the next change saves the earlier one too" {
  set_time_limit(120s)
  tab = with_unsaved_change("/")
  open_tab("/").click("Hide this")
  tab.store(:unsent, "bank.unread", "nonsense")
  book_yuki(tab)
  expect tab.address() == "/sessions/14" and tab.count(css("main > .alert")) == 0
  expect tab.stored(:unsent, "bank")?.contains(new_wording) == true

  // It follows the others again.
  open_tab("/sessions/14").click("Remove Price alerts")
  expect tab.count(css(".question")) == 0 and not says_out_of_date(tab)
}
