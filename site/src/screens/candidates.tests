import test_tabs { css, open_tab, role }
import ../page_helpers { saved_text }

with test_tabs

test "a candidate's row counts what was held, and not what's booked" {
  tab = open_tab("/candidates")
  tab.type(css("input[type=search]"), "luis")
  expect tab.texts(css("tbody td"))[1..].join(" | ")
    == "herrera@example.com | Mar 2, 2027, 10:00 AM | 1 | 2"
}

test "a candidate's page shows what's seen, what's booked and what's left" {
  tab = open_tab("/candidates")
  tab.click(role(:link, "Luis Herrera"))
  expect tab.texts(css("[data-status=held] b")) == ["Interval merging", "Cache eviction"]
  expect tab.texts(css("[data-status=booked] b")) == ["Rate limiting", "Running totals"]
  expect tab.texts(css(".stock td")).chunks(4).map(row => row[2]).join(" ") == "2 3 1 3 2 1"
  tab.click("Open a session")
  expect tab.value("Candidate") == "Luis Herrera"
}

test "the families that a candidate hasn't seen are folded away" {
  tab = open_tab("/candidates/12")
  expect tab.is_visible("Cache eviction") and not tab.is_visible("Grid search")
  tab.click("25 unseen families")
  unseen = tab.texts(css("details .families > *"))
  expect tab.is_visible("Grid search") and unseen.size == 25
  expect not unseen.has("Cache eviction") and not unseen.has("Rate limiting")
}

test "a candidate is added once, and can be renamed and removed" {
  tab = open_tab("/candidates")
  tab.click("New candidate")
  tab.type("Full name", "luis herrera")
  tab.click("Save")
  expect tab.has_text(role(:alert), "Luis Herrera is already here.")
  tab.type("Full name", "Zoe")
  tab.click("Save")
  tab.click(role(:link, "Zoe"))
  tab.click("Edit")
  tab.type("Full name", "Zoe Adams")
  tab.click("Save")
  expect tab.texts(css("h1")) == ["Zoe Adams"]
  tab.click("Remove")
  expect tab.count(css(".row-link")) == 8
}

test "a saved bank that has an empty family opens, and doesn't show it" {
  tab = open_tab("/candidates/12")
  saved = saved_text(tab)
  edited = saved.replace(`"families":[[`, `"families":[[30,"Empty"],[`)
  tab.store(:unsent, "bank", edited)
  tab.reload()
  expect edited != saved and tab.is_visible("25 unseen families")
}
