import test_tabs { css, open_tab, role, wait }

with test_tabs

test "a new question joins the family that it names, once it's complete" {
  tab = open_tab("/questions")
  tab.click("New question")
  tab.type("Title", "Token bucket")
  tab.type("Family of variants", "rate LIMITING")
  tab.type("Wording", "Build one.")
  tab.click("Save")
  expect tab.is_visible("Choose at least one skill.")
  tab.type("Skills that it tests", "conc")
  tab.click(role(:option, "Concurrency"))
  tab.type("Difficulty", "Hard 7")
  tab.click("Save")
  expect tab.texts(css(".variants div")) == ["API rate limiter", "Login throttle", "Token bucket"]
  expect tab.texts(css("hgroup .badge")) == ["Concurrency", "Hard 7", "20 min"]
  expect tab.is_visible("Nobody is, so it won't be offered.")
}

test "a variant starts as a copy, and leaves the original alone" {
  tab = open_tab("/questions/1")
  tab.click("Add a variant")
  tab.type("Title", "Nested quotes")
  tab.type("Trained interviewers", "theo")
  tab.click(role(:option, "Theo Park"))
  tab.press_in("Title", "enter")
  expect tab.texts(css(".variants div")) == ["Balanced brackets", "Unclosed tags", "Nested quotes"]
  expect tab.texts(css(".trained a")) == ["Theo Park"]
}

test "a rewording misses a session that started while the form was open" {
  tab = open_tab("/sessions/8")
  tab.click(role(:link, "API rate limiter"))
  tab.click("Edit")
  tab.type("Wording", "Limit it.")
  wait(25h)
  tab.click("Save")
  tab.visit("/sessions/8")
  expect tab.texts(css(".wording"))[1].starts_with("Limit each API key")
  tab.visit("/sessions/12")
  expect tab.texts(css(".wording"))[1] == "Limit it."
}

test "a booked question can't leave its session's band" {
  tab = open_tab("/questions/17")
  tab.click("Edit")
  tab.type("Difficulty", "Hard 7")
  tab.click("Save")
  expect tab.has_text(role(:alert), "That would spoil Omar Haddad's session on Mar 4, 2027.")
}

test "an edit doesn't overwrite one that another tab made meanwhile" {
  (tab, other) = (open_tab("/questions/1"), open_tab("/questions/1"))
  tab.click("Edit")
  other.click("Edit")
  other.type("Title", "Brackets")
  other.click("Save")
  tab.click("Save")
  expect tab.has_text(role(:alert), "changed in another tab")
  expect other.texts(css("h1")) == ["Brackets"]
}

test "a variant stays in a family that's renamed while it's being written" {
  (tab, other) = (open_tab("/questions/1"), open_tab("/questions/1"))
  tab.click("Add a variant")
  other.click("Rename")
  other.type("Name", "pair sums")
  other.click("Save")
  expect other.is_visible("There's already one called Pair sums.")
  other.type("Name", "Stacks")
  other.click("Save")
  tab.type("Title", "Nested quotes")
  tab.click("Save")
  expect tab.is_visible("Family: Stacks") and tab.count(css(".variants li")) == 3
}

test "Escape asks before it throws away a half-written question" {
  tab = open_tab("/questions/1")
  tab.click("Edit")
  tab.type("Wording", "Half a thought")
  tab.press("escape")
  tab.click("Keep editing")
  expect tab.value("Wording") == "Half a thought"
  tab.press("escape")
  tab.click("Discard")
  expect not tab.is_visible(css("dialog")) and tab.is_visible("It still has its first wording.")
}

test "a variant stays with its source, even if an earlier family has the same name" {
  tab = open_tab("/questions/3")
  saved = tab.stored(:unsent, "bank") else panic("nothing was saved")
  tab.store(:unsent, "bank", saved.replace(`"Pair sums"`, `"Matching pairs"`))
  variants = tab.texts(css(".variants div"))
  tab.click("Add a variant")
  tab.type("Title", "Three prices")
  tab.click("Save")
  expect tab.texts(css(".variants div")) == variants + ["Three prices"]
}

test "Back asks before it throws away a half-written question" {
  tab = open_tab("/sessions/8")
  tab.click(role(:link, "API rate limiter"))
  tab.click("Edit")
  tab.type("Wording", "Half a thought")
  tab.back()
  expect tab.value("Wording") == "Half a thought"
  tab.set_allowed(:dialogs, true)
  tab.back()
  expect tab.address() == "/sessions/8"
}

test "Escape asks first when only a chip has changed" {
  tab = open_tab("/questions/1")
  tab.click("Edit")
  tab.click(each("Remove: Theo Park", "Remove: Data structures"))
  tab.press_in("Title", "escape")
  expect tab.is_visible("Keep editing")
}
