import test_tabs { BrowserTab, css, open_tab, role, wait }
import ../page_helpers {
  autocomplete, diff_two_files, double_booked, download_backup, drop_backup, first_bad_build,
  not_picked, open_question, phone_call, rename_family, saved_text,
}

with test_tabs

test "a new question joins the family that it names, once it's complete" {
  tab = open_tab("/questions")
  tab.click("New question")
  tab.type("Title", "Token bucket")
  tab.type("Family of variants", "rate LIMITING")
  tab.type("Wording", "Build one.")
  tab.click("Save")
  expect tab.is_visible("Choose at least one skill.")
  tab.type("Skills that it tests", "conc")
  tab.click(role(:option, "Concurrency"))
  tab.type("Difficulty", "Hard 7")
  tab.click("Save")
  expect tab.texts(css(".variants div")) == ["API rate limiter", "Login throttle", "Token bucket"]
  expect tab.texts(css("hgroup .badge")) == ["Concurrency", "Hard 7", "20 min"]
  expect tab.is_visible("Nobody is, so it won't be offered.")
}

test "a variant starts as a copy, and leaves the original alone" {
  tab = open_tab("/questions/1")
  tab.click("Add a variant")
  tab.type("Title", "Nested quotes")
  tab.type("Trained interviewers", "theo")
  tab.click(role(:option, "Theo Park"))
  tab.press_in("Title", "enter")
  expect tab.texts(css(".variants div")) == ["Balanced brackets", "Unclosed tags", "Nested quotes"]
  expect tab.texts(css(".trained a")) == ["Theo Park"]
}

test "a rewording misses a session that started while the form was open" {
  tab = open_tab("/sessions/8")
  tab.click(role(:link, "API rate limiter"))
  tab.click("Edit")
  tab.type("Wording", "Limit it.")
  wait(25h)
  tab.click("Save")
  tab.visit("/sessions/8")
  expect tab.texts(css(".wording"))[1].starts_with("Limit each API key")
  tab.visit("/sessions/12")
  expect tab.texts(css(".wording"))[1] == "Limit it."
}

test "a booked question can't leave its session's band" {
  tab = open_tab("/questions/17")
  tab.click("Edit")
  tab.type("Difficulty", "Hard 7")
  tab.click("Save")
  expect tab.has_text(role(:alert), "That would spoil Omar Haddad's session on Mar 4, 2027.")
}

test "an edit doesn't overwrite one that another tab made meanwhile" {
  (tab, other) = (open_tab("/questions/1"), open_tab("/questions/1"))
  tab.click("Edit")
  other.click("Edit")
  other.type("Title", "Brackets")
  other.click("Save")
  tab.click("Save")
  expect tab.has_text(role(:alert), "changed in another tab")
  expect other.texts(css("h1")) == ["Brackets"]
}

test "a variant stays in a family that's renamed while it's being written" {
  (tab, other) = (open_tab("/questions/1"), open_tab("/questions/1"))
  tab.click("Add a variant")
  other.click("Rename")
  other.type("Name", "pair sums")
  other.click("Save")
  expect other.is_visible("There's already one called Pair sums.")
  other.type("Name", "Stacks")
  other.click("Save")
  tab.type("Title", "Nested quotes")
  tab.click("Save")
  expect tab.is_visible("Family: Stacks") and tab.count(css(".variants li")) == 3
}

test "Escape asks before it throws away a half-written question" {
  tab = open_tab("/questions/1")
  tab.click("Edit")
  tab.type("Wording", "Half a thought")
  tab.press("escape")
  tab.click("Keep editing")
  expect tab.value("Wording") == "Half a thought"
  tab.press("escape")
  tab.click("Discard")
  expect not tab.is_visible(css("dialog")) and tab.is_visible("It still has its first wording.")
}

test "a variant stays with its source, even if an earlier family has the same name" {
  tab = open_tab("/questions/3")
  saved = saved_text(tab)
  tab.store(:unsent, "bank", saved.replace(`"Pair sums"`, `"Matching pairs"`))
  variants = tab.texts(css(".variants div"))
  tab.click("Add a variant")
  tab.type("Title", "Three prices")
  tab.click("Save")
  expect tab.texts(css(".variants div")) == variants + ["Three prices"]
}

test "Back asks before it throws away a half-written question" {
  tab = open_tab("/sessions/8")
  tab.click(role(:link, "API rate limiter"))
  tab.click("Edit")
  tab.type("Wording", "Half a thought")
  tab.back()
  expect tab.value("Wording") == "Half a thought"
  tab.set_allowed(:dialogs, true)
  tab.back()
  expect tab.address() == "/sessions/8"
}

test "Escape asks first when only a chip has changed" {
  tab = open_tab("/questions/1")
  tab.click("Edit")
  tab.click(each("Remove: Theo Park", "Remove: Data structures"))
  tab.press_in("Title", "escape")
  expect tab.is_visible("Keep editing")
}

const family_field = "Family of variants"

fn move_to(tab: BrowserTab, family: Str) {
  tab.click("Edit")
  tab.type(family_field, family)
  tab.press_in("Title", "enter")
}

// Returns the heading of a question's family, and then its variants.
fn family_shown(tab: BrowserTab) -> List<Text> {
  tab.texts(css("section:has(> .variants) h2")) + tab.texts(css(".variants div"))
}

fn families_offered(typed: Str) -> List<Text> {
  tab = open_tab("/questions/1")
  tab.click("Edit")
  tab.type(family_field, typed)
  offered = tab.texts(css("[role=listbox] [role=option]"))
  tab.click("Cancel")
  offered
}

// Returns the overview's row for a skill.
fn stock_of(skill: Str) -> Text {
  rows = open_tab("/").texts(css(".stock td")).chunks(4)
  rows.filter(row => row[0] == skill).map(row => row[1..].join(" | ")).join("")
}

test "a question moves to a new family at the same address, and Undo takes that away" {
  set_time_limit(120s)
  tab = open_question(phone_call)
  expect stock_of("Data structures") == "2 | 5 | 2"
  move_to(tab, "Longest prefix")
  expect tab.address() == "/questions/{phone_call}"
  expect family_shown(tab) == ["Family: Longest prefix", "Route a phone call"]
  expect family_shown(open_question(autocomplete)) == ["Family: Prefix lookup", "Autocomplete"]
  expect stock_of("Data structures") == "2 | 6 | 2"
  expect families_offered("prefix") == ["Longest prefix", "Prefix lookup"]
  tab.click("Undo")
  expect stock_of("Data structures") == "2 | 5 | 2"
  expect families_offered("prefix") == ["Prefix lookup"]
}

test "a question joins the family that it names, and nobody's training changes" {
  set_time_limit(120s)
  tab = open_question(double_booked)
  expect stock_of("Concurrency") == "2 of 3 | 2 of 3 | 3"
  move_to(tab, " deadlocks ")
  expect family_shown(tab) == ["Family: Deadlocks", "Frozen transfers", "The double-booked seat"]
  expect stock_of("Concurrency") == "2 of 3 | 2 of 3 | 2 of 3"
  tab.visit("/interviewers/8")
  expect tab.texts(css("h1")) == ["Kofi Mensah"]
  expect tab.is_checked(role(:checkbox, "Frozen transfers"))
  expect not tab.is_checked(role(:checkbox, "The double-booked seat"))
  expect tab.texts(css(".family label:has(:indeterminate)")).has("Deadlocks")
}

test "an emptied family stays gone after a reload and a restore, and its name is free" {
  set_time_limit(120s)
  (tab, yuki) = (open_question(double_booked), open_tab("/candidates/14"))
  expect yuki.is_visible("27 unseen families") and families_offered("skew") == ["Write skew"]
  move_to(tab, " deadlocks ")
  expect yuki.is_visible("26 unseen families") and families_offered("skew").is_empty()

  saved = saved_text(tab)
  tab.reload()
  tab.visit("/backup")
  drop_backup(tab, download_backup(tab))
  tab.click("Replace it")
  expect tab.is_visible("The bank was replaced.") and saved_text(tab) == saved
  yuki.reload()
  expect yuki.is_visible("26 unseen families") and families_offered("skew").is_empty()

  tab.visit("/questions/{autocomplete}")
  rename_family(tab, "Write skew")
  expect family_shown(tab) == ["Family: Write skew", "Autocomplete", "Route a phone call"]
  tab.visit("/questions")
  tab.click("New question")
  tab.type("Title", "Two locks")
  tab.type(family_field, "Lock ordering")
  tab.type("Wording", "Take them safely.")
  tab.type("Skills that it tests", "conc")
  tab.click(role(:option, "Concurrency"))
  tab.press_in("Title", "enter")
  expect family_shown(tab) == ["Family: Lock ordering", "Two locks"]
  tab.visit("/questions/51")
  expect family_shown(tab) == ["Family: Cascading failure", "The retry storm"]
}

test "a move and a rewording are refused, saved and undone together" {
  set_time_limit(120s)
  tab = open_question(first_bad_build)
  saved = saved_text(tab)
  tab.click("Edit")
  tab.type("Wording", "Find the build.")
  tab.type(family_field, each("", "  "))
  tab.press_in("Title", "enter")
  expect tab.is_visible("Choose a family, or name a new one.")
  expect saved_text(tab) == saved
  tab.type(family_field, "Bisecting")
  tab.click("Save")
  expect family_shown(tab) == ["Family: Bisecting", "First bad build"]
  expect tab.count(css(".rewordings > div")) == 1
  tab.click("Undo")
  expect saved_text(tab) == saved

  move_to(tab, "BINARY SEARCH")
  expect family_shown(tab) == ["Family: Binary search", "First bad build", "Log line at a time"]
  expect tab.is_visible("It still has its first wording.") and not tab.is_visible(css("dialog"))
}

test "a retired question stays retired as it moves, and takes its leak with it" {
  set_time_limit(120s)
  tab = open_tab("/questions/{diff_two_files}/retire")
  tab.click("Retire 1 question")
  planner = open_tab("/sessions/new?returning=11")
  planner.type("Interviewer", "Inés Duarte")
  planner.type("Band", "Hard")
  planner.click("Algorithms")
  planner.click("Swap Running median")
  warning = "A close variant of this has leaked."
  expect planner.has_text("Choose Did you mean", warning)
  planner.click("Close")
  move_to(tab, "Text diffs")
  expect family_shown(tab) == ["Family: Text diffs", "Diff two files"]
  expect tab.has_text(css(".alert"), "Retired on Mar 1, 2027: Leaked")

  // With no leak against it, it's now the best on offer.
  expect planner.texts(css(".question h3")) == ["Did you mean"] and not planner.is_visible(warning)
}

test "a field that's left alone moves nothing, even if its name is now another family's" {
  set_time_limit(120s)
  (tab, other) = (open_question(autocomplete), open_question(autocomplete))
  tab.click("Edit")
  rename_family(other, "Tries")
  is_name_reused = each(false, true)
  if is_name_reused {
    other.visit("/questions/1")
    rename_family(other, "Prefix lookup")
  }

  tab.type("Title", "Suggestions")
  tab.click("Save")
  expect family_shown(tab) == ["Family: Tries", "Suggestions", "Route a phone call"]
  expect families_offered("prefix").has("Prefix lookup") == is_name_reused
}

test "an edit isn't saved if another tab has moved the question" {
  (tab, other) = (open_question(autocomplete), open_question(autocomplete))
  tab.click("Edit")
  move_to(other, "Tries")
  saved = saved_text(other)
  tab.type("Title", "Suggestions")
  tab.click("Save")
  expect tab.has_text(role(:alert), "changed in another tab") and saved_text(tab) == saved
}

test "a variant's family is locked, and follows its source if another tab moves that" {
  (tab, other) = (open_question(double_booked), open_question(double_booked))
  tab.click("Add a variant")
  expect tab.attribute(family_field, "readonly") is not none
  move_to(other, "Deadlocks")
  expect tab.value(family_field) == "Deadlocks"
  tab.type("Title", "The last ticket")
  tab.click("Save")
  expect family_shown(tab)
    == ["Family: Deadlocks", "Frozen transfers", "The double-booked seat", "The last ticket"]
}

test "a question that's been asked takes its sessions to its new family" {
  tab = open_tab("/sessions/2")
  tab.click(role(:link, "LRU cache"))
  move_to(tab, "Prefix lookup")
  tab.visit("/sessions/2")
  expect tab.texts(css(".question header small")) == ["Prefix lookup", "Interval merging"]
  tab.visit("/candidates/12")
  expect tab.texts(css("[data-status=held] b")) == ["Interval merging", "Prefix lookup"]
}

test "a move that would spoil a booking names the question to swap, and then goes through" {
  set_time_limit(120s)

  // Sofia has seen this, and is booked for a question of that family.
  tab = open_tab("/sessions/7")
  tab.click(role(:link, "The nightly restart"))
  saved = saved_text(tab)
  move_to(tab, "Dependency order")
  expect tab.texts(css("dialog [role=alert]")) == [
    "That would spoil Sofia Rossi's session on Mar 8, 2027, since they'd meet this family twice. Swap “Build order” there first.",
  ]
  expect saved_text(tab) == saved

  booking = open_tab("/sessions/13")
  booking.click("Swap Build order")
  booking.click("Choose Warehouse robot")
  tab.click("Save")
  expect tab.is_visible("Family: Dependency order")
}

test "Escape asks first when a family has only been picked from the list" {
  tab = open_question(autocomplete)
  move_to(tab, "Prefix")
  tab.click("Edit")
  tab.press_in(family_field, "down")
  tab.click(role(:option, "Prefix lookup"))
  tab.press_in("Title", "escape")
  expect tab.is_visible("Keep editing")
}

test "a correction that's open when one of its questions moves has to be opened again" {
  (tab, other) = (open_tab("/sessions/2"), open_tab("/sessions/2"))
  tab.click("Correct what was asked")
  tab.click(role(:checkbox, "Total downtime"))
  other.click(role(:link, "LRU cache"))
  move_to(other, "Caches")
  saved = saved_text(other)
  tab.click("Save")
  expect tab.has_text(role(:alert), "changed in another tab")
  expect saved_text(tab) == saved
}

test "a skill or an interviewer that's typed but not picked stops an edit, and spaces don't" {
  tab = open_tab("/sessions/8")
  saved = saved_text(tab)
  tab.click(role(:link, "API rate limiter"))
  tab.click("Edit")
  tab.type("Wording", "Limit it.")
  for (field, text) in [("Skills that it tests", "SQL"), ("Trained interviewers", "Theo Park")] {
    tab.type(field, text)
    tab.press_in("Title", "enter")
    expect saved_text(tab) == saved and tab.texts(role(:alert)) == [not_picked(text)]
    tab.type(field, "  ")
  }

  tab.press_in("Title", "enter")
  expect not tab.is_visible(css("dialog")) and tab.texts(css(".wording")) == ["Limit it."]
}

test "each unpicked text is quoted, and outlasts the removal of a chip" {
  tab = open_tab("/questions/1")
  tab.click("Edit")
  tab.type("Skills that it tests", "SQL")
  tab.type("Trained interviewers", "Zoe")
  tab.click("Remove: Theo Park")
  tab.click(css("dialog h2"))
  tab.click("Save")
  expect tab.value("Trained interviewers") == "Zoe"
  expect tab.texts(role(:alert)) == ["{not_picked("SQL")} {not_picked("Zoe")}"]
}

test "a variant of a retired question joins its family, and starts in use with nobody trained" {
  tab = open_tab("/sessions/2")
  tab.click(role(:link, "LRU cache"))
  tab.click("Add a variant")
  tab.type("Title", "Cache with a cap")
  tab.click("Save")
  expect family_shown(tab)
    == ["Family: Cache eviction", "LRU cache", "Recently opened files", "Cache with a cap"]
  expect tab.texts(css(".variants .status")) == ["Retired", "Ready", "Nobody trained"]
}

test "a new question needs a family, and an emptied one's name starts another" {
  set_time_limit(120s)
  tab = open_question(double_booked)
  move_to(tab, "Deadlocks")
  tab.visit("/questions")
  tab.click("New question")
  tab.type("Title", "Two doctors on call")
  tab.type("Wording", "Both go off call at once.")
  tab.type("Skills that it tests", "conc")
  tab.click(role(:option, "Concurrency"))
  tab.press_in("Title", "enter")
  expect tab.texts(role(:alert)) == ["Choose a family, or name a new one."]
  tab.type(family_field, "write skew")
  tab.press_in("Title", "enter")
  expect family_shown(tab) == ["Family: write skew", "Two doctors on call"]
  expect open_tab("/candidates/14").is_visible("27 unseen families")
}

test "a variant whose source has gone unnoticed goes to the family whose name it shows" {
  tab = open_question(autocomplete)
  first = saved_text(tab)
  tab.click("Add a variant")
  tab.type("Title", "Suggestions")
  tab.click("Save")
  tab.click("Add a variant")
  tab.type("Title", "Spelling")
  tab.store(:unsent, "bank", first, is_heard: false)
  tab.click("Save")
  expect family_shown(tab)
    == ["Family: Prefix lookup", "Autocomplete", "Route a phone call", "Spelling"]
}
