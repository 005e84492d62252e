import json
import test_tabs { BrowserTab, css, open_tab, role }
import ../page_helpers { saved_bank, saved_text }
import ../rules/catalog { Retirement }
import ../rules/helpers { bank_of, graphs, ines, jon, march, variant }

with test_tabs

test "an interviewer's row counts their questions and sessions" {
  tab = open_tab("/interviewers")
  expect tab.texts(css("tbody td"))[1..5].join(" | ") == "duarte@example.com | 50 questions | 1 | 2"
}

test "training on a whole family makes its variants available" {
  tab = open_tab("/interviewers")
  tab.click(role(:link, "Kofi Mensah"))
  tab.click(role(:checkbox, "Top per group"))
  expect tab.is_checked(role(:checkbox, "Latest reading per sensor"))
  tab.visit("/sessions/11")
  tab.click("Add a question")
  expect tab.texts(css(".option b"))
    == ["Fails only at midnight", "Top earners by team", "Latest reading per sensor"]
}

test "training that a booking relies on stays ticked" {
  tab = open_tab("/interviewers")
  tab.click(role(:link, "Kofi Mensah"))
  tab.click(role(:checkbox, "Price alerts"))
  expect tab.has_text(css(".toast"), "That would spoil Omar Haddad's session")
  expect tab.is_checked(role(:checkbox, "Price alerts"))
}

test "an interviewer who's removed takes their training with them" {
  tab = open_tab("/interviewers")
  tab.click("New interviewer")
  tab.type("Full name", "Uma Rao")
  tab.click("Save")
  tab.click(role(:link, "Uma Rao"))
  tab.click(role(:checkbox, "Balanced brackets"))
  question = open_tab("/questions/1")
  expect question.count(css(".trained a")) == 5
  tab.click("Remove")
  question.reload()
  expect question.count(css(".trained a")) == 4
}

fn with_second_theo() -> BrowserTab {
  tab = open_tab("/interviewers")
  tab.click("New interviewer")
  tab.type("Full name", "Theo Park")
  tab.type("Email address", "theo@example.com")
  tab.click("Save")
  tab
}

test "interviewers who share a name can be told apart in the planner" {
  tab = with_second_theo()
  tab.visit("/sessions/new")
  expect tab.texts(css("option"))[3..6]
    == ["Mara Lindqvist", "Theo Park (park@example.com)", "Theo Park (theo@example.com)"]
}

// Every list from which a person or a question is picked by name.
table Picker | address: Str   | opens: Str              | field: Str                  | typed: Str {
  host       | "/sessions/9"  | "Reschedule"            | ""                          | "Theo"
  past_host  | "/sessions"    | "Record a past session" | ""                          | "Theo"
  trained    | "/questions/1" | "Add a variant"         | "Trained interviewers"      | "Theo"
  asked      | "/sessions"    | "Record a past session" | "Questions that were asked" | "Unclosed tags"
  candidate  | "/sessions"    | "Record a past session" | "#candidate"                | "Luis"
  any_host   | "/backup"      | "Find"                  | "dialog input"              | "Theo Park"
  any_guest  | "/backup"      | "Find"                  | "dialog input"              | "Luis Herrera"
  any_title  | "/backup"      | "Find"                  | "dialog input"              | "Unclosed tags"
}

test "no list to pick from has two options that read the same" {
  set_time_limit(120s)
  picker = each(Picker.all)
  tab = open_tab(picker.address)
  saved = saved_text(tab)
  tab.store(
    :unsent,
    "bank",
    saved
      .replace("Kofi Mensah", "Theo Park")
      .replace("Priya Nair", "Luis Herrera")
      .replace("Balanced brackets", "Unclosed tags")
      .replace("Spend the gift card", "Unclosed tags"),
  )
  tab.click(picker.opens)
  match picker {
    :host | :past_host => {}
    :trained | :asked => tab.type(picker.field, picker.typed)
    else => tab.type(css(picker.field), picker.typed)
  }

  options = tab.texts(role(:option)).filter(it => it.contains(picker.typed))
  expect options.size >= 2 and Set.of(options).size == options.size
}

test "training that was ended doesn't come back with a retired variant" {
  tab = open_tab("/interviewers/10")
  for _ in 0..each(1, 2) { tab.click(role(:checkbox, "Cache eviction")) }
  tab.visit("/questions/19")
  expect tab.texts(css("h1")) == ["LRU cache"]
  tab.click("Bring it back")
  expect tab.texts(css(".trained a")) == ["Inés Duarte", "Kofi Mensah", "Mara Lindqvist"]
}

// Questions 1 and 2 are of the family that's clicked, and 3 is of another.
test "a family's tick covers the variants in use, and its untick covers them all" {
  set_time_limit(120s)
  var bank = bank_of([variant(1, 1, [graphs]), variant(2, 1, [graphs]), variant(3, 2, [graphs])])
  var expected: List<Bool> = [each(true, false), each(true, false), true]
  for at, is_trained in expected { bank.set_training([ids.QuestionId(at + 1)], jon, is_trained) }
  is_retired = each(true, false)
  if is_retired {
    bank.retire([ids.QuestionId(2)], Retirement { reason: :leaked, at: march(1) }, Map())
  }

  tab = open_tab("/interviewers/7")
  tab.store(:unsent, "bank", json.encode(bank))
  for _ in 0..3 {
    is_ticking = not tab.is_checked(role(:checkbox, "Family 1"))
    tab.click(role(:checkbox, "Family 1"))
    expected[0] = is_ticking
    if not is_ticking or not is_retired { expected[1] = is_ticking }
    saved = saved_bank(tab)
    entries = saved.catalog.entries.values()
    expect entries.map(entry => entry.trained.has(jon)) == expected
    expect entries.all(entry => entry.trained.has(ines))
  }
}
