import test_tabs { BrowserTab, css, open_tab, role }

with test_tabs

test "an interviewer's row counts their questions and sessions" {
  tab = open_tab("/interviewers")
  expect tab.texts(css("tbody td"))[1..5].join(" | ") == "duarte@example.com | 50 questions | 1 | 2"
}

test "training on a whole family makes its variants available" {
  tab = open_tab("/interviewers")
  tab.click(role(:link, "Kofi Mensah"))
  tab.click(role(:checkbox, "Top per group"))
  expect tab.is_checked(role(:checkbox, "Latest reading per sensor"))
  tab.visit("/sessions/11")
  tab.click("Add a question")
  expect tab.texts(css(".option b"))
    == ["Fails only at midnight", "Top earners by team", "Latest reading per sensor"]
}

test "training that a booking relies on stays ticked" {
  tab = open_tab("/interviewers")
  tab.click(role(:link, "Kofi Mensah"))
  tab.click(role(:checkbox, "Price alerts"))
  expect tab.has_text(css(".toast"), "That would spoil Omar Haddad's session")
  expect tab.is_checked(role(:checkbox, "Price alerts"))
}

test "an interviewer who's removed takes their training with them" {
  tab = open_tab("/interviewers")
  tab.click("New interviewer")
  tab.type("Full name", "Uma Rao")
  tab.click("Save")
  tab.click(role(:link, "Uma Rao"))
  tab.click(role(:checkbox, "Balanced brackets"))
  question = open_tab("/questions/1")
  expect question.count(css(".trained a")) == 5
  tab.click("Remove")
  question.reload()
  expect question.count(css(".trained a")) == 4
}

fn with_second_theo() -> BrowserTab {
  tab = open_tab("/interviewers")
  tab.click("New interviewer")
  tab.type("Full name", "Theo Park")
  tab.type("Email address", "theo@example.com")
  tab.click("Save")
  tab
}

test "interviewers who share a name can be told apart in the planner" {
  tab = with_second_theo()
  tab.visit("/sessions/new")
  expect tab.texts(css("option"))[3..6]
    == ["Mara Lindqvist", "Theo Park (park@example.com)", "Theo Park (theo@example.com)"]
}
