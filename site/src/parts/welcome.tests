import test_tabs { BrowserTab, css, open_tab }

with test_tabs

fn hint(tab: BrowserTab) -> List<Text> {
  tab.visit("/")
  tab.texts(css(".welcome"))
}

test "an empty bank asks for skills, then interviewers, and then a question" {
  tab = open_tab("/backup")
  tab.click("Start an empty bank")
  tab.click("Replace it")
  expect hint(tab) == ["First, add the skills that your interviews test."]
  tab.click(css(".welcome a"))
  tab.click("New skill")
  tab.type("Name", "Security")
  tab.click("Save")
  expect hint(tab) == ["Next, add your interviewers."]
  tab.click(css(".welcome a"))
  tab.click("New interviewer")
  tab.type("Full name", "Uma Rao")
  tab.click("Save")
  expect hint(tab) == ["Now write your first question."]
}
