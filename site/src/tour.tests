import test_tabs { css, open_tab, role }

with test_tabs

test "the tour leads where it says, and stays hidden once it's closed" {
  tab = open_tab("/")
  tab.click("retiring a question")
  expect tab.texts(css(".impact h3")) == ["Omar Haddad"]
  tab.back()
  tab.click("opening a session")
  expect tab.value("Candidate") == "Amara Okafor"
  tab.back()
  tab.click("Hide this")
  tab.reload()
  expect not tab.is_visible(css(".welcome"))
}

test "a bank that Undo brings back isn't called an example" {
  tab = open_tab("/backup")
  for button in ["Start an empty bank", "Load the example"] {
    tab.click(role(:link, "Backup"))
    tab.click(button)
    tab.click("Replace it")
  }

  tab.click("Undo")
  expect tab.texts(css(".welcome")) == ["First, add the skills that your interviews test."]
}
