import test_tabs { css, open_tab, role }

with test_tabs

test "an unknown address says so" {
  tab = open_tab("/nowhere")
  expect tab.texts(css("h1")) == ["There's no such page"]
}

test "a saved bank that can't be read is reported, and isn't replaced by the example" {
  tab = open_tab("/")
  tab.store(:unsent, "bank", "nonsense")
  tab.reload()
  expect tab.has_text(role(:alert), "can't be read")
  expect tab.stored(:unsent, "bank") == "nonsense"
}

test "Ctrl+K goes to a question by its name" {
  tab = open_tab("/backup")
  tab.press("ctrl+k")
  tab.type(css("dialog input"), "retry storm")
  tab.press("enter")
  expect tab.texts(css("h1")) == ["The retry storm"]
}

test "every screen fits a phone" {
  set_time_limit(120s)
  tab = open_tab("/")
  tab.resize(360, 740)
  for address in [
    "/", "/sessions", "/sessions/new", "/sessions/9", "/questions", "/questions/17",
    "/questions/17/retire", "/candidates", "/candidates/12", "/interviewers", "/interviewers/8",
    "/skills", "/backup",
  ] {
    tab.visit(address)
    expect not tab.overflows_horizontally(css("html"))
  }

  expect not tab.overflows_horizontally(css(".shell > header nav"))
}

test "clicking and typing at random breaks nothing" {
  set_time_limit(120s)
  tab = open_tab(each("/sessions/new?returning=11", "/sessions/9", "/questions/17/retire"))
  tab.run_random_steps(40)
}

test "an empty bank says so on each screen" {
  tab = open_tab("/backup")
  tab.click("Start an empty bank")
  tab.click("Replace it")
  for name in ["sessions", "questions", "candidates", "interviewers", "skills"] {
    tab.visit("/{name}")
    expect tab.is_visible("There are no {name} yet.")
  }
}
