import test_tabs { css, open_tab }

with test_tabs

test "the search reads wordings, and is still there after Back" {
  tab = open_tab("/questions")
  tab.type(css("input[type=search]"), "key across ten servers")
  expect tab.texts(css("tbody td")).join(" | ")
    == "API rate limiter | Rate limiting | System design, Concurrency | Medium 5 | 30 | 4 | Ready"
  tab.click("API rate limiter")
  tab.back()
  expect tab.texts(css(".row-link")) == ["API rate limiter"]
}
