import test_tabs { css, open_tab }

with test_tabs

test "sessions are listed latest first" {
  tab = open_tab("/sessions")
  expect tab.count(css("tbody .row-link")) == 13
  expect tab.texts(css("tbody td"))[..6].join(" | ")
    == "Sofia Rossi | Mar 8, 2027, 1:00 PM | Kofi Mensah | Build order + API rate limiter | Medium | Booked"
}
