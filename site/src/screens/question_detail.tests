import test_tabs { css, open_tab }

with test_tabs

test "a question shows its family, its training, its sessions and its rewordings" {
  tab = open_tab("/questions/17")
  expect tab.texts(css(".variants div"))
    == ["Merge busy times", "Total downtime", "Meeting rooms needed"]
  expect tab.texts(css(".trained a")) == ["Inés Duarte", "Kofi Mensah", "Theo Park"]
  expect tab.texts(css(".sessions a")) == ["Omar Haddad", "Luis Herrera"]
  expect tab.has_text(css(".rewordings ins"), "any order")
  expect tab.has_text(css(".rewordings del"), "longest single outage")
}
