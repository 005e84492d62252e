import test_tabs { css, open_tab, wait }

with test_tabs

test "the overview adds up the example bank" {
  tab = open_tab("/")
  expect tab.texts(css(".stats dd"))
    == ["6", "0 in need of a question", "50", "in 29 families", "1", "1 leaked", "1", "of 6"]
  expect tab.texts(css(".stock td")).chunks(4).map(row => row.join(" | ")) == [
    "Algorithms | 2 | 3 | 2",
    "Data structures | 2 | 5 | 2",
    "System design | 2 | 2 | 3",
    "Debugging | 3 | 3 | 2",
    "SQL | 2 | 3 | 2",
    "Concurrency | 2 of 3 | 2 of 3 | 3",
  ]
  expect tab.count(css(".pips i.hollow")) == 2 and tab.count(css(".pips i")) == 47
}

test "a session leaves the list when it starts, with the page left open" {
  tab = open_tab("/")
  names: List<Text> = [
    "Luis Herrera", "Noah Fischer", "Priya Nair", "Omar Haddad", "Elena Petrova", "Sofia Rossi",
  ]
  wait(24h + 59m)
  expect tab.texts(css(".sessions a")) == names
  wait(1m)
  expect tab.texts(css(".sessions a")) == names[1..]
  tab.reload()
  expect tab.texts(css(".sessions a")) == names[1..]
}
