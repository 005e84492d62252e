import json
import test_tabs { BrowserTab, css, open_tab, role }
import ../page_helpers { saved_text }
import ../rules/helpers { bank_of, graphs, sql, variant }

with test_tabs

fn plan(candidate: Str, skills: [Str]) -> BrowserTab {
  tab = open_tab("/sessions/new")
  tab.type("Candidate", candidate)
  tab.press("escape")
  for skill in skills { tab.click(role(:checkbox, skill)) }
  tab
}

test "a set is offered and booked, and its families aren't offered again" {
  tab = plan("Yuki Tanaka", ["System design"])
  expect tab.texts(css("h3")) == ["Price alerts"]
  tab.click("Book this session")
  expect tab.address() == "/sessions/14" and tab.texts(css("h3")) == ["Price alerts"]
  expect tab.has_text(css("hgroup"), "March 2, 2027 at 10:00")

  second = plan("Yuki Tanaka", ["System design"])
  expect second.texts(css("h3")) == ["API rate limiter"]
  second.click("Book this session")

  third = plan("Yuki Tanaka", ["System design"])
  expect third.has_text(css(".no-set"), "No fresh question is left for System design.")
  expect third.is_disabled("Book this session")
}

test "a session that's too short is told how long it has to be" {
  tab = plan("Yuki Tanaka", ["System design", "SQL"])
  tab.type("Minutes", "39")
  tab.click("Make it 40 minutes")
  expect tab.is_visible("40 of 40 minutes") and tab.value("Minutes") == "40"
}

test "a swap lasts while it still suits the brief, and no longer" {
  tab = plan("Yuki Tanaka", ["System design"])
  tab.click("Swap Price alerts")
  tab.click("Choose Login throttle")
  tab.type("Minutes", "45")
  expect tab.texts(css("h3")) == ["Login throttle"]

  // Priya has seen another variant of it.
  tab.type("Candidate", "Priya Nair")
  expect tab.texts(css("h3")) == ["Price alerts"]
}

test "an open offer follows a booking that's made in another tab" {
  (tab, other) = (plan("Yuki Tanaka", ["System design"]), plan("Yuki Tanaka", ["System design"]))
  other.click("Book this session")
  expect tab.texts(css("h3")) == ["API rate limiter"]
}

test "a set with a gap, or a time in the past, isn't booked" {
  tab = plan("Yuki Tanaka", ["System design"])
  tab.type("Date", "2027-02-28")
  tab.click("Book this session")
  expect tab.is_visible("That time has passed. Choose a later one.")
  tab.click("Remove Price alerts")
  expect tab.is_disabled("Book this session")
}

test "a new candidate can be added on the way" {
  tab = plan("", ["SQL"])
  tab.type("Candidate", "Zoe Adams")
  expect tab.is_disabled("Book this session")
  tab.click("Add “Zoe Adams” as a new candidate")
  tab.click("Book this session")
  expect tab.texts(css("h1")) == ["Session with Zoe Adams"]
}

test "every question in the band is accounted for" {
  tab = plan("Luis Herrera", ["SQL"])
  tab.type("Interviewer", "Theo Park")
  expect tab.texts(css(".funnel summary")) == [
    "15 fresh and ready to ask",
    "7 in families that Luis Herrera has seen or is booked for",
    "2 outside Theo Park's training",
    "1 retired",
  ]
  expect tab.count(css(".funnel [data-verdict=already_met] i")) == 7
}

test "nothing is offered to a candidate whose adding was undone" {
  tab = plan("", ["SQL"])
  tab.type("Candidate", "Zoe Adams")
  tab.click("Add “Zoe Adams” as a new candidate")
  expect tab.count(css("h3")) == 1
  tab.click("Undo")
  expect tab.count(css("h3")) == 0 and tab.is_disabled("Book this session")
}

test "the id of a candidate whose adding was undone doesn't go to the next one" {
  tab = plan("", ["SQL"])
  tab.type("Candidate", "Zoe Adams")
  tab.click("Add “Zoe Adams” as a new candidate")
  tab.click("Undo")
  other = plan("", [])
  other.type("Candidate", "Max Weber")
  other.click("Add “Max Weber” as a new candidate")
  expect tab.value("Candidate") == "Zoe Adams" and tab.is_disabled("Book this session")
}

test "a returning candidate is known by a name that's pasted with unseen characters" {
  tab = plan(each("Amara\u{a0}Okafor", "\u{202a}Amara Okafor\u{202c}"), ["SQL"])
  tab.click("Book this session")
  expect tab.texts(css("h1")) == ["Session with Amara Okafor"]
}

test "the id of a candidate who went with a restored backup doesn't book the next one" {
  other = plan("", [])
  backup = saved_text(other)
  tab = plan("", ["SQL"])
  tab.type("Candidate", "Zoe Adams")
  tab.click("Add “Zoe Adams” as a new candidate")
  other.store(:unsent, "bank", backup)
  other.type("Candidate", "Max Weber")
  other.click("Add “Max Weber” as a new candidate")
  expect tab.value("Candidate") == "Zoe Adams" and tab.is_disabled("Book this session")
}

// The other bank has two people's ids the other way round. They may be the same id.
test "whatever bank comes in, the planner books the person it names or nobody" {
  set_time_limit(120s)
  (a, b) = (each(11..=18), each(11..=18))
  tab = open_tab("/sessions/new?returning={a}")
  tab.click(role(:checkbox, "Debugging"))
  name = tab.value("Candidate")
  saved = saved_text(tab)
  swaps = [(a, 0), (b, a), (0, b)]
  var swapped = saved
  for (from, to) in swaps {
    swapped = swapped.replace("[{from},\{\"name\"", "[{to},\{\"name\"")
  }

  tab.store(:unsent, "bank", swapped)
  expect tab.value("Candidate") == name
  if a != b and tab.is_disabled("Book this session") { return }
  tab.click("Book this session")
  expect tab.texts(css("h1")) == ["Session with {name}"]
}

test "a link asks before it throws away a set that was changed by hand" {
  tab = plan("Yuki Tanaka", ["System design"])
  tab.click("Swap Price alerts")
  tab.click("Choose Login throttle")
  tab.click(role(:link, "Login throttle"))
  expect tab.address() == "/sessions/new" and tab.texts(css("h3")) == ["Login throttle"]
  tab.click("Book this session")
  expect tab.address() == "/sessions/14" and tab.browser_messages().size == 1
}

test "a set that's longer than any session isn't blamed on its families" {
  tab = open_tab("/backup")
  bank = bank_of([variant(1, 1, [graphs], minutes: 800), variant(2, 2, [sql], minutes: 800)])
  tab.store(:unsent, "bank", json.encode(bank))
  tab.visit("/sessions/new?returning=4")
  for skill in ["Graphs", "SQL"] { tab.click(role(:checkbox, skill)) }
  expect tab.texts(css(".no-set p"))
    == ["The shortest set that covers these skills takes 1600 minutes."]
  expect tab.count(css(".no-set button")) == 0
}

test "ticking a skill keeps a set that was picked by hand, until it's started afresh" {
  tab = plan("Yuki Tanaka", ["Algorithms"])
  expect not tab.is_visible("Start afresh")
  tab.click("Swap Warehouse robot")
  tab.click("Choose Course planner")
  tab.click(role(:checkbox, "SQL"))
  expect tab.texts(css("h3")) == ["Course planner"]
  expect tab.is_visible("SQL isn't covered") and tab.is_disabled("Book this session")
  tab.click("Add a question")
  tab.click("Choose Balance after each payment")
  expect tab.is_visible("45 of 60 minutes") and tab.is_enabled("Book this session")
  tab.click("Start afresh")
  expect tab.texts(css("h3")) == ["Warehouse robot", "Balance after each payment"]
  expect not tab.is_visible("Start afresh")
}

// Each way to change a set by hand, and the set that it leaves.
table HandEdit | clicks: [Str]                                     | titles: [Str] {
  swap         | ["Swap Warehouse robot", "Choose Course planner"] | ["Course planner"]
  add          | ["Add a question", "Choose Price alerts"]         | ["Warehouse robot", "Price alerts"]
  remove       | ["Remove Warehouse robot"]                        | []
}

// The ticks go through every choice of these three skills, including none of them.
const ticks: List<Text> = ["SQL", "Algorithms", "SQL", "Debugging", "SQL", "Algorithms", "SQL"]

test "whichever skills are ticked, a hand-picked set stays and shows its gaps" {
  set_time_limit(120s)
  change = each(HandEdit.all)
  tab = plan("Yuki Tanaka", ["Algorithms"])
  for button in change.clicks { tab.click(button) }
  var required: List<Text> = ["Algorithms"]
  for skill in ticks {
    tab.click(role(:checkbox, skill))
    if required.has(skill) { required.retain(it => it != skill) } else { required.push(skill) }
    gaps = required.filter(it => it != "Algorithms" or change == :remove)
    expect tab.texts(css("h3")).join(" + ") == change.titles.join(" + ")
    expect tab.texts(css(".coverage .danger")) == gaps.map(it => "{it} isn't covered")
    expect tab.is_enabled("Book this session") == (gaps.is_empty() and not required.is_empty())
    expect tab.is_visible("Start afresh")
  }
}

test "a set that nobody has changed, or that's started afresh, follows the skills" {
  tab = plan("Yuki Tanaka", ["Algorithms"])
  if each(false, true) {
    tab.click("Remove Warehouse robot")
    tab.click("Start afresh")
  }

  for skill in ["SQL", "Algorithms"] { tab.click(role(:checkbox, skill)) }
  expect tab.texts(css("h3")) == ["Balance after each payment"]
  tab.click(role(:checkbox, "SQL"))
  expect tab.has_text(css(".empty"), "at least one skill") and tab.is_disabled("Book this session")
  tab.click(role(:link, "Backup"))
  expect tab.browser_messages().is_empty()
}

test "a family that has leaked is offered only if no set fits without it" {
  set_time_limit(120s)
  retiring = open_tab("/questions/32/retire")
  expect retiring.texts(css("h1")) == ["Retire “Latest reading per sensor”"]
  retiring.click("Retire 1 question")
  warning = "A close variant of this has leaked."
  tab = plan("Yuki Tanaka", ["System design", "SQL", "Concurrency"])
  tab.type("Minutes", "45")
  expect tab.texts(css("h3")).sorted() == ["Balance after each payment", "Login throttle"]
    or tab.texts(css("h3")).sorted() == ["Login throttle", "The 400-query page"]
  expect not tab.is_visible(warning)

  tab.type("Minutes", "44")
  expect tab.texts(css("h3")).sorted() == ["Login throttle", "Top earners by team"]
  expect tab.is_visible(warning)

  tab.type("Minutes", "39")
  expect tab.is_visible("The shortest set that covers these skills takes 40 minutes.")
}
