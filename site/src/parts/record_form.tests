import test_tabs { BrowserTab, css, open_tab, role }
import ../page_helpers {
  add_question, asked, asked_in, choose, chosen, fill_in_record, not_picked, offer_for_yuki,
  offered_for, saved_text, start_recording,
}

with test_tabs

fn record_downtime(candidate: Str, day: Str) -> BrowserTab {
  tab = start_recording()
  fill_in_record(tab, candidate, [], day: day)
  tab.type("Questions that were asked", "downtime")
  tab.click(role(:option, "Total downtime"))
  tab.press_in("Time", "enter")
  tab
}

test "a recorded session has the wording of its day, and counts as seen" {
  tab = record_downtime("Yuki Tanaka", "2027-02-01")
  expect tab.texts(css(".wording"))[0].ends_with("and its longest single outage.")
  tab.click(role(:link, "Yuki Tanaka"))
  expect tab.texts(css("[data-status=held] b")).has("Interval merging")
}

test "a record needs a known candidate and a past time" {
  (candidate, day, problem) = each(
    ("Yuki", "2027-02-01", "Choose a candidate"),
    ("Yuki Tanaka", "2027-04-01", "hasn't come yet"),
  )
  expect record_downtime(candidate, day).has_text(role(:alert), problem)
}

test "a record that spoils a booking is saved only from its preview" {
  saved = saved_text(open_tab("/"))
  tab = record_downtime("Omar Haddad", "2027-02-01")
  expect tab.is_visible("Loses “Total downtime”") and saved_text(tab) == saved
  tab.click("Save it all")
  expect tab.address() == "/sessions/14" and asked(tab) == ["Total downtime"]
  expect asked(open_tab("/sessions/11")) == ["Warehouse robot", "Price alerts"]
  tab.click("Undo")
  expect saved_text(tab) == saved
}

test "a preview closes if another tab gives its candidate's id to someone else" {
  tab = record_downtime("Omar Haddad", "2027-02-01")
  saved = saved_text(tab)
  tab.store(:unsent, "bank", saved.replace("Omar Haddad", "Zoe Adams"))
  expect not tab.is_visible("Save it all") and tab.has_text(role(:alert), "Choose a candidate")
}

const earners = "Top earners by team"
const midnight = "Fails only at midnight"

fn preview_for_noah(time: Str = "09:30", window: (Int, Int)? = none) -> BrowserTab {
  tab = start_recording()
  if window is some((width, height)) { tab.resize(width, height) }
  fill_in_record(tab, "Noah Fischer", ["Latest reading per sensor", midnight], time: time)
  tab.click("Record it")
  tab
}

test "each spoiled question is offered what's left by the choices above it" {
  set_time_limit(120s)
  tab = preview_for_noah()
  expect tab.texts(css(".swap h4")) == ["Loses “{earners}”", "Loses “{midnight}”"]
  expect offered_for(tab, earners)
    == ["Balance after each payment", "The 400-query page", "The ignored index"]
  choose(tab, earners, "Balance after each payment")
  expect offered_for(tab, midnight)
    == ["The nightly restart", "The tab that slows down", "The 400-query page"]
  choose(tab, earners, "The 400-query page")
  expect offered_for(tab, midnight) == ["The nightly restart", "The tab that slows down"]
  choose(tab, earners, "The ignored index")
  expect tab.texts(css(".impact p")) == ["No replacement fits this session."]
  tab.click("Save it all")
  expect tab.address() == "/sessions/14" and tab.browser_messages().is_empty()
  expect asked_in(tab, 9) == ["Warehouse robot", "The ignored index"]
}

test "a later choice stays while it suits, and otherwise returns to the best" {
  set_time_limit(120s)
  tab = preview_for_noah()
  choose(tab, midnight, "The tab that slows down")
  choose(tab, earners, "The 400-query page")
  expect chosen(tab) == ["The 400-query page", "The tab that slows down"]
  choose(tab, earners, "Balance after each payment")
  choose(tab, midnight, "The 400-query page")
  for first in ["The 400-query page", "Balance after each payment"] {
    choose(tab, earners, first)
    expect chosen(tab) == [first, "The nightly restart"]
  }
}

test "Escape closes just the preview, and a reload asks before anything is lost" {
  set_time_limit(120s)
  tab = preview_for_noah()
  tab.press("escape")
  expect not tab.is_visible("Save it all") and tab.value("Date") == "2027-02-20"
  tab.click("Record it")
  choose(tab, earners, "The ignored index")
  tab.reload()
  expect tab.browser_messages() == ["Leave site?"]
}

// Whether the frame cuts off neither the top nor the bottom of the target.
fn is_within(tab: BrowserTab, target: Str, frame: Str) -> Bool {
  (inner, outer) = (tab.bounding_box(target), tab.bounding_box(frame))
  outer.y <= inner.y and inner.y + inner.height <= outer.y + outer.height
}

test "a preview's buttons stay in sight while the rest scrolls, and so does a refusal" {
  set_time_limit(120s)
  (width, height) = each((1280, 800), (360, 640))
  tab = preview_for_noah(time: "10:00", window: (width, height))
  (preview, bookings) = (css("dialog:has(.impact)"), css(".spoiled"))
  frame = tab.bounding_box(preview)
  expect frame.y >= 0.0 and frame.y + frame.height <= F64(height)
  buttons = ["Save it all", "Cancel"].map(it => css("dialog:has(.impact) button", text: it))
  expect buttons.all(it => is_within(tab, it, preview))

  last_choice = css("[aria-label='Instead of {midnight}'] > label")
  expect not is_within(tab, last_choice, bookings)
  tab.scroll_by(bookings, 0.0, 2000.0)
  expect is_within(tab, last_choice, bookings) and buttons.all(it => is_within(tab, it, preview))

  tab.scroll_by(bookings, 0.0, -2000.0)
  saved = saved_text(tab)
  tab.store(:unsent, "bank", saved.replace("Warehouse robot", "Robot"), is_heard: false)
  tab.click("Save it all")
  expect tab.has_text(role(:alert), "nothing was saved") and is_within(tab, role(:alert), preview)
  expect buttons.all(it => is_within(tab, it, preview)) and tab.bounding_box(preview) == frame
}

test "Enter picks a title that matches, and records nothing while one doesn't" {
  tab = start_recording()
  saved = saved_text(tab)
  fill_in_record(tab, "Yuki Tanaka", ["Autocomplete"])
  tab.type(css("#asked"), "Prise alerts")
  tab.press("enter")
  expect saved_text(tab) == saved
  expect tab.texts(role(:alert)) == [not_picked("Prise alerts")]

  tab.type(css("#asked"), "Price alerts")
  tab.press("enter")
  expect saved_text(tab) == saved and tab.value(css("#asked")) == ""
  tab.click("Record it")
  expect asked(tab) == ["Autocomplete", "Price alerts"]
  expect offer_for_yuki(tab, "Medium", ["System design"]) == ["API rate limiter"]
}

test "an unpicked title is quoted in place of a preview, or of asking for a question" {
  tab = start_recording()
  fill_in_record(tab, "Omar Haddad", [])
  if each(true, false) { add_question(tab, "Total downtime") }
  tab.type(css("#asked"), "Autocomplete")
  tab.press_in("Time", "enter")
  expect not tab.is_visible("Save it all")
  expect tab.texts(role(:alert)) == [not_picked("Autocomplete")]
}

test "a record asks about unpicked text first, then its candidate, and then its questions" {
  tab = start_recording()
  saved = saved_text(tab)
  fill_in_record(tab, none, [])
  tab.type(css("#asked"), "Zzz")
  tab.press_in("Time", "enter")
  expect tab.texts(role(:alert)) == [not_picked("Zzz")]

  tab.type(css("#asked"), "")
  tab.press_in("Time", "enter")
  expect tab.texts(role(:alert)) == ["Choose a candidate from the list."]

  tab.type(css("#candidate"), "Yuki Tanaka")
  tab.press_in("Time", "enter")
  expect tab.texts(role(:alert)) == ["Choose at least one question."]
  expect saved_text(tab) == saved
}
