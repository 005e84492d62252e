import test_tabs { css, open_tab }
import ../page_helpers { download_backup, drop_backup, saved_text }

with test_tabs

test "a backup brings back a bank that was erased" {
  tab = open_tab("/backup")
  backup = download_backup(tab)
  tab.click("Start an empty bank")
  tab.click("Replace it")
  tab.reload()
  expect tab.is_visible("First, add the skills that your interviews test.")
  tab.visit("/backup")
  drop_backup(tab, backup)
  tab.click("Replace it")
  expect tab.count(css(".sessions li")) == 6 and saved_text(tab) == backup
}

test "a file that isn't a backup, or that books a family twice, is turned down" {
  tab = open_tab("/backup")
  backup = download_backup(tab)

  // Priya (13) has seen the family that Luis (12) is booked for.
  drop_backup(tab, each(Text(`{}`), backup.replace(`"candidate":12`, `"candidate":13`)))
  expect tab.is_visible("That file isn't a backup, or it breaks the bank's rules.")
}

test "a backup whose next id is already taken is turned down" {
  tab = open_tab("/backup")

  // The next new candidate would take the place of Amara (11).
  drop_backup(tab, download_backup(tab).replace(`"last_id":18`, `"last_id":10`))
  expect tab.is_visible("That file isn't a backup, or it breaks the bank's rules.")
}

test "a backup that lacks a booked candidate is turned down" {
  tab = open_tab("/backup")
  noah = `[17,{"name":"Noah Fischer","email":"fischer@example.com"}],`
  drop_backup(tab, download_backup(tab).replace(noah, ""))
  expect tab.is_visible("That file isn't a backup, or it breaks the bank's rules.")
}

test "a backup with the largest last_id, a skill twice or an unknown skill is turned down" {
  set_time_limit(120s)
  tab = open_tab("/backup")
  backup = download_backup(tab)
  (after, was, edited) = each(
    ("interviewers", `"last_id":18`, `"last_id":9223372036854775807`),
    ("Balanced brackets", `"skills":[2]`, `"skills":[2,2]`),
    ("schedule", `"skills":[1,4,5]`, `"skills":[1,1,4,5]`),
    ("schedule", `"skills":[1,2]`, `"skills":[1,99]`),
  )
  (start, some(rest)) = backup.cut_text(after) else panic("no {after}")
  (middle, some(end)) = rest.cut_text(was) else panic("no {was}")
  drop_backup(tab, "{start}{after}{middle}{edited}{end}")
  expect tab.is_visible("That file isn't a backup, or it breaks the bank's rules.")
  expect not tab.is_visible("Replace it") and saved_text(tab) == backup
}

test "a bank that was saved from a damaged backup still opens, and adding to it doesn't crash" {
  set_time_limit(120s)
  tab = open_tab("/backup")
  warning =
    "This bank came from a damaged backup. A copy has to be mended before it can be restored."
  expect not tab.is_visible(warning)
  damaged = download_backup(tab)
    .replace(`"last_id":18`, `"last_id":9223372036854775807`)
    .replace(`"skills":[2]`, `"skills":[2,2]`)
  tab.store(:unsent, "bank", damaged)
  tab.reload()
  expect tab.has_text(css("hgroup"), "51 questions and 13 sessions") and tab.is_visible(warning)
  tab.visit("/sessions/new")
  tab.type("Candidate", "Zoe Adams")
  tab.click("Add “Zoe Adams” as a new candidate")
  expect tab.has_text(css(".toast"), "no ids left") and saved_text(tab) == damaged
}
