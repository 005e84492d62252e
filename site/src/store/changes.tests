// What the page says of a change while storage is full.
import test_tabs { css, open_tab, role }
import ../page_helpers { download_backup, drop_backup }

with test_tabs

test "a change that can't be saved is reported, and is in the backup" {
  tab = open_tab("/sessions/8")
  tab.set_storage_full(true)
  tab.click("Cancel session")
  tab.click("Cancel it")
  expect tab.has_text(role(:alert), "couldn't save")
  tab.click("Backup")
  expect download_backup(tab).contains(`"canceled"`)
}

test "a change that can't be saved isn't announced as saved, and a reload asks first" {
  tab = open_tab("/candidates/12")
  is_full = each(true, false)
  tab.set_storage_full(is_full)
  tab.click("Edit")
  tab.type("Full name", "Luis H")
  tab.click("Save")
  expect tab.is_visible("Luis H was saved.") == not is_full
  tab.click("Backup")
  expect tab.address() == "/backup" and tab.browser_messages().is_empty()
  tab.reload()
  expect tab.browser_messages().has("Leave site?") == is_full
}

test "whenever storage is full, no toast tells of a success" {
  set_time_limit(120s)
  (address, button, answer) = each(
    ("/backup", "Start an empty bank", "Replace it"),
    ("/backup", "Load the example", "Replace it"),
    ("/sessions/8", "Cancel session", "Cancel it"),
    ("/sessions/2", "It didn't take place", "None were asked"),
  )
  is_full = each(true, false)
  tab = open_tab("/sessions/9")
  tab.click("Start now")
  tab.visit(address)
  tab.set_storage_full(is_full)
  tab.click(button)
  tab.click(answer)
  expect tab.attribute(css(".toast"), "data-kind") == if is_full { "error" } else { "success" }
}

test "a restore that can't be saved says so, and shows the backup" {
  tab = open_tab("/backup")
  drop_backup(tab, download_backup(tab).replace("Luis Herrera", "Luis Herrera Vega"))
  tab.set_storage_full(true)
  tab.click("Replace it")
  expect tab.attribute(css(".toast"), "data-kind") == "error"
  expect tab.is_visible("Luis Herrera Vega")
}

test "a half-written form still asks at Back while storage is full" {
  tab = open_tab("/sessions/8")
  tab.set_storage_full(true)
  tab.click("Remove Balance after each payment")
  tab.click(role(:link, "API rate limiter"))
  tab.click("Edit")
  tab.type("Wording", "Half a thought")
  tab.back()
  expect tab.value("Wording") == "Half a thought"
}
