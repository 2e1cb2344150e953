import test_tabs { css, open_tab }

with test_tabs

test "every form asks before Back or a reload once it's been typed in, and not before" {
  (address, opener, field) = each(
    ("/", "Report a bug", "Title"),
    ("/", "Add a build", "Name"),
    ("/bugs/8", "Edit", "Title"),
    ("/bugs/8", "Log a fix", "What changed"),
    ("/builds/16", "Edit", "Name"),
  )
  (is_typed_in, is_reloaded) = (each(false, true), each(false, true))
  tab = open_tab("/")
  tab.click("Game")
  tab.click("Bugs")
  if address == "/bugs/8" { tab.click("German subtitles run off the screen") }
  if address == "/builds/16" { tab.click(css("th.build a", text: "1.0 RC2")) }
  tab.click(opener)
  if is_typed_in { tab.type(field, "Half a thought") }
  if is_reloaded { tab.reload() } else { tab.back() }

  expect tab.browser_messages().size == if is_typed_in { 1 } else { 0 }

  // A test's tab agrees to a reload, and declines Back.
  if is_typed_in and not is_reloaded { expect tab.value(field) == "Half a thought" }
}
