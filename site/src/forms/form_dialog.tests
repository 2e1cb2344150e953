import test_tabs { css, open_tab }

with test_tabs

test "every form asks before Back or a reload once it's been typed in, and not before" {
  (address, opener, field) = each(
    ("/", "Report a bug", "Title"),
    ("/", "Add a build", "Name"),
    ("/bugs/8", "Edit", "Title"),
    ("/bugs/8", "Log a fix", "What changed"),
    ("/builds/16", "Edit", "Name"),
  )
  (is_typed_in, is_reloaded) = (each(false, true), each(false, true))
  tab = open_tab("/")
  tab.click("Game")
  tab.click("Bugs")
  if address == "/bugs/8" { tab.click("German subtitles run off the screen") }
  if address == "/builds/16" { tab.click(css("th.build a", text: "1.0 RC2")) }
  tab.click(opener)
  if is_typed_in { tab.type(field, "Half a thought") }
  if is_reloaded { tab.reload() } else { tab.back() }

  expect tab.browser_messages().size == if is_typed_in { 1 } else { 0 }

  // A test's tab agrees to a reload, and declines Back.
  if is_typed_in and not is_reloaded { expect tab.value(field) == "Half a thought" }
}

test "every form asks at Escape once it's been typed in, and not before, and never at Cancel" {
  (address, opener, field) = each(
    ("/", "Report a bug", "Title"),
    ("/", "Add a build", "Name"),
    ("/bugs/8", "Edit", "How to make it happen"),
    ("/bugs/8", "Log a fix", "What changed"),
    ("/bugs/8", "Copies: Fixed in 1.0 RC1", "Also copied to"),
    ("/builds/16", "Edit", "Name"),
  )
  (is_typed_in, is_escaped) = (each(false, true), each(false, true))
  tab = open_tab(address)
  tab.click(opener)
  if is_typed_in {
    tab.type(field, "Half a thought")
    tab.press("tab")
  }

  if is_escaped { tab.press("escape") } else { tab.click("Cancel") }
  if is_typed_in and is_escaped {
    tab.click("Keep editing")
    expect tab.value(field) == "Half a thought"
    tab.press("escape")
    tab.click("Leave")
  }

  expect tab.count(css("dialog")) == 0 and tab.stored(:local, "register") is none
}

test "Escape in an open list closes just the list" {
  (field, typed, list) = each(
    ("Line", "re", css("[role=option]")),
    ("Built from", "dev", css("[role=option]")),
    ("Line", "patch", css("dialog *", text: "This starts a new line.")),
  )
  tab = open_tab("/")
  tab.click("Add a build")
  tab.type(field, typed)
  expect tab.count(list) > 0
  tab.press("escape")
  expect tab.count(list) == 0 and tab.count(css("dialog")) == 1
}

// Chromium limits how many Escapes in a row a page can refuse. After three, the question just
// stays.
test "a form outlasts any number of Escapes" {
  tab = open_tab("/")
  tab.click("Report a bug")
  tab.type("Title", "Half a thought")
  for presses in 1..=6 {
    tab.press("escape")
    expect tab.count(css(".form-dialog[open]")) == 1
    if presses <= 3 { expect tab.count(css("dialog[open]")) == 1 + presses % 2 }
  }

  tab.press("escape")
  tab.click("Keep editing")

  // Asking for its size runs this in Chromium.
  expect tab.bounding_box("Title").width > 0.0 and tab.value("Title") == "Half a thought"
}
