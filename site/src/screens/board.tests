import test_tabs { BrowserTab, css, open_tab, role }
import ./helpers { board_row }

with test_tabs

fn add_build(tab: BrowserTab, name: Str, line: Str) {
  tab.click("Add a build")
  tab.type("Line", line)
  tab.type("Name", name)
  tab.click("Add it")
}

test "a newcomer starts a game, and finds that a fix on main hasn't reached the release" {
  tab = open_tab("/")
  tab.click("start your own")
  expect tab.texts(css(".first-steps h2")) == ["Name your game", "Add its builds", "Report a bug"]
  add_build(tab, "one", "main")
  expect tab.is_visible("No bugs have been reported yet.") and tab.count(css(".next")) == 0

  tab.click("Report a bug")
  tab.type("Title", "Falls through the floor")
  tab.click(role(:radio, "Blocker"))
  tab.click("Report it")
  expect tab.is_visible("There's nothing left that's worth checking.")

  tab.click("Bugs")
  add_build(tab, "gold", "release")
  add_build(tab, "two", "main")
  tab.click("#1 in two: Presumed present")
  tab.click("Log a fix")
  tab.click("Log the fix")
  tab.click("Bugs")
  expect board_row(tab, 1) == "Spf"
  expect tab.texts(css(".next h2")) == ["two on PC"]
}
