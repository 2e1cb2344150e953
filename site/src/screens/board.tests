import test_tabs { css, open_tab }
import ./helpers { add_build, board_row, report_bug }

with test_tabs

test "a newcomer starts a game, and finds that a fix on main hasn't reached the release" {
  tab = open_tab("/")
  tab.click("start your own")
  expect tab.texts(css(".first-steps h2")) == ["Name your game", "Add its builds", "Report a bug"]
  add_build(tab, "one", line: "main")
  expect tab.is_visible("No bugs have been reported yet.") and tab.count(css(".next")) == 0

  report_bug(tab, "Falls through the floor", severity: "Blocker")
  expect tab.is_visible("There's nothing left that's worth checking.")

  tab.click("Bugs")
  add_build(tab, "gold", line: "release")
  add_build(tab, "two", line: "main")
  tab.click("#1 in two: Presumed present")
  tab.click("Log a fix")
  tab.click("Log the fix")
  tab.click("Bugs")
  expect board_row(tab, 1) == "Spf"
  expect tab.texts(css(".next h2")) == ["two on PC"]
}
