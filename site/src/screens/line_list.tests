import test_tabs { BrowserTab, css, open_tab, role }
import ./helpers {
  add_build, add_vr_1, board_row, board_states, candidate_cards, download, go_to_build, inspected,
  press_for_line, report_bug, retired_lines, tester,
}

with test_tabs

fn state(tab: BrowserTab, bug: Int) -> Text {
  tab.click("Bugs")
  tab.click(css("tr[data-bug='{bug}'] th a"))
  tab.texts(css(".state"))[0]
}

fn check_next(tab: BrowserTab) -> List<Text> {
  tab.click("Bugs")
  tab.texts(css(".next h2"))
}

fn listed(tab: BrowserTab) -> List<Text> {
  tab.click("Builds")
  tab.texts(css(".lines strong"))
}

test "a retired line stops counting, and its builds keep their marks and verdicts" {
  tab = open_tab("/")
  rows = List.filled_by(8, at => board_row(tab, at + 1))
  expect candidate_cards(tab) == ["1.0 RC2", "Demo 2"]
  expect state(tab, 2) == "Open in a current build"

  press_for_line(tab, "Retire", "release 1.0")
  expect tab.texts(css(".lines button")) == ["Retire", "Retire", "Retire", "Bring back"]
  expect candidate_cards(tab) == ["Demo 2"] and check_next(tab) == ["Demo 2 on PC"]
  expect List.filled_by(8, at => board_row(tab, at + 1)) == rows
  expect state(tab, 2) == "Waiting for retests"
  go_to_build(tab, "1.0 RC2")
  expect tab.has_text(css(".origin"), "on the release 1.0 line, which is retired. Built from")
  expect tab.texts(css(".verdict h2")) == ["Blocked by 2 bugs"]
  tab.click(css(".blocker a", text: "#2 Crash on waking in the Moth Queen fight"))
  expect inspected(tab)[2] == "Seen"

  press_for_line(tab, "Bring back", "release 1.0")
  expect candidate_cards(tab) == ["1.0 RC2", "Demo 2"] and check_next(tab) == ["1.0 RC2 on Switch"]
  expect state(tab, 2) == "Open in a current build"
}

test "adding to a retired line doesn't bring it back, and a line from it isn't retired" {
  tab = open_tab("/")
  expect state(tab, 7) == "Waiting for retests"
  add_vr_1(tab)
  expect state(tab, 7) == "Open in a current build"
  press_for_line(tab, "Retire", "vr")
  expect state(tab, 7) == "Waiting for retests"
  add_build(tab, "VR 2", from: "VR 1", line: "VR")
  expect state(tab, 7) == "Waiting for retests"
  add_build(tab, "Arcade 1", from: "VR 2", line: "arcade")
  expect state(tab, 7) == "Open in a current build"
  expect listed(tab) == ["main", "demo", "co-op", "release 1.0", "vr", "arcade"]
}

test "a line that has lost its last build starts afresh" {
  tab = open_tab("/")
  add_vr_1(tab)
  press_for_line(tab, "Retire", "vr")
  go_to_build(tab, "VR 1")
  tab.click("Edit")
  tab.click("Delete build")
  expect listed(tab) == ["main", "demo", "co-op", "release 1.0"]
  add_vr_1(tab)
  expect retired_lines(tab).is_empty() and state(tab, 7) == "Open in a current build"
}

test "retiring is one step of Undo, and is saved and downloaded" {
  tab = open_tab("/")
  press_for_line(tab, "Retire", "release 1.0")
  tab.click("Undo")
  expect candidate_cards(tab) == ["1.0 RC2", "Demo 2"] and tab.is_disabled("Undo")
  tab.click("Redo")
  expect candidate_cards(tab) == ["Demo 2"]
  press_for_line(tab, "Bring back", "release 1.0")
  tab.click("Undo")

  tab.reload()
  ann = tester("Ann", download(tab))
  for it in [tab, ann] {
    expect retired_lines(it) == ["release 1.0"] and candidate_cards(it) == ["Demo 2"]
  }
}

test "with every line retired, a bug has no current build, and is still listed" {
  tab = open_tab("/")
  tab.click("start your own")
  tab.click("Builds")
  expect tab.count(css(".lines")) == 0
  tab.click("Bugs")
  add_build(tab, "dev 1")
  report_bug(tab, "Crash")

  press_for_line(tab, "Retire", "main")
  expect state(tab, 1) == "No current build"
  expect check_next(tab).is_empty() and board_row(tab, 1) == "S"
  expect board_states(tab) == ["No current build 1"]
}

// The lines' names in the Builds list, the list of lines, the board's map and a bug's map.
fn names_shown(tab: BrowserTab) -> List<List<Text>> {
  tab.click("Builds")
  in_table = Set.of(tab.texts(css("tbody td:nth-child(2)"))).into_list().sorted()
  in_list = tab.texts(css(".lines li > div")).sorted()
  tab.click("Bugs")
  on_board = tab.texts(css(".line-names li")).sorted()
  tab.click(css("tr[data-bug='1'] th a"))
  [in_table, in_list, on_board, tab.texts(css(".line-names li")).sorted()]
}

test "a line is labelled in the lists, on both maps and on its builds' screens, while it's retired" {
  tab = open_tab("/")
  press_for_line(tab, "Retire", "co-op")
  expect names_shown(tab).all(it => it == ["co-op retired", "demo", "main", "release 1.0"])
  for (name, is_retired) in [("co-op 1", true), ("co-op 2", true), ("dev 46", false)] {
    go_to_build(tab, name)
    expect tab.has_text(css(".origin"), "retired") == is_retired
  }

  press_for_line(tab, "Bring back", "co-op")
  expect names_shown(tab).all(it => it == ["co-op", "demo", "main", "release 1.0"])
}

test "a retired line's builds still take reports" {
  tab = open_tab("/")
  press_for_line(tab, "Retire", "release 1.0")
  go_to_build(tab, "1.0 RC2")
  tab.click("Passed: #3 in 1.0 RC2 on Switch")
  expect retired_lines(tab) == ["release 1.0"]
  tab.click("Bugs")
  tab.click("Switch")
  expect tab.is_visible(role(:link, "#3 in 1.0 RC2: Verified"))
}

test "a release that players have keeps its bugs open, and its retired line says so" {
  tab = open_tab("/")
  for line in ["demo", "release 1.0"] { press_for_line(tab, "Retire", line) }
  expect tab.texts(css(".lines small")) == ["Shipped, and still current: Demo 1"]
  expect candidate_cards(tab).is_empty() and state(tab, 1) == "Open only in a shipped build"
}

test "two tabs that retire lines keep each other's" {
  (one, other) = (open_tab("/builds"), open_tab("/builds"))
  one.click("Retire demo")
  other.click("Retire co-op")
  one.click("Bring back demo")
  for tab in [one, other] { expect retired_lines(tab) == ["co-op"] }
}
