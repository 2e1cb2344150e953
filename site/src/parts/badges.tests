import test_tabs { BrowserTab, css, open_tab }

with test_tabs

fn drawing(tab: BrowserTab, around: Str) -> Text {
  tab.attribute(css("{around} svg > path:first-child"), "d") else panic("an icon has a path")
}

test "each mark has the icon of the button that leads to it, and presumed absent has its own" {
  tab = open_tab("/bugs/1")
  marks = List.filled_by(5, at => drawing(tab, ".legend .mark-label:nth-child({at + 1})"))
  bug = drawing(tab, ".platforms li:first-child button[data-mark=seen]")
  check = drawing(tab, ".platforms li:first-child button[data-mark=verified]")
  wrench = drawing(tab, "main > header .primary")
  expect marks == [bug, bug, wrench, marks[3], check] and Set.of(marks).size == 4
}
