// Has two tabs edit one thing at once, in every pair of its fields. Whichever saves last, the
// result has to be the one that the two edits give when they're made in turn.
import test_tabs { BrowserTab, css, open_tab, role }
import ../screens/helpers { pick_build }

with test_tabs

type Field = title | details | severity | name | line | parents | platforms | stage

fn start_editing(tab: BrowserTab, field: Field) {
  tab.click("Edit")
  match field {
    :title => tab.type("Title", "Horse climbs ladders")
    :details => tab.type("How to make it happen", "Ride at one.")
    :severity => tab.click(role(:radio, "Blocker"))
    :name => tab.type("Name", "Demo gold")
    :line => tab.type("Line", "festival")
    :parents => pick_build(tab, "Built from", "dev 45")
    :platforms => tab.click(role(:checkbox, "Switch"))
    :stage => tab.click(role(:radio, "Shipped"))
  }
}

fn expect_both_kept(address: Str, early: Field, late: Field) {
  if early == late { return }

  alone = open_tab(address, browser: "in turn")
  for field in [early, late] {
    start_editing(alone, field)
    alone.click("Save")
  }

  (first, second) = (open_tab(address), open_tab(address))
  start_editing(first, late)
  start_editing(second, early)
  second.click("Save")
  first.click("Save")
  expect second.texts(css("main > header hgroup")) == alone.texts(css("main > header hgroup"))
}

test "two tabs that edit different fields of a bug keep each other's changes" {
  fields: List<Field> = [:title, :details, :severity]
  expect_both_kept("/bugs/4", fields[each(0..3)], fields[each(0..3)])
}

test "two tabs that edit different fields of a build keep each other's changes" {
  fields: List<Field> = [:name, :line, :parents, :platforms, :stage]
  expect_both_kept("/builds/15", fields[each(0..5)], fields[each(0..5)])
}
