// Has two tabs edit one thing at once. One changes a field, and the other changes all the rest and
// saves first. The result has to be that of making every change in one form.
import test_tabs { BrowserTab, css, open_tab, role }
import ../screens/helpers { pick_build }

with test_tabs

type Field = title | details | severity | name | line | parents | platforms | stage

fn start_editing(tab: BrowserTab, fields: [Field]) {
  tab.click("Edit")
  for field in fields {
    match field {
      :title => tab.type("Title", "Horse climbs ladders")
      :details => tab.type("How to make it happen", "Ride at one.")
      :severity => tab.click(role(:radio, "Blocker"))
      :name => tab.type("Name", "Demo gold")
      :line => tab.type("Line", "festival")
      :parents => pick_build(tab, "Built from", "dev 45")
      :platforms => tab.click(role(:checkbox, "Switch"))
      :stage => tab.click(role(:radio, "Shipped"))
    }
  }
}

fn expect_all_kept(address: Str, fields: [Field], late: Field) {
  alone = open_tab(address, browser: "alone")
  start_editing(alone, fields)
  alone.click("Save")

  (first, second) = (open_tab(address), open_tab(address))
  start_editing(first, [late])
  start_editing(second, fields.filter(it => it != late))
  second.click("Save")
  first.click("Save")
  expect second.texts(css("main > header hgroup")) == alone.texts(css("main > header hgroup"))
}

test "two tabs that edit different fields of a bug keep each other's changes" {
  fields: List<Field> = [:title, :details, :severity]
  expect_all_kept("/bugs/4", fields, late: fields[each(0..3)])
}

test "two tabs that edit different fields of a build keep each other's changes" {
  set_time_limit(120s)
  fields: List<Field> = [:name, :line, :parents, :platforms, :stage]
  expect_all_kept("/builds/15", fields, late: fields[each(0..5)])
}
