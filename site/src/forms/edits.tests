// Has one tab change the register while a form is open in another.
import test_tabs { BrowserTab, css, open_tab, role }
import ../screens/helpers {
  add_build, download, go_to_build, merge_file, open_file, pick_build, report_bug, tester,
}

with test_tabs

type Field = title | details | severity | name | line | parents | platforms | stage

fn start_editing(tab: BrowserTab, fields: [Field]) {
  tab.click("Edit")
  for field in fields {
    match field {
      :title => tab.type("Title", "Horse climbs ladders")
      :details => tab.type("How to make it happen", "Ride at one.")
      :severity => tab.click(role(:radio, "Blocker"))
      :name => tab.type("Name", "Demo gold")
      :line => tab.type("Line", "festival")
      :parents => pick_build(tab, "Built from", "dev 45")
      :platforms => tab.click(role(:checkbox, "Switch"))
      :stage => tab.click(role(:radio, "Shipped"))
    }
  }
}

// One tab changes a field, and the other changes all the rest and saves first. The result has to be
// that of making every change in one form.
fn expect_all_kept(address: Str, fields: [Field], late: Field) {
  alone = open_tab(address, browser: "alone")
  start_editing(alone, fields)
  alone.click("Save")

  (first, second) = (open_tab(address), open_tab(address))
  start_editing(first, [late])
  start_editing(second, fields.filter(it => it != late))
  second.click("Save")
  first.click("Save")
  expect second.texts(css("main > header hgroup")) == alone.texts(css("main > header hgroup"))
}

test "two tabs that edit different fields of a bug keep each other's changes" {
  fields: List<Field> = [:title, :details, :severity]
  expect_all_kept("/bugs/4", fields, late: fields[each(0..3)])
}

test "two tabs that edit different fields of a build keep each other's changes" {
  set_time_limit(120s)
  fields: List<Field> = [:name, :line, :parents, :platforms, :stage]
  expect_all_kept("/builds/15", fields, late: fields[each(0..5)])
}

const not_saved = "Nothing was saved, since a bug, fix, build or platform in this form has been renumbered or replaced. Cancel, and open it again."

fn open_in_second_tab(file: Str) -> BrowserTab {
  second = open_tab("/", browser: "Ann")
  open_file(second, file)
  second.click("Replace it")
  second
}

test "a form for Ann's #9 doesn't save to mine, once her other tab has opened my file" {
  set_time_limit(120s)
  me = open_tab("/")
  ann = tester("Ann", download(me))
  report_bug(me, "Saves corrupt", severity: "Blocker", seen_in: "dev 46", seen_on: "PC")
  report_bug(ann, "Typo in credits", severity: "Minor", seen_in: "dev 46", seen_on: "PC")
  merge_file(me, download(ann))
  file = download(me)
  (opener, field, button) =
    each(("Log a fix", "What changed", "Log the fix"), ("Edit", "Title", "Save"))
  ann.visit("/bugs/9")
  ann.click(opener)
  ann.type(field, "Spelling")

  second = open_in_second_tab(file)
  ann.click(button)
  second.click("#9 in dev 47: Presumed present")
  expect second.texts(css("h1, .history strong")) == ["Saves corrupt", "Seen in dev 46 on PC"]
  expect ann.texts(css("dialog .alert")) == [not_saved] and ann.value(field) == "Spelling"
}

test "a form for Ann's build doesn't rename mine, and a pass in her other tab doesn't stop it" {
  set_time_limit(120s)
  me = open_tab("/")
  ann = tester("Ann", download(me))
  for (tab, name) in [(me, "mine"), (ann, "hers")] {
    tab.visit("/builds")
    add_build(tab, name)
  }

  merge_file(me, download(ann))
  file = download(me)
  go_to_build(ann, "hers")
  ann.click("Edit")
  ann.type("Name", "hers 2")

  if each(true, false) {
    second = open_in_second_tab(file)
    ann.click("Save")
    second.click("Builds")
    expect second.texts(css(".row-link"))[..2] == ["hers", "mine"]
    expect ann.texts(css("dialog .alert")) == [not_saved]
  } else {
    second = open_tab("/bugs/6", browser: "Ann")
    second.click("hers: Presumed present")
    second.click("Passed: #6 in hers on PC")
    ann.click("Save")
    expect second.texts(css(".history strong"))[0] == "Passed in hers 2 on PC"
  }
}
