import json
import test_tabs { css, open_tab, role }
import ../example { example }
import ../screens/helpers {
  add_build, board_row, go_to_bug, inspected, open_build, pick_build, start_build,
}

with test_tabs

test "the next candidate is offered its parent's copies, and the fixes that it lacks" {
  tab = open_build("1.0 RC2")
  tab.click("Add the next build")
  expect tab.texts(css(".offers label")) == [
    "#3 Lighthouse door eats its key from dev 45, as in its parent",
    "#1 Quitting on the ferry wipes the save from dev 45",
    "#4 Horse can be ridden up ladders from dev 45",
    "#5 Player two's lantern casts no light from co-op 2",
  ]
  tab.type("Name", "1.0 RC3")
  tab.click(css(".offers label:nth-child(2) input"))
  tab.click("Add it")
  expect tab.texts(css("h1")) == ["1.0 RC3"]
  expect tab.texts(css(".blocker h3")) == ["#2 Crash on waking in the Moth Queen fight"]
  tab.click("Undo")
  expect tab.is_visible("There's no such build")
}

test "a copy that's unticked isn't carried over" {
  tab = open_build("1.0 RC2")
  tab.click("Add the next build")
  tab.type("Name", "1.0 RC3")
  tab.click(css(".offers label:first-child input"))
  tab.click("Add it")
  expect tab.texts(css(".blocker:last-child .news p"))
    == ["The fix from dev 45 was copied to an earlier build, but not to this one."]
}

test "a fix that was logged twice is offered on two rows, and only the ticked one gains a copy" {
  tab = open_tab("/bugs/4")
  tab.click("Log a fix")
  tab.type("First build with the fix", "dev 45")
  pick_build(tab, "Also copied to", "1.0 RC2")
  tab.click("Log the fix")

  start_build(tab, "1.0 RC3", from: "1.0 RC2")
  horse = "#4 Horse can be ridden up ladders from dev 45"
  expect tab.texts(css(".offers label", showing: "#4")) == ["{horse}, as in its parent", horse]
  expect tab.texts(css(".offers label:has(:checked)", showing: "#4"))
    == ["{horse}, as in its parent"]
  tab.click("Add it")

  go_to_bug(tab, 4, "1.0 RC3")
  expect inspected(tab) == List.filled(3, "Presumed fixed")
  expect tab.texts(css(".history strong", showing: "Fixed")) == [
    "Fixed in dev 45, and copied to 1.0 RC2 and 1.0 RC3",
    "Fixed in dev 45, and copied to 1.0 RC1",
  ]
}

test "ticking one bug's fix doesn't copy another's that a file has given the same id" {
  register = example(Clock.now(), 1)
  (ferry, horse) = (register.bugs[0].evidence.fixes[0], register.bugs[3].evidence.fixes[0])
  tab = open_build("1.0 RC2")
  text = json.encode(register).replace(`"id":` + "{horse.id},", `"id":` + "{ferry.id},")
  tab.store(:local, "register", text)
  tab.click("Add the next build")
  tab.type("Name", "1.0 RC3")
  tab.click(css(".offers label:nth-child(3) input"))
  tab.click("Add it")
  tab.click("Bugs")
  expect board_row(tab, 4).ends_with("f") and board_row(tab, 1).ends_with("p")
}

test "the parent follows the line until it's chosen by hand" {
  tab = open_tab("/builds")
  tab.click("Add a build")
  expect tab.texts(css(".chip")) == ["dev 47 ×"]
  tab.type("Line", "Demo")
  expect tab.texts(css(".chip")) == ["Demo 2 ×"] and not tab.is_checked(role(:checkbox, "PS5"))
  expect tab.is_checked(role(:radio, "Release candidate"))
  tab.type("Line", "hotfix")
  expect tab.texts(css(".chip")) == ["dev 47 ×"] and tab.is_checked(role(:checkbox, "PS5"))
  pick_build(tab, "Built from", "1.0 RC2")
  tab.type("Line", "demo")
  tab.type("Line", "main")
  tab.type("Name", "dev 48")
  tab.click("Add it")
  expect tab.texts(css("tbody tr:first-child td"))
    == ["dev 48", "main", "dev 47 + 1.0 RC2", "PC, PS5, Switch", "Internal", "Blocked by 1 bug"]

  // The merge has brought the release line's subtitle fix to main.
  tab.click("Bugs")
  expect board_row(tab, 8) == "ppppppSppfppfpf"
}

test "a merge isn't offered a fix that either parent has" {
  tab = open_build("1.0 RC2")
  tab.click("Add the next build")
  expect tab.count(css(".offers label")) == 4
  pick_build(tab, "Built from", "dev 45")
  expect tab.texts(css(".offers label")) == ["#5 Player two's lantern casts no light from co-op 2"]
}

test "the build after a release starts as an internal one, with just the platforms that are ticked" {
  tab = open_build("Demo 1")
  tab.click("Add the next build")
  tab.type("Name", "Demo patch")
  tab.click(role(:checkbox, "Switch"))
  tab.click("Add it")
  tab.click("Builds")
  expect tab.texts(css("tbody tr:first-child td"))[..5]
    == ["Demo patch", "demo", "Demo 1", "PC, Switch", "Internal"]
}

test "an old build's parents change when they're picked, and not when its line is renamed" {
  tab = open_build("1.0 RC2")
  tab.click("Edit")
  tab.type("Line", "main")
  expect tab.texts(css(".chip")) == ["1.0 RC1 ×"]
  pick_build(tab, "Built from", "dev 45")
  tab.click("Save")
  expect tab.texts(css(".origin a")) == ["1.0 RC1", "dev 45"]
  expect tab.texts(css(".blocker h3")) == ["#2 Crash on waking in the Moth Queen fight"]
}

test "a build's mistakes are explained" {
  tab = open_build("1.0 RC2")
  tab.click("Edit")
  tab.type("Name", "DEV 41")
  tab.click("Save")
  expect tab.texts(css("dialog .alert")) == ["That name is already in use."]
  tab.type("Name", "Gold")
  tab.click(role(:checkbox, "Switch"))
  tab.click("Save")
  expect tab.texts(css("dialog .alert"))
    == ["A platform that this build has reports on has to stay ticked."]
  tab.click("Delete build")
  expect tab.texts(css("dialog .alert"))
    == ["There are reports about it, so it has to stay until they're withdrawn."]
  tab.click(role(:checkbox, "Switch"))
  tab.click(role(:radio, "Shipped"))
  tab.click("Save")
  expect tab.texts(css("h1")) == ["Gold"]
  tab.click("Bugs")
  expect tab.texts(css(".candidate h2")) == ["Demo 2"]
}

test "a form whose parent another tab has deleted says so" {
  first = open_tab("/builds")
  add_build(first, "dev 48")
  start_build(first, "dev 49")

  second = open_build("dev 48")
  second.click("Edit")
  second.click("Delete build")
  expect second.address() == "/builds" and second.count(css("tbody tr")) == 14

  first.click("Add it")
  expect first.texts(css("dialog .alert"))
    == ["Something that this refers to has been changed or removed."]
}
