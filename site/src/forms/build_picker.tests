import json
import test_tabs { css, open_tab }
import ../example { example }
import ../rules/builds { Build, BuildId }
import ../rules/helpers { anyone }
import ../rules/register { Register }

with test_tabs

test "typing a build's whole name and pressing Enter picks that build" {
  tab = open_tab("/bugs/8")
  tab.store(:local, "register", json.encode(example(Clock.now(), 1)).replace("dev 41", "dev 4"))
  tab.click("Log a fix")
  tab.type("Also copied to", "dev 4")
  tab.press("enter")
  expect tab.texts(css(".chip")) == ["dev 4 ×"]
}

// Each is part of another, and the last two differ only by an accent, which the search ignores.
const names: List<Text> = ["RC1", "RC10", "1.0 RC1", "1.0", "beta", "béta"]

test "each name picks its own build, whichever was added first, and however it's capitalized" {
  (is_reversed, wanted) = (each(false, true), names[each(0..6)])
  var register = Register("Game", 1)
  platforms = register.platforms.map(it => it.id)
  for name in (if is_reversed { names.reversed() } else { names }) + ["newest"] {
    _ = register.add_build(
      Build { id: BuildId(0), name, line: "main", parents: [], platforms },
      anyone,
    )
  }

  tab = open_tab("/builds")
  tab.store(:local, "register", json.encode(register))
  tab.click("Add a build")
  tab.type("Built from", wanted.lower_ascii())
  tab.press("enter")
  expect tab.texts(css(".chip")) == ["newest ×", "{wanted} ×"]
}

test "a parent that's been typed but not picked isn't left out in silence" {
  tab = open_tab("/builds")
  tab.click("Add a build")
  tab.type("Name", "dev 48")
  tab.type("Built from", "1.0 RC2")
  tab.press("tab")
  tab.click("Add it")
  expect tab.count(css("dialog")) == 1 and tab.stored(:local, "register") is none

  tab.type("Built from", "1.0 RC2")
  tab.press("enter")
  tab.press("tab")
  tab.click("Add it")
  expect tab.texts(css("tbody tr:first-child td"))[..3] == ["dev 48", "main", "dev 47 + 1.0 RC2"]
}

test "no form is saved while a name is waiting in its picker, and each is once that's cleared" {
  (address, opener, field, accept) = each(
    ("/builds", "Add a build", "Built from", "Add it"),
    ("/builds/16", "Edit", "Built from", "Save"),
    ("/bugs/8", "Log a fix", "Also copied to", "Log the fix"),
    ("/bugs/8", "Copies: Fixed in 1.0 RC1", "Also copied to", "Save"),
  )
  tab = open_tab(address)
  tab.click(opener)
  if field == "Built from" { tab.type("Name", "Gold") }
  for (typed, dialogs) in [("Demo 2", 1), ("no such build", 1), ("", 0)] {
    tab.type(field, typed)
    tab.press("tab")
    tab.click(accept)
    expect tab.count(css("dialog")) == dialogs
  }
}

test "a new build is offered every build as a parent, wherever a file starts their numbers" {
  first = each(-2..=1)
  builds = List.filled_by(3, at => Build {
    id: BuildId(first + at),
    name: "b{at}",
    line: "main",
    parents: if at == 0 { [] } else { [BuildId(first + at - 1)] },
    platforms: Register("Game", 1).platforms.map(it => it.id),
  })

  tab = open_tab("/builds")
  start = `{"game":"Game","next_id":9,"platforms":[{"id":1,"name":"PC"}],"builds":`
  tab.store(:local, "register", start + json.encode(builds) + "}")
  tab.click("Add a build")
  tab.type("Built from", "b")
  expect tab.texts(css(".chip")) + tab.texts(css("[role=option]")) == ["b2 ×", "b1", "b0"]
}
