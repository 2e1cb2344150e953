import json
import test_tabs { BrowserTab, css, open_tab }
import ./helpers { board_row, open_file, report_bug }

with test_tabs

fn enter(tab: BrowserTab, field: Str, text: Str) {
  tab.type(field, text)
  tab.press("enter")
}

test "the game and its platforms can be renamed, but not to nothing or to each other" {
  tab = open_tab("/game")
  enter(tab, "The game's name", "Moth Night")
  enter(tab, "The game's name", " ")
  expect tab.is_visible("Give it a name.") and tab.value("The game's name") == "Moth Night"
  enter(tab, "Name of PS5", "switch")
  expect tab.is_visible("That name is already in use.") and tab.value("Name of PS5") == "PS5"
  enter(tab, "Name of PS5", "PlayStation")
  tab.click("Bugs")
  expect tab.texts(css("h1")) == ["Moth Night"]
  expect tab.texts(css(".segmented button")) == ["All platforms", "PC", "PlayStation", "Switch"]
}

test "a platform can be added and removed, unless it has reports" {
  tab = open_tab("/game")
  enter(tab, "New platform", "Xbox")
  expect tab.count(css(".platform-list li")) == 4 and tab.value("New platform") == ""
  tab.click("Remove Switch")
  expect tab.is_visible("There are reports about it, so it has to stay until they're withdrawn.")
  tab.click("Remove Xbox")
  expect tab.count(css(".platform-list li")) == 3
}

test "a register that's downloaded opens in another browser" {
  tab = open_tab("/bugs/6")
  tab.click("Saw it: #6 in dev 44 on Switch")

  other = open_tab("/game", browser: "colleague")
  open_file(other, helpers.download(tab))
  expect board_row(other, 6) == "pppppSpppppppS"
}

test "a file that isn't a register changes nothing" {
  tab = open_tab("/game")
  open_file(tab, `{"game":"Other"}`)
  expect tab.has_text(css(".alert"), "That file isn't a register") and tab.is_disabled("Undo")
}

test "a file whose next id is a sighting's is refused, since one withdrawal would take two reports" {
  tab = open_tab("/bugs/2")
  tab.click("Saw it: #2 in 1.0 RC1 on Switch")
  text = tab.stored(:local, "register") else panic("it was saved")
  next_id = json.parse(text).at("next_id").int()

  other = open_tab("/game", browser: "colleague")
  open_file(other, text.replace(`"next_id":` + "{next_id}", `"next_id":` + "{next_id - 1}"))
  expect other.has_text(css(".alert"), "That file isn't a register") and other.is_disabled("Undo")
  open_file(other, text)
  expect board_row(other, 2) == "ppVSpffpfSf-Sf"
}

test "a file replaces someone's own work only if they agree" {
  tab = open_tab("/game")
  tab.click("Download")
  enter(tab, "The game's name", "Moth Night")
  open_file(tab, tab.downloads()[0].text())
  tab.click("Cancel")
  expect tab.value("The game's name") == "Moth Night"
  open_file(tab, tab.downloads()[0].text())
  tab.click("Replace it")
  expect tab.texts(css("h1")) == ["Lanternfall (example)"]
}

test "someone's own work is replaced only if they agree, and Undo brings it back" {
  tab = open_tab("/game")
  enter(tab, "The game's name", "Moth Night")
  tab.click("Start a new game")
  tab.click("Cancel")
  expect tab.value("The game's name") == "Moth Night"
  tab.click("Start a new game")
  tab.click("Replace it")
  expect tab.is_visible("0 bugs across 0 builds and 1 platform")
  tab.click("Undo")
  expect tab.texts(css("h1")) == ["Moth Night"]
}

fn downloaded_example() -> Text { helpers.download(open_tab("/game", browser: "colleague")) }

test "a file with a misspelled field is refused, and isn't opened without what that held" {
  tab = open_tab("/game")
  open_file(tab, downloaded_example().replace(`"sightings"`, `"sigthings"`))
  expect tab.texts(css(".alert"))
    == ["That file isn't a register from this page, or it's been damaged. Nothing has changed."]
}

test "a file that leaves no numbers for new reports is refused" {
  (text, tab) = (downloaded_example(), open_tab("/game"))
  next_id = json.parse(text).at("next_id").int()
  open_file(tab, text.replace(`"next_id":` + "{next_id}", `"next_id":` + "{Int.max_value()}"))
  expect tab.count(css(".alert")) == 1 and tab.is_disabled("Undo")
}

test "a file that numbers its builds from 0 can have builds added to it" {
  tab = open_tab("/game")
  first = `{"id":0,"name":"one","line":"main","parents":[],"platforms":[1]}`
  open_file(
    tab,
    `{"game":"G","next_id":2,"platforms":[{"id":1,"name":"PC"}],"builds":[` + first + "]}",
  )
  tab.click("Add a build")
  expect tab.texts(css(".chip")) == ["one ×"]
}

test "a saved register that can't be read can still be downloaded after a change" {
  tab = open_tab("/bugs/6")
  tab.store(:local, "register", "\{ half a regis")
  tab.click("Passed: #6 in dev 44 on PC")
  tab.click("Game")
  tab.click("download what was saved")
  expect tab.downloads()[0].text() == "\{ half a regis"
}

test "whatever replaces it, it can be downloaded at once, after a reload and in another tab" {
  (tab, other) = (open_tab("/game"), open_tab("/game"))
  text = downloaded_example().replace("Lanternfall", "Moth Night")
  tab.store(:local, "register", "\{ half a regis")
  way = each("rename", "start over", "open")
  match way {
    "rename" => enter(tab, "The game's name", "Moth Night")
    "start over" => tab.click("Start a new game")
    else => open_file(tab, text)
  }

  if way != "rename" {
    tab.click("Replace it")
    tab.click("Game")
  }

  expect tab.stored(:local, "register") != "\{ half a regis"
  if each(false, true) { tab.reload() }
  for it in [tab, other] {
    it.click("download what was saved")
    expect it.downloads()[0].text() == "\{ half a regis"
  }
}

test "each new sighting, pass and fix carries the tester's name, if there is one" {
  tab = open_tab("/bugs/6")
  tab.click("Passed: #6 in dev 44 on PS5")
  tab.click("Game")
  tab.type("Your name", " Ann ")
  tab.visit("/bugs/6?build=9")
  tab.click("Passed: #6 in dev 44 on PC")
  tab.click("Saw it: #6 in dev 44 on Switch")
  tab.click("Log a fix")
  tab.click("Log the fix")
  expect tab.texts(css(".history li > div"))[..4] == [
    "Fixed in dev 47 by Ann",
    "Seen in dev 44 on Switch by Ann",
    "Passed in dev 44 on PC by Ann outweighed by a sighting",
    "Passed in dev 44 on PS5 outweighed by a sighting",
  ]

  report_bug(tab, "Map is blank", seen_on: "PC")
  expect tab.texts(css(".history li > div")) == ["Seen in dev 47 on PC by Ann"]
}

test "the name belongs to the browser, so files and Undo don't change it" {
  other = open_tab("/game", browser: "colleague")
  other.type("Your name", "Ben")
  enter(other, "The game's name", "Moth Night")
  other.click("Download")

  tab = open_tab("/game")
  tab.type("Your name", "Ann")
  expect tab.is_disabled("Undo")
  open_file(tab, other.downloads()[0].text())
  tab.click("Game")
  expect tab.value("Your name") == "Ann"
  tab.type("Your name", "Ann B")
  tab.click("Undo")
  expect tab.value("Your name") == "Ann B" and open_tab("/game").value("Your name") == "Ann B"
}

test "a download has the tester's name, if there is one" {
  (typed, expected) = each(
    ("Ann", "bug-register-Ann.json"),
    (" Zoë B ", "bug-register-Zoë B.json"),
    ("", "bug-register.json"),
    ("  ", "bug-register.json"),
  )
  tab = open_tab("/game")
  tab.type("Your name", typed)
  tab.click("Download")
  expect tab.downloads().map(it => it.name) == [expected]
}
