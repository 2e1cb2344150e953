import test_tabs { BrowserTab, css, open_tab, wait }
import ../example { Story }
import ./helpers { all_three, go_to_bug, log_result, one_blocker, open_board, press_for_line }

with test_tabs

test "a cell of the board opens its bug at that build, with a reason for each platform" {
  tab = open_tab("/")
  tab.click("#2 in 1.0 RC2: Seen")
  expect tab.texts(css("h1")) == ["Crash on waking in the Moth Queen fight"]
  expect tab.texts(css(".inspector h2")) == ["1.0 RC2"]
  expect tab.texts(css(".news p"))
    == ["Reopened: it was seen in 1.0 RC2, after the fix from dev 44. It needs a new fix."]
  expect tab.texts(css(".platforms .mark-label"))
    == ["Presumed present", "Presumed present", "Seen"]
  expect tab.texts(css(".platforms li:first-child p"))
    == ["Seen in 1.0 RC2 on Switch, and no fix holds here."]

  tab.click("dev 47: Presumed fixed")
  expect tab.count(css(".news")) == 0
  expect tab.texts(css(".platforms p")) == [
    "The same fix passed on this platform in dev 45.",
    "It has the fix, but the bug came back in 1.0 RC2.",
    "The same fix passed on this platform in dev 45.",
  ]
}

test "the map shows where the fix was made and copied, and colors each track by where it comes from" {
  tab = open_tab("/bugs/4")
  expect tab.texts(css(".stop:has(.tag:not(.copy)) .name")) == ["dev 45"]
  expect tab.texts(css(".stop:has(.copy) .name")) == ["1.0 RC1"]
  expect tab.count(css(".bug-map path[data-mark=verified]")) == 1
  expect tab.count(css(".bug-map path[data-mark=presumed_fixed]")) == 2
  expect tab.count(css(".bug-map path[data-mark=seen]")) == 2
}

test "a bug opens at the build that's suggested, and leads back there" {
  // Main has seven builds, with a pass at one end and a sighting at the other.
  tab = open_tab("/bugs/6")
  expect tab.texts(css(".suggestion strong")) == ["Check dev 44 on Switch next."]
  expect tab.has_text(css(".suggestion"), "at least 6 builds.")
  expect tab.texts(css(".suggested .name")) == ["dev 44"]
  expect tab.texts(css(".inspector h2")) == ["dev 44"]
  tab.click("dev 47: Seen")
  tab.click("Go to dev 44")
  expect tab.texts(css(".inspector h2")) == ["dev 44"]
}

test "an address with an unknown bug or build does no harm" {
  expect open_tab("/bugs/99").is_visible("There's no such bug")
  expect open_tab("/bugs/1?build=999").texts(css(".inspector h2")) == ["dev 47"]
}

test "a build is drawn level with its line's name, and to the right of its parent" {
  tab = open_tab("/bugs/4")
  line = tab.bounding_box(css(".line-names li", text: "release 1.0"))
  parent = tab.bounding_box("1.0 RC1: Verified")
  child = tab.bounding_box("1.0 RC2: Presumed present")
  expect line.y < child.y < line.y + line.height and child.y == parent.y and child.x > parent.x
}

test "a build that has passed isn't said to be untried when an old sighting reopens it" {
  tab = open_tab("/bugs/2?build=16")
  tab.click("Passed: #2 in 1.0 RC2 on PC")
  tab.click("dev 42: Presumed present")
  tab.click("Saw it: #2 in dev 42 on Switch")
  tab.click("1.0 RC2: Seen")
  expect tab.texts(css(".platforms .mark-label"))[0] == "Presumed present"
  expect tab.texts(css(".platforms li:first-child p"))
    == ["Seen in 1.0 RC2 on Switch, and no fix holds here."]
}

test "a note that's typed before the right build is picked goes with the next result" {
  tab = open_tab("/bugs/6")
  tab.type("Note for the next result", "Only by the fountain.")
  tab.click("dev 45: Presumed present")
  tab.click("Saw it: #6 in dev 45 on Switch")
  expect tab.texts(css(".history li:first-child div"))
    == ["Seen in dev 45 on Switch Only by the fountain."]
}

test "a report's date can be read without a mouse" {
  tab = open_tab("/bugs/6")
  tab.click("Saw it: #6 in dev 44 on Switch")
  expect tab.has_text(css(".history li:first-child"), "Mar 1, 2027")
}

test "a bug's screen has its state, which follows the results" {
  expect open_tab("/bugs/1").texts(css(".state")) == ["Open in a current build"]
  tab = open_tab("/bugs/3")
  expect tab.texts(css(".state")) == ["Open only in a shipped build"]
  tab.click("dev 47: Presumed fixed")
  tab.click("Saw it: #3 in dev 47 on PC")
  expect tab.texts(css(".state")) == ["Open in a current build"]
}

test "a suggestion says how many builds it tells of, unless that's just its own" {
  var game = one_blocker()
  game.build("dev 1", "main", [], only: ["PC"])
  tab = open_board(game.register)
  tab.visit("/bugs/1")
  expect tab.texts(css(".suggestion p")) == ["Check dev 1 on PC next."]

  for number in 2..=4 {
    game.build("dev {number}", "main", ["dev {number - 1}"], only: ["PC"])
  }

  game.seen("dev 4", "PC")
  open_board(game.register).close()
  expect tab.texts(css(".suggestion p"))
    == ["Check dev 2 on PC next. Whichever way it goes, you'll know more about at least 2 builds."]
}

test "a suggestion prefers a current build, but may still name one on a retired line" {
  var game = one_blocker()
  for it in game.register.platforms[1..].map(it => it.id) { game.register.remove_platform(it) }
  game.build("dev 1", "main", [], only: ["PC"])
  game.build("dev 2", "main", ["dev 1"], only: ["PC"])
  game.build("VR 1", "vr", ["dev 1"], only: ["PC"])
  game.seen("dev 1", "PC")
  tab = open_board(game.register)
  go_to_bug(tab, 1, "dev 1")
  expect tab.texts(css(".suggestion strong")) == ["Check VR 1 on PC next."]

  press_for_line(tab, "Retire", "vr")
  go_to_bug(tab, 1, "dev 1")
  expect tab.texts(css(".suggestion strong")) == ["Check dev 2 on PC next."]

  log_result(tab, "Saw it", 1, "dev 2", "PC")
  expect tab.texts(css(".suggestion strong")) == ["Check VR 1 on PC next."]
}

test "a long map has an arrow on each side where there's more, and a short one has none" {
  var game = one_blocker()
  game.build("dev 1", "main", [])
  tab = open_board(game.register)
  tab.resize(1280, 800)
  tab.visit("/bugs/1?build={game.register.builds[0].id}")
  wait(1s)
  expect not tab.overflows_horizontally(css(".scroller")) and arrows(tab) == (false, false)

  for number in 2..=10 { game.build("dev {number}", "main", ["dev {number - 1}"]) }
  open_board(game.register).close()
  wait(1s)
  expect arrows(tab) == (false, true)
  tab.click("Scroll to later builds")
  wait(1s)
  expect arrows(tab) == (true, false)

  tab.resize(390, 800)
  tab.click("Scroll to earlier builds")
  wait(1s)
  expect arrows(tab) == (true, true)
}

fn arrows(tab: BrowserTab) -> (Bool, Bool) {
  (tab.is_visible("Scroll to earlier builds"), tab.is_visible("Scroll to later builds"))
}

fn outweighed(tab: BrowserTab) -> List<Text> { tab.texts(css(".history li > div:has(.badge)")) }

test "a pass is labelled just while its build isn't verified on its platform" {
  tab = open_tab("/bugs/7")
  tab.click("dev 47: Presumed fixed")
  tab.click("Passed: #7 in dev 47 on PC")
  expect outweighed(tab).is_empty()

  tab.click("dev 46: Presumed fixed")
  tab.click("Saw it: #7 in dev 46 on PC")
  expect outweighed(tab) == ["Passed in dev 47 on PC outweighed by a sighting"]
  expect tab.count(css(".history [data-mark=verified]")) == 7
  tab.click("Withdraw: Seen in dev 46 on PC")
  expect outweighed(tab).is_empty()
}

test "a newer pass in the same place takes the label off the older one, and off no other" {
  tab = open_tab("/bugs/7")
  tab.click("dev 42: Presumed fixed")
  tab.click("Passed: #7 in dev 42 on PC")
  tab.click("Saw it: #7 in dev 42 on PC")
  expect outweighed(tab).size == 7
  tab.click("dev 43: Presumed present")
  tab.click("Passed: #7 in dev 43 on PS5")
  expect tab.texts(css(".history li:has(.badge) strong")) == [
    "Passed in dev 42 on PC",
    "Passed in 1.0 RC2 on Switch",
    "Passed in 1.0 RC2 on PS5",
    "Passed in 1.0 RC2 on PC",
    "Passed in dev 43 on Switch",
    "Passed in dev 43 on PC",
  ]
}

// Main has dev 1, where the bug was seen, and each side has a line of its own.
fn with_sides(count: Int) -> Story {
  var game = one_blocker()
  game.build("dev 1", "main", [])
  for number in 1..=count { game.build("side {number}", "side {number}", ["dev 1"]) }
  game.seen("dev 1", "PC")
  game
}

// Those of a build's station and buttons that aren't wholly between the top bar and the window's
// foot.
fn out_of_sight(tab: BrowserTab, build: Str, height: Int) -> List<Text> {
  wait(1s)
  bar = tab.bounding_box(css(".shell > header"))
  buttons = all_three.flat_map(on => ["Saw it", "Passed"].map(it => "{it}: #1 in {build} on {on}"))
  (buttons + [css(".stop[aria-label^='{build}:']")]).filter(target => {
    box = tab.bounding_box(target)
    box.y.round() < max(bar.y + bar.height, 0.0) or (box.y + box.height).round() > F64(height)
  })
}

test "the last of many lines is in view with its buttons" {
  tab = open_board(with_sides(12).register)
  tab.resize(1366, 700)
  tab.click("#1 in side 12: Presumed present")
  expect out_of_sight(tab, "side 12", 700).is_empty()
  tab.click("side 11: Presumed present")
  expect out_of_sight(tab, "side 11", 700).is_empty()
}

test "whichever build is picked is in view with its buttons, wherever they're beside the map" {
  set_time_limit(180s)
  (width, height) = each((1000, 700), (1366, 640), (1920, 1000))
  sides = each(2, 8, 20)
  var game = with_sides(sides)

  // The news of this fix pushes the other builds' buttons down.
  game.fixed("side 1", [], "")
  tab = open_board(game.register)
  tab.resize(width, height)
  tab.click("#1 in side 2: Presumed present")
  expect out_of_sight(tab, "side 2", height).is_empty()
  for build in ["side {sides}", "dev 1", "side {sides / 2}"] {
    tab.click(css(".stop[aria-label^='{build}:']"))
    expect out_of_sight(tab, build, height).is_empty()
  }
}
