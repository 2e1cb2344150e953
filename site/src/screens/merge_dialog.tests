// I hand a game to Ann and Ben, and merge their files.
import test_tabs { BrowserTab, css, open_tab, role, wait }
import ../rules/helpers as rules { file_before_retiring, old_file }
import ./helpers {
  add_build, add_vr_1, candidate_cards, download, go_to_bug, go_to_build, inspected, log_result,
  merge_file, one_blocker, open_board, open_file, pick_build, press_for_line, preview_file,
  report_bug, retired_lines, start_build, tester,
}

with test_tabs

// My tab, Ann's and Ben's.
fn morning() -> (BrowserTab, BrowserTab, BrowserTab) {
  me = open_tab("/game")
  me.click("Load the example")
  file = download(me)
  (me, tester("Ann", file), tester("Ben", file))
}

fn expect_nothing_new(tab: BrowserTab, other: BrowserTab) {
  preview_file(tab, download(other))
  expect tab.texts(css(".merge h2")) == ["Nothing new to merge"]
    and not tab.is_visible(role(:button, "Merge"))
  tab.click("Close")
}

fn marks(tab: BrowserTab, bug: Int, build: Str) -> List<Text> {
  go_to_bug(tab, bug, build)
  inspected(tab)
}

fn rename_build(tab: BrowserTab, name: Str, to: Str) {
  go_to_build(tab, name)
  tab.click("Edit")
  tab.type("Name", to)
  tab.click("Save")
}

fn totals(tab: BrowserTab) -> Text {
  tab.click("Bugs")
  tab.texts(css("main > header hgroup p"))[0]
}

fn history(tab: BrowserTab) -> List<Text> { tab.texts(css(".history li > div")) }
fn arrivals(tab: BrowserTab) -> List<Text> { tab.texts(css(".arrivals p")) }

// Each has its subject, my value and the file's.
fn differences_shown(tab: BrowserTab) -> List<Text> {
  tab.texts(css(".differences :is(strong, dd)")).chunks(3).map(it => it.join(" | "))
}

test "two testers' passes verify a build between them" {
  (me, ann, ben) = morning()
  log_result(ann, "Passed", 3, "1.0 RC2", "PS5")
  log_result(ben, "Passed", 3, "1.0 RC2", "Switch")
  preview_file(me, download(ann))
  expect arrivals(me) == ["1 report"] and me.count(css(".new-bugs, .verdicts")) == 0
  me.click("Merge")
  expect marks(me, 3, "1.0 RC2") == ["Verified", "Verified", "Presumed fixed"]

  merge_file(me, download(ben))
  expect marks(me, 3, "1.0 RC2") == ["Verified", "Verified", "Verified"]
  expect history(me)[..3] == [
    "Passed in 1.0 RC2 on Switch by Ben",
    "Passed in 1.0 RC2 on PS5 by Ann",
    "Passed in 1.0 RC2 on PC",
  ]
  expect_nothing_new(me, ann)
}

test "two bugs with one title and one number stay two" {
  (me, ann, ben) = morning()
  report_bug(ann, "Map is blank", severity: "Blocker", seen_in: "1.0 RC2", seen_on: "PC")
  report_bug(ben, "Map is blank", severity: "Minor", seen_in: "dev 46", seen_on: "PS5")
  preview_file(me, download(ann))
  expect arrivals(me) == ["1 bug and 1 report"]
  expect me.texts(css(".new-bugs li")) == ["#9 Map is blank"]
  expect me.texts(css(".verdicts li > strong, .verdicts dd")) == [
    "1.0 RC2", "Blocked by 2 bugs", "Blocked by 3 bugs",
    "Demo 2", "2 blockers still to verify", "Blocked by 1 bug",
  ]
  me.click("Merge")
  preview_file(me, download(ben))
  expect me.texts(css(".new-bugs li")) == ["#9 becomes #10 Map is blank"]
  me.click("Merge")

  go_to_bug(ben, 9, "dev 47")
  ben.click("Log a fix")
  ben.click("Log the fix")
  merge_file(me, download(ben))
  expect marks(me, 10, "dev 47") == List.filled(3, "Presumed fixed")
  expect marks(me, 9, "dev 47") == List.filled(3, "Presumed present")

  merge_file(ben, download(me))
  go_to_bug(ben, 10, "dev 47")
  expect history(ben) == ["Seen in 1.0 RC2 on PC by Ann"]
  for tab in [me, ben] {
    expect totals(tab) == "10 bugs across 14 builds and 3 platforms"
  }
}

test "where we differ mine stands, and her report finds its renamed bug and build" {
  (me, ann, _) = morning()
  go_to_bug(me, 1, "dev 47")
  me.click("Edit")
  me.type("Title", "Ferry eats saves")
  me.click("Save")
  rename_build(me, "1.0 RC2", "1.0 gold")
  go_to_bug(ann, 4, "dev 47")
  ann.click("Edit")
  ann.click(role(:radio, "Blocker"))
  ann.click("Save")
  log_result(ann, "Saw it", 1, "1.0 RC2", "PC")

  preview_file(me, download(ann))
  expect arrivals(me) == ["1 report"]
  expect differences_shown(me) == [
    "Name of 1.0 gold | 1.0 gold | 1.0 RC2",
    "Title of #1 | Ferry eats saves | Quitting on the ferry wipes the save",
    "Severity of #4 | Major | Blocker",
  ]
  me.click("Merge")
  expect totals(me) == "8 bugs across 14 builds and 3 platforms"
  expect me.texts(css("tr[data-bug='4'] .badge")) == ["Major"]
  expect marks(me, 1, "1.0 gold")[0] == "Seen" and me.texts(css("h1")) == ["Ferry eats saves"]
}

test "two builds with one name are one, and stay one" {
  (me, ann, _) = morning()
  start_build(me, "1.0 RC3", from: "1.0 RC2")
  for platform in ["PS5", "Switch"] { me.click(role(:checkbox, platform)) }
  me.click(css(".offers label:first-child input"))
  me.click("Add it")
  add_build(ann, "1.0 rc3", from: "1.0 RC2")
  log_result(ann, "Passed", 3, "1.0 rc3", "Switch")
  expect marks(me, 3, "1.0 RC3") == ["Presumed present"]

  preview_file(me, download(ann))
  expect arrivals(me) == ["1 report and 1 copy of a fix", "1.0 RC3 gains Switch, for a new report."]
  expect differences_shown(me) == [
    "Name of 1.0 RC3 | 1.0 RC3 | 1.0 rc3",
    "Platforms of 1.0 RC3 | PC and Switch | PC, PS5, and Switch",
  ]
  me.click("Merge")
  expect totals(me) == "8 bugs across 15 builds and 3 platforms"
  expect marks(me, 3, "1.0 RC3") == ["Presumed fixed", "Verified"]
  expect me.texts(css(".platforms h3")) == ["PC", "Switch"]

  rename_build(me, "1.0 RC3", "1.0")
  expect_nothing_new(me, ann)
}

test "two that were matched by name stay one, even if the file brought nothing" {
  (me, ann, _) = morning()
  for tab in [me, ann] { add_build(tab, "dev 48", from: "dev 47") }

  expect_nothing_new(me, ann)
  rename_build(me, "dev 48", "dev 49")
  expect_nothing_new(me, ann)
  for _ in 0..2 { me.click("Undo") }
  expect totals(me) == "8 bugs across 14 builds and 3 platforms"
}

test "a candidate that comes in is shown with its verdict" {
  (me, ann, _) = morning()
  add_build(ann, "1.0 RC3", from: "1.0 RC2")
  ann.click("Game")
  ann.type("New platform", "Xbox")
  ann.click("Add platform")
  preview_file(me, download(ann))
  expect arrivals(me) == ["1 platform, 1 build, and 1 copy of a fix"]
  expect me.texts(css(".verdicts li > strong, .verdicts dd"))
    == ["1.0 RC3", "Not in your register", "Blocked by 2 bugs"]
}

test "a pass is newer than a sighting only if its tester had that" {
  (me, ann, ben) = morning()
  log_result(ann, "Saw it", 7, "dev 46", "PC")
  wait(1h)
  log_result(ben, "Passed", 7, "dev 47", "PC")
  for other in (if each(false, true) { [ann, ben] } else { [ben, ann] }) {
    merge_file(me, download(other))
  }

  merge_file(ben, download(ann))
  for tab in [me, ben] {
    expect marks(tab, 7, "dev 47") == List.filled(3, "Presumed present")
    expect history(tab).has("Passed in dev 47 on PC by Ben outweighed by a sighting")
  }

  log_result(ben, "Passed", 7, "dev 47", "PC")
  merge_file(me, download(ben))
  expect marks(me, 7, "dev 47") == ["Verified", "Presumed present", "Presumed present"]
}

test "what I've withdrawn stays gone, and a deleted bug comes back for a new report" {
  (me, ann, ben) = morning()
  go_to_bug(me, 3, "dev 47")
  me.click("Withdraw: Passed in 1.0 RC2 on PC")
  me.click(css(".history button", text: "Copies"))
  me.click("Remove: Demo 2")
  me.click("Save")
  go_to_bug(me, 8, "dev 47")
  me.click("Edit")
  me.click("Delete bug")
  go_to_bug(ann, 2, "dev 47")
  ann.click("Withdraw: Seen in 1.0 RC2 on Switch")

  preview_file(me, download(ann))
  expect me.texts(css(".merge h2")) == ["Nothing new to merge"]
  expect differences_shown(me) == [
    "#3: Passed in 1.0 RC2 on PC | Withdrawn | Kept",
    "#3: The fix from dev 45, copied to Demo 2 | Withdrawn | Kept",
    "The file's #8: German subtitles run off the screen | Deleted | Kept",
    "#2: Seen in 1.0 RC2 on Switch | Kept | Withdrawn",
  ]
  me.click("Close")
  expect marks(me, 2, "1.0 RC2")[2] == "Seen"

  log_result(ben, "Saw it", 8, "dev 47", "PC")
  preview_file(me, download(ben))
  expect me.texts(css(".new-bugs strong")) == ["#8 becomes #9"]
  me.click("Merge")
  go_to_bug(me, 9, "dev 47")
  expect me.texts(css(".history strong")) == [
    "Seen in dev 47 on PC",
    "Passed in 1.0 RC2 on PS5",
    "Fixed in 1.0 RC1",
    "Seen in 1.0 beta on PS5",
  ]
  expect marks(me, 3, "1.0 RC2")[0] == "Presumed fixed"
  expect marks(me, 3, "Demo 2") == ["Presumed present"]
}

test "a deleted bug comes back without the copy of its fix that I had withdrawn" {
  (me, ann, _) = morning()
  go_to_bug(me, 3, "dev 47")
  me.click(css(".history button", text: "Copies"))
  me.click("Remove: Demo 2")
  me.click("Save")
  me.click("Edit")
  me.click("Delete bug")
  log_result(ann, "Passed", 3, "dev 47", "PC")

  preview_file(me, download(ann))
  expect arrivals(me) == ["1 bug, 5 reports, and 2 copies of fixes"]
  expect me.texts(css(".new-bugs strong")) == ["#3 becomes #9"]
  me.click("Merge")
  expect marks(me, 9, "Demo 2") == ["Presumed present"]
  expect me.texts(css(".history strong")).has("Fixed in dev 45, and copied to 1.0 RC1 and 1.0 RC2")
}

test "two of the file's builds can't become one" {
  (me, ann, _) = morning()
  rename_build(me, "dev 47", "dev 48")
  add_build(ann, "dev 48", from: "dev 47")
  preview_file(me, download(ann))
  expect me.texts(css("main .alert")) == [
    "The file's builds “dev 47” and “dev 48” would become one here. Rename or delete one of them, or rename yours, and try again. Nothing has changed.",
  ]
  expect me.count(css("dialog")) == 0

  rename_build(me, "dev 48", "dev 47")
  merge_file(me, download(ann))
  expect totals(me) == "8 bugs across 15 builds and 3 platforms"
}

test "another game, an old file and a damaged one are refused, and the first two still open" {
  (me, ann, _) = morning()
  whole = download(ann)
  ann.click("Start a new game")
  ann.click("Replace it")
  (file, reason, game) = match each(0..4) {
    0 => (download(ann), "started separately", "My game")
    1 => (download(open_tab("/", browser: "Cat")), "started separately", "Lanternfall (example)")
    2 => (copy old_file, "downloaded before", "Old")
    else => (whole.replace(`"parents":[4]`, `"parents":[99]`), "damaged", "")
  }

  before = me.stored(:local, "register")
  preview_file(me, file)
  expect me.has_text(css("main .alert"), reason) and me.stored(:local, "register") == before
  if game == "" { return }

  open_file(me, file)
  me.click("Replace it")
  expect me.texts(css("h1")) == [game]
}

test "a merge can be canceled, or undone in one step" {
  (me, _, ben) = morning()
  report_bug(ben, "Map is blank", severity: "Minor", seen_in: "dev 46", seen_on: "PS5")
  before = me.stored(:local, "register")
  preview_file(me, download(ben))
  me.click("Cancel")
  expect me.stored(:local, "register") == before and me.count(css("dialog")) == 0

  merge_file(me, download(ben))
  me.click("Undo")
  expect me.stored(:local, "register") == before
  expect totals(me) == "8 bugs across 14 builds and 3 platforms"
  preview_file(me, download(ben))
  expect me.texts(css(".new-bugs li")) == ["#9 Map is blank"]
}

test "a register that was saved before there was merging can be handed out and merged" {
  me = open_tab("/")
  me.store(:local, "register", old_file)
  ann = tester("Ann", download(me))
  log_result(ann, "Passed", 1, "dev 2", "PC")
  me.reload()
  if each(false, true) { rename_build(me, "dev 1", "first") }
  preview_file(me, download(ann))
  expect arrivals(me) == ["1 report"]
  me.click("Merge")
  expect marks(me, 1, "dev 2") == ["Verified"] and history(me).size == 5
}

test "a preview follows what another tab does meanwhile, and the merge keeps that" {
  (me, ann, _) = morning()
  report_bug(ann, "Map is blank", severity: "Minor", seen_in: "dev 46", seen_on: "PS5")
  preview_file(me, download(ann))
  second = open_tab("/")
  report_bug(second, "Map is blank", severity: "Major", seen_in: "dev 47", seen_on: "PC")
  expect me.texts(css(".new-bugs li")) == ["#9 becomes #10 Map is blank"]
  me.click("Merge")
  expect totals(second) == "10 bugs across 14 builds and 3 platforms"

  report_bug(ann, "Map is blank", severity: "Minor", seen_in: "dev 46", seen_on: "PS5")
  preview_file(me, download(ann))
  second.click("Game")
  second.click("Start a new game")
  second.click("Replace it")
  expect me.has_text(css(".merge .alert"), "started separately")
    and not me.is_visible(role(:button, "Merge"))
}

test "a file from before lines could be retired opens, and merges" {
  me = tester("Me", file_before_retiring)
  expect retired_lines(me).is_empty()
  press_for_line(me, "Retire", "vr")

  // It's the same file, as it would be once a tester had added a platform on that page.
  hers = file_before_retiring
    .replace(`"name":"PC"}`, `"name":"PC"},{"id":5,"name":"Deck"}`)
    .replace(`[[[1,1],1]]`, `[[[1,1],1],[[9,6],5]]`)
    .replace(`"next_id":5`, `"next_id":6`)
    .replace(`"next_origin":6`, `"next_origin":7`)
  preview_file(me, hers)
  expect arrivals(me) == ["1 platform"]
  expect differences_shown(me) == ["The line vr | Retired | Not retired"]
  me.click("Merge")
  expect totals(me) == "1 bug across 2 builds and 2 platforms" and retired_lines(me) == ["vr"]
}

test "my retired lines stand, and a line that's new to me comes in as the file has it" {
  (me, ann, _) = morning()
  press_for_line(me, "Retire", "release 1.0")
  add_build(ann, "1.0 RC3", from: "1.0 RC2")
  add_vr_1(ann)
  for line in ["vr", "co-op"] { press_for_line(ann, "Retire", line) }
  expect candidate_cards(ann) == ["1.0 RC3", "Demo 2"]

  preview_file(me, download(ann))
  expect arrivals(me) == ["2 builds and 1 copy of a fix"] and me.count(css(".verdicts")) == 0
  expect differences_shown(me)
    == ["The line co-op | Not retired | Retired", "The line release 1.0 | Retired | Not retired"]
  me.click("Merge")
  expect retired_lines(me) == ["release 1.0", "vr"] and candidate_cards(me) == ["Demo 2"]
}

test "a merge's verdicts leave out the lines that I've retired, and not those that the file has" {
  (me, ann, _) = morning()
  report_bug(ann, "Map is blank", severity: "Blocker", seen_in: "1.0 RC2", seen_on: "PC")
  press_for_line(me, "Retire", "release 1.0")
  press_for_line(ann, "Retire", "demo")
  preview_file(me, download(ann))
  expect me.texts(css(".verdicts li > strong")) == ["Demo 2"]
}

test "a candidate on a new line has a verdict in the preview, unless the file has retired it" {
  (me, ann, _) = morning()
  start_build(ann, "VR RC1", from: "dev 47", line: "vr")
  ann.click(role(:radio, "Release candidate"))
  ann.click("Add it")
  preview_file(me, download(ann))
  expect arrivals(me) == ["1 build"]
  expect me.texts(css(".verdicts li > strong, .verdicts dd"))
    == ["VR RC1", "Not in your register", "3 blockers still to verify"]
  me.click("Cancel")

  press_for_line(ann, "Retire", "vr")
  preview_file(me, download(ann))
  expect arrivals(me) == ["1 build"] and me.count(css(".verdicts")) == 0
}

test "a line keeps its first spelling, whether another comes in a file or is typed" {
  (me, ann, _) = morning()
  add_build(me, "VR 1", from: "dev 47", line: "vr")
  add_build(ann, "VR 1", from: "dev 47", line: "VR")
  add_build(ann, "VR 2", from: "VR 1")
  preview_file(me, download(ann))
  expect arrivals(me) == ["1 build"] and differences_shown(me).is_empty()
  me.click("Merge")
  go_to_build(me, "VR 2")
  expect me.has_text(css(".origin"), "on the vr line")

  me.click("Bugs")
  start_build(me, "Demo 3", line: "DEMO")
  expect me.texts(css(".chip")) == ["Demo 2 ×"]
  expect me.texts(css(".choices label:has(:checked)")) == ["PC", "Release candidate"]
  me.click("Add it")
  expect me.texts(css("h1")) == ["Demo 3"] and me.has_text(css(".origin"), "on the demo line")
}

fn log_fix_in_dev_2(tab: BrowserTab, copied_to: Str) {
  go_to_bug(tab, 1, "dev 2")
  tab.click("Log a fix")
  pick_build(tab, "Also copied to", copied_to)
  tab.click("Log the fix")
}

fn card_verdicts(tab: BrowserTab) -> List<Text> {
  tab.click("Bugs")
  tab.texts(css(".candidate strong"))
}

test "a fix that Ann and I both logged fails as one" {
  set_time_limit(120s)
  var game = one_blocker()
  game.build("dev 1", "main", [], only: ["PC"])
  game.build("dev 2", "main", ["dev 1"], only: ["PC"])
  game.build("RC1", "release", ["dev 1"], stage: :candidate, only: ["PC"])
  game.build("RC2", "release", ["RC1"], stage: :candidate, only: ["PC"])
  game.seen("dev 1", "PC")
  me = open_board(game.register)
  ann = tester("Ann", download(me))
  log_fix_in_dev_2(me, "RC1")
  log_fix_in_dev_2(ann, "RC2")
  log_result(ann, "Passed", 1, "RC2", "PC")
  merge_file(me, download(ann))
  expect card_verdicts(me) == ["Clear of blockers"]

  log_result(me, "Saw it", 1, "RC1", "PC")
  expect card_verdicts(me) == ["Blocked by 1 bug"]
  expect marks(me, 1, "dev 2") == ["Presumed fixed"]
  expect history(me) == [
    "Seen in RC1 on PC",
    "Passed in RC2 on PC by Ann outweighed by a sighting",
    "Fixed in dev 2, and copied to RC2 by Ann",
    "Fixed in dev 2, and copied to RC1",
    "Seen in dev 1 on PC",
  ]

  me.click("Withdraw: Fixed in dev 2, and copied to RC1")
  expect card_verdicts(me) == ["Clear of blockers"]
  me.click("Undo")
  log_result(me, "Passed", 1, "RC2", "PC")
  expect card_verdicts(me) == ["Clear of blockers, 1 with no fix"]
}
