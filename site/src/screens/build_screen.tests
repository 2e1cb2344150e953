import test_tabs { BrowserTab, css, open_tab }
import ../rules/marks { Mark }
import ../rules/register { Severity }
import ./helpers { all_three, one_blocker, open_board, open_build }

with test_tabs

fn ranked(tab: BrowserTab) -> List<Text> {
  points = tab.texts(css(".retests .points"))
  titles = tab.texts(css(".retests h3"))
  List.filled_by(
    points.size,
    at => "{points[at]}: {titles[at].cut(' ').0} {titles[at].cut_last(' ').1 else ""}",
  )
}

// The headings and the bugs of the Blockers panel, in order.
fn listed(tab: BrowserTab) -> List<Text> {
  tab.texts(css(".build-layout > :first-child :is(h3, h4)"))
}

// The button under "Still to verify".
const fold = css(".build-layout > :first-child > button")

test "a candidate lists its blockers, and says why each is still there" {
  tab = open_build("1.0 RC2")
  expect tab.texts(css(".origin"))
    == ["Release candidate for PC, PS5, and Switch, on the release 1.0 line. Built from 1.0 RC1."]
  expect tab.texts(css(".verdict h2")) == ["Blocked by 2 bugs"]
  expect tab.texts(css(".blocker h3"))
    == ["#1 Quitting on the ferry wipes the save", "#2 Crash on waking in the Moth Queen fight"]
  expect tab.texts(css(".blocker:nth-of-type(2) dd"))
    == ["Presumed present", "Presumed present", "Seen"]
  expect listed(tab)[2..] == ["Still to verify", "#3 Lighthouse door eats its key"]
  expect tab.texts(css(".blocker:last-child dd"))
    == ["Verified", "Presumed fixed", "Presumed fixed"]
  expect tab.texts(css(".blocker .news p")) == [
    "The fix from dev 45 hasn't reached this build.",
    "Reopened: it was seen in 1.0 RC2, after the fix from dev 44. It needs a new fix.",
  ]
}

test "its retests are ranked, and can be narrowed to one platform" {
  tab = open_build("1.0 RC2")
  expect ranked(tab)
    == ["15: #3 Switch", "10: #1 Switch", "10: #2 PC", "10: #2 PS5", "8: #6 PC", "8: #6 PS5"]
  expect tab.attribute(css(".retests li:last-child .points i"), "style") == "width: 53%;"
  tab.click("Show all 18")
  expect tab.count(css(".retests li")) == 18

  tab.click("Switch")
  expect ranked(tab) == [
    "15: #3 Switch", "10: #1 Switch", "8: #6 Switch", "6: #4 Switch", "3: #8 Switch",
    "2: #5 Switch",
  ]
  expect tab.has_text(css(".summary"), "6 retests would settle 44 points of doubt.")
  tab.click("Passed: #3 in 1.0 RC2 on Switch")
  expect tab.has_text(css(".summary"), "5 retests would settle 29 points of doubt.")
}

test "each retest gives the mark and the reason of its own platform" {
  tab = open_build("1.0 RC2")
  tab.click("PS5")
  expect ranked(tab)
    == ["10: #2 PS5", "8: #6 PS5", "6: #4 PS5", "5: #1 PS5", "5: #3 PS5", "2: #5 PS5"]
  expect tab.texts(css(".retests .what p"))[4]
    == "Blocker Presumed fixed. The same fix passed on this platform in 1.0 RC1."
}

test "a double click doesn't pass the retest that moves up under the pointer" {
  tab = open_build("1.0 RC2")
  pressed = tab.bounding_box("Passed: #3 in 1.0 RC2 on Switch")
  tab.double_click("Passed: #3 in 1.0 RC2 on Switch")
  expect tab.bounding_box("Passed: #1 in 1.0 RC2 on Switch").overlaps(pressed)
  expect tab.is_visible("Show all 17")
}

test "a build is clear only when each blocker has passed, and a sighting blocks it again" {
  tab = open_build("Demo 2")
  expect tab.texts(css(".verdict h2")) == ["2 blockers still to verify"]
  tab.click("Passed: #3 in Demo 2 on PC")
  expect tab.texts(css(".verdict h2")) == ["1 blocker still to verify"]
  tab.click("Passed: #2 in Demo 2 on PC")
  expect tab.texts(css(".verdict h2")) == ["Clear of blockers"]

  tab.click("#3 Lighthouse door eats its key")
  tab.click("Saw it: #3 in Demo 2 on PC")
  tab.click(css(".inspector h2 a"))
  expect tab.texts(css(".verdict h2")) == ["Blocked by 1 bug"]
}

test "a verdict looks verified only when it's clear" {
  expect open_build("1.0 RC2").attribute(css(".verdict"), "data-mark") == "seen"
  tab = open_build("Demo 2")
  tab.click("Passed: #3 in Demo 2 on PC")
  expect tab.attribute(css(".verdict"), "data-mark") == "presumed_fixed"
  tab.click("Passed: #2 in Demo 2 on PC")
  expect tab.attribute(css(".verdict"), "data-mark") == "verified"
}

test "every bug is listed with its marks, and the worst come first" {
  tab = open_build("1.0 RC2")
  expect tab.texts(css(".every-bug tbody a")).map(it => copy it.cut(' ').0)
    == ["#2", "#1", "#4", "#6", "#3", "#8", "#5", "#7"]
  expect tab.texts(css(".every-bug tbody tr:nth-child(5) .mark-label"))
    == ["Presumed fixed", "Verified", "Presumed fixed", "Presumed fixed"]
  expect open_tab("/builds/999").is_visible("There's no such build")
}

test "a blocker that merely failed to show is counted and listed, until it has a fix" {
  var game = one_blocker()
  game.build("RC1", "main", [], stage: :candidate)
  game.build("RC2", "main", ["RC1"], stage: :candidate)
  game.seen("RC1", "PC")
  game.passed("RC2", all_three)
  is_fixed = each(false, true)
  if is_fixed { game.fixed("RC2", [], "") }
  verdict = if is_fixed { "Clear of blockers" } else { "Clear of blockers, 1 with no fix" }

  tab = open_board(game.register)
  expect tab.texts(css(".candidate strong")) == [verdict]
  tab.click("Builds")
  expect tab.texts(css("tbody strong")) == [verdict, "Blocked by 1 bug"]
  tab.resize(390, 800)
  expect not tab.overflows_horizontally(css("tbody tr:first-child"))
  tab.click("RC2")
  expect tab.texts(css(".verdict h2")) == [verdict]
  expect listed(tab) == if is_fixed { [] } else { ["Passed with no fix", "#1 Crash"] }
}

test "a blocker that's presumed absent is listed as still to verify, until it passes" {
  var game = one_blocker()
  game.build("dev 1", "main", [])
  game.build("dev 2", "main", ["dev 1"])
  game.build("demo", "demo", ["dev 1"])
  game.build("RC1", "release", ["dev 1"], stage: :candidate)
  game.seen("demo", "PC")
  game.passed("dev 2", all_three)
  tab = open_board(game.register)
  tab.click(css(".candidate"))
  expect tab.texts(css(".verdict h2")) == ["1 blocker still to verify"]
  expect listed(tab) == ["Still to verify", "#1 Crash"]
  expect tab.texts(css(".blocker dt")) == ["PC", "PS5", "Switch"]
  expect tab.texts(css(".blocker dd")) == ["Presumed absent", "Presumed absent", "Presumed absent"]

  for platform in all_three { tab.click("Passed: #1 in RC1 on {platform}") }
  expect tab.texts(css(".verdict h2")) == ["Clear of blockers"]
  expect listed(tab).is_empty()
}

test "the panel has each blocker that isn't settled, once, in its own list and with its marks" {
  names: [Str; 4] = ["dev 1", "dev 2", "RC1", "RC2"]
  var game = one_blocker()
  game.build("dev 1", "main", [])
  game.build("dev 2", "main", ["dev 1"])
  game.build("RC1", "release", ["dev 1"])
  game.build("RC2", "release", ["RC1"])

  // There's a bug for every place that a sighting, a fix and a pass could each be in.
  seen_in = names[each(0..4)]
  for severity in [Severity.blocker, :major] {
    for fixed in 0..=4 {
      for passed_in in names {
        for passes in 0..=3 {
          game.bug("Bug", severity, "")
          game.seen(seen_in, "PS5")
          if names.get(fixed) is some(fixed_in) { game.fixed(fixed_in, [], "") }
          game.passed(passed_in, all_three)
          game.passed("RC2", all_three[..passes])
        }
      }
    }
  }

  (tab, lineage) = (open_board(game.register), game.register.lineage())
  for build in game.register.builds {
    var headings = List<Text>(), labels = List<Text>()
    for title in ["", "Still to verify", "Passed with no fix"] {
      for bug in game.register.bugs {
        marks = build.platforms.map(on => mark_of(lineage, bug.evidence, build.id, on))
        is_accounted_for = bug.evidence.is_fixed_in(lineage, build.id)
          or not bug.evidence.is_seen_by(lineage, build.id)
        if bug.severity != :blocker or list_for(marks, is_accounted_for) != title { continue }
        if title != "" and not headings.has(title) { headings.push(title) }
        headings.push("#{bug.id} {bug.title}")
        for mark in marks { labels.push(mark.label) }
      }
    }

    tab.visit("/builds/{build.id}")
    if tab.count(fold) == 1 { tab.click(fold) }
    expect listed(tab) == headings
    expect tab.texts(css(".blocker dd")) == labels
  }
}

test "the blockers that are still to verify are folded after six" {
  var game = one_blocker()
  game.build("dev 1", "main", [])
  game.build("dev 2", "main", ["dev 1"])
  count = each(6, 7)
  for number in 1..=count {
    if number > 1 { game.bug("Crash", :blocker, "") }
    game.seen("dev 1", "PC")
    game.fixed("dev 2", [], "")
  }

  tab = open_board(game.register)
  tab.click(css("th.build a", text: "dev 2"))
  six = ["Still to verify"] + List.filled_by(6, at => "#{at + 1} Crash")
  expect tab.texts(css(".verdict h2")) == ["{count} blockers still to verify"]
  expect listed(tab) == six
  expect tab.texts(fold) == if count == 7 { ["Show all 7"] } else { [] }
  if count == 6 { return }

  tab.click("Show all 7")
  expect listed(tab) == six + ["#7 Crash"]
  tab.click("Show the first 6")
  expect listed(tab) == six

  // The open blockers aren't folded.
  tab.click("dev 1")
  expect listed(tab).size == 7
}

// The open blockers' list has no title.
fn list_for(marks: [Mark], is_accounted_for: Bool) -> Text? {
  if marks.any(it => it.is_open) { return "" }
  if marks.any(it => it != :verified) { return "Still to verify" }
  if is_accounted_for { none } else { "Passed with no fix" }
}
