import json
import test_tabs { css, open_tab }
import ../example { example }
import ../rules/lines { current_builds }
import ../rules/helpers as rules { anyone }
import ./helpers {
  all_three, board_row, board_states, candidate_cards, current_names, example_story, one_blocker,
  open_board, pips,
}

with test_tabs

test "the board marks each bug in every build" {
  tab = open_tab("/")
  expect tab.is_visible("8 bugs across 14 builds and 3 platforms")
  expect tab.texts(css("th.build")).join(",")
    == "dev 41,dev 42,Demo 1,dev 43,co-op 1,dev 44,1.0 beta,co-op 2,dev 45,1.0 RC1,dev 46,Demo 2,1.0 RC2,dev 47"
  expect board_row(tab, 1) == "pSppppppfSfVpf"
  expect board_row(tab, 2) == "ppVSpffpfff-Sf"
  expect board_row(tab, 4) == "pSppppppfVfppf"
  expect board_row(tab, 5) == "---VS--f--f--f"
  expect tab.attribute("#1 in dev 46: Presumed fixed", "data-tip")
    == "PC: Verified · PS5: Verified · Switch: Presumed fixed"
  expect tab.count(css("[aria-label='#1 in dev 46: Presumed fixed'] i[data-mark=verified]")) == 2
  expect tab.count(css("[aria-label='#1 in Demo 2: Verified'] i[data-mark]")) == 1
}

test "a build's pips are in the order of the platforms, on the board and on a bug's map" {
  tab = open_tab("/")
  expect pips(tab, "#1 in dev 46: Presumed fixed") == "VVf"
  expect pips(tab, "#5 in co-op 1: Seen") == "pS "
  tab.click("#1 in dev 46: Presumed fixed")
  expect pips(tab, "dev 46: Presumed fixed") == "VVf"
  expect pips(tab, "Demo 2: Verified") == "V  "
}

test "one platform's marks leave out the builds that aren't made for it" {
  tab = open_tab("/")
  tab.click("Switch")
  expect board_row(tab, 2) == "pp S fV Vff Sf"
  tab.click("PS5")
  expect board_row(tab, 2) == "pp ppffpfff pf"
}

test "the map has a station for each build, and a track from each parent" {
  tab = open_tab("/")
  expect tab.texts(css(".line-names li")) == ["main", "demo", "co-op", "release 1.0"]
  expect tab.count(css(".line-map circle")) == 14 and tab.count(css(".line-map .track")) == 14
  expect tab.attribute(css(".line-map circle[data-stage=shipped]"), "cx") == "145"
  expect tab.attribute(css(".line-map circle[data-stage=shipped]"), "cy") == "42"
}

test "bugs can be searched and filtered" {
  tab = open_tab("/")
  tab.type("Search bugs", "bell tower")
  expect tab.texts(css("tbody th a")) == ["Horse can be ridden up ladders"]
  tab.type("Search bugs", "")
  tab.click("Filter by State")
  tab.click(css("label", showing: "Waiting for retests"))
  expect tab.texts(css("tbody th small")) == ["#5 Major", "#7 Minor"]
}

test "a bug is found by its number, as the board writes it" {
  tab = open_tab("/")
  tab.type("Search bugs", "#3")
  expect tab.texts(css("tbody th a")) == ["Lighthouse door eats its key"]
}

test "each bug is found by its number, and not by one that its own merely begins with" {
  var game = one_blocker()
  game.build("dev 1", "main", [])
  for _ in 2..=120 { game.bug("Crash", :blocker, "") }
  game.bug("Freeze", :minor, "It may be the same as #120.")
  tab = open_board(game.register)
  for number in 1..=120 {
    tab.type("Search bugs", if number % 7 == 0 { " crash #{number} " } else { "#{number}" })

    // Details are still found by any part of their text.
    mentions: List<Text> = if number is 1 | 12 | 120 { ["#121 Minor"] } else { [] }
    expect tab.texts(css("tbody th small")) == ["#{number} Blocker"] + mentions
  }

  tab.type("Search bugs", "120")
  expect tab.texts(css("tbody th small")) == ["#120 Blocker", "#121 Minor"]
}

test "a candidate doesn't replace the demo that players have" {
  tab = open_tab("/")
  tab.click("Filter by State")
  tab.click(css("label", showing: "Open only in a shipped build"))
  expect tab.texts(css("tbody th small")) == ["#3 Blocker"]
}

test "a long history shows its recent builds and its current ones, until all are asked for" {
  var register = example(Clock.now(), 1)
  for number in 48..=62 {
    newest = register.builds[register.builds.size - 1]
    _ = register.add_build(Build { ..newest, name: "dev {number}", parents: [newest.id] }, anyone)
  }

  tab = open_tab("/")
  tab.store(:local, "register", json.encode(register))
  expect tab.texts(css("th.build"))[..4] == ["Demo 1", "Demo 2", "1.0 RC2", "dev 48"]
  expect board_row(tab, 1) == "pVp{"f".repeat(15)}"
  tab.click("Show all 29 builds")
  expect board_row(tab, 1) == "pSppppppfSfVp{"f".repeat(16)}"
}

test "the board goes back to all platforms if the chosen one is taken away" {
  tab = open_tab("/game")
  tab.type("New platform", "Xbox")
  tab.click("Add platform")
  tab.click("Bugs")
  tab.click("Xbox")
  expect board_row(tab, 1).is_blank()
  tab.click("Undo")
  expect board_row(tab, 1) == "pSppppppfSfVpf"
}

test "a bug that's only presumed absent from a current build is waiting for retests" {
  var game = one_blocker()
  game.build("dev 1", "main", [])
  game.build("dev 2", "main", ["dev 1"])
  game.build("dev 3", "main", ["dev 2"])
  game.build("demo", "demo", ["dev 1"])
  game.seen("dev 2", "PC")
  game.fixed("dev 3", [], "")
  game.passed("dev 1", all_three)
  game.passed("dev 3", all_three)
  tab = open_board(game.register)
  expect board_row(tab, 1) == "VSV-"
  expect board_states(tab) == ["Waiting for retests 1"]

  game.passed("demo", all_three)
  expect board_states(open_board(game.register)) == ["Verified in all current builds 1"]
}

test "a bug is waiting for retests until it has passed on every platform" {
  var game = one_blocker()
  game.build("dev 1", "main", [])
  game.build("dev 2", "main", ["dev 1"])
  game.seen("dev 1", "PC")
  game.fixed("dev 2", [], "")
  for platform in ["PC", "PS5"] {
    game.passed("dev 2", [platform])
    expect board_states(open_board(game.register)) == ["Waiting for retests 1"]
  }

  game.passed("dev 2", ["Switch"])
  expect board_states(open_board(game.register)) == ["Verified in all current builds 1"]
}

test "a release that's been merged back keeps its bug open, until the next one ships" {
  var game = one_blocker()
  game.build("dev 1", "main", [])
  game.build("1.0", "release", ["dev 1"], stage: :shipped)
  game.build("dev 2", "main", ["dev 1", "1.0"])
  game.seen("1.0", "PC")
  game.fixed("dev 2", [], "")
  game.passed("dev 2", all_three)
  expect board_states(open_board(game.register)) == ["Open only in a shipped build 1"]

  game.build("1.1", "main", ["dev 2"], stage: :shipped)
  expect current_builds(game.register.lineage(), []).map(it => it.name) == ["1.1"]
  expect board_states(open_board(game.register)) == ["Waiting for retests 1"]
}

test "a release keeps its bug open until it's been patched on every platform" {
  var game = one_blocker()
  game.build("1.0", "main", [], stage: :shipped)
  game.build("1.0.1", "main", ["1.0"], stage: :shipped, only: ["PC"])
  game.seen("1.0", "Switch")
  game.fixed("1.0.1", [], "")
  game.passed("1.0.1", ["PC"])
  expect board_states(open_board(game.register)) == ["Open only in a shipped build 1"]

  game.build("1.0.2", "main", ["1.0.1"], stage: :shipped, only: ["PS5", "Switch"])
  expect current_builds(game.register.lineage(), []).map(it => it.name).sorted()
    == ["1.0.1", "1.0.2"]
  expect board_states(open_board(game.register)) == ["Waiting for retests 1"]
}

test "a release keeps its bug open though its line is retired, and without one no build is current" {
  var game = one_blocker()
  is_shipped = each(false, true)
  game.build("1.0", "main", [], stage: if is_shipped { :shipped } else { :candidate })
  game.build("dev 2", "main", ["1.0"])
  game.seen("1.0", "PC")
  game.register.retire_line("main")
  expect board_states(open_board(game.register))
    == [if is_shipped { "Open only in a shipped build 1" } else { "No current build 1" }]
}

test "a line stays current when a side line takes in its work, whichever was entered first" {
  var game = one_blocker()
  game.build("dev 1", "main", [])
  sides = [("VR 1", "vr"), ("beta 1", "release")]
  first = each(0, 1)
  for (name, line) in [sides[first], sides[1 - first]] { game.build(name, line, ["dev 1"]) }
  game.build("VR 2", "vr", ["VR 1", "beta 1"])
  game.seen("beta 1", "PC")
  game.passed("dev 1", all_three)
  game.fixed("VR 2", [], "")
  game.passed("VR 2", all_three)
  expect board_states(open_board(game.register)) == ["Open in a current build 1"]
  expect current_names(game.register) == ["VR 2", "beta 1", "dev 1"]

  game.register.retire_line("vr")
  expect board_states(open_board(game.register)) == ["Open in a current build 1"]

  game.register.bring_back_line("vr")
  game.build("dev 2", "main", ["dev 1", "VR 2"])
  expect board_states(open_board(game.register)) == ["Waiting for retests 1"]
  expect current_names(game.register) == ["dev 2"]
}

test "a line is merged back by a line that it came from, however far back, and by no other" {
  var game = example_story()
  game.build("1.1 beta", "release 1.1", ["dev 47"])
  game.build("co-op 3", "co-op", ["co-op 2", "1.1 beta"])
  expect current_names(game.register)
    == ["1.0 RC2", "1.1 beta", "Demo 1", "Demo 2", "co-op 3", "dev 47"]

  game.build("hotfix 1", "hotfix", ["1.0 RC2"])
  expect current_names(game.register)
    == ["1.0 RC2", "1.1 beta", "Demo 1", "Demo 2", "co-op 3", "dev 47", "hotfix 1"]

  game.build("dev 48", "main", ["dev 47", "hotfix 1"])
  expect current_names(game.register)
    == ["1.0 RC2", "1.1 beta", "Demo 1", "Demo 2", "co-op 3", "dev 48"]
  expect candidate_cards(open_board(game.register)) == ["1.0 RC2", "Demo 2"]
}

test "of two forks with one name, only the one that came from a line is merged back into it" {
  var game = example_story()
  game.build("fix A", "hotfix", ["1.0 RC2"])
  game.build("fix B", "hotfix", ["Demo 2"], only: ["PC"])
  expect current_names(game.register) == ["1.0 RC2", "Demo 1", "Demo 2", "dev 47", "fix A", "fix B"]

  game.build("Demo 3", "demo", ["Demo 2", "fix A", "fix B"], only: ["PC"])
  expect current_names(game.register)
    == ["1.0 RC2", "Demo 1", "Demo 2", "Demo 3", "dev 47", "fix A"]
}
