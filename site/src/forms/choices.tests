// Fills in each form, and has another tab change what one of the register's ids stands for.
import json
import test_tabs { BrowserTab, css, role }
import ../example { Story }
import ../rules/builds { Build }
import ../rules/helpers as rules { anyone, three_copies }
import ../rules/register { Author, Register }
import ../screens/helpers { open_board, pick_build }

with test_tabs

const lost = "Your form wasn't saved, since what it was about is no longer in the register."

type Thing = game | deck | dev_2 | rc_1 | bug | fix

type Form =
  | report
  | edit_bug
  | delete_bug
  | log_fix
  | copies
  | add_build
  | edit_build
  | delete_build

fn author_of(thing: Thing, other: Thing?) -> Author {
  Author { name: "", stamp: if thing == other { 8 } else { 7 } }
}

// Every such game has the same ids and names. But `other` was made by a different change, as it is
// after Undo, or in another tester's file.
fn game_with(other: Thing?) -> Story {
  var game = Story {
    register: Register("Game", author_of(:game, other).stamp),
    at: Moment.from_ms(0),
  }

  game.build("dev 1", "main", [], only: ["PC"])
  _ = game.register.add_platform("Deck", author_of(:deck, other))
  game.by = author_of(:dev_2, other)
  game.build("dev 2", "main", ["dev 1"], only: ["PC"])
  game.by = author_of(:rc_1, other)
  game.build("RC1", "release", ["dev 1"], only: ["PC", "Deck"])
  game.by = author_of(:bug, other)
  game.bug("Crash", :blocker, "")
  game.by = author_of(:fix, other)
  game.fixed("dev 2", [], "")
  game
}

// Returns the button that saves it, and all that's been chosen in it.
fn fill_in(tab: BrowserTab, form: Form) -> (Text, List<Thing>) {
  match form {
    :report => {}
    :edit_bug | :delete_bug | :log_fix | :copies => tab.click("Crash")
    :add_build | :edit_build | :delete_build => tab.click(css("th.build a", text: "RC1"))
  }

  match form {
    :report => {
      tab.click("Report a bug")
      tab.type("Title", "Hang")
      tab.click(role(:radio, "Deck"))
      ("Report it", [:game, :rc_1, :deck])
    }
    :edit_bug | :delete_bug => {
      tab.click("Edit")
      tab.type("Title", "Hang")
      (if form == :edit_bug { "Save" } else { "Delete bug" }, [:game, :bug])
    }
    :log_fix => {
      tab.click("Log a fix")
      tab.type("First build with the fix", "dev 2")
      pick_build(tab, "Also copied to", "RC1")
      ("Log the fix", [:game, :bug, :dev_2, :rc_1])
    }
    :copies => {
      tab.click("Copies: Fixed in dev 2")
      pick_build(tab, "Also copied to", "RC1")
      ("Save", [:game, :bug, :fix, :rc_1])
    }
    :add_build => {
      tab.click("Add the next build")
      tab.type("Name", "RC2")
      tab.click(css(".offers input"))
      ("Add it", [:game, :rc_1, :deck, :bug, :fix])
    }
    :edit_build | :delete_build => {
      tab.click("Edit")
      pick_build(tab, "Built from", "dev 2")
      (if form == :edit_build { "Save" } else { "Delete build" }, [:game, :rc_1, :dev_2, :deck])
    }
  }
}

test "a form saves unless something that was chosen in it has been replaced, and then says so" {
  set_time_limit(300s)
  tab = open_board(game_with(none).register)
  (button, chosen) = fill_in(tab, Form.all[each(0..8)])
  other = Thing.all[each(0..6)]
  text = json.encode(game_with(other).register)
  tab.store(:local, "register", text, is_heard: each(true, false))
  tab.click(button)
  expect (tab.stored(:local, "register") == text) == chosen.has(other)
  expect tab.count(css("dialog .alert")) == if chosen.has(other) { 1 } else { 0 }
  expect not tab.is_visible(lost)
}

test "a form that goes with what it was about says that nothing was saved" {
  set_time_limit(120s)
  tab = open_board(game_with(none).register)
  _ = fill_in(tab, Form.all[each(0..8)])
  tab.store(:local, "register", json.encode(Register("New", 9)))
  expect tab.count(css(".form-dialog")) == 0
  expect tab.is_visible(lost)
}

fn save_elsewhere(tab: BrowserTab, register: Register) {
  tab.store(:local, "register", json.encode(register))
}

fn saved(tab: BrowserTab) -> Register {
  json.decode<Register>(tab.stored(:local, "register") else panic("it was saved"))
}

test "a form that has gone doesn't come back on the next thing to have its id" {
  tab = open_board(game_with(none).register)
  (form, thing) = each((Form.copies, Thing.fix), (:add_build, :rc_1), (:edit_build, :rc_1))
  _ = fill_in(tab, form)
  var without = game_with(none).register
  if thing == :fix {
    without.withdraw(without.bugs[0].id, without.bugs[0].evidence.fixes[0].id)
  } else {
    without.remove_build(without.builds[2].id, anyone)
  }

  save_elsewhere(tab, without)
  save_elsewhere(tab, game_with(thing).register)
  expect tab.count(css(".form-dialog")) == 0 and tab.is_visible(lost)
}

test "a merge that joins a form's builds and platforms to a tester's doesn't stop it" {
  mine = game_with(none).register
  tab = open_board(mine)
  (button, _) = fill_in(tab, :edit_build)
  save_elsewhere(tab, mine.merged_with(game_with(each(Thing.deck, :dev_2, :rc_1)).register))
  tab.click(button)
  expect tab.texts(css(".origin a")) == ["dev 1", "dev 2"]
}

test "removing a platform doesn't stop an edit that leaves a build's platforms alone" {
  var register = game_with(none).register
  tab = open_board(register)
  (button, _) = fill_in(tab, :edit_build)
  register.remove_platform(register.platforms[1].id)
  save_elsewhere(tab, register)
  tab.click(button)
  expect tab.texts(css(".origin"))
    == ["Internal for PC, on the release line. Built from dev 1 and dev 2."]
}

test "a sighting doesn't move to the one platform that another tab has left its build" {
  var register = game_with(none).register
  tab = open_board(register)
  (button, _) = fill_in(tab, :report)
  register.change_build(Build { ..register.builds[2], platforms: [register.platforms[0].id] })
  save_elsewhere(tab, register)
  tab.click(button)
  expect tab.texts(css("dialog .alert")) == ["Say which platform it was seen on."]
  tab.click(role(:radio, "PC"))
  tab.click(button)
  expect tab.texts(css(".history strong")) == ["Seen in RC1 on PC"]
}

test "a new build isn't added without a fix that was ticked, until that's been said" {
  var register = game_with(none).register
  tab = open_board(register)
  (button, _) = fill_in(tab, :add_build)
  register.withdraw(register.bugs[0].id, register.bugs[0].evidence.fixes[0].id)
  save_elsewhere(tab, register)
  tab.click(button)
  expect saved(tab) == register
  expect tab.texts(css("dialog .alert"))
    == ["Nothing was saved, since a fix that you ticked is no longer in the register."]
  tab.click(button)
  expect saved(tab).builds.last()?.name == "RC2"
}

test "a fix stays ticked or unticked when a file gives it another number" {
  var (mine, hers, _) = three_copies()
  mine.bug("Saves corrupt", :blocker, "")
  mine.fixed("dev 45", ["dev 43"], "")
  hers.bug("Typo in credits", :minor, "")
  is_carried = each(false, true)
  hers.fixed("dev 45", if is_carried { ["1.0 RC2"] } else { ["dev 43"] }, "")

  tab = open_board(hers.register)
  tab.click(css("th.build a", text: "1.0 RC2"))
  tab.click("Add the next build")
  tab.type("Name", "1.0 RC3")
  tab.click(css(".offers label", showing: "Typo in credits"))
  save_elsewhere(tab, mine.register.merged_with(hers.register))
  tab.click("Add it")
  expect saved(tab).builds.last()?.name == "1.0 RC3"
  expect saved(tab).bugs[8..].map(it => it.evidence.fixes[0].copies.size)
    == [1, if is_carried { 1 } else { 2 }]
}

test "a name that's being typed doesn't go to another platform or game" {
  tab = open_board(game_with(none).register)
  tab.click("Game")
  (field, thing) = each(("Name of Deck", Thing.deck), ("The game's name", :game))
  tab.type(field, "Handheld")
  other = game_with(thing).register
  save_elsewhere(tab, other)
  tab.press_in(field, "enter")
  expect saved(tab) == other and tab.value(field) != "Handheld"
}
