// Fills in each form, and has another tab change what one of the register's ids stands for.
import json
import test_tabs { BrowserTab, css, role }
import ../example { Story }
import ../rules/register { Author, Register }
import ../screens/helpers { open_board, pick_build }

with test_tabs

type Thing = game | deck | dev_2 | rc_1 | bug | fix

type Form =
  | report
  | edit_bug
  | delete_bug
  | log_fix
  | copies
  | add_build
  | edit_build
  | delete_build

fn author_of(thing: Thing, other: Thing?) -> Author {
  Author { name: "", stamp: if thing == other { 8 } else { 7 } }
}

// Every such game has the same ids and names. But `other` was made by a different change, as it is
// after Undo, or in another tester's file.
fn game_with(other: Thing?) -> Story {
  var game = Story {
    register: Register("Game", author_of(:game, other).stamp),
    at: Moment.from_ms(0),
  }

  game.build("dev 1", "main", [], only: ["PC"])
  _ = game.register.add_platform("Deck", author_of(:deck, other))
  game.by = author_of(:dev_2, other)
  game.build("dev 2", "main", ["dev 1"], only: ["PC"])
  game.by = author_of(:rc_1, other)
  game.build("RC1", "release", ["dev 1"], only: ["PC", "Deck"])
  game.by = author_of(:bug, other)
  game.bug("Crash", :blocker, "")
  game.by = author_of(:fix, other)
  game.fixed("dev 2", [], "")
  game
}

// Returns the button that saves it, and all that's been chosen in it.
fn fill_in(tab: BrowserTab, form: Form) -> (Text, List<Thing>) {
  match form {
    :report => {}
    :edit_bug | :delete_bug | :log_fix | :copies => tab.click("Crash")
    :add_build | :edit_build | :delete_build => tab.click(css("th.build a", text: "RC1"))
  }

  match form {
    :report => {
      tab.click("Report a bug")
      tab.type("Title", "Hang")
      tab.click(role(:radio, "Deck"))
      ("Report it", [:game, :rc_1, :deck])
    }
    :edit_bug | :delete_bug => {
      tab.click("Edit")
      tab.type("Title", "Hang")
      (if form == :edit_bug { "Save" } else { "Delete bug" }, [:game, :bug])
    }
    :log_fix => {
      tab.click("Log a fix")
      tab.type("First build with the fix", "dev 2")
      pick_build(tab, "Also copied to", "RC1")
      ("Log the fix", [:game, :bug, :dev_2, :rc_1])
    }
    :copies => {
      tab.click("Copies: Fixed in dev 2")
      pick_build(tab, "Also copied to", "RC1")
      ("Save", [:game, :bug, :fix, :rc_1])
    }
    :add_build => {
      tab.click("Add the next build")
      tab.type("Name", "RC2")
      tab.click(css(".offers input"))
      ("Add it", [:game, :rc_1, :deck, :bug, :fix])
    }
    :edit_build | :delete_build => {
      tab.click("Edit")
      pick_build(tab, "Built from", "dev 2")
      (if form == :edit_build { "Save" } else { "Delete build" }, [:game, :rc_1, :dev_2, :deck])
    }
  }
}

test "a form saves unless something that was chosen in it has been replaced, and then says so" {
  set_time_limit(180s)
  tab = open_board(game_with(none).register)
  (button, chosen) = fill_in(tab, Form.all[each(0..8)])
  other = Thing.all[each(0..6)]
  text = json.encode(game_with(other).register)
  tab.store(:local, "register", text, is_heard: each(true, false))
  tab.click(button)
  expect (tab.stored(:local, "register") == text) == chosen.has(other)
  expect tab.count(css("dialog .alert")) == if chosen.has(other) { 1 } else { 0 }
}

test "a form that goes with what it was about says that nothing was saved" {
  set_time_limit(120s)
  tab = open_board(game_with(none).register)
  _ = fill_in(tab, Form.all[each(0..8)])
  tab.store(:local, "register", json.encode(Register("New", 9)))
  expect tab.count(css(".form-dialog")) == 0
  expect tab.is_visible(
    "Your form wasn't saved, since what it was about is no longer in the register."
  )
}
