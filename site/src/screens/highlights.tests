import test_tabs { css, open_tab }
import ./helpers { current_names, example_story, open_board }

with test_tabs

test "the board says what to check next, and leads to those retests" {
  tab = open_tab("/")
  expect tab.texts(css(".next")) == [
    "Check next 1.0 RC2 on Switch 6 retests there would settle 44 points of doubt. Start with #3, #1, and #6.",
  ]
  tab.click(css(".next"))
  expect tab.count(css(".retests li")) == 6
  tab.click("Passed: #3 in 1.0 RC2 on Switch")

  // That leaves 29 there, and the demo has the most: 5 + 15 + 4 + 2 + 8 + 3 + 4.
  tab.click("Bugs")
  expect tab.texts(css(".next h2")) == ["Demo 2 on PC"]
  expect tab.has_text(css(".next"), "settle 41 points")
}

test "each open candidate has a card, and one that's been replaced doesn't" {
  tab = open_tab("/")
  expect tab.texts(css(".candidate h2")) == ["1.0 RC2", "Demo 2"]
  expect tab.texts(css(".candidate strong")) == ["Blocked by 2 bugs", "2 blockers still to verify"]
  expect tab.texts(css(".candidate small")) == [
    "1 seen, 3 presumed present, 2 presumed fixed, 1 presumed absent, 1 verified",
    "3 presumed present, 2 presumed fixed, 2 presumed absent, 1 verified",
  ]
}

test "a candidate's bar has a share for each mark" {
  tab = open_tab("/")
  widths = tab.bounding_boxes(css(".candidate:last-child .bar i")).map(it => it.width)
  expect widths.map(width => (width / widths[3]).round()) == [3.0, 2.0, 2.0, 1.0]
}

test "a candidate loses its card to the next, though a debug build was made from it first" {
  var game = example_story()
  game.build("RC2 debug", "release 1.0", ["1.0 RC2"])
  game.build("1.0 RC3", "release 1.0", ["1.0 RC2"], stage: :candidate)
  expect open_board(game.register).texts(css(".candidate h2")) == ["1.0 RC3", "Demo 2"]

  game.build("1.0", "release 1.0", ["1.0 RC3"], stage: :shipped)
  tab = open_board(game.register)
  expect tab.texts(css(".candidate h2")) == ["Demo 2"]
  expect tab.texts(css(".next h2")) == ["Demo 2 on PC"]
  expect current_names(game.register) == ["1.0", "Demo 1", "Demo 2", "RC2 debug", "dev 47"]
}
