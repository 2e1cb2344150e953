import test_tabs { css, open_tab }

with test_tabs

test "the README's walk through the example shows all that it says" {
  tab = open_tab("/")
  expect tab.texts(css(".next h2")) == ["1.0 RC2 on Switch"]
  card = css(".candidate", showing: "1.0 RC2")
  expect tab.has_text(card, "Release candidate") and tab.has_text(card, "Blocked by 2 bugs")

  tab.click(card)
  panel = css(".blocker :is(h3, h4, .news p), .list-title")
  (ferry, door) = ("#1 Quitting on the ferry wipes the save", "#3 Lighthouse door eats its key")
  moth = "#2 Crash on waking in the Moth Queen fight"
  reopened = "Reopened: it was seen in 1.0 RC2, after the fix from dev 44. It needs a new fix."
  not_here = "The fix from dev 45 hasn't reached this build."
  expect tab.texts(panel) == [ferry, not_here, moth, reopened, "Still to verify", door]
  door_marks = css(".blocker:last-child dd")
  expect tab.texts(door_marks) == ["Verified", "Presumed fixed", "Presumed fixed"]

  expect tab.has_text(css(".summary"), "18 retests would settle 114 points of doubt")
  expect tab.texts(css(".retests h3"))[0] == "{door} on Switch"
  tab.click(css(".retests li:first-child button", text: "Passed"))
  expect tab.texts(door_marks) == ["Verified", "Presumed fixed", "Verified"]
  expect tab.has_text(css(".summary"), "17 retests would settle 99 points of doubt")

  tab.click(css("button", text: "Log a copy in this build"))
  expect tab.texts(panel) == [moth, reopened, "Still to verify", ferry, door]
  expect tab.texts(css(".verdict h2")) == ["Blocked by 1 bug"]

  tab.click("Bugs")
  expect tab.has_text(card, "Blocked by 1 bug") and tab.texts(css(".next h2")) == ["1.0 RC2 on PS5"]
  for _ in 0..2 { tab.click("Undo") }
  expect tab.has_text(card, "Blocked by 2 bugs") and tab.is_disabled("Undo")
  expect tab.texts(css(".next h2")) == ["1.0 RC2 on Switch"]
}

test "an unknown address leads back to the bugs" {
  tab = open_tab("/nowhere")
  expect tab.is_visible("There's no such page")
  tab.click("Back to the bugs")
  expect tab.is_visible("Lanternfall (example)")
}

test "the palette finds a bug or a build" {
  tab = open_tab("/")
  for (typed, heading) in [("horse", "Horse can be ridden up ladders"), ("RC1", "1.0 RC1")] {
    tab.press("control+k")
    tab.type(css("dialog input"), typed)
    tab.press("enter")
    expect tab.texts(css("h1")) == [heading]
  }
}

test "the keys undo a change, but not while someone is typing" {
  tab = open_tab("/bugs/6")
  tab.click("Passed: #6 in dev 44 on PC")
  tab.press("control+z")
  expect tab.count(css(".history li")) == 2
  tab.press("control+shift+z")
  tab.press_in("Note for the next result", "control+z")
  expect tab.count(css(".history li")) == 3
}

test "the help explains every mark" {
  tab = open_tab("/")
  tab.press("?")
  expect tab.count(css(".meanings dd")) == 5
  tab.click("Close")
  expect tab.count(css("dialog")) == 0
}

test "each screen fits a phone, and the board starts at the newest builds" {
  tab = open_tab("/")
  tab.resize(390, 800)
  for address in ["/bugs/1", "/builds", "/builds/16", "/game", "/"] {
    tab.visit(address)
    expect not tab.overflows_horizontally(css("html"))
  }

  expect tab.bounding_box(css("th.build:last-child")).x < 390.0
}

test "clicking and typing at random never breaks the page" {
  set_time_limit(180s)
  tab = open_tab(each("/", "/bugs/2", "/builds", "/builds/16", "/game"))
  tab.run_random_steps(30)
}
