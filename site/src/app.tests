import test_tabs { css, open_tab }

with test_tabs

test "an unknown address leads back to the bugs" {
  tab = open_tab("/nowhere")
  expect tab.is_visible("There's no such page")
  tab.click("Back to the bugs")
  expect tab.is_visible("Lanternfall (example)")
}

test "the palette finds a bug or a build" {
  tab = open_tab("/")
  for (typed, heading) in [("horse", "Horse can be ridden up ladders"), ("RC1", "1.0 RC1")] {
    tab.press("control+k")
    tab.type(css("dialog input"), typed)
    tab.press("enter")
    expect tab.texts(css("h1")) == [heading]
  }
}

test "the keys undo a change, but not while someone is typing" {
  tab = open_tab("/bugs/6")
  tab.click("Passed: #6 in dev 44 on PC")
  tab.press("control+z")
  expect tab.count(css(".history li")) == 2
  tab.press("control+shift+z")
  tab.press_in("Note for the next result", "control+z")
  expect tab.count(css(".history li")) == 3
}

test "the help explains every mark" {
  tab = open_tab("/")
  tab.press("?")
  expect tab.count(css(".meanings dd")) == 5
  tab.click("Close")
  expect tab.count(css("dialog")) == 0
}

test "each screen fits a phone, and the board starts at the newest builds" {
  tab = open_tab("/")
  tab.resize(390, 800)
  for address in ["/bugs/1", "/builds", "/builds/16", "/game", "/"] {
    tab.visit(address)
    expect not tab.overflows_horizontally(css("html"))
  }

  expect tab.bounding_box(css("th.build:last-child")).x < 390.0
}

test "clicking and typing at random never breaks the page" {
  set_time_limit(180s)
  tab = open_tab(each("/", "/bugs/2", "/builds", "/builds/16", "/game"))
  tab.run_random_steps(30)
}
