import test_tabs { css, open_tab, role }
import ../screens/helpers { board_row, inspected }

with test_tabs

test "a new bug starts with its first sighting" {
  tab = open_tab("/")
  tab.click("Report a bug")
  tab.type("Title", " Cats stack without limit ")
  tab.click(role(:radio, "Blocker"))
  tab.type("Seen in", "1.0 RC1")
  tab.click(role(:radio, "PS5"))
  tab.click("Report it")
  expect tab.texts(css("h1")) == ["Cats stack without limit"]
  expect inspected(tab) == ["Presumed present", "Seen", "Presumed present"]

  tab.click("Bugs")
  expect board_row(tab, 9) == "pppppppppSpppp"
  expect tab.texts(css(".candidate strong")) == ["Blocked by 3 bugs", "Blocked by 1 bug"]
}

test "a report that's half filled in is refused, and adds nothing" {
  tab = open_tab("/")
  tab.click("Report a bug")
  tab.click(role(:radio, "Switch"))
  tab.click("Report it")
  expect tab.texts(css("dialog .alert")) == ["Give it a title."]

  // This build isn't made for Switch.
  tab.type("Title", "Cats")
  tab.type("Seen in", "co-op 2")
  tab.click("Report it")
  expect tab.texts(css("dialog .alert")) == ["Say which platform it was seen on."]
  tab.click("Cancel")
  expect tab.is_visible("8 bugs across 14 builds and 3 platforms") and tab.is_disabled("Undo")
}

test "a build's only platform needs no picking, and what was picked comes back with the next build" {
  tab = open_tab("/")
  tab.click("Report a bug")
  ticked = css("label:has([name=platform]:checked)")
  has_picked = each(false, true)
  if has_picked { tab.click(role(:radio, "Switch")) }
  tab.type("Seen in", "Demo 1")
  expect tab.texts(ticked) == ["PC"]
  tab.type("Seen in", "co-op 2")
  expect tab.texts(ticked).is_empty()
  tab.type("Seen in", "dev 46")
  expect tab.texts(ticked) == if has_picked { ["Switch"] } else { [] }
}

test "a bug that's made less severe stops blocking" {
  tab = open_tab("/bugs/1")
  tab.click("Edit")
  tab.type("Title", "Ferry eats saves")
  tab.click(role(:radio, "Minor"))
  tab.click("Save")
  expect tab.texts(css("h1")) == ["Ferry eats saves"]
  tab.click("Bugs")
  expect tab.texts(css(".candidate strong"))[0] == "Blocked by 1 bug"
}

test "changing a blocker's title leaves its severity and its details alone" {
  tab = open_tab("/bugs/1")
  tab.click("Edit")
  tab.type("Title", "Ferry eats saves")
  tab.click("Save")
  expect tab.texts(css(".details"))
    == ["#1 Blocker Board the ferry at Gull Quay, and quit before it docks."]
}

test "a deleted bug comes back with Undo, evidence and all" {
  tab = open_tab("/bugs/1")
  tab.click("Edit")
  tab.click("Delete bug")
  expect tab.address() == "/" and board_row(tab, 1) == ""
  tab.click("Undo")
  expect board_row(tab, 1) == "pSppppppfSfVpf"
}

test "retitling a bug doesn't undo another tab's making it a blocker" {
  (first, second) = (open_tab("/bugs/4"), open_tab("/bugs/4"))
  first.click("Edit")
  first.type("Title", "Horse climbs ladders")

  second.click("Edit")
  second.click(role(:radio, "Blocker"))
  second.click("Save")

  first.click("Save")
  expect second.texts(css("h1")) == ["Horse climbs ladders"]
  expect second.texts(css(".details .badge")) == ["Blocker"]
}

test "Back asks before it throws away a report that's half written" {
  tab = open_tab("/builds")
  tab.click("Bugs")
  tab.click("Report a bug")
  tab.type("How to make it happen", "Stack eleven cats, and then save.")
  tab.back()
  expect tab.address() == "/"
  expect tab.value("How to make it happen") == "Stack eleven cats, and then save."
}

test "Escape asks before it throws away a report that's been typed in" {
  tab = open_tab("/")
  tab.click("Report a bug")
  tab.press("escape")
  expect tab.count(css("dialog")) == 0

  tab.click("Report a bug")
  tab.type("Title", "Half a thought")
  tab.press("escape")
  expect tab.is_visible("Leave without saving this form?")
  tab.click("Keep editing")
  expect tab.value("Title") == "Half a thought" and tab.is_focused("Title")
}
