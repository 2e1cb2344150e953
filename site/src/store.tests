import json
import test_tabs { BrowserTab, css, open_tab, wait }
import ./screens/helpers { board_row, download, inspected }

with test_tabs

test "a pass verifies one platform, a sighting reopens the line, and both outlast a reload" {
  tab = open_tab("/")
  tab.click("#3 in dev 46: Presumed fixed")
  tab.click("Passed: #3 in dev 46 on PS5")
  expect inspected(tab) == ["Presumed fixed", "Verified", "Presumed fixed"]
  expect tab.is_disabled("Passed: #3 in dev 46 on PS5")

  tab.type("Note for the next result", " With a herring. ")
  tab.click("Saw it: #3 in dev 46 on Switch")
  expect inspected(tab) == ["Presumed present", "Presumed present", "Seen"]
  expect tab.value("Note for the next result") == ""
  expect tab.texts(css(".history li:first-child div"))
    == ["Seen in dev 46 on Switch With a herring."]

  tab.reload()
  tab.click("Bugs")
  expect board_row(tab, 3) == "SpppppppffSffp"
}

test "a double click logs one result" {
  tab = open_tab("/bugs/6")
  tab.double_click("Saw it: #6 in dev 44 on Switch")
  expect tab.texts(css(".history strong"))
    == ["Seen in dev 44 on Switch", "Passed in dev 41 on Switch", "Seen in dev 47 on Switch"]
  expect tab.texts(css(".inspector h2")) == ["dev 44"]
}

test "withdrawing a sighting closes the bug again, and that can be undone and redone" {
  tab = open_tab("/")
  expect tab.is_disabled("Undo") and tab.is_disabled("Redo")
  tab.click("#2 in 1.0 RC2: Seen")
  tab.click("Withdraw: Seen in 1.0 RC2 on Switch")
  expect inspected(tab) == ["Presumed fixed", "Presumed fixed", "Presumed fixed"]
  tab.click("Undo")
  expect tab.is_visible("Undone: Withdrew “Seen in 1.0 RC2 on Switch”.")
  expect inspected(tab) == ["Presumed present", "Presumed present", "Seen"]
  tab.click("Redo")
  expect inspected(tab) == ["Presumed fixed", "Presumed fixed", "Presumed fixed"]
}

test "Undo goes back 100 changes, and names each" {
  set_time_limit(120s)
  tab = open_tab("/game")
  for number in 1..=101 {
    tab.type(css(".platform-list li:nth-child(2) input"), "PS5 {number}")
    tab.press("enter")
    wait(5s)
  }

  for number in reverse 1..=100 {
    tab.click("Undo")
    expect tab.is_visible("Undone: Renamed PS5 {number}.")
    wait(5s)
  }

  expect tab.is_disabled("Undo") and tab.value("Name of PS5 1") == "PS5 1"
}

test "a change that changes nothing isn't a step of Undo" {
  tab = open_tab("/bugs/1")
  tab.click("Edit")
  tab.click("Save")
  expect tab.count(css("dialog")) == 0 and tab.is_disabled("Undo")
}

test "two tabs keep each other's results, and neither can undo the other's" {
  first = open_tab("/bugs/6")
  second = open_tab("/bugs/6")
  first.click("Passed: #6 in dev 44 on PC")
  second.click("Passed: #6 in dev 44 on PS5")
  expect inspected(first) == ["Verified", "Verified", "Presumed present"]
  expect first.is_disabled("Undo")
  second.click("Undo")
  expect inspected(first) == ["Verified", "Presumed present", "Presumed present"]
}

test "Undo doesn't erase a save that this tab hasn't heard of yet" {
  tab = open_tab("/bugs/6")
  tab.click("Passed: #6 in dev 44 on PC")
  text = tab.stored(:local, "register") else panic("it was saved")
  tab.store(:local, "register", text.replace("in the rain", "in the snow"), is_heard: false)
  tab.click("Undo")
  expect tab.texts(css("h1")) == ["Frame rate halves in the snow"]
}

test "a damaged register is offered for download, and isn't replaced without asking" {
  tab = open_tab("/game")
  tab.store(:local, "register", "\{ half a regis")
  tab.click("download what was saved")
  expect tab.downloads()[0].text() == "\{ half a regis"
  tab.click("Start a new game")
  expect tab.is_visible("Replace it")
}

test "a saved register that breaks a rule is offered for download, and is kept after a change" {
  tab = open_tab("/bugs/6")
  tab.click("Passed: #6 in dev 44 on PC")
  text = tab.stored(:local, "register") else panic("it was saved")
  broken = text.replace(`"platforms":[1]`, `"platforms":[1,1]`)
  tab.store(:local, "register", broken)
  tab.click("download what was saved")
  expect tab.downloads()[0].text() == broken
  tab.click("Passed: #6 in dev 44 on PS5")
  expect tab.stored(:local, "register.unread") == broken
}

test "a change that can't be saved stays on the screen, with a warning" {
  tab = open_tab("/bugs/6")
  tab.set_storage_full(true)
  tab.click("Passed: #6 in dev 44 on PC")
  tab.click("Passed: #6 in dev 44 on PS5")
  expect tab.has_text(css("main .alert"), "This browser couldn't save your last change.")
  expect inspected(tab) == ["Verified", "Verified", "Presumed present"]
  tab.click("Undo")
  expect inspected(tab) == ["Verified", "Presumed present", "Presumed present"]
}

test "Undo in a tab that couldn't save doesn't erase what another tab has saved since" {
  (first, second) = (open_tab("/bugs/6"), open_tab("/bugs/6"))
  first.click("Passed: #6 in dev 44 on PS5")
  first.set_storage_full(true)
  first.click("Passed: #6 in dev 44 on PC")
  first.set_storage_full(false)
  second.click("Saw it: #6 in dev 44 on Switch")
  first.click("Undo")
  expect second.texts(css(".history strong"))[0] == "Seen in dev 44 on Switch"

  // With its unsaved change undone, the first tab has caught up.
  expect inspected(first) == ["Presumed present", "Presumed present", "Seen"]
  expect first.is_disabled("Undo") and first.is_disabled("Redo")
}

type Act = log | undo | redo | log_while_full

test "whatever one tab does, a sighting that the other has saved stays saved" (
  steps: [(Bool, Act); 8],
) {
  set_time_limit(120s)
  tabs = [open_tab("/bugs/6?build=6"), open_tab("/bugs/6?build=6")]
  for number, (is_first, act) in steps {
    (tab, own, others) = if is_first { (tabs[0], "A", "B") } else { (tabs[1], "B", "A") }
    before = tab.stored(:local, "register") else ""
    match act {
      :undo => if not tab.is_disabled("Undo") { tab.click("Undo") }
      :redo => if not tab.is_disabled("Redo") { tab.click("Redo") }
      :log | :log_while_full => {
        tab.set_storage_full(act == :log_while_full)
        tab.type("Note for the next result", "note {own}{number}")
        tab.click("Saw it: #6 in Demo 1 on PC")
        tab.set_storage_full(false)
      }
    }

    after = tab.stored(:local, "register") else ""
    for note in List.filled_by(number, at => "note {others}{at}") {
      if before.contains(note) { expect after.contains(note) }
    }

    wait(5s)
  }
}

test "a reload asks before it throws away a change that couldn't be saved, and a link doesn't" {
  tab = open_tab("/bugs/6")
  tab.set_storage_full(true)
  tab.click("Passed: #6 in dev 44 on PC")
  tab.click("download the register")
  expect tab.address() == "/game" and tab.browser_messages().is_empty()
  tab.click("Bugs")
  expect tab.address() == "/"
  tab.reload()
  expect tab.browser_messages() == ["Leave site?"]
}

fn downloaded(tab: BrowserTab) -> Register { json.decode<Register>(download(tab)) }

test "an example that's been handed out stays the same game, and no other is" {
  tab = open_tab("/")
  first = downloaded(tab)
  tab.reload()
  expect downloaded(tab) == first
  expect downloaded(open_tab("/", browser: "colleague")).identity != first.identity

  tab.click("Load the example")
  tab.click("Replace it")
  expect downloaded(tab).identity != first.identity
}

test "a report that takes the id of one that was undone has another origin" {
  tab = open_tab("/bugs/6")
  tab.click("Passed: #6 in dev 44 on PC")
  first = downloaded(tab).bugs[5].evidence.passes[1]
  tab.click("Undo")
  tab.visit("/bugs/6")
  tab.click("Passed: #6 in dev 44 on PC")
  second = downloaded(tab).bugs[5].evidence.passes[1]
  expect second.id == first.id and second.origin != first.origin
}
