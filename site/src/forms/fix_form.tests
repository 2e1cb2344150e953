import test_tabs { css, open_tab, wait }
import ../screens/helpers { board_row, open_build, pick_build }

with test_tabs

test "a fix counts where its form says that it will" {
  tab = open_tab("/bugs/8")
  tab.click("Log a fix")
  tab.type("First build with the fix", "dev 46")
  pick_build(tab, "Also copied to", "Demo 1")
  expect tab.texts(css(".outcome p")) == [
    "It will count in Demo 1, dev 46, and dev 47.",
    "It won't count in Demo 2, further down from a copy. Copy it there too",
  ]
  tab.click("Copy it there too")
  expect tab.texts(css(".outcome p")) == ["It will count in Demo 1, dev 46, Demo 2, and dev 47."]
  tab.click("Log the fix")
  expect tab.texts(css(".history strong"))[0] == "Fixed in dev 46, and copied to Demo 1 and Demo 2"
  tab.click("Bugs")
  expect board_row(tab, 8) == "ppfpppSppfffff"
}

test "a second notice of a fix is previewed with the first one's copies" {
  tab = open_tab("/bugs/3")
  tab.click("Log a fix")
  tab.type("First build with the fix", "dev 45")
  pick_build(tab, "Also copied to", "1.0 beta")
  expect tab.texts(css(".outcome p"))
    == ["It will count in 1.0 beta, dev 45, 1.0 RC1, dev 46, Demo 2, 1.0 RC2, and dev 47."]
}

test "a fix in a build where the bug was seen is said to be reopened" {
  tab = open_tab("/bugs/6")
  tab.click("Log a fix")
  tab.type("First build with the fix", "dev 46")
  expect tab.texts(css(".outcome .danger"))
    == ["The bug has been seen after this fix, so it's reopened in dev 47."]
}

test "a copy is dropped from the form once the fix reaches that build by descent" {
  tab = open_tab("/bugs/8")
  tab.click("Log a fix")
  tab.type("First build with the fix", "Demo 2")
  pick_build(tab, "Also copied to", "dev 47")
  tab.type("First build with the fix", "dev 46")
  tab.click("Log the fix")
  expect tab.texts(css(".history strong"))[0] == "Fixed in dev 46"
}

test "a fix's copies can be changed" {
  tab = open_tab("/bugs/4")
  tab.click("Copies: Fixed in dev 45, and copied to 1.0 RC1")
  tab.click(css(".chip-remove"))
  pick_build(tab, "Also copied to", "Demo 2")
  tab.click("Save")
  expect tab.texts(css(".stop:has(.copy) .name")) == ["Demo 2"]
}

test "a second fix keeps its note, and has copies of its own" {
  tab = open_tab("/bugs/8")
  tab.click("Log a fix")
  tab.type("What changed", " Shorter words. ")
  tab.click("Log the fix")
  tab.click("Copies: Fixed in dev 47")
  pick_build(tab, "Also copied to", "Demo 2")
  tab.click("Save")
  expect tab.texts(css(".history li:has(button.small:not(.icon)) div")) == [
    "Fixed in dev 47, and copied to Demo 2 Shorter words.",
    "Fixed in 1.0 RC1 Break long words.",
  ]
}

test "two tabs that change a fix's copies at once keep each other's changes" {
  (first, second) = (open_tab("/bugs/4"), open_tab("/bugs/4"))
  first.click("Copies: Fixed in dev 45, and copied to 1.0 RC1")
  pick_build(first, "Also copied to", "Demo 1")

  second.click("Copies: Fixed in dev 45, and copied to 1.0 RC1")
  second.click(css(".chip-remove"))
  pick_build(second, "Also copied to", "Demo 2")
  second.click("Save")

  first.click("Save")
  expect second.texts(css(".stop:has(.copy) .name")) == ["Demo 1", "Demo 2"]
}

test "the form for a fix's copies keeps its focus while another tab changes the rows around it" {
  set_time_limit(120s)
  (first, second) = (open_tab("/bugs/3?build=16"), open_tab("/bugs/3?build=16"))
  first.click(css(".history button", text: "Copies"))
  first.type("Also copied to", "Demo 1")

  second.click("Passed: #3 in 1.0 RC2 on Switch")
  for report in ["Passed in 1.0 RC1 on PS5", "Seen in dev 41 on PC"] {
    wait(5s)  // A toast may be over the button until then.
    second.click("Withdraw: {report}")
  }

  // Asking for its size runs this in Chromium.
  expect first.bounding_box("Also copied to").width > 0.0 and first.count(css("dialog:modal")) == 1
  expect first.is_focused("Also copied to") and first.value("Also copied to") == "Demo 1"
  expect first.count(css(".history > li")) == 3
}

test "a candidate's blocker is cleared by saying that its fix was copied there" {
  tab = open_build("1.0 RC2")
  tab.click("Log a copy in this build: #1")
  expect tab.texts(css(".verdict h2")) == ["Blocked by 1 bug"]

  // No copy can help the build in which the bug was seen.
  tab.click("1.0 RC1")
  expect tab.texts(css(".news small"))
    == ["The bug was seen here, so the fix has to go into a later build."]
  expect tab.count(css(".news button")) == 0
}

test "a fix is proposed for the build that was picked, or else the newest" {
  tab = open_tab("/bugs/8")
  for (stop, counted) in [("1.0 beta: Seen", "dev 47"), ("Demo 2: Presumed present", "Demo 2")] {
    tab.click(stop)
    tab.click("Log a fix")
    expect tab.texts(css(".outcome p")) == ["It will count in {counted}."]
    tab.click("Cancel")
  }
}

test "a long list of builds ends with how many more there are" {
  tab = open_tab("/bugs/8")
  tab.click("Log a fix")
  tab.type("First build with the fix", "dev 41")
  expect tab.texts(css(".outcome p"))[0]
    == "It will count in dev 41, dev 42, Demo 1, dev 43, co-op 1, dev 44, 1.0 beta, and 7 more."
}
