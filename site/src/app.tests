import test_tabs { open_tab }

with test_tabs

test "an unknown address leads back to the bugs" {
  tab = open_tab("/nowhere")
  expect tab.is_visible("There's no such page")
  tab.click("Back to the bugs")
  expect tab.is_visible("Lanternfall (example)")
}
