import json
import test_tabs { css, open_tab }
import ../example { example }

with test_tabs

test "typing a build's whole name and pressing Enter picks that build" {
  tab = open_tab("/bugs/8")
  tab.store(:local, "register", json.encode(example(Clock.now())).replace("dev 41", "dev 4"))
  tab.click("Log a fix")
  tab.type("Also copied to", "dev 4")
  tab.press("enter")
  expect tab.texts(css(".chip")) == ["dev 4 ×"]
}
