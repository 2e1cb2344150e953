// Ways to set up a game, work the page and read it back, which the page's tests share. A helper
// that returns a tab has opened a new one, and the others use the tab that they're given.
import json
import test_tabs { BrowserTab, css, open_tab, role, wait }
import ../example { Story, example }
import ../rules/helpers { anyone }
import ../rules/lines { current_builds }
import ../rules/register { Register }

pub const all_three: [Str; 3] = ["PC", "PS5", "Switch"]

// A game with those platforms and one blocker, and no builds yet.
pub fn one_blocker() -> Story {
  var game = Story { register: Register("Game", 1), at: Moment.from_ms(0) }
  for name in all_three[1..] { _ = game.register.add_platform(name, anyone) }
  game.bug("Crash", :blocker, "")
  game
}

// The example, to add more to.
pub fn example_story() -> Story {
  at = Moment.from_ms(1_800_000_000_000)
  Story { register: example(at, 1), at }
}

// The names of the current builds, sorted.
pub fn current_names(register: Register) -> List<Text> {
  current_builds(register.lineage(), register.retired_lines).map(it => it.name).sorted()
}

pub fn open_board(register: Register) -> BrowserTab {
  tab = open_tab("/")
  tab.store(:local, "register", json.encode(register))
  tab
}

// The states that the board's bugs are in, each with its number of bugs.
pub fn board_states(tab: BrowserTab) -> List<Text> {
  tab.click("Filter by State")
  states = tab.texts(css("label:has([type=checkbox])"))
  tab.press("escape")
  states
}

table letter(mark: Text?) -> Text {
  some("seen")             => "S"
  some("presumed_present") => "p"
  some("presumed_fixed")   => "f"
  some("presumed_absent")  => "-"
  some("verified")         => "V"
  else                     => " "
}

// One bug's row of the board, with a letter for each build, and a space where there's no mark.
pub fn board_row(tab: BrowserTab, bug: Int) -> Text {
  cells = "tr[data-bug='{bug}'] td"
  List
    .filled_by(tab.count(css(cells)), at => {
      mark = css("{cells}:nth-of-type({at + 1}) .mark")
      letter(if tab.count(mark) == 1 { tab.attribute(mark, "data-mark") } else { none })
    })
    .join("")
}

// The pips of a cell or a station that has this label, in the same letters.
pub fn pips(tab: BrowserTab, label: Str) -> Text {
  all = "[aria-label='{label}'] .pips i"
  List
    .filled_by(
      tab.count(css(all)),
      at => letter(tab.attribute(css("{all}:nth-child({at + 1})"), "data-mark")),
    )
    .join("")
}

// The marks that the open bug has on each platform of the selected build.
pub fn inspected(tab: BrowserTab) -> List<Text> { tab.texts(css(".platforms .mark-label")) }

// Opens one of the example's builds, from its column of the board.
pub fn open_build(name: Str) -> BrowserTab {
  tab = open_tab("/")
  tab.click(css("th.build a", text: name))
  tab
}

pub fn go_to_build(tab: BrowserTab, name: Str) {
  tab.click("Builds")
  tab.click(css(".row-link", text: name))
}

// Goes to a bug's screen, with this build picked.
pub fn go_to_bug(tab: BrowserTab, bug: Int, build: Str) {
  tab.click("Bugs")
  wait(5s)  // In a real browser, a toast may be over the cell until then.
  tab.click(css("a[aria-label^='#{bug} in {build}:']"))
}

// `button` is "Saw it" or "Passed".
pub fn log_result(tab: BrowserTab, button: Str, bug: Int, build: Str, platform: Str) {
  go_to_bug(tab, bug, build)
  tab.click("{button}: #{bug} in {build} on {platform}")
}

// What isn't given is left as the form has it.
pub fn report_bug(
  tab: BrowserTab,
  title: Str,
  severity: Str? = none,
  seen_in: Str? = none,
  seen_on: Str? = none,
) {
  tab.click("Bugs")
  tab.click("Report a bug")
  tab.type("Title", title)
  if severity is some(label) { tab.click(role(:radio, label)) }
  if seen_in is some(build) { tab.type("Seen in", build) }
  if seen_on is some(platform) { tab.click(role(:radio, platform)) }
  tab.click("Report it")
}

// Fills in the form for a new build, and leaves it open. With no `from`, it presses "Add a build"
// on the screen that the tab is at.
pub fn start_build(tab: BrowserTab, name: Str, from: Str? = none, line: Str? = none) {
  if from is some(parent) {
    go_to_build(tab, parent)
    tab.click("Add the next build")
  } else {
    tab.click("Add a build")
  }

  if line is some(typed) { tab.type("Line", typed) }
  tab.type("Name", name)
}

pub fn add_build(tab: BrowserTab, name: Str, from: Str? = none, line: Str? = none) {
  start_build(tab, name, from: from, line: line)
  tab.click("Add it")
}

// Adds "VR 1" to the example, from dev 41, on the line "vr" and for PC alone.
pub fn add_vr_1(tab: BrowserTab) {
  start_build(tab, "VR 1", from: "dev 41", line: "vr")
  for platform in all_three[1..] { tab.click(role(:checkbox, platform)) }
  tab.click("Add it")
}

// Presses a line's "Retire" or "Bring back".
pub fn press_for_line(tab: BrowserTab, button: Str, line: Str) {
  tab.click("Builds")
  wait(5s)  // In a real browser, a toast may be over the button until then.
  tab.click("{button} {line}")
}

// The lines that can be brought back.
pub fn retired_lines(tab: BrowserTab) -> List<Text> {
  tab.click("Builds")
  tab.texts(css(".lines li:has([aria-label^='Bring back']) strong"))
}

pub fn candidate_cards(tab: BrowserTab) -> List<Text> {
  tab.click("Bugs")
  tab.texts(css(".candidate h2"))
}

// Adds a build to a field that takes several.
pub fn pick_build(tab: BrowserTab, field: Str, name: Str) {
  tab.type(field, name)
  tab.click(css("[role=option]", text: name))
}

pub fn download(tab: BrowserTab) -> Text {
  tab.click("Game")
  tab.click("Download")
  tab.downloads().last()?.text() else panic("nothing was downloaded")
}

pub fn open_file(tab: BrowserTab, text: Str) { choose_file(tab, "Open a file", text) }

// Leaves the merge's preview open, unless the file is refused.
pub fn preview_file(tab: BrowserTab, text: Str) { choose_file(tab, "Merge a file", text) }

pub fn merge_file(tab: BrowserTab, text: Str) {
  preview_file(tab, text)
  tab.click("Merge")
}

// A tab in this tester's own browser, once they've given their name and opened the file.
pub fn tester(name: Str, file: Str) -> BrowserTab {
  tab = open_tab("/game", browser: name)
  tab.type("Your name", name)
  open_file(tab, file)
  tab
}

fn choose_file(tab: BrowserTab, button: Str, text: Str) {
  tab.click("Game")
  tab.add_file("register.json", "application/json", text.bytes)
  tab.click(button)
  position = if button == "Open a file" { 1 } else { 2 }
  tab.type(css("input[type=file]:nth-of-type({position})"), "register.json")
}
