// Ways to set up a game and read the page back, which the screens' tests share.
import json
import test_tabs { BrowserTab, css, open_tab, role, wait }
import ../example { Story, example }
import ../rules/helpers { me }
import ../rules/lines { current_builds }
import ../rules/register { Register }

pub const all_three: [Str; 3] = ["PC", "PS5", "Switch"]

// A game with those platforms and one blocker, and no builds yet.
pub fn one_blocker() -> Story {
  var game = Story { register: Register("Game", 1), at: Moment.from_ms(0) }
  for name in all_three[1..] { _ = game.register.add_platform(name, me) }
  game.bug("Crash", :blocker, "")
  game
}

// The example, to add more to.
pub fn example_story() -> Story {
  at = Moment.from_ms(1_800_000_000_000)
  Story { register: example(at, 1), at }
}

// The names of the current builds, sorted.
pub fn current_names(register: Register) -> List<Text> {
  current_builds(register.lineage(), register.retired_lines).map(it => it.name).sorted()
}

pub fn open_board(register: Register) -> BrowserTab {
  tab = open_tab("/")
  tab.store(:local, "register", json.encode(register))
  tab
}

// The states that the board's bugs are in, each with its number of bugs.
pub fn board_states(tab: BrowserTab) -> List<Text> {
  tab.click("Filter by State")
  states = tab.texts(css("label:has([type=checkbox])"))
  tab.press("escape")
  states
}

table letter(mark: Text?) -> Text {
  some("seen")             => "S"
  some("presumed_present") => "p"
  some("presumed_fixed")   => "f"
  some("presumed_absent")  => "-"
  some("verified")         => "V"
  else                     => " "
}

// One bug's row of the board, with a letter for each build, and a space where there's no mark.
pub fn board_row(tab: BrowserTab, bug: Int) -> Text {
  cells = "tr[data-bug='{bug}'] td"
  List
    .filled_by(tab.count(css(cells)), at => {
      mark = css("{cells}:nth-of-type({at + 1}) .mark")
      letter(if tab.count(mark) == 1 { tab.attribute(mark, "data-mark") } else { none })
    })
    .join("")
}

// The pips of a cell or a station that has this label, in the same letters.
pub fn pips(tab: BrowserTab, label: Str) -> Text {
  all = "[aria-label='{label}'] .pips i"
  List
    .filled_by(
      tab.count(css(all)),
      at => letter(tab.attribute(css("{all}:nth-child({at + 1})"), "data-mark")),
    )
    .join("")
}

// The marks that the open bug has on each platform of the selected build.
pub fn inspected(tab: BrowserTab) -> List<Text> { tab.texts(css(".platforms .mark-label")) }

// Opens one of the example's builds, from its column of the board.
pub fn open_build(name: Str) -> BrowserTab {
  tab = open_tab("/")
  tab.click(css("th.build a", text: name))
  tab
}

// Adds "VR 1" to the example, from dev 41, on the line "vr" and for PC alone.
pub fn add_vr_1(tab: BrowserTab) {
  tab.click("Builds")
  tab.click(css(".row-link", text: "dev 41"))
  tab.click("Add the next build")
  tab.type("Line", "vr")
  tab.type("Name", "VR 1")
  for platform in all_three[1..] { tab.click(role(:checkbox, platform)) }
  tab.click("Add it")
}

// Presses a line's "Retire" or "Bring back".
pub fn press_for_line(tab: BrowserTab, button: Str, line: Str) {
  tab.click("Builds")
  wait(5s)  // In a real browser, a toast may be over the button until then.
  tab.click("{button} {line}")
}

// The lines that can be brought back.
pub fn retired_lines(tab: BrowserTab) -> List<Text> {
  tab.click("Builds")
  tab.texts(css(".lines li:has([aria-label^='Bring back']) strong"))
}

pub fn candidate_cards(tab: BrowserTab) -> List<Text> {
  tab.click("Bugs")
  tab.texts(css(".candidate h2"))
}

// Adds a build to a field that takes several.
pub fn pick_build(tab: BrowserTab, field: Str, name: Str) {
  tab.type(field, name)
  tab.click(css("[role=option]", text: name))
}

pub fn download(tab: BrowserTab) -> Text {
  tab.click("Game")
  tab.click("Download")
  tab.downloads().last()?.text() else panic("nothing was downloaded")
}

// Gives a file to one of the Game screen's buttons.
pub fn choose_file(tab: BrowserTab, button: Str, text: Str) {
  tab.click("Game")
  tab.add_file("register.json", "application/json", text.bytes)
  tab.click(button)
  position = if button == "Open a file" { 1 } else { 2 }
  tab.type(css("input[type=file]:nth-of-type({position})"), "register.json")
}
