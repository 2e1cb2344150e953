// The register that's open, which is saved in the browser and shared by its tabs.
import clock
import storage
import extra/undo
import widgets/toasts
import ./example { example }
import ./rules/builds { Build }
import ./rules/files { read_saved }
import ./rules/lines { current_builds }
import ./rules/marks { Mark, mark_of }
import ./rules/origins { first_stamp, stamp_limit }
import ./rules/preview { outcome_of }
import ./rules/register { Author, Bug, Refusal, Register }

pub const storage_key = "register"
const first_identity_key = "example"
const new_game_name = "My game"

// A version of the register, and the change that led to it.
data Version { register: Register, summary: Text }

var first_example = example(Clock.now(), first_identity())
var history = undo.History<Version>.new(max_steps: 100)
var latest_summary = ""

// Undo would erase what another tab has saved, so its history ends there.
live saved = storage.slot(
  storage_key,
  @first_example,
  from_text: read_saved,
  shows_notice: false,
  on.outside_change: @history.clear(),
)

// This is kept apart from the register, so that files and Undo don't change it.
live saved_name = storage.slot<Text>("name", "")

pub live own_name = @saved_name.value
pub live register = @saved.value
pub live lineage = @register.lineage()
pub live retired = @register.retired_lines
pub live current = current_builds(@lineage, @retired)
pub live is_first_visit = @saved.found is none and not @saved.is_unreadable
pub live is_unreadable = @saved.is_unreadable
pub live has_save_failed = @saved.has_failed
pub live can_undo = @history.can_undo()
pub live can_redo = @history.can_redo()

pub fn set_own_name(name: Text) { @saved_name.set(name) }

// Each change needs one of its own.
pub fn author() -> Author { Author { name: @own_name, stamp: new_stamp() } }

pub fn new_game() -> Register { Register(new_game_name, new_stamp()) }
pub fn new_example() -> Register { example(Clock.now(), new_stamp()) }

// A browser's tabs show the same game even before it's saved. Otherwise, one tab's first change
// would replace the game that a form is open on in another.
fn first_identity() -> Int {
  if Storage.get(:local, first_identity_key)?.to_int() is some(identity) { return identity }
  identity = new_stamp()
  _ = Storage.set(:local, first_identity_key, "{identity}")
  identity
}

fn new_stamp() -> Int { max(clock.random_id(stamp_limit), first_stamp + 1) }

// Makes a change as one step of Undo, and tells the person its summary. If it's refused, none of it
// is made.
pub fn change<R: Owned, E>(summary: Str, make_change: pure fn(edit Register) -> R fails E) -> R
    fails E {
  (before, outcome) = @saved.change(it => {
    was = copy it
    (was, make_change(edit it))
  })

  if before != @register {
    @history.record(Version { register: before, summary: replace(edit @latest_summary, summary) })
    toasts.show(summary, kind: :success, duration: 3s)
  }

  outcome
}

// The same, for a button that has no form in which to show a refusal.
pub fn change_or_tell(summary: Str, make_change: pure fn(edit Register) fails Refusal) {
  change(summary, make_change) catch refusal { toasts.show(refusal.message, kind: :error) }
}

// A file that brings nothing has no merge to agree to, but its builds and platforms may still have
// been matched to mine by name, and have to stay so. Nothing that shows is changed, so this isn't a
// step of Undo. It matches them afresh, since another tab may have just saved.
pub fn keep_matches(file: Register) {
  @saved.change(it => if outcome_of(it, file) is :nothing_new(after) { it = after })
}

// Each visit makes the example afresh until it's saved, so it's saved before it's handed out.
pub fn save_example() {
  @saved.read_again()
  if @is_first_visit { @saved.set(@register) }
}

pub fn undo_change() {
  var version = newest_version()
  if not @history.undo(edit version) { return }
  toasts.show("Undone: {@latest_summary}", duration: 3s)
  restore(version)
}

pub fn redo_change() {
  var version = newest_version()
  if not @history.redo(edit version) { return }
  toasts.show("Redone: {version.summary}", duration: 3s)
  restore(version)
}

fn newest_version() -> Version {
  @saved.read_again()
  Version { register: @register, summary: @latest_summary }
}

// A tab that couldn't save has stopped hearing the others. `set` would write over what they've
// saved since, and `change` doesn't.
fn restore(version: Version) {
  @saved.change(it => it = copy version.register)
  @latest_summary = version.summary
}

// A bug's mark on each of the game's platforms, or none where the build isn't made for one.
pub fn platform_marks(bug: Bug, build: Build) -> List<Mark?> {
  @register.platforms.map(it => if build.platforms.has(it.id) {
    mark_of(@lineage, bug.evidence, build.id, it.id)
  } else {
    none
  })
}

// The same in words, as in "PC: Seen · PS5: Presumed present".
pub fn platform_summary(bug: Bug, build: Build) -> Text {
  @register.platforms_of(build)
    .map(it => "{it.name}: {mark_of(@lineage, bug.evidence, build.id, it.id).label}")
    .join(" · ")
}
