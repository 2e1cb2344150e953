// Tells whether an id still stands for what someone chose. Opening a file gives ids to other
// things, and so does adding something after Undo.
import ./builds { BuildId, PlatformId }
import ./evidence { ReportId }
import ./origins { Origin }
import ./register { BugId, Register }

pub type Choice = game | bug(BugId) | fix(BugId, ReportId) | build(BuildId) | platform(PlatformId)

// What a choice stood for when it was made. Separate games can have the same origins.
pub type Pin { game: Int?, origins: List<Origin> }

// A deleted build or platform keeps its origins. The register itself refuses a change that needs
// it.
pub fn pin_of(register: Register, choice: Choice) -> Pin {
  ledger = register.ledger
  origins: List<Origin> = match choice {
    :game => []
    :bug(id) => register.bugs.filter(it => it.id == id).map(it => it.origin)
    :fix(bug, id) =>
      register.bugs.filter(it => it.id == bug).filter_map(it => it.evidence.origin_of(id))
    :build(id) => ledger.builds.keys().filter(it => ledger.builds.get(it) == id)
    :platform(id) => ledger.platforms.keys().filter(it => ledger.platforms.get(it) == id)
  }

  Pin { game: register.identity, origins }
}

// A merge can give a build or a platform more origins, so one in common is enough.
pub fn Pin.is_same_as(self, other: Pin) -> Bool {
  self == other or @game == other.game and @origins.any(it => other.origins.has(it))
}
