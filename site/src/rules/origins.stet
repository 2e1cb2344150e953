// How a thing is known in every copy of a register. Its id and its name hold in just one.
import json { Json }
import ./builds { BuildId, PlatformId }

// The stamp of the change that made a thing, and a number that counts up in the register where that
// was. It's a pair, and not a record, since a register saves a great many.
pub type Origin = (Int, Int)

// What a thing has when it's read from a register that was saved before there were origins.
pub const no_origin: Origin = (0, 0)

// The stamp of all that a game began with. There were no copies of it yet, so nothing can clash.
pub const first_stamp = 1

// A stamp is drawn at random from below this, so that any reader of JSON keeps all of its digits.
pub const stamp_limit = 1_000_000_000_000_000

pub data ReportOf is Json { bug: Origin, report: Origin }

// `reports` are those that it had when it was deleted.
pub data DeletedBug is Json { origin: Origin, reports: List<Origin> }

// A copy that was withdrawn, or went with its build. It has that build's origins, and the stamp of
// the change.
pub data DroppedCopy is Json { fix: ReportOf, build: List<Origin>, stamp: Int }

// What a register remembers for the sake of merging.
pub data Ledger is Json {
  // A build or a platform has several origins if it was added separately in several registers. If
  // it has one and isn't there, it was deleted.
  platforms: Map<Origin, PlatformId> = Map(),
  builds: Map<Origin, BuildId> = Map(),

  withdrawn: List<ReportOf> = [],
  deleted_bugs: List<DeletedBug> = [],
  dropped_copies: List<DroppedCopy> = [],
}

// Remembers that a fix has lost its copy in a build.
pub fn Ledger.drop_copy(edit self, fix: ReportOf, from: BuildId, stamp: Int) {
  build = @builds.keys().filter(origin => @builds.get(origin) == from)
  @dropped_copies.push(DroppedCopy { fix, build, stamp })
}
