// Puts into words each way in which a file differs from my register, once it's been merged.
import locale
import ./rules/builds { Build, BuildId }
import ./rules/lines { has_line, is_same_line, line_names }
import ./rules/origins { Origin, ReportOf }
import ./rules/register { Bug, Register }
import ./words

pub data Difference { subject: Text, mine: Text, theirs: Text }

// `mine` is what the merge gave. So whatever comes in is the same in both, and the rest is where
// mine stands.
pub fn differences(mine: Register, file: Register) -> List<Difference> {
  var found = differing("The game's name", mine.game, file.game)
  pool = mine.pool_with(file)
  for theirs in file.platforms {
    own = mine.platforms.first_where(it => it.id == pool.platforms.id_of(theirs.id)) else continue
    found += differing("Name of the platform {own.name}", own.name, theirs.name)
  }

  for line in line_names(mine.builds) {
    if not has_line(file.builds, line) { continue }
    found += differing("The line {line}", standing(mine, line), standing(file, line))
  }

  for theirs in file.builds {
    placed = mine.placed_build(theirs, pool)
    own = mine.build(placed.id) else continue
    found += in_build(mine, own, file, theirs, placed)
  }

  for theirs in file.bugs {
    own = mine.bug_from(theirs.origin) else continue
    bug = bug_label(mine, file, own.origin)
    found += differing("Title of {bug}", own.title, theirs.title)
      + differing("Severity of {bug}", own.severity.label, theirs.severity.label)
      + differing("Details of {bug}", own.details, theirs.details)
  }

  label_of = Map.of(mine.bugs + file.bugs, it => (it.origin, bug_label(mine, file, it.origin)))
  found
    + removals(file, mine, label_of)
      .map(it => Difference { subject: it.what, mine: it.how, theirs: "Kept" })
    + removals(mine, file, label_of)
      .map(it => Difference { subject: it.what, mine: "Kept", theirs: it.how })
}

fn differing(subject: Str, mine: Str, theirs: Str) -> List<Difference> {
  if mine == theirs { [] } else { [Difference { subject, mine, theirs }] }
}

fn standing(register: Register, line: Str) -> Text {
  if register.is_retired(line) { "Retired" } else { "Not retired" }
}

fn bug_label(mine: Register, file: Register, origin: Origin) -> Text {
  match (mine.bug_from(origin)?.id, file.bug_from(origin)?.id) {
    (some(own), some(theirs)) if own != theirs => "#{own} (the file's #{theirs})"
    (some(own), _) => "#{own}"
    (none, some(theirs)) => "The file's #{theirs}"
    (none, none) => panic("one of the two has the bug")
  }
}

// `placed` is the file's build in my ids, so a parent that's only been renamed isn't a difference.
fn in_build(
  mine: Register,
  own: Build,
  file: Register,
  theirs: Build,
  placed: Build,
) -> List<Difference> {
  var found = differing("Name of {own.name}", own.name, theirs.name)
    + differing("Stage of {own.name}", own.stage.label, theirs.stage.label)
  if not is_same_line(own.line, theirs.line) {
    found += differing("Line of {own.name}", own.line, theirs.line)
  }

  if Set.of(own.parents) != Set.of(placed.parents) {
    found.push(Difference {
      subject: "Parents of {own.name}",
      mine: locale.list(own.parents.map(it => mine.build_name(it))),
      theirs: locale.list(theirs.parents.map(it => file.build_name(it))),
    })
  }

  if Set.of(own.platforms) != Set.of(placed.platforms) {
    found.push(Difference {
      subject: "Platforms of {own.name}",
      mine: locale.list(mine.platforms_of(own).map(it => it.name)),
      theirs: locale.list(file.platforms_of(theirs).map(it => it.name)),
    })
  }

  found
}

data Removal { what: Text, how: Text }

// What `keeper` has, and `other` has deleted or withdrawn.
fn removals(keeper: Register, other: Register, label_of: Map<Origin, Text>) -> List<Removal> {
  var found = List<Removal>()
  platforms =
    deleted(keeper.ledger.platforms, other.ledger.platforms, other.platforms.map(it => it.id))
  for it in keeper.platforms {
    if platforms.has(it.id) {
      found.push(Removal { what: "The platform {it.name}", how: "Deleted" })
    }
  }

  builds = deleted(keeper.ledger.builds, other.ledger.builds, other.builds.map(it => it.id))
  for it in keeper.builds {
    if builds.has(it.id) {
      found.push(Removal { what: "The build {it.name}", how: "Deleted" })
    }
  }

  for bug in keeper.bugs {
    label = label_of.get(bug.origin) else panic("every bug has a label")
    if other.bug_from(bug.origin) is some(same) {
      for what in withdrawn(keeper, bug, other, same) {
        found.push(Removal { what: "{label}: {what}", how: "Withdrawn" })
      }
    } else if other.ledger.deleted_bugs.any(it => it.origin == bug.origin) {
      found.push(Removal { what: "{label}: {bug.title}", how: "Deleted" })
    }
  }

  found
}

// The keeper's ids for what the other has had, and no longer has.
fn deleted<Id: Key + Copy + Owned>(
  keeper: Map<Origin, Id>,
  other: Map<Origin, Id>,
  left: [Id],
) -> Set<Id> {
  var had = Set<Id>(), has = Set<Id>()
  for origin, id in keeper {
    same = other.get(origin) else continue
    if left.has(same) { has.add(id) } else { had.add(id) }
  }

  had.difference(has)
}

// The reports and copies that `bug` has, and that have been withdrawn from `same`.
fn withdrawn(keeper: Register, bug: Bug, other: Register, same: Bug) -> List<Text> {
  gone = other.ledger.withdrawn.filter(it => it.bug == bug.origin).map(it => it.report)
  var found = bug.evidence.sightings
      .filter(it => gone.has(it.origin))
      .map(it => words.tell_report(keeper, it, "Seen"))
    + bug.evidence.passes
      .filter(it => gone.has(it.origin))
      .map(it => words.tell_report(keeper, it, "Passed"))
  for fix in bug.evidence.fixes {
    fixed_in = keeper.build_name(fix.build)
    if gone.has(fix.origin) { found.push("Fixed in {fixed_in}") }

    kept = same.evidence.fixes.first_where(it => it.origin == fix.origin) else continue
    dropped = other.ledger.dropped_copies
      .filter(it => it.fix == ReportOf { bug: bug.origin, report: fix.origin })
      .flat_map(it => it.build)
      .filter(origin => not kept.copies.any(it => other.ledger.builds.get(origin) == it))
    for to in fix.copies {
      if dropped.any(origin => keeper.ledger.builds.get(origin) == to) {
        found.push("The fix from {fixed_in}, copied to {keeper.build_name(to)}")
      }
    }
  }

  found
}
