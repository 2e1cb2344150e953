// Changes each number of a saved register in turn, as a slip in a text editor would. The file has
// to be refused just if that breaks a rule, which is judged here without the register's own checks.
import json { Json }
import ./builds { Build, BuildId }
import ./evidence { Evidence }
import ./helpers { anyone, build, console, file_before_retiring, old_file, pc }
import ./marks { mark_of }
import ./origins { Ledger, Origin }
import ./register { Bug, Description, Finding, Platform, Register }
import ./release
import ./suggestions

// What a file holds, with no rules.
data Contents is Json {
  platforms: List<Platform>,
  builds: List<Build>,
  bugs: List<Bug>,
  next_bug: Int,
  next_id: Int,
  ledger: Ledger,
  next_origin: Int,
}

fn sample() -> Register {
  var register = Register("Game", 1)
  _ = register.add_platform("Console", anyone)
  _ = register.add_platform("Deck", anyone)
  root = register.add_build(Build { ..build(0, []), name: "root" }, anyone)
  side = register.add_build(
    Build { ..build(0, []), name: "side", parents: [root], platforms: [pc] },
    anyone,
  )
  merge = register.add_build(Build { ..build(0, []), name: "merge", parents: [root, side] }, anyone)
  _ = register.add_build(Build { ..build(0, []), name: "unused", parents: [merge] }, anyone)

  at = Moment.from_ms(0)
  for title in ["Crash", "Hang"] {
    bug = register.add_bug(Description { title, severity: :blocker }, anyone)
    _ = register.log_fix(bug, merge, [side], "", at, anyone)
    register.log_pass(bug, Finding { build: merge, platform: console, at, by: anyone })
    register.log_sighting(bug, Finding { build: root, platform: console, at, by: anyone })
  }

  register
}

// Where each of the file's numbers starts and ends.
fn numbers_in(text: Str) -> List<(Int, Int)> {
  var found = List<(Int, Int)>(), is_quoted = false
  for at, byte in text.bytes {
    if byte == '"' { is_quoted = not is_quoted }
    if is_quoted or not byte.is_digit() { continue }
    if text[at - 1].is_digit() { found[found.size - 1].1 += 1 } else { found.push((at, at + 1)) }
  }

  found
}

fn are_distinct_below(ids: [Int], limit: Int) -> Bool {
  Set.of(ids).size == ids.size and ids.all(id => id < limit)
}

fn are_sound(origins: [Origin], limit: Int) -> Bool {
  Set.of(origins).size == origins.size and origins.all(it => it.1 < limit)
}

// In the sample, each build and platform has one origin.
fn has_sound_origins(file: Contents) -> Bool {
  Ledger { platforms, builds, .. } = file.ledger
  for bug in file.bugs {
    Evidence { sightings, passes, fixes } = bug.evidence
    kinds = [
      sightings.map(it => it.origin),
      passes.map(it => it.origin),
      fixes.map(it => it.origin),
    ]
    if passes.flat_map(it => it.had).any(it => it.1 >= file.next_origin) { return false }
    if not kinds.all(it => are_sound(it, file.next_origin)) { return false }
  }

  are_sound(file.bugs.map(it => it.origin), file.next_origin)
    and platforms.values() == file.platforms.map(it => it.id)
    and builds.values() == file.builds.map(it => it.id)
}

fn is_whole(file: Contents) -> Bool {
  platforms = file.platforms.map(it => Int(it.id))
  var made = Map<BuildId, List<Int>>()
  for it in file.builds {
    own = it.platforms.map(id => Int(id))
    if not (it.parents.all(id => made.has(id)) and own.all(id => platforms.has(id))) {
      return false
    }

    if not are_distinct_below(own, file.next_id) { return false }
    made[it.id] = own
  }

  for bug in file.bugs {
    Evidence { sightings, passes, fixes } = bug.evidence
    reports = sightings + passes
    ids = reports.map(it => Int(it.id)) + fixes.map(it => Int(it.id))
    if not are_distinct_below(ids, file.next_id) { return false }
    if not reports.all(it => made.get(it.build) is some(own) and own.has(Int(it.platform))) {
      return false
    }

    if not fixes.flat_map(it => it.copies + [it.build]).all(id => made.has(id)) { return false }
  }

  has_sound_origins(file)
    and are_distinct_below(platforms, file.next_id)
    and are_distinct_below(file.builds.map(it => Int(it.id)), file.next_id)
    and are_distinct_below(file.bugs.map(it => Int(it.id)), file.next_bug)
}

test "a file with one number changed is refused just if it breaks a rule, and otherwise works" {
  text = json.encode(sample())
  var opened = 0, refused = 0
  for (from, to) in numbers_in(text) {
    for number in -1..=15 {
      edited = "{text[..from]}{number}{text[to..]}"
      read = read_register(edited)

      // Only an origin that's in the ledger twice makes even this unreadable.
      contents = json.try_decode<Contents>(edited)
      expect (read is not none) == (contents.map(it => is_whole(it)) else false)
      register = read else {
        refused += 1
        continue
      }

      opened += 1
      lineage = register.lineage()
      for it in register.builds {
        listed = release.retests(lineage, register.bugs, it).map(one => (one.bug, one.platform))
        expect Set.of(listed).size == listed.size
      }

      for bug in register.bugs { _ = suggestions.next_check(lineage, [], bug.evidence) }
    }
  }

  expect opened > 100 and refused > 100
}

test "a file is refused if a build has no platform" {
  text = json.encode(sample())
  expect read_register(text.replace(`"platforms":[1]`, `"platforms":[]`)) is none
}

test "whatever one number of a file is, the file is refused or can be added to" {
  text = json.encode(sample())
  number = each(Int.min_value(), 0, 1_000_000, Int.max_value() - 1, Int.max_value())
  var opened = 0
  for (from, to) in numbers_in(text) {
    var register = read_register("{text[..from]}{number}{text[to..]}") else continue
    opened += 1
    for name in ["one", "two"] {
      platform = register.add_platform(name, anyone)
      added = register.add_build(Build { ..build(0, []), name, platforms: [platform] }, anyone)
      bug = register.add_bug(Description { title: name, severity: :minor }, anyone)
      register.log_sighting(bug, Finding {
        build: added,
        platform,
        at: Moment.from_ms(0),
        by: anyone,
      })
    }

    expect read_register(json.encode(register)) == register
  }

  expect opened > 0 or number > 1_000_000
}

test "a file is refused if something in it has lost its origin" {
  text = json.encode(sample())
  origin = `,"origin":[7,` + "{each(8..=11)}]"
  expect text.contains(origin) and read_register(text.replace(origin, "")) is none
}

test "an old register opens with its marks, and is the same game wherever it's read" {
  register = read_register(old_file) else panic("it opens")
  (lineage, evidence) = (register.lineage(), register.bugs[0].evidence)
  expect register.builds.map(it => mark_of(lineage, evidence, it.id, pc))
    == [:seen, :presumed_present, :verified]
  expect register.identity is not none and read_saved(old_file) == register
  expect read_register(json.encode(register)) == register
  expect read_saved(old_file.replace("Again.", "Twice."))?.identity != register.identity
}

test "a file from before lines could be retired has none that is" {
  expect read_register(file_before_retiring).map(it => it.retired_lines.size) == 0
  expect read_saved(file_before_retiring) == read_register(file_before_retiring)
}

test "a retired line is read back, and a file is refused if no build has its line so spelled" {
  var register = sample()
  register.retire_line("main")
  text = json.encode(register)
  expect read_register(text) == register
  expect read_register(text.replace(`["main"]`, each(`["vr"]`, `["MAIN"]`))) is none
}

test "an unknown field refuses a file, but doesn't hide what the browser has saved" {
  text = json.encode(sample()).replace(`"game":`, `"theme":"dark","game":`)
  expect read_register(text) is none and read_as_written(text) is none
  expect read_saved(text) == sample()
}
