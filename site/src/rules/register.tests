import ./helpers { anyone, build, pc }

fn add(edit register: Register, name: Str, parents: [BuildId], line: Str = "main") -> BuildId {
  register.add_build(Build { id: BuildId(0), name, line, parents, platforms: [pc] }, anyone)
}

fn names(register: Register) -> List<Text> { register.builds.map(it => it.name) }

test "a build needs a name of its own, a line, a platform and known parents" {
  var register = Register("Game", 1)
  first = add(edit register, " Alpha ", [])
  expect names(register) == ["Alpha"]
  expect add(edit register, " ", [first]) fails Refusal.no_name
  expect add(edit register, "ALPHA", [first]) fails Refusal.name_taken
  expect add(edit register, "Beta", [first], line: " ") fails Refusal.no_line
  expect add(edit register, "Beta", [BuildId(99)]) fails Refusal.gone
  expect register.add_build(
    Build { ..build(0, []), platforms: [] },
    anyone,
  ) fails Refusal.no_platform

  _ = add(edit register, "Beta", [first], line: "Main ")
  expect register.builds.map(it => it.line) == ["main", "main"]
}

test "a build can't be given a platform twice, by a change or by a file" {
  var register = Register("Game", 1)
  _ = add(edit register, "a", [])
  twice = Build { ..register.builds[0], name: "b", platforms: [pc, pc] }
  expect register.add_build(twice, anyone) fails Refusal.platform_twice
  expect register.change_build(twice) fails Refusal.platform_twice

  text = json.encode(register).replace(`"platforms":[1]`, `"platforms":[1,1]`)
  expect json.try_decode<Register>(text) is none
}

test "a forgotten build can be slotted in, but no build can become its own ancestor" {
  var register = Register("Game", 1)
  a = add(edit register, "a", [])
  c = add(edit register, "c", [a])
  b = add(edit register, "b", [a])
  register.change_build(Build { ..register.builds[1], parents: [b] })
  expect names(register) == ["a", "b", "c"]
  expect register.change_build(Build { ..register.builds[0], parents: [c] }) fails Refusal.cycle
  expect register.change_build(Build { ..register.builds[0], parents: [a] }) fails Refusal.cycle
}

test "only a build without children can be removed" {
  var register = Register("Game", 1)
  a = add(edit register, "a", [])
  b = add(edit register, "b", [a])
  expect register.remove_build(a, anyone) fails Refusal.has_children
  register.remove_build(b, anyone)
  expect names(register) == ["a"]
  expect register.remove_build(b, anyone) fails Refusal.gone
}

test "a platform that's removed leaves the builds that have others" {
  var register = Register("Game", 1)
  expect register.remove_platform(pc) fails Refusal.only_platform
  deck = register.add_platform("Deck", anyone)
  expect register.rename_platform(deck, "pc") fails Refusal.name_taken
  register.rename_platform(deck, "DECK")
  expect register.platform_name(deck) == "DECK"

  _ = add(edit register, "a", [])
  _ = register.add_build(Build { ..build(0, []), platforms: [pc, deck] }, anyone)
  expect register.remove_platform(pc) fails Refusal.only_platform
  register.remove_platform(deck)
  expect register.builds.all(it => it.platforms == [pc])
}

const noon = Moment.from_ms(0)

fn mark(register: Register, build: BuildId) -> marks.Mark {
  marks.mark_of(register.lineage(), register.bugs[0].evidence, build, pc)
}

test "a bug is seen, fixed, verified and reopened, and each report can be withdrawn" {
  var register = Register("Game", 1)
  a = add(edit register, "a", [])
  b = add(edit register, "b", [a])
  c = add(edit register, "c", [b])
  bug = register.add_bug(Description { title: "Crash", severity: :blocker }, anyone)
  register.log_sighting(bug, Finding { build: a, platform: pc, at: noon, by: anyone })
  fix = register.log_fix(bug, b, [], "", noon, anyone)
  register.log_pass(bug, Finding { build: c, platform: pc, at: noon, by: anyone })
  expect mark(register, c) == :verified

  register.log_sighting(bug, Finding { build: b, platform: pc, at: noon, by: anyone })
  expect mark(register, c) == :presumed_present
  register.withdraw(bug, register.bugs[0].evidence.sightings[1].id)
  expect mark(register, c) == :verified
  register.withdraw(bug, register.bugs[0].evidence.passes[0].id)
  expect mark(register, c) == :presumed_fixed
  register.withdraw(bug, fix)
  expect mark(register, c) == :presumed_present
}

test "what has reports stays, and a copy of a fix goes with its build" {
  var register = Register("Game", 1)
  deck = register.add_platform("Deck", anyone)
  a = register.add_build(Build { ..build(0, []), platforms: [pc, deck] }, anyone)
  b = add(edit register, "b", [])
  bug = register.add_bug(Description { title: "Crash", severity: :minor }, anyone)
  register.log_sighting(bug, Finding { build: a, platform: deck, at: noon, by: anyone })
  expect register.log_pass(bug, Finding {
    build: b,
    platform: deck,
    at: noon,
    by: anyone,
  }) fails Refusal.gone

  expect register.remove_build(a, anyone) fails Refusal.has_reports
  expect register.remove_platform(deck) fails Refusal.has_reports
  expect register.change_build(Build {
    ..register.builds[0],
    platforms: [pc],
  }) fails Refusal.platform_reported

  fix = register.log_fix(bug, a, [b], "", noon, anyone)
  register.copy_fix(bug, fix, b)
  expect register.bugs[0].evidence.fixes[0].copies == [b]
  register.remove_build(b, anyone)
  expect register.bugs[0].evidence.fixes[0].copies.is_empty()
}

test "the ledger remembers what was withdrawn or deleted, and only if it was there" {
  var register = Register("Game", 1)
  a = add(edit register, "a", [])
  b = add(edit register, "b", [])
  c = add(edit register, "c", [])
  bug = register.add_bug(Description { title: "Crash", severity: :minor }, anyone)
  register.log_sighting(bug, Finding { build: a, platform: pc, at: noon, by: anyone })
  fix = register.log_fix(bug, a, [b, c], "", noon, anyone)
  Bug { origin, evidence, .. } = copy register.bugs[0]

  for _ in 0..2 {
    register.withdraw(bug, evidence.sightings[0].id)
    register.withdraw_copy(bug, fix, b, anyone)
  }

  for it in [b, c] { register.remove_build(it, anyone) }
  register.remove_bug(bug)
  Ledger { withdrawn, dropped_copies, deleted_bugs, .. } = register.ledger
  expect withdrawn == [ReportOf { bug: origin, report: evidence.sightings[0].origin }]
  expect dropped_copies.map(it => register.ledger.builds.get(it.build[0]) else a) == [b, c]
  expect deleted_bugs == [DeletedBug { origin, reports: [evidence.fixes[0].origin] }]
}

test "a removed bug's number isn't given out again" {
  var register = Register("Game", 1)
  register.remove_bug(register.add_bug(Description { title: "One", severity: :minor }, anyone))
  expect register.add_bug(Description { title: "Two", severity: :minor }, anyone) == BugId(2)
}

test "a register reads back, unless it's been edited so that it breaks a rule" {
  var register = Register("Game", 1)
  a = add(edit register, "a", [])
  _ = add(edit register, "b", [a])
  text = json.encode(register)
  expect json.try_decode<Register>(text) == register
  expect json.try_decode<Register>(text.replace(`"parents":[]`, `"parents":[3]`)) is none
  expect json.try_decode<Register>(text.replace(`"platforms":[1]`, `"platforms":[7]`)) is none
}

// A register as a file. It has the builds 2 and 3, and two reports of each kind, with the ids 4 to
// 9. The newest is a sighting, a pass or a fix, as `newest` is 0, 1 or 2.
fn file_ending_with(newest: Int) -> Text {
  var register = Register("Game", 1)
  a = add(edit register, "a", [])
  b = add(edit register, "b", [a])
  bug = register.add_bug(Description { title: "Crash", severity: :blocker }, anyone)
  for turn in 1..=6 {
    match (newest + turn) % 3 {
      0 => register.log_sighting(bug, Finding { build: b, platform: pc, at: noon, by: anyone })
      1 => register.log_pass(bug, Finding { build: a, platform: pc, at: noon, by: anyone })
      else => _ = register.log_fix(bug, a, [b], "", noon, anyone)
    }
  }

  json.encode(register)
}

test "a file is refused if its next id is that of a sighting, a pass or a fix" {
  text = file_ending_with(each(0..3))
  expect json.try_decode<Register>(text) is not none
  expect json.try_decode<Register>(text.replace(`"next_id":10`, `"next_id":9`)) is none
}

test "a file is refused if any two of a bug's reports have one id" {
  (text, kept, changed) = (file_ending_with(0), each(4..=9), each(4..=9))
  edited = text.replace(`"id":` + "{changed},", `"id":` + "{kept},")
  expect (json.try_decode<Register>(edited) is none) == (kept != changed)
}

test "a line is retired by its name in any case, and bringing it back leaves all as it was" {
  var register = Register("Game", 1)
  a = add(edit register, "a", [])
  _ = add(edit register, "b", [a], line: "Überarbeitung")
  before = copy register
  expect register.retire_line("vr") fails Refusal.gone

  for name in ["ÜBERARBEITUNG", "überarbeitung"] { register.retire_line(name) }
  expect register.is_retired("Überarbeitung") and not register.is_retired("main")
  expect register.retired_lines.size == 1
  register.bring_back_line("Überarbeitung")
  expect json.encode(register) == json.encode(before)
}

test "a line stays retired until its last build is deleted, or moved to another line" {
  var register = Register("Game", 1)
  a = add(edit register, "a", [])
  _ = add(edit register, "b", [a], line: "vr")
  register.retire_line("vr")
  register.change_build(Build { ..register.builds[1], line: "VR" })
  c = add(edit register, "c", [a], line: "vr")
  register.remove_build(c, anyone)
  expect register.is_retired("vr")

  if each(false, true) {
    register.remove_build(register.builds[1].id, anyone)
  } else {
    register.change_build(Build { ..register.builds[1], line: "arcade" })
  }

  _ = add(edit register, "d", [a], line: "vr")
  expect register.retired_lines.is_empty()
}
