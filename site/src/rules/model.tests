// Takes random steps in a register, and compares every mark with a slow model that walks the
// parents afresh for each question. The model shares no code with the rules.
import json
import ./builds { Build, BuildId, PlatformId }
import ./evidence { Evidence }
import ./helpers { anyone }
import ./rows { rows_of }
import ./marks { Mark, mark_of }
import ./register { Description, Finding, Refusal, Register, upgraded }
import ./suggestions { next_check }

type Pick = Int where 0 <= it <= 5

type Step =
  | branch(from: Pick, on_main: Bool)
  | merge(Pick, Pick)
  | set_parent(of: Pick, to: Pick)
  | remove(Pick)
  | see(Pick, on_pc: Bool)
  | pass(Pick, on_pc: Bool)
  | fix(Pick)
  | copy_fix(to: Pick)
  | withdraw(Pick)
  | withdraw_pass(Pick)
  | withdraw_fix(Pick)
  | withdraw_copy(from: Pick)

fn picked(register: Register, pick: Pick) -> Build { register.builds[pick % register.builds.size] }

fn platform(on_pc: Bool) -> PlatformId {
  PlatformId(if on_pc { 1 } else { 2 })
}

fn add(edit register: Register, name: Str, line: Str, parents: [BuildId]) {
  platforms = [platform(true), platform(false)]
  _ = register.add_build(Build { id: BuildId(0), name, line, parents, platforms }, anyone)
}

fn take_step(edit register: Register, step: Step, name: Str) {
  (bug, at) = (register.bugs[0].id, Moment.from_ms(0))
  evidence = copy register.bugs[0].evidence
  match step {
    :branch(from, on_main) =>
      add(edit register, name, if on_main { "main" } else { name }, [picked(register, from).id])
    :merge(a, b) =>
      add(edit register, name, "main", [picked(register, a).id, picked(register, b).id])
    :set_parent(of, to) =>
      register.change_build(Build { ..picked(register, of), parents: [picked(register, to).id] })
    :remove(it) => if register.builds.size > 1 {
      register.remove_build(picked(register, it).id, anyone)
    }
    :see(it, on_pc) => register.log_sighting(bug, Finding {
      build: picked(register, it).id,
      platform: platform(on_pc),
      at,
      by: anyone,
    })
    :pass(it, on_pc) => register.log_pass(bug, Finding {
      build: picked(register, it).id,
      platform: platform(on_pc),
      at,
      by: anyone,
    })
    :fix(it) => _ = register.log_fix(bug, picked(register, it).id, [], "", at, anyone)
    :copy_fix(to) => if evidence.fixes.last() is some(fix) {
      register.copy_fix(bug, fix.id, picked(register, to).id)
    }
    :withdraw(it) => if evidence.sightings.get(it) is some(seen) { register.withdraw(bug, seen.id) }
    :withdraw_pass(it) => if evidence.passes.get(it) is some(pass) {
      register.withdraw(bug, pass.id)
    }
    :withdraw_fix(it) => if evidence.fixes.get(it) is some(fix) { register.withdraw(bug, fix.id) }
    :withdraw_copy(from) => if evidence.fixes.last() is some(fix) {
      register.withdraw_copy(bug, fix.id, picked(register, from).id, anyone)
    }
  }
}

fn history(builds: [Build], id: BuildId) -> Set<BuildId> {
  var found = Set.of([id])
  for _ in builds {
    for build in builds {
      if found.has(build.id) { found.extend(build.parents) }
    }
  }

  found
}

fn expected_refusal(register: Register, step: Step) -> Refusal? {
  match step {
    :set_parent(of, to) => {
      if history(register.builds, picked(register, to).id).has(picked(register, of).id) {
        return :cycle
      }
    }
    :remove(pick) if register.builds.size > 1 => {
      id = picked(register, pick).id
      Evidence { sightings, passes, fixes } = register.bugs[0].evidence
      reported = (sightings + passes).map(it => it.build) + fixes.map(it => it.build)
      if register.builds.any(it => it.parents.has(id)) { return :has_children }
      if reported.has(id) { return :has_reports }
    }
    else => {}
  }

  none
}

fn expected_mark(builds: [Build], evidence: Evidence, id: BuildId, on: PlatformId) -> Mark {
  own = history(builds, id)
  sightings = evidence.sightings.filter(it => own.has(it.build))
  passes = evidence.passes.filter(it => it.platform == on)
  if sightings.any(it => it.build == id and it.platform == on) { return :seen }

  is_fixed = evidence.fixes.any(fix => {
    notices = evidence.fixes.filter(it => it.build == fix.build)
    applied = Set.of(notices.flat_map(it => it.copies) + [fix.build])
    has_failed = sightings.any(it => history(builds, it.build).has_any(applied))
    (own.has(fix.build) or applied.has(id)) and not has_failed
  })

  if passes.any(pass => pass.build == id and (is_fixed or sightings.all(it => it.id < pass.id))) {
    return :verified
  }

  if is_fixed { return :presumed_fixed }

  // The bug came in at some ancestor of a sighting. A pass that nothing else explains clears its
  // own. If there's no sighting, it could have come in anywhere.
  sighted = evidence.sightings.map(it => it.build)
  suspects = Set.of(
    (if sighted.is_empty() { builds.map(it => it.id) } else { sighted }).flat_map(
      it => history(builds, it).into_list()
    )
  )
  touched = Set.of(sighted + evidence.fixes.flat_map(it => it.copies + [it.build]))
  is_cleared = passes.any(pass => {
    cleared = history(builds, pass.build)
    not cleared.has_any(touched)
      and cleared.has_any(own)
      and cleared.has_all(suspects.intersection(own))
  })

  if is_cleared { :presumed_absent } else { :presumed_present }
}

fn expect_marks_of_model(register: Register) {
  (lineage, evidence) = (register.lineage(), register.bugs[0].evidence)
  for build in register.builds {
    for on in build.platforms {
      expect mark_of(lineage, evidence, build.id, on)
        == expected_mark(register.builds, evidence, build.id, on)
    }
  }
}

test "every mark and refusal agrees with the model, after each step" (steps: [Step; 20]) {
  var register = Register("Game", 1)
  _ = register.add_platform("Console", anyone)
  _ = register.add_bug(Description { title: "Bug", severity: :blocker }, anyone)
  add(edit register, "first", "main", [])
  for number, step in steps {
    expected = expected_refusal(register, step)
    var refused: Refusal? = none
    take_step(edit register, step, "{number}") catch refusal { refused = refusal }
    expect refused == expected
    expect_marks_of_model(register)
  }

  (lineage, evidence) = (register.lineage(), register.bugs[0].evidence)

  // A suggestion is always of something that nobody has tried yet.
  if next_check(lineage, [], evidence) is some(check) {
    expect mark_of(lineage, evidence, check.build, check.platform) is not (:seen | :verified)
    expect check.informs >= 1
  }

  // An upgrade goes by the ids alone, as it has to for an old register, and changes no mark.
  expect_marks_of_model(upgraded(register, 2))

  expect rows_of(lineage).sum(row => row.builds.size) == register.builds.size
  expect json.try_decode<Register>(json.encode(register)) == register
}
