// Three testers take random steps, and merge each other in any order. Each merge is judged by a
// model that never reads an origin or a ledger. It knows a report by its note and a bug by its
// details, which are all different, and keeps its own tags for builds and platforms.
import json
import ./builds { Build, BuildId, PlatformId }
import ./evidence { ReportId }
import ./files { read_register }
import ./marks { mark_of }
import ./register { Author, Bug, Description, Finding, Register }

type Pick = Int where 0 <= it <= 5
type Who = Int where 0 <= it <= 2

type Step =
  | add_platform(name: Pick)
  | rename_platform(Pick, name: Pick)
  | remove_platform(Pick)
  | add_build(name: Pick, parent: Pick, platform: Pick, line: Pick)
  | rename_build(Pick, name: Pick)
  | move_build(Pick, line: Pick)
  | remove_build(Pick)
  | retire(line: Pick)
  | bring_back(line: Pick)
  | add_bug
  | remove_bug(Pick)
  | see(bug: Pick, build: Pick)
  | pass(bug: Pick, build: Pick)
  | fix(bug: Pick, build: Pick)
  | copy_fix(bug: Pick, to: Pick)
  | withdraw_copy(bug: Pick)
  | withdraw(bug: Pick, report: Pick)
  | open(Who)

const names: [Str; 6] = ["c", "d", "D", "e", "E", "f"]
const lines: [Str; 6] = ["main", "vr", "VR", "demo", "Demo", "port"]

data Tester {
  register: Register,
  tags: Map<Int, Int>,  // Each leads to a build's or a platform's id, though that may be deleted.
  withdrawn: Set<Text> = Set(),
  deleted: Set<Text> = Set(),  // Each deleted bug, and the reports that it had.
  retired: Set<Text> = Set(),  // In lower case.
}

// `had` has the sightings that were there as each pass was logged.
data Team { testers: List<Tester>, had: Map<Text, List<Text>> = Map() }

data Logged { id: Int, note: Text, build: Int, platform: Int? }

fn reports_of(bug: Bug) -> List<Logged> {
  (bug.evidence.sightings + bug.evidence.passes).map(it => Logged {
    id: Int(it.id),
    note: it.note,
    build: Int(it.build),
    platform: Int(it.platform),
  })
    + bug.evidence.fixes.map(it => Logged {
      id: Int(it.id),
      note: it.note,
      build: Int(it.build),
      platform: none,
    })
}

fn new_team() -> Team {
  var register = Register("Game", 1)
  by = Author { name: "", stamp: 1 }
  var parents = List<BuildId>()
  for name in ["a", "b", "c"] {
    draft = Build { id: BuildId(0), name, line: "main", parents, platforms: [PlatformId(1)] }
    parents = [register.add_build(draft, by)]
  }

  _ = register.add_bug(Description { title: "Bug", severity: :minor, details: "first" }, by)
  tags = Map.of([1, 2, 3, 4], id => (-id, id))
  Team { testers: List.filled(3, Tester { register, tags }) }
}

fn Team.take_step(edit self, who: Who, step: Step, number: Int) {
  if step is :open(other) {
    @testers[who] = copy @testers[other]
    return
  }

  edit tester = @testers[who]
  edit register = tester.register
  (by, note, at) = (Author { name: "", stamp: number + 2 }, "{number}", Moment.from_ms(0))
  (platforms, builds, bugs) = (copy register.platforms, copy register.builds, copy register.bugs)
  match step {
    :add_platform(name) => tester.tags[number] = Int(register.add_platform(names[name], by))
    :rename_platform(it, name) => register.rename_platform(pick(platforms, it).id, names[name])
    :remove_platform(it) => register.remove_platform(pick(platforms, it).id)
    :add_build(name, parent, platform, line) => {
      draft = Build {
        ..builds[0],
        name: names[name],
        line: lines[line],
        parents: [pick(builds, parent).id],
        platforms: [pick(platforms, platform).id],
      }

      tester.tags[number] = Int(register.add_build(draft, by))
    }
    :rename_build(it, name) =>
      register.change_build(Build { ..pick(builds, it), name: names[name] })
    :move_build(it, line) => register.change_build(Build { ..pick(builds, it), line: lines[line] })
    :remove_build(it) => if builds.size > 1 { register.remove_build(pick(builds, it).id, by) }
    :retire(line) => {
      register.retire_line(lines[line])
      tester.retired.add(lines[line].lower_ascii())
    }
    :bring_back(line) => {
      register.bring_back_line(lines[line])
      _ = tester.retired.swap_remove(lines[line].lower_ascii())
    }
    :add_bug =>
      _ = register.add_bug(Description { title: "Bug", severity: :minor, details: note }, by)
    _ if bugs.is_empty() => {}
    :remove_bug(it) => {
      bug = pick(bugs, it)
      register.remove_bug(bug.id)
      tester.deleted.extend(reports_of(bug).map(report => report.note) + [bug.details])
    }
    :see(it, build) | :pass(it, build) => {
      (bug, tried) = (pick(bugs, it), pick(builds, build))
      finding = Finding { build: tried.id, platform: pick(tried.platforms, it), note, at, by }
      if step is :see(_, _) {
        register.log_sighting(bug.id, finding)
      } else {
        register.log_pass(bug.id, finding)
        @had[note] = bug.evidence.sightings.map(seen => seen.note)
      }
    }
    :fix(it, build) =>
      _ = register.log_fix(pick(bugs, it).id, pick(builds, build).id, [], note, at, by)
    :copy_fix(it, to) => if pick(bugs, it).evidence.fixes.last() is some(fix) {
      register.copy_fix(pick(bugs, it).id, fix.id, pick(builds, to).id)
    }
    :withdraw_copy(it) => if pick(bugs, it).evidence.fixes.last() is some(fix) {
      for from in fix.copies { register.withdraw_copy(pick(bugs, it).id, fix.id, from, by) }
    }
    :withdraw(it, which) => if reports_of(pick(bugs, it)).get(which % 3) is some(report) {
      register.withdraw(pick(bugs, it).id, ReportId(report.id))
      tester.withdrawn.add(report.note)
    }
    :open(_) => {}
  }

  tester.retired = tester.retired.intersection(lines_in(tester.register))
}

fn lines_in(register: Register) -> Set<Text> {
  Set.of(register.builds.map(it => it.line.lower_ascii()))
}

fn Tester.expect_same_retired(self) {
  expect lines.all(it => @register.is_retired(it) == @retired.has(it.lower_ascii()))
}

// It counts from the newest, where most can happen.
fn pick<T: Copy>(items: [T], number: Pick) -> T { items[items.size - 1 - number % items.size] }

fn things(register: Register, are_builds: Bool) -> List<(Int, Text)> {
  if are_builds {
    return register.builds.map(it => (Int(it.id), it.name.lower_ascii()))
  }

  register.platforms.map(it => (Int(it.id), it.name.lower_ascii()))
}

fn Tester.tags_of(self, id: Int) -> List<Int> { @tags.keys().filter(it => @tags.get(it) == id) }

// The first of these that has the oldest of the tags.
fn Tester.by_source(self, among: [Int], tags: [Int]) -> Int? {
  tags.filter_map(tag => @tags.get(tag)).first_where(it => among.has(it))
}

// Which of mine one of the file's is, though I may have deleted it. A name doesn't make it one that
// the file has under another name.
fn Tester.counterpart(self, file: Tester, id: Int, name: Str, are_builds: Bool) -> Int? {
  own = things(@register, are_builds)
  ids = own.map(it => it.0)
  taken = things(file.register, are_builds).filter_map(it => @by_source(ids, file.tags_of(it.0)))
  @by_source(ids, file.tags_of(id))
    else own.first_where(it => it.1 == name and not taken.has(it.0))?.0
    else @by_source(@tags.values(), file.tags_of(id))
}

// Whether two of the file's could become one of mine.
fn could_clash(mine: Tester, file: Tester, are_builds: Bool) -> Bool {
  own = things(mine.register, are_builds)
  found = things(file.register, are_builds).flat_map(((id, name)) => {
    same = mine.counterpart(file, id, name, are_builds)
    namesakes = if own.any(it => it.0 == same) { [] } else { own.filter(it => it.1 == name) }
    [same].filter_map(it => it) + namesakes.map(it => it.0)
  })

  Set.of(found).size < found.size
}

// Gives my id for each of the file's builds and platforms, and takes in their tags.
fn Tester.meet(edit self, file: Tester, after: Register) -> Map<Int, Int> {
  was = copy self
  var places = Map<Int, Int>()
  for are_builds in [false, true] {
    (before, now) = (things(was.register, are_builds), things(after, are_builds))
    expect now[..before.size] == before
    for (id, name) in things(file.register, are_builds) {
      place = was.counterpart(file, id, name, are_builds)
        else now[before.size..].first_where(it => it.1 == name)?.0
        else panic("{name} is new, and was left out")
      places[id] = place
    }

    // Whatever came in is one of the file's.
    expect now[before.size..].all(it => places.values().has(it.0))
  }

  here = (things(was.register, false) + things(was.register, true)).map(it => it.0)
  for tag, id in file.tags {
    if places.get(id) is some(place) and was.by_source(here, [tag]) is none { @tags[tag] = place }
  }

  places
}

fn Tester.merge(edit self, file: Tester) {
  after = @register.merged_with(file.register) catch refusal {
    expect refusal is :builds_clash(_) | :platforms_clash(_)
    expect could_clash(self, file, refusal is :builds_clash(_))
    return
  }

  places = @meet(file, after)
  coming = file.register.bugs.filter(
    bug => not @register.bugs.any(it => it.details == bug.details)
      and (not @deleted.has(bug.details)
        or reports_of(bug).any(it => not @deleted.has(it.note) and not @withdrawn.has(it.note)))
  )
  expect after.bugs.map(it => it.details) == (@register.bugs + coming).map(it => it.details)

  var numbered = copy @register
  for at, bug in after.bugs {
    was = @register.bugs.get(at)
    expect bug.id == (was?.id else numbered.add_bug(any_bug, anyone))

    own = was.map(it => reports_of(it)) else []
    theirs =
      file.register.bugs.filter(it => it.details == bug.details).flat_map(it => reports_of(it))
    new = theirs.filter(
      report => not (@withdrawn.has(report.note) or own.any(it => it.note == report.note))
    )
    now = reports_of(bug)
    expect now.size == own.size + new.size and own.all(it => now.has(it))
    for report in new {
      placed = now.first_where(it => it.note == report.note) else panic("it was lost")
      expect placed.build == places.get(report.build)
      expect placed.platform == report.platform.map(it => places.get(it) else 0)
    }
  }

  for at, build in @register.builds {
    expect Build { ..after.builds[at], platforms: build.platforms } == build
  }

  for line in lines_in(after).difference(lines_in(@register)) {
    if file.retired.has(line) { @retired.add(line) }
  }

  expect after.merged_with(file.register) == after
  expect after.merged_with(after) == after
  expect read_register(json.encode(after)) == after
  @register = after
}

const any_bug = Description { title: "Bug", severity: :minor }
const anyone = Author { name: "", stamp: 1 }

// Where no fix holds, it takes a pass whose tester had every sighting in the build's history.
fn Team.expect_fair_passes(self, register: Register) {
  lineage = register.lineage()
  for bug in register.bugs {
    for pass in bug.evidence.passes {
      mark = mark_of(lineage, bug.evidence, pass.build, pass.platform)
      if mark == :seen or bug.evidence.is_fixed_in(lineage, pass.build) { continue }

      upstream = bug.evidence.sightings.filter(it => lineage.contains(pass.build, it.build))
      tries = bug.evidence.passes.filter(it => it.is_of(pass.build, pass.platform))
      expect (mark == :verified)
        == tries.any(it => upstream.all(seen => (@had.get(it.note) else []).has(seen.note)))
    }
  }
}

// After three steps by anyone, one tester merges another.
type Round = ([(Who, Step); 3], Who, Who)

test "merges in any order lose nothing, double nothing and verify nothing unfairly" (
  rounds: [Round; 60],
) {
  var team = new_team(), number = 0
  for (steps, into, from) in rounds {
    for (who, step) in steps {
      number += 1
      team.take_step(who, step, number) catch _ {}
      team.testers[who].expect_same_retired()
    }

    file = copy team.testers[from]
    team.testers[into].merge(file)
    team.testers[into].expect_same_retired()
    team.expect_fair_passes(team.testers[into].register)
  }
}
