// Short ways to write builds, evidence and copies of a game in the rules' tests.
import ../example { Story, example }
import ./builds { Build, BuildId, Lineage, PlatformId }
import ./evidence { Evidence, Fix, Report, ReportId }
import ./register { Author, Bug, BugId, Register, Severity }

pub const pc = PlatformId(1)
pub const console = PlatformId(2)

// The author of a change, where it makes no difference who that is.
pub const anyone = Author { name: "", stamp: 7 }

pub fn build(id: Int, parents: [Int], line: Str = "main") -> Build {
  Build {
    id: BuildId(id),
    name: "b{id}",
    line,
    parents: parents.map(parent => BuildId(parent)),
    platforms: [pc, console],
  }
}

// 1 - 2 - 3 - 4 - 5    main
//      \
//       6 - 7 - 8      release
pub fn two_lines() -> Lineage {
  main = [build(1, []), build(2, [1]), build(3, [2]), build(4, [3]), build(5, [4])]
  release = [
    build(6, [2], line: "release"),
    build(7, [6], line: "release"),
    build(8, [7], line: "release"),
  ]
  Lineage(main[..] + release)
}

pub type Event = seen(Int, PlatformId) | passed(Int, PlatformId) | fixed(Int) | copied(Int)

// The evidence of these events, logged in this order. `copied` adds a copy of the latest fix.
pub fn logged(events: [Event]) -> Evidence {
  var evidence = Evidence {}
  for position, event in events {
    (id, at) = (ReportId(position), Moment.from_ms(0))
    origin = (anyone.stamp, position)
    had = evidence.sightings.map(it => it.origin)
    match event {
      :seen(number, platform) =>
        evidence.sightings.push(Report { id, build: BuildId(number), platform, at, origin })
      :passed(number, platform) =>
        evidence.passes.push(Report { id, build: BuildId(number), platform, at, origin, had })
      :fixed(number) => evidence.fixes.push(Fix { id, build: BuildId(number), at, origin })
      :copied(number) => evidence.fixes[evidence.fixes.size - 1].copies.push(BuildId(number))
    }
  }

  evidence
}

pub fn bug(id: Int, severity: Severity, events: [Event]) -> Bug {
  Bug { id: BugId(id), title: "Bug {id}", severity, evidence: logged(events) }
}

// A tester's copy of the example, or of a game that grew from it. Its reports go to #8.
pub fn handed(register: Register, stamp: Int) -> Story {
  Story { register, at: Moment.from_ms(0), by: Author { name: "", stamp }, latest: BugId(8) }
}

// My copy of the example, Ann's and Ben's.
pub fn three_copies() -> (Story, Story, Story) {
  morning = example(Moment.from_ms(0), 1)
  (handed(morning, 10), handed(morning, 20), handed(morning, 30))
}

// A register as the page saved and downloaded it before there was merging. Its bug was seen in
// dev 1, passed in dev 2, seen again in dev 1, and passed in dev 3.
pub const old_file = `{"game":"Old","platforms":[{"id":1,"name":"PC"}],"builds":[`
  + `{"id":2,"name":"dev 1","line":"main","parents":[],"platforms":[1],"stage":"internal"},`
  + `{"id":3,"name":"dev 2","line":"main","parents":[2],"platforms":[1],"stage":"internal"},`
  + `{"id":4,"name":"dev 3","line":"main","parents":[3],"platforms":[1],"stage":"candidate"}],`
  + `"bugs":[{"id":1,"title":"Crash","severity":"blocker","details":"","evidence":{"sightings":[`
  + `{"id":5,"build":2,"platform":1,"note":"","at":"2026-12-01T10:00:00Z"},`
  + `{"id":7,"build":2,"platform":1,"note":"Again.","at":"2026-12-01T12:00:00Z"}],"passes":[`
  + `{"id":6,"build":3,"platform":1,"note":"","at":"2026-12-01T11:00:00Z"},`
  + `{"id":8,"build":4,"platform":1,"note":"","at":"2026-12-01T13:00:00Z"}],"fixes":[]}}],`
  + `"next_bug":2,"next_id":9}`

// A register as the page downloaded it before lines could be retired. Its bug was seen in dev 1 on
// main, and VR 1 on vr was built from that.
pub const file_before_retiring =
  `{"game":"My game","platforms":[{"id":1,"name":"PC"}],"builds":[{"id":2,"name":"dev 1",`
    + `"line":"main","parents":[],"platforms":[1],"stage":"internal"},{"id":4,"name":"VR 1",`
    + `"line":"vr","parents":[2],"platforms":[1],"stage":"internal"}],"bugs":[{"id":1,`
    + `"title":"Crash","severity":"major","details":"","evidence":{"sightings":[{"id":3,`
    + `"build":2,"platform":1,"note":"","at":"2027-03-01T09:00:00.000252Z","by":"",`
    + `"origin":[499586470900833,4],"had":[]}],"passes":[],"fixes":[]},"origin":[499586470900833,`
    + `3]}],"next_bug":2,"next_id":5,"identity":235543334313964,"ledger":{"platforms":[[[1,1],`
    + `1]],"builds":[[[742873027988408,2],2],[[531985752436663,5],4]],"withdrawn":[],`
    + `"deleted_bugs":[],"dropped_copies":[]},"next_origin":6}`
