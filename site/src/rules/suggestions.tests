import ./builds { Build }
import ./helpers { Event, bug, build, console, logged, pc, two_lines }

fn chain(length: Int) -> Lineage {
  Lineage(List.filled_by(length, at => Build {
    ..build(at + 1, if at == 0 { [] } else { [at] }),
    platforms: [pc],
  }))
}

fn suggested(lineage: Lineage, events: [Event]) -> Int? {
  next_check(lineage, [], logged(events)).map(check => Int(check.build))
}

test "following the suggestions finds where a bug came in, as a binary search would" {
  first_bad = each(1..=32)
  var events: List<Event> = [:seen(32, pc)]
  for _ in 0..6 {
    next = suggested(chain(32), events) else break
    events.push(if next >= first_bad { :seen(next, pc) } else { :passed(next, pc) })
  }

  expect events.has(:seen(first_bad, pc))
    and (first_bad == 1 or events.has(:passed(first_bad - 1, pc)))
}

test "it says how many builds a check is sure to inform" {
  // A pass of 4 clears 1 to 4, and a sighting there explains 4 to 7.
  check = next_check(chain(8), [], logged([:seen(8, pc)]))
  expect check == Check { build: BuildId(4), platform: pc, points: 13, informs: 4 }
}

test "the number of builds that it's sure to inform is that of the less useful outcome" {
  // A pass of 4 clears four builds, but a sighting there explains only 4, 5 and 6.
  check = next_check(chain(7), [], logged([:seen(7, pc)]))
  expect check.map(it => (Int(it.build), it.informs)) == some((4, 3))
}

test "a current build is tried, however long the history that came after it" {
  var builds = copy chain(40).builds
  builds.insert(1, Build { ..build(99, [1], line: "demo"), platforms: [pc] })
  doubts = doubts_on(Lineage(builds), logged([:seen(40, pc)]), pc, [])
  expect not worth_trying(doubts, []).has(BuildId(99))
  expect worth_trying(doubts, [BuildId(99)]).has(BuildId(99))
}

test "there's nothing to suggest once every build has been tried" {
  expect suggested(chain(2), [:seen(1, pc), :fixed(2)]) == 2
  expect suggested(chain(2), [:seen(1, pc), :fixed(2), :passed(2, pc)]) is none
  expect suggested(chain(0), []) is none
}

test "the next session is where the most doubt is, but a candidate goes first and a release last" {
  bugs = [bug(1, :blocker, [:fixed(2), :passed(8, pc), :passed(7, console), :passed(5, pc)])]
  session = next_session(two_lines(), [], bugs) else panic("there's doubt")
  expect (Int(session.build), session.platform, session.points()) == (5, console, 15)

  var builds = copy two_lines().builds
  builds[7].stage = :candidate
  urgent = next_session(Lineage(builds), [], bugs) else panic("there's doubt")
  expect (Int(urgent.build), urgent.platform, urgent.points()) == (8, console, 5)

  builds[7].stage = :internal
  builds[4].stage = :shipped
  expect next_session(Lineage(builds), [], bugs)?.build == BuildId(8)
  expect next_session(two_lines(), [], []) is none
}

test "a release that players still have is worth checking, though a fix has come after it" {
  var builds = copy chain(3).builds
  builds[1].stage = :shipped
  events: List<Event> = [:seen(1, pc), :fixed(3), :passed(3, pc)]
  expect suggested(Lineage(builds), events) == 2
  expect next_session(Lineage(builds), [], [bug(1, :blocker, events)])?.build == BuildId(2)

  builds[2].stage = :shipped
  expect suggested(Lineage(builds), events) is none
  expect next_session(Lineage(builds), [], [bug(1, :blocker, events)]) is none
}

test "a bug is looked for first on the platform that it's been seen on" {
  platform = each(pc, console)
  expect next_check(two_lines(), [], logged([:seen(5, platform)]))?.platform == platform
}

test "a bug that has come back is traced on its own platform, before the others are verified" {
  events: List<Event> = [:seen(1, pc), :fixed(2), :passed(3, pc), :passed(6, pc), :seen(8, pc)]
  expect next_check(two_lines(), [], logged(events)).map(it => (Int(it.build), it.platform))
    == some((7, pc))
  expect next_check(two_lines(), [], logged(events + [:seen(7, pc)]))?.platform == console
}

test "a build from before the fix isn't worth checking for its own sake" {
  expect suggested(chain(3), [:seen(2, pc), :fixed(3), :passed(3, pc)]) is none
}

test "a long history is split near its middle" {
  expect suggested(chain(200), [:seen(200, pc)]) is some(build) and 90 <= build <= 110
}

test "an old side line is still suggested, however many builds a fix has replaced" {
  var builds = copy chain(200).builds
  builds.insert(3, Build { ..build(901, [3], line: "demo"), platforms: [pc] })
  builds.insert(4, Build { ..build(902, [901], line: "demo"), platforms: [pc] })
  events: List<Event> = [:seen(1, pc), :fixed(200), :passed(200, pc), :seen(902, pc)]
  expect suggested(Lineage(builds), events) == 901
}

type Place = Int where 1 <= it <= 40

test "there's a suggestion just while a build that no fix has replaced is untried" (
  fork: Place,
  fixed: Place,
  tried_side: [Bool; 2],
) {
  var builds = copy chain(40).builds
  builds.insert(fork, Build { ..build(91, [fork], line: "demo"), platforms: [pc] })
  builds.insert(fork + 1, Build { ..build(92, [91], line: "demo"), platforms: [pc] })

  var events: List<Event> = [:seen(1, pc), :fixed(fixed)]
  for number in fixed..=40 { events.push(:passed(number, pc)) }
  for at, is_tried in tried_side {
    if is_tried { events.push(:seen(91 + at, pc)) }
  }

  expect (suggested(Lineage(builds), events) is none) == tried_side.all(it => it)
}

// This sets no time limit, so that the limit on a test's steps applies.
test "a bug with many reports gets its suggestion without a long wait, on a long history" {
  var events = List<Event>()
  for at in 1..=30 { events += [:passed(20 * at, pc), :seen(1000 - 5 * at, pc)] }
  expect suggested(chain(1000), events) is some(build) and 690 <= build <= 760
}

test "the wait is short too where side lines branch off, whether or not they're merged back" {
  is_merged = each(false, true)
  var builds = List<Build>()
  for it in chain(600).builds {
    number = Int(it.id)
    merged: List<BuildId> = if is_merged and number % 50 == 0 {
      [BuildId(number + 960)]
    } else {
      []
    }

    builds.push(Build { ..it, parents: it.parents + merged })
    if number % 50 == 10 {
      builds.push(Build {
        ..build(1000 + number, [number], line: "side {number}"),
        platforms: [pc],
      })
    }
  }

  var events = List<Event>()
  for at in 1..=40 { events += [:passed(10 * at, pc), :seen(600 - 2 * at, pc)] }
  expect suggested(Lineage(builds), events) is not none
}

test "a retired line has no session, and its newest build is no longer worth the most" {
  events: List<Event> = [:seen(2, pc), :fixed(5), :passed(5, pc), :passed(5, console)]
  bugs = [bug(1, :blocker, events)]
  expect next_session(two_lines(), [], bugs)?.build == BuildId(8)
  expect next_session(two_lines(), ["release"], bugs) is none

  // The ends of the two lines are worth the same, and a tie goes to the newer.
  evidence = logged([:seen(1, pc)])
  expect next_check(two_lines(), [], evidence)?.build == BuildId(8)
  expect next_check(two_lines(), ["release"], evidence)?.build == BuildId(5)
}
