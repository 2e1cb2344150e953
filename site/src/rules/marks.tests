import ./evidence { ReportId }
import ./helpers { Event, build, console, logged, pc, two_lines }

table letter(mark: Mark) -> Str {
  :seen             => "S"
  :presumed_present => "p"
  :presumed_fixed   => "f"
  :presumed_absent  => "-"
  :verified         => "V"
}

// The marks on the main line of `two_lines`, and then those on its release line.
fn marks(events: [Event], platform: PlatformId = pc) -> Text {
  (lineage, evidence) = (two_lines(), logged(events))
  letters = lineage.builds.map(it => letter(mark_of(lineage, evidence, it.id, platform)))
  "{letters[..5].join("")} {letters[5..].join("")}"
}

test "a bug is presumed present wherever nothing says otherwise" {
  expect marks([]) == "ppppp ppp"
  expect marks([:seen(3, pc)]) == "ppSpp ppp"
  expect marks([:seen(3, pc)], platform: console) == "ppppp ppp"
}

test "a fix counts in its build and that build's descendants" {
  expect marks([:seen(1, pc), :fixed(4)]) == "Sppff ppp"
  expect marks([:seen(1, pc), :fixed(2)]) == "Sffff fff"
}

test "a copy counts only in the builds that it was copied to" {
  expect marks([:seen(1, pc), :fixed(4), :copied(7)]) == "Sppff pfp"
  expect marks([:seen(1, pc), :fixed(4), :copied(7), :copied(8)]) == "Sppff pff"
}

test "a pass verifies one build on one platform" {
  events: List<Event> = [:seen(1, pc), :fixed(3), :passed(4, pc)]
  expect marks(events) == "SpfVf ppp"
  expect marks(events, platform: console) == "ppfff ppp"
  expect overall_mark(two_lines(), logged(events), build(4, [3])) == :presumed_fixed
  expect overall_mark(two_lines(), logged(events + [:passed(4, console)]), build(4, [3]))
    == :verified
}

test "a sighting after a fix reopens its own line, on every platform" {
  expect marks([:fixed(2), :seen(4, pc)]) == "pffSp fff"
  expect marks([:fixed(2), :seen(4, pc)], platform: console) == "pffpp fff"
  expect marks([:seen(4, pc), :fixed(2)]) == "pffSp fff"
  expect marks([:seen(4, pc), :fixed(4)]) == "pppSp ppp"
  expect marks([:fixed(4), :copied(6), :copied(8), :seen(7, pc)]) == "pppff fSp"
}

test "a sighting below one copy of a fix is held against the later copies too" {
  // dev 1 and dev 2 are 1 and 2. RC1, RC2 and RC3 are 3, 4 and 5, and RC2 has no copy.
  lineage = Lineage([build(1, []), build(2, [1]), build(3, [1]), build(4, [3]), build(5, [4])])
  both = logged([:fixed(2), :copied(3), :copied(5), :seen(4, pc)])
  expect lineage.builds.map(it => letter(mark_of(lineage, both, it.id, pc))).join("") == "pffSp"

  // Without the copy in RC1, the sighting is from before the fix.
  last = logged([:fixed(2), :copied(5), :seen(4, pc)])
  expect lineage.builds.map(it => letter(mark_of(lineage, last, it.id, pc))).join("") == "pfpSf"
}

test "a sighting reopens builds that were verified, until they pass again" {
  events: List<Event> = [:fixed(2), :passed(5, pc), :seen(4, console)]
  expect marks(events) == "pffpp fff"
  expect marks(events + [:passed(5, pc)]) == "pffpV fff"
  expect marks([:seen(4, pc), :passed(4, pc)]) == "pppSp ppp"
}

test "a pass is newer than just the sightings that it was logged with, whatever their ids" {
  var evidence = logged([:seen(2, pc), :seen(3, console), :passed(4, pc)])
  expect mark_of(two_lines(), evidence, BuildId(4), pc) == :verified
  evidence.sightings[1].id = ReportId(99)
  expect mark_of(two_lines(), evidence, BuildId(4), pc) == :verified
  _ = evidence.passes[0].had.remove(each(0, 1))
  expect mark_of(two_lines(), evidence, BuildId(4), pc) == :presumed_present
}

test "a newer fix closes it again, and an old sighting that's logged late doesn't undo that" {
  expect marks([:fixed(2), :seen(3, pc), :fixed(4)]) == "pfSff fff"
  expect marks([:fixed(4), :passed(5, pc), :seen(3, pc)]) == "ppSfV ppp"
}

test "a merge brings in a fix, and also a sighting that reopens one" {
  lineage = Lineage([build(1, []), build(2, [1]), build(3, [1]), build(4, [2, 3])])
  expect mark_of(lineage, logged([:seen(2, pc), :fixed(3)]), BuildId(4), pc) == :presumed_fixed
  expect mark_of(lineage, logged([:fixed(1), :seen(3, pc)]), BuildId(4), pc) == :presumed_present

  both_failed = logged([:fixed(2), :seen(2, pc), :fixed(3), :seen(3, pc)])
  expect mark_of(lineage, both_failed, BuildId(4), pc) == :presumed_present
}

test "a pass from before the bug came in rules out what it covers, on that platform" {
  expect marks([:seen(5, pc), :passed(3, pc)]) == "--VpS ---"
  expect marks([:seen(5, pc), :passed(7, pc)]) == "--ppS -V-"
  expect marks([:seen(5, pc), :passed(1, pc)]) == "VpppS ppp"
  expect marks([:seen(5, pc), :passed(3, pc)], platform: console) == "ppppp ppp"
}

test "once every sighting is withdrawn, a pass says nothing of the builds that came after it" {
  expect marks([:passed(3, pc)]) == "--Vpp ppp"
  expect marks([:passed(1, pc), :fixed(5)]) == "Vpppf ppp"
}

test "a pass rules nothing out if a fix explains it, or if the bug was already there" {
  expect marks([:seen(5, pc), :fixed(6), :passed(7, pc)]) == "ppppS fVf"
  expect marks([:seen(2, pc), :passed(4, pc)]) == "pSpVp ppp"

  strangers = Lineage([build(1, []), build(2, []), build(3, [])])
  expect mark_of(strangers, logged([:seen(1, pc), :passed(2, pc)]), BuildId(3), pc)
    == :presumed_present
}
