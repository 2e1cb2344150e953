import ./helpers { Event, bug, build, console, pc, two_lines }

const candidate = build(8, [7], line: "release")

test "a blocker that's fixed on another line still blocks, and a lesser bug never does" {
  bugs = [
    bug(1, :blocker, [:seen(1, pc), :fixed(4)]),
    bug(2, :blocker, [:seen(1, pc), :fixed(4), :copied(8)]),
    bug(3, :major, [:seen(8, pc)]),
    bug(4, :blocker, [:seen(7, console), :passed(8, pc)]),
  ]
  expect blockers(two_lines(), bugs, candidate).map(it => Int(it.id)) == [1, 4]
  expect verdict(two_lines(), bugs, candidate) == :blocked(2)
}

test "a build is clear only once every blocker has passed on every platform" {
  half = bug(1, :blocker, [:fixed(2), :passed(8, pc)])
  whole = bug(2, :blocker, [:fixed(2), :passed(8, pc), :passed(8, console)])
  expect verdict(two_lines(), [half, whole], candidate) == :unproven(1)
  expect verdict(two_lines(), [whole, bug(3, :major, [])], candidate) == :clear(0)
  expect verdict(two_lines(), [], candidate) == :clear(0)
}

test "each blocker that's still to verify counts once, whether it's presumed fixed or absent" {
  bugs = [
    bug(1, :blocker, [:seen(1, pc), :fixed(2)]),
    bug(2, :blocker, [:seen(5, pc), :passed(3, pc), :passed(3, console)]),
    bug(3, :blocker, [:fixed(2), :passed(8, console)]),
    bug(4, :blocker, [:fixed(2), :passed(8, pc), :passed(8, console)]),
    bug(5, :major, [:fixed(2)]),
  ]
  expect verdict(two_lines(), bugs, candidate) == :unproven(3)
}

test "a pass has no fix if the fix is elsewhere, was copied only to an ancestor, or has failed" {
  passes: List<Event> = [:passed(8, pc), :passed(8, console)]
  bugs: List<Bug> = [
    bug(1, :blocker, [:seen(1, pc), :fixed(4)] + passes),
    bug(2, :blocker, [:seen(1, pc), :fixed(4), :copied(7)] + passes),
    bug(3, :blocker, [:fixed(2), :seen(7, pc)] + passes),
    bug(4, :blocker, [:seen(1, pc), :fixed(4), :copied(8)] + passes),
    bug(5, :blocker, [:seen(5, pc)] + passes),
    bug(6, :major, [:seen(1, pc)] + passes),
  ]
  expect verdict(two_lines(), bugs, candidate) == :clear(3)

  blocked = bugs + [bug(7, :blocker, [:seen(1, pc), :passed(8, pc)])]
  expect passed_with_no_fix(two_lines(), blocked, candidate).map(it => Int(it.id)) == [1, 2, 3]
}

test "retests are ranked by doubt and severity, and leave out what's settled" {
  bugs = [
    bug(1, :minor, [:seen(5, pc)]),
    bug(2, :major, [:seen(8, pc)]),
    bug(3, :blocker, [:fixed(2), :passed(7, pc)]),
  ]
  ranked = retests(two_lines(), bugs, candidate).map(it => (Int(it.bug), it.platform, it.points))
  expect ranked == [(3, console, 15), (3, pc, 5), (1, pc, 4), (1, console, 4), (2, console, 4)]
}
