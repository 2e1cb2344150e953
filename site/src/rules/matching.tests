// Each thing is an id, a name and the numbers of its origins. One with no name has been deleted.
fn roster(things: [(Int, Str, [Int])]) -> Roster<Int> {
  var origins = Map<Origin, Int>()
  for (id, _, numbers) in things {
    for number in numbers { origins[(1, number)] = id }
  }

  Roster {
    things: things.filter(it => it.1 != "").map(((id, name, _)) => Named { id, name }),
    origins,
  }
}

fn matched(mine: Roster<Int>, file: Roster<Int>) -> Matching<Int> {
  match_up(mine, file, 100, id => id)
}

fn ids(matching: Matching<Int>) -> List<Int> { matching.matches.values().map(it => it.id) }

test "a common origin counts before a name" {
  swapped = matched(
    roster([(1, "a", [1]), (2, "b", [2])]),
    roster([(7, "b", [1]), (8, "a", [2]), (9, "c", [3])]),
  )
  expect ids(swapped) == [1, 2, 100] and swapped.clashes(Set()).is_empty()
  expect ids(matched(roster([(1, "old", [1]), (2, "a", [2])]), roster([(7, "a", [1])]))) == [1]
}

test "two that were added separately are one if their names match, and stay one" {
  file = roster([(7, "Été", [2])])
  first = matched(roster([(1, "éTÉ", [1])]), file)
  expect ids(first) == [1]

  again =
    matched(Roster { things: [Named { id: 1, name: "Summer" }], origins: first.origins }, file)
  expect ids(again) == [1] and again.origins == first.origins
}

test "two of the file's that would become one are named" {
  by_name = matched(roster([(1, "b", [1])]), roster([(7, "a", [1]), (8, "B", [2]), (9, "c", [3])]))
  expect by_name.clashes(Set()) == [["a", "B"]]
  by_origin = matched(roster([(1, "x", [1, 2])]), roster([(7, "a", [1]), (8, "b", [2])]))
  expect by_origin.clashes(Set()) == [["a", "b"]]
}

test "two of mine stay two, though the file has them as one" {
  mine = roster([(1, "a", [1]), (2, "b", [2])])
  matching = matched(mine, roster([(7, "b", [2, 1])]))
  expect ids(matching) == [2] and matching.origins == mine.origins
}

test "one that I deleted comes in, or clashes, only if it's needed" {
  matching = matched(roster([(1, "", [1]), (2, "a", [2])]), roster([(7, "a", [1]), (8, "b", [2])]))
  expect ids(matching) == [1, 2]
  expect not matching.comes_in(7, Set()) and matching.clashes(Set()).is_empty()
  expect matching.comes_in(7, Set.of([1])) and matching.clashes(Set.of([1])) == [["a", "b"]]
}

test "one that I deleted and added again is the one that I have now" {
  matching = matched(roster([(1, "", [1]), (2, "a", [2]), (3, "b", [3])]), roster([(7, "a", [1])]))
  expect ids(matching) == [2] and matching.origins.get((1, 1)) == 2
}

test "a file matches the same way again, after one that had shared an origin has come back" {
  file = roster([(7, "a", [1, 3]), (8, "b", [2])])
  first = matched(roster([(1, "", [1, 2]), (2, "a", [3])]), file)
  again = matched(Roster { ..roster([(1, "b", []), (2, "a", [])]), origins: first.origins }, file)
  expect ids(first) == [2, 1] and ids(again) == [2, 1]
}
