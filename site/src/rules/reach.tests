import ./builds { BuildId }
import ./evidence { ReportId }
import ./helpers { Event, logged, pc, two_lines }

// Where a notice of a fix in 4 would count, be reopened and stop short. An event's id is its
// position.
fn reach(events: [Event], id: Int, copies: [Int]) -> Text {
  draft = Fix {
    id: ReportId(id),
    build: BuildId(4),
    copies: copies.map(it => BuildId(it)),
    at: Moment.from_ms(0),
  }

  Reach { counts_in, reopened_in, stops_short_of } = reach_of(two_lines(), logged(events), draft)
  [counts_in, reopened_in, stops_short_of].map(list => list.map(it => it.name).join(" ")).join("|")
}

test "a draft counts from its build down and in its copies, and a sighting after it reopens it" {
  expect reach([], 9, []) == "b4 b5||"
  expect reach([:seen(7, pc)], 9, [6, 8]) == "b4 b5 b6 b8|b8|b7"
}

test "a draft replaces its own notice, and joins just the others that name its build" {
  expect reach([:fixed(4), :copied(7)], 0, []) == "b4 b5||"
  expect reach([:fixed(4), :copied(7)], 9, []) == "b4 b5 b7||b8"
  expect reach([:fixed(3), :copied(7)], 9, []) == "b4 b5||"
}
