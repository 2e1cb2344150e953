import ./evidence { ReportId }
import ./helpers { Event, bug, console, logged, pc, two_lines }
import ./offers { offers_for }

fn reason(events: [Event], build: Int) -> Reason {
  reason_for(two_lines(), logged(events), BuildId(build), pc)
}

fn news(events: [Event], build: Int) -> FixNews? {
  fix_news(two_lines(), logged(events), BuildId(build))
}

test "an open bug is explained by the sighting that keeps it open" {
  expect reason([:seen(3, pc)], 3) == :seen_here
  expect reason([:seen(3, pc), :seen(4, console)], 5) == :seen_earlier(BuildId(3))
  expect reason([:seen(3, console)], 5) == :seen_on_other_platform(BuildId(3), console)
  expect reason([:seen(3, pc)], 7) == :never_seen_on_line
  expect reason([:seen(1, pc), :fixed(2), :seen(4, console)], 5)
    == :seen_on_other_platform(BuildId(4), console)
}

test "a pass that no fix explains is said to be one" {
  expect reason([:seen(3, pc), :passed(4, pc)], 4) == :passed_without_fix
  expect reason([:seen(3, pc), :passed(4, pc)], 5) == :passed_earlier_without_fix(BuildId(4))
  expect reason([:passed(4, pc), :seen(3, pc)], 5) == :seen_earlier(BuildId(3))
  expect reason([:passed(2, pc), :seen(3, pc)], 5) == :seen_earlier(BuildId(3))
  expect reason([:seen(5, pc), :passed(3, pc)], 7) == :ruled_out(BuildId(3))
}

test "a fix is trusted more for a pass on the same platform, and less for a failure" {
  expect reason([:fixed(2), :passed(3, pc)], 3) == :passed_here
  expect reason([:fixed(2), :passed(3, console)], 4) == :fix_untested(BuildId(2))
  expect reason([:fixed(2), :passed(3, pc)], 4) == :fix_passed_nearby(BuildId(3))
  expect reason([:fixed(2), :passed(3, pc)], 7) == :fix_untested(BuildId(2))
  expect reason([:fixed(2), :seen(5, pc)], 7) == :fix_failed_elsewhere(BuildId(5))
  expect reason([:fixed(2), :passed(3, pc), :seen(5, pc)], 4) == :fix_failed_elsewhere(BuildId(5))
  expect reason([:fixed(2), :passed(4, pc), :seen(5, pc)], 3) == :fix_passed_nearby(BuildId(4))
}

test "the news of a fix says what's left to do" {
  expect news([:seen(1, pc)], 8) == :no_fix
  expect news([:fixed(2)], 8) is none
  expect news([:fixed(4)], 3) == :fixed_later(BuildId(4))
  expect news([:fixed(4)], 8) is some(:not_here(_))
  expect news([:fixed(4), :copied(7)], 8) is some(:not_copied_on(_))
  expect news([:fixed(4), :copied(6), :seen(7, pc)], 8) == :failed(BuildId(4), BuildId(7))
  expect news([:fixed(4), :fixed(6), :seen(7, pc)], 8) is some(:not_here(_))
}

type Number = Int where 1 <= it <= 8

// All that's said of a bug in one build, without naming any one notice.
fn said_of(events: [Event], build: Int) -> (Reason, FixNews?, Bool) {
  unnamed = Fix { id: ReportId(0), build: BuildId(0), at: Moment.from_ms(0) }
  told: FixNews? = match news(events, build) {
    some(:not_here(_)) => :not_here(unnamed)
    some(:not_copied_on(_)) => :not_copied_on(unnamed)
    other => other
  }

  offers = offers_for(two_lines(), [bug(1, :blocker, events)], [BuildId(build)])
  (reason(events, build), told, offers.is_empty())
}

test "a fix has the same reasons, news and offers, however its copies are spread over notices" (
  fixed_in: Number,
  copies: [(Number, Bool); 3],
  results: [(Number, Bool); 3],
) {
  reports = results.map(((build, was_seen)) => if was_seen {
    Event.seen(build, pc)
  } else {
    Event.passed(build, pc)
  })

  var together = reports + [:fixed(fixed_in)], spread = copy together
  for (to, is_new_notice) in copies {
    if is_new_notice { spread.push(:fixed(fixed_in)) }
    spread.push(:copied(to))
    together.push(:copied(to))
  }

  for build in 1..=8 { expect said_of(spread, build) == said_of(together, build) }
}
