import json
import ./rules/helpers { Event, console, logged, pc, two_lines }
import ./rules/reasons { reason_for }

type Number = Int where 1 <= it <= 8
type Step = seen(Number, on_pc: Bool) | passed(Number) | fixed(Number, copy_in: Number?)

fn events_of(step: Step) -> List<Event> {
  match step {
    :seen(number, on_pc) => [:seen(number, if on_pc { pc } else { console })]
    :passed(number) => [:passed(number, pc)]
    :fixed(number, none) => [:fixed(number)]
    :fixed(number, some(to)) => [:fixed(number), :copied(to)]
  }
}

// A register that has the names of the builds in `two_lines`.
fn named() -> Register {
  builds = json.encode(two_lines().builds)
  platforms = `[{"id":1,"name":"PC"},{"id":2,"name":"Console"}]`
  json.decode<Register>(
    `{"game":"Game","next_id":9,"platforms":` + platforms + `,"builds":` + builds + "}"
  )
}

test "whatever a reason's sentence says is so" (steps: [Step; 6]) {
  (register, lineage) = (named(), two_lines())
  evidence = logged(steps.flat_map(step => events_of(step)))
  for build in lineage.builds {
    sentence = explain(register, reason_for(lineage, evidence, build.id, pc))
    upstream = evidence.sightings.filter(it => lineage.contains(build.id, it.build))
    passes = evidence.passes.filter(it => it.build == build.id)
    is_fixed = evidence.is_fixed_in(lineage, build.id)
    cited = upstream.filter(it => sentence.starts_with("Seen in b{it.build}"))
    for (words, is_so) in [
      ("Seen in", not cited.is_empty()),
      ("Never seen", upstream.is_empty()),
      ("passed a retest", not passes.is_empty()),
      ("It has the fix", is_fixed),
      ("no fix accounts", not is_fixed),
      ("no fix holds", not is_fixed),
    ] {
      expect not sentence.contains(words) or is_so
    }
  }
}
