// Where a fix would count, if a notice that's being written were saved.
import ./builds { Build, Lineage }
import ./evidence { Evidence, Fix }

pub data Reach {
  counts_in: List<Build>,
  reopened_in: List<Build>,     // It counts in these too, but the bug has been seen after it.
  stops_short_of: List<Build>,  // These descend from a copy, and have none of their own.
}

// `draft` takes the place of any notice that has its id, and counts together with the others that
// name its build.
pub fn reach_of(lineage: Lineage, evidence: Evidence, draft: Fix) -> Reach {
  after = Evidence { ..evidence, fixes: evidence.fixes.filter(it => it.id != draft.id) + [draft] }
  counts_in = lineage.builds.filter(it => after.counts_in(lineage, draft.build, it.id))
  Reach {
    reopened_in: counts_in.filter(it => not after.holds(lineage, draft.build, it.id)),
    stops_short_of: lineage.builds.filter(
      it => after.comes_before(lineage, draft.build, it.id) and not counts_in.has(it)
    ),
    counts_in,
  }
}
