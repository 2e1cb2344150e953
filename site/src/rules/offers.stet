// The fixes that could be copied into a build that's about to be added.
import ./builds { BuildId, Lineage }
import ./evidence { Fix, ReportId }
import ./marks { is_after }
import ./origins { ReportOf }
import ./register { Bug, BugId }

// `is_carried` says that a parent has a copy, which the new build most likely has too. It takes
// both `bug` and `fix` to name a fix, since a file may give two bugs' fixes one id.
pub data Offer {
  fix: ReportId,
  bug: BugId,
  origin: ReportOf,
  title: Text,
  fixed_in: BuildId,
  is_carried: Bool,
}

// Leaves out the fixes that it will inherit, and those that have already failed in its history.
pub fn offers_for(lineage: Lineage, bugs: [Bug], parents: [BuildId]) -> List<Offer> {
  // Each is a fix of the bug that it names, and starts ticked just if a parent has a copy.
  claim every it in result {
    any bug in bugs {
      bug.id == it.bug and any fix in bug.evidence.fixes {
        fix.id == it.fix and it.is_carried == any parent in parents { fix.copies.has(parent) }
      }
    }
  }

  // No fix is left out unless a parent descends from it, or has a sighting after it in its history.
  claim every bug in bugs {
    every fix in bug.evidence.fixes {
      (any it in result { it.bug == bug.id and it.fix == fix.id }) or any parent in parents {
        lineage.contains(parent, fix.build) or any seen in bug.evidence.sightings {
          lineage.contains(parent, seen.build) and is_after(lineage, bug.evidence, seen.build, fix)
        }
      }
    }
  }

  bugs
    .flat_map(
      bug => bug.evidence.fixes
        .filter(fix => not parents.any(parent => is_settled(lineage, bug, fix, parent)))
        .map(fix => offer(bug, fix, parents))
    )
    .sorted_by(it => not it.is_carried)
}

fn is_settled(lineage: Lineage, bug: Bug, fix: Fix, parent: BuildId) -> Bool {
  lineage.contains(parent, fix.build)
    or bug.evidence.failure_of(lineage, fix.build, parent) is not none
}

fn offer(bug: Bug, fix: Fix, parents: [BuildId]) -> Offer {
  is_carried = parents.any(parent => fix.copies.has(parent))
  origin = ReportOf { bug: bug.origin, report: fix.origin }
  Offer { fix: fix.id, bug: bug.id, origin, title: bug.title, fixed_in: fix.build, is_carried }
}
