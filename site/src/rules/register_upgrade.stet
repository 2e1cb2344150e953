// Brings up to date a register that was saved before merging was added.
part of register

// Each thing's origin is made from its id, so the same register always gets the same origins.
pub fn upgraded(was: Register, identity: Int) -> Register {
  claim result.identity == identity
  claim result.game == was.game and result.platforms == was.platforms
  claim result.builds == was.builds and result.bugs.size == was.bugs.size

  ledger = Ledger {
    platforms: Map.of(was.platforms, it => ((first_stamp, Int(it.id)), it.id)),
    builds: Map.of(was.builds, it => ((first_stamp, Int(it.id)), it.id)),
  }

  bugs = was.bugs.map(bug => upgraded_bug(bug))
  Register { ..was, bugs, identity, ledger, next_origin: max(was.next_id, was.next_bug) }
}

fn upgraded_bug(bug: Bug) -> Bug {
  Evidence { sightings, passes, fixes } = bug.evidence
  evidence = Evidence {
    sightings: sightings.map(it => Report { ..it, origin: (first_stamp, Int(it.id)) }),
    passes: passes.map(it => upgraded_pass(it, sightings)),
    fixes: fixes.map(it => Fix { ..it, origin: (first_stamp, Int(it.id)) }),
  }

  Bug { ..bug, evidence, origin: (first_stamp, Int(bug.id)) }
}

// Everything was logged in this one register, so the ids say what came first.
fn upgraded_pass(pass: Report, sightings: [Report]) -> Report {
  had = sightings.filter(it => it.id < pass.id).map(it => (first_stamp, Int(it.id)))
  Report { ..pass, origin: (first_stamp, Int(pass.id)), had }
}
