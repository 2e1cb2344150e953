// Saves a form that has been open for a while. Another tab may have changed the same bug or build
// meanwhile, so only the fields that were edited are saved.
import ./builds { Build }
import ./register { BugId, Description, Refusal, Register }

pub fn save_bug(edit register: Register, id: BugId, opened: Description, typed: Description) {
  now = register.bug(id) else fail Refusal.gone
  merged = Description {
    title: newest(opened.title, typed.title, now.title),
    severity: newest(opened.severity, typed.severity, now.severity),
    details: newest(opened.details, typed.details, now.details),
  }

  register.change_bug(id, merged)
}

// The parents are one field. If two tabs' choices were joined, they'd make a merge that neither had
// asked for.
pub fn save_build(edit register: Register, opened: Build, typed: Build) {
  now = register.build(opened.id) else fail Refusal.gone
  merged = Build {
    ..now,
    name: newest(opened.name, typed.name, now.name),
    line: newest(opened.line, typed.line, now.line),
    parents: newest(opened.parents, typed.parents, now.parents),
    platforms: newest(opened.platforms, typed.platforms, now.platforms),
    stage: newest(opened.stage, typed.stage, now.stage),
  }

  register.change_build(merged)
}

fn newest<T: Equal + Copy>(opened: T, typed: T, now: T) -> T {
  if typed == opened { now } else { typed }
}
