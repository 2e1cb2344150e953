// The made-up game that a first visit opens with. Each of its bugs shows a different situation.
import ./rules/builds { Build, BuildId, PlatformId, Stage }
import ./rules/origins { first_stamp }
import ./rules/register { Author, BugId, Description, Finding, Register, Severity }

pub fn example(now: Moment, identity: Int) -> Register {
  var story = Story { register: Register("Lanternfall (example)", identity), at: now - 240h }
  {
    story.tell_builds()
    story.tell_blockers()
    story.tell_lesser_bugs()
  } catch refusal {
    panic("the example was refused: {refusal.message}")
  }

  story.register
}

fn Story.tell_builds(edit self) {
  _ = @register.add_platform("PS5", @by)
  _ = @register.add_platform("Switch", @by)
  @build("dev 41", "main", [])
  @build("dev 42", "main", ["dev 41"])
  @build("Demo 1", "demo", ["dev 42"], stage: :shipped, only: ["PC"])
  @build("dev 43", "main", ["dev 42"])
  @build("co-op 1", "co-op", ["dev 43"], only: ["PC", "PS5"])
  @build("dev 44", "main", ["dev 43"])
  @build("1.0 beta", "release 1.0", ["dev 44"])
  @build("co-op 2", "co-op", ["co-op 1"], only: ["PC", "PS5"])
  @build("dev 45", "main", ["dev 44"])
  @build("1.0 RC1", "release 1.0", ["1.0 beta"], stage: :candidate)
  @build("dev 46", "main", ["dev 45", "co-op 2"])
  @build("Demo 2", "demo", ["Demo 1"], stage: :candidate, only: ["PC"])
  @build("1.0 RC2", "release 1.0", ["1.0 RC1"], stage: :candidate)
  @build("dev 47", "main", ["dev 46"])
}

fn Story.tell_blockers(edit self) {
  // It's fixed on main and in the demo, but nobody told the release line.
  @bug(
    "Quitting on the ferry wipes the save",
    :blocker,
    "Board the ferry at Gull Quay, and quit before it docks.",
  )
  @seen("dev 42", "PC", note: "Lost a nine-hour save.")
  @seen("1.0 RC1", "PS5")
  @fixed("dev 45", ["Demo 2"], "Autosave now waits for the ferry's scene to load.")
  @passed("dev 46", ["PC", "PS5"])
  @passed("Demo 2", ["PC"])

  // It was fixed and verified, and has come back on one line.
  @bug(
    "Crash on waking in the Moth Queen fight",
    :blocker,
    "Put the machine to sleep in her second phase, and wake it.",
  )
  @seen("dev 43", "Switch")
  @passed("Demo 1", ["PC"])
  @fixed("dev 44", [], "Rebuild the swarm's particles on resume.")
  @passed("dev 45", ["PC", "Switch"])
  @passed("1.0 beta", ["Switch"])
  @seen("1.0 RC2", "Switch", note: "It's back, two tries out of three.")

  // Its fix has been copied everywhere, and is only partly verified.
  @bug(
    "Lighthouse door eats its key",
    :blocker,
    "Use the brass key while carrying a fish. The door stays locked.",
  )
  @seen("dev 41", "PC")
  @fixed("dev 45", ["1.0 RC1", "1.0 RC2", "Demo 2"], "The door checks both hands.")
  @passed("1.0 RC1", ["PS5"])
  @passed("1.0 RC2", ["PC"])
}

fn Story.tell_lesser_bugs(edit self) {
  // A copy of its fix went into one candidate, and not the next.
  @bug("Horse can be ridden up ladders", :major, "It gets into the bell tower, and can't get out.")
  @seen("dev 42", "PS5")
  @fixed("dev 45", ["1.0 RC1"], "Dismount before climbing.")
  @passed("1.0 RC1", ["PC", "PS5", "Switch"])

  // It came and went on a side line, and the merge brought the fix along.
  @bug("Player two's lantern casts no light", :major, "Join a game after dusk.")
  @seen("co-op 1", "PS5")
  @passed("dev 43", ["PC", "PS5", "Switch"])
  @fixed("co-op 2", [], "Lights belong to the player, and not the camera.")
  @passed("dev 46", ["PS5"])

  // Nobody knows yet where it came in.
  @bug("Frame rate halves in the rain", :major, "Stand in the market during a storm.")
  @seen("dev 47", "Switch", note: "14 fps by the fountain.")
  @passed("dev 41", ["Switch"])

  @bug("Fishmonger T-poses at his own funeral", :minor, "The mourners don't seem to mind.")
  @seen("dev 41", "PC")
  @fixed("dev 42", [], "Gave the coffin an idle animation.")
  @passed("dev 43", ["PC", "PS5", "Switch"])
  @passed("1.0 RC2", ["PC", "PS5", "Switch"])

  // It's fixed for the release, and the fix never went back to main.
  @bug(
    "German subtitles run off the screen",
    :minor,
    "Worst at “Leuchtturmwärterwohnungsschlüssel”.",
  )
  @seen("1.0 beta", "PS5")
  @fixed("1.0 RC1", [], "Break long words.")
  @passed("1.0 RC2", ["PS5"])
}

// Reports go to the latest bug, and refer to builds and platforms by name. Tests write their
// games this way too.
pub data Story {
  register: Register,
  at: Moment,
  latest: BugId = BugId(0),
  by: Author = Author { name: "", stamp: first_stamp },
}

pub fn Story.build(
  edit self,
  name: Str,
  line: Str,
  parents: [Str],
  stage: Stage = :internal,
  only: [Str] = ["PC", "PS5", "Switch"],
) {
  _ = @register.add_build(
    Build {
      id: BuildId(0),
      name,
      line,
      parents: parents.map(parent => @build_named(parent)),
      platforms: only.map(platform => @platform_named(platform)),
      stage,
    },
    @by,
  )
}

pub fn Story.bug(edit self, title: Str, severity: Severity, details: Str) {
  @latest = @register.add_bug(Description { title, severity, details }, @by)
}

pub fn Story.seen(edit self, build: Str, platform: Str, note: Str = "") {
  finding = @finding(build, platform, note)
  @register.log_sighting(@latest, finding)
}

pub fn Story.passed(edit self, build: Str, platforms: [Str]) {
  for platform in platforms {
    finding = @finding(build, platform, "")
    @register.log_pass(@latest, finding)
  }
}

pub fn Story.fixed(edit self, build: Str, copies: [Str], note: Str) {
  @at += 5h
  copied = copies.map(it => @build_named(it))
  _ = @register.log_fix(@latest, @build_named(build), copied, note, @at, @by)
}

fn Story.finding(edit self, build: Str, platform: Str, note: Str) -> Finding {
  @at += 5h
  Finding {
    build: @build_named(build),
    platform: @platform_named(platform),
    note,
    at: @at,
    by: @by,
  }
}

fn Story.build_named(self, name: Str) -> BuildId {
  @register.builds.first_where(it => it.name == name)?.id else panic("no build is named {name}")
}

fn Story.platform_named(self, name: Str) -> PlatformId {
  @register.platforms.first_where(it => it.name == name)?.id
    else panic("no platform is named {name}")
}
