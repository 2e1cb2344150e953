// The register that's open, which is saved in the browser and shared by its tabs.
import storage
import ./example { example }
import ./rules/builds { Build }
import ./rules/marks { Mark, mark_of }
import ./rules/register { Bug }

var opened_at = Clock.now()

live saved = storage.slot("register", example(@opened_at))

pub live register = @saved.value
pub live lineage = @register.lineage()

// A bug's mark on each of the game's platforms, or none where the build isn't made for one.
pub fn platform_marks(bug: Bug, build: Build) -> List<Mark?> {
  @register.platforms.map(it => if build.platforms.has(it.id) {
    mark_of(@lineage, bug.evidence, build.id, it.id)
  } else {
    none
  })
}

// The same in words, as in "PC: Seen · PS5: Presumed present".
pub fn platform_summary(bug: Bug, build: Build) -> Text {
  @register.platforms_of(build)
    .map(it => "{it.name}: {mark_of(@lineage, bug.evidence, build.id, it.id).label}")
    .join(" · ")
}
