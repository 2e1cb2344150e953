// Says why no fix has closed a bug in a build. It draws nothing if the bug isn't open there.
import ../rules/builds { Build }
import ../rules/evidence { Fix }
import ../rules/marks { overall_mark }
import ../rules/reasons { fix_news }
import ../rules/register { Bug }
import ../store
import ../words

pub view News(bug: Bug, build: Build) {
  live mark = overall_mark(store.lineage, bug.evidence, build)

  fn copy_here(fix: Fix) {
    (id, to) = (bug.id, build.id)
    store.change_or_tell(
      "Copied the fix for #{id} to {build.name}.",
      it => it.copy_fix(id, fix.id, to),
    )
  }

  if not @mark.is_open { return }

  news = fix_news(store.lineage, bug.evidence, build.id) else return

  <div class="news">
    <p>{words.tell_news(store.register, news)}</p>
    if news is :not_here(fix) | :not_copied_on(fix) {
      if @mark == :seen {
        <small>"The bug was seen here, so the fix has to go into a later build."</small>
      } else {
        <button
          class="small"
          aria-label="Log a copy in this build: #{bug.id}"
          on.click={copy_here(fix)}
        >
          "Log a copy in this build"
        </button>
      }
    }
  </div>
}
