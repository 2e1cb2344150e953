// Says why no fix has closed a bug in a build. It draws nothing if the bug isn't open there.
import ../rules/builds { Build }
import ../rules/marks { overall_mark }
import ../rules/reasons { fix_news }
import ../rules/register { Bug }
import ../store
import ../words

pub view News(bug: Bug, build: Build) {
  if not overall_mark(store.lineage, bug.evidence, build).is_open { return }

  news = fix_news(store.lineage, bug.evidence, build.id) else return

  <div class="news"><p>{words.tell_news(store.register, news)}</p></div>
}
