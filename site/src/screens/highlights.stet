// The cards at the top of the board: what to check next, and how each candidate stands.
import icons { Icon }
import locale
import ../parts/badges { VerdictLabel }
import ../rules/builds { Build }
import ../rules/lines { open_candidates }
import ../rules/marks { Mark, overall_mark }
import ../rules/release
import ../rules/suggestions { Session, next_session }
import ../store

pub view Highlights() {
  live session = next_session(store.lineage, store.retired, store.register.bugs)
  live candidates = open_candidates(store.lineage, store.retired).reversed()

  if @session is none and @candidates.is_empty() { return }
  <div class="highlights">
    if @session is some(session) { <NextSession session={session}/> }
    for build in @candidates { <Candidate build={build}/> }
  </div>
}

view NextSession(session: Session) {
  build = store.register.build_name(session.build)
  first = session.retests[..min(3, session.retests.size)].map(retest => "#{retest.bug}")

  <a class="panel next" href="/builds/{session.build}?platform={session.platform}">
    <p class="eyebrow"><Icon name={icons.crosshair}/>"Check next"</p>
    <h2>"{build} on {store.register.platform_name(session.platform)}"</h2>
    <p>
      "{session.retests.size.with_noun("retest", "retests")} there would settle "
      "{session.points().with_noun("point", "points")} of doubt. Start with {locale.list(first)}."
    </p>
  </a>
}

view Candidate(build: Build) {
  live verdict = release.verdict(store.lineage, store.register.bugs, build)
  live marks = store.register.bugs.map(bug => overall_mark(store.lineage, bug.evidence, build))
  live counts = Mark.all.map(mark => (mark, @marks.count(it => it == mark))).filter(it => it.1 > 0)
  live breakdown = @counts.map(((mark, count)) => "{count} {mark.label.lower_ascii()}").join(", ")

  <a class="panel candidate" href="/builds/{build.id}">
    <p class="eyebrow">"Release candidate"</p>
    <div class="headline">
      <h2>{build.name}</h2>
      <VerdictLabel verdict={@verdict}/>
    </div>
    <div class="bar" aria-hidden="true">
      for (mark, count) in @counts key mark { <i data-mark={mark} style.flex-grow={count}></i> }
    </div>
    <small>{@breakdown}</small>
  </a>
}
