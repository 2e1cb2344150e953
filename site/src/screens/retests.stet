// The retests that would settle the most doubt about a build.
import ../parts/badges { SeverityBadge }
import ../parts/fold_button { FoldButton, first_count }
import ../parts/platform_picker { PlatformPicker }
import ../parts/result_buttons { ResultButtons }
import ../rules/builds { Build, PlatformId }
import ../rules/marks { mark_of }
import ../rules/reasons { reason_for }
import ../rules/release { Retest, retests }
import ../store
import ../words

pub view Retests(build: Build, asked_for: PlatformId?, on.choose: PlatformId?) {
  var shows_all = false

  live platform = build.platforms.first_where(it => it == asked_for)
  live waiting = retests(store.lineage, store.register.bugs, build)
    .filter(retest => @platform is none or @platform == retest.platform)
  live shown = if @shows_all { @waiting } else { @waiting[..min(first_count, @waiting.size)] }
  live total = @waiting.sum(retest => retest.points)

  <section class="panel stack">
    <div class="row">
      <h2>"Retests that settle the most doubt"</h2>
      <PlatformPicker
        platforms={store.register.platforms_of(build)}
        chosen={@platform}
        on.choose={on.choose(value)}
      />
    </div>
    if @waiting.is_empty() {
      <p class="muted">"No doubt is left here. Every bug has been seen or verified."</p>
    } else {
      <p class="muted summary">
        "{@waiting.size.with_noun("retest", "retests")} would settle {@total.with_noun("point", "points")} of doubt. "
        "Weaker evidence and worse bugs score more."
      </p>
    }
    <ol class="retests" tabindex="-1">
      for retest in @shown key (retest.bug, retest.platform) {
        <RetestRow build={build} retest={retest} most={@waiting.first()?.points else 1}/>
      }
    </ol>
    <FoldButton total={@waiting.size} shows_all={edit @shows_all}/>
  </section>
}

view RetestRow(build: Build, retest: Retest, most: Int) {
  bug = store.register.bug(retest.bug) else return
  mark = mark_of(store.lineage, bug.evidence, build.id, retest.platform)
  reason = reason_for(store.lineage, bug.evidence, build.id, retest.platform)

  <li>
    <div class="points" data-tip="Points of doubt">
      <b>"{retest.points}"</b>
      <i style.width="{100 * retest.points / most}%"></i>
    </div>
    <div class="what">
      <h3>
        <a href="/bugs/{bug.id}?build={build.id}">"#{bug.id} {bug.title}"</a>
        " on {store.register.platform_name(retest.platform)}"
      </h3>
      <p>
        <SeverityBadge severity={bug.severity}/>
        <b data-mark={mark}>" {mark.label}. "</b>
        {words.explain(store.register, reason)}
      </p>
    </div>
    <ResultButtons bug={bug} build={build} platform={retest.platform}/>
  </li>
}
