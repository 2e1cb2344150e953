// One build, as someone who has to decide whether to ship it sees it.
import icons { Icon }
import locale
import ../app { Missing, Shell }
import ../forms/build_form { EditBuildForm, NewBuildForm }
import ../parts/badges { MarkIcon, MarkLabel }
import ../parts/fold_button { FoldButton, first_count }
import ../parts/news { News }
import ../rules/builds { Build, BuildId, PlatformId }
import ../rules/marks { mark_of }
import ../rules/register { Bug }
import ../rules/release
import ../store
import ../words
import ./build_bugs { BuildBugs }
import ./retests { Retests }

view BuildScreen(id: Int, edit platform: Int? = none) at "/builds/{id}" in Shell {
  match store.register.build(BuildId(id)) {
    some(build) => <BuildDetails
      build={build}
      asked_for={@platform.map(it => PlatformId(it))}
      on.choose={@platform = value.map(it => Int(it))}
    />
    none => <Missing what="build"/>
  }
}

view BuildDetails(build: Build, asked_for: PlatformId?, on.choose: PlatformId?) {
  var is_editing = false
  var is_adding = false

  <title>"{build.name} · Bugs Across Builds"</title>
  <header>
    <hgroup><h1>{build.name}</h1><p class="origin"><Origin build={build}/></p></hgroup>
    <button on.click={@is_editing = true}><Icon name={icons.pencil}/>"Edit"</button>
    <button class="primary" on.click={@is_adding = true}>
      <Icon name={icons.plus}/>"Add the next build"
    </button>
  </header>
  if @is_editing {
    <EditBuildForm key={build.id} build={build} on.close={@is_editing = false}/>
  }
  if @is_adding {
    <NewBuildForm key={build.id} first_parent={build.id} on.close={@is_adding = false}/>
  }
  <Verdict build={build}/>
  <div class="build-layout">
    <Blockers build={build}/>
    <Retests build={build} asked_for={asked_for} on.choose={on.choose(value)}/>
  </div>
  <BuildBugs build={build}/>
}

view Origin(build: Build) {
  platforms = locale.list(store.register.platforms_of(build).map(it => it.name))

  "{build.stage.label} for {platforms}, on the {build.line} line"
  if store.register.is_retired(build.line) { ", which is " <strong>"retired"</strong> }
  for at, parent in build.parents key at {
    if at == 0 { ". Built from " } else { " and " }
    <a href="/builds/{parent}">{store.register.build_name(parent)}</a>
  }
  "."
}

view Verdict(build: Build) {
  live verdict = release.verdict(store.lineage, store.register.bugs, build)

  <div class="verdict" role="status" data-mark={words.verdict_sign(@verdict)}>
    <MarkIcon mark={words.verdict_sign(@verdict)}/>
    <div><h2>{words.verdict_title(@verdict)}</h2><p>{words.verdict_detail(@verdict)}</p></div>
  </div>
}

view Blockers(build: Build) {
  var shows_all = false

  live blockers = release.blockers(store.lineage, store.register.bugs, build)
  live to_verify = release.still_to_verify(store.lineage, store.register.bugs, build)
  live shown = if @shows_all { @to_verify } else { @to_verify[..min(first_count, @to_verify.size)] }
  live with_no_fix = release.passed_with_no_fix(store.lineage, store.register.bugs, build)

  <section class="panel stack">
    <h2>"Blockers"</h2>
    if @blockers.is_empty() {
      <p class="muted">"No blocker is seen or presumed present here."</p>
    }
    for bug in @blockers {
      <article class="blocker">
        <h3><BugLink bug={bug} build={build}/></h3>
        <PlatformMarks bug={bug} build={build}/>
        <News bug={bug} build={build}/>
      </article>
    }
    <BlockerList title="Still to verify" bugs={@shown} build={build}/>
    <FoldButton total={@to_verify.size} shows_all={edit @shows_all}/>
    <BlockerList title="Passed with no fix" bugs={@with_no_fix} build={build}/>
  </section>
}

view BlockerList(title: Str, bugs: [Bug], build: Build) {
  if bugs.is_empty() { return }
  <h3 class="eyebrow list-title">{title}</h3>
  for bug in bugs {
    <article class="blocker">
      <h4><BugLink bug={bug} build={build}/></h4>
      <PlatformMarks bug={bug} build={build}/>
    </article>
  }
}

view BugLink(bug: Bug, build: Build) {
  <a href="/bugs/{bug.id}?build={build.id}">"#{bug.id} {bug.title}"</a>
}

view PlatformMarks(bug: Bug, build: Build) {
  <dl>
    for platform in store.register.platforms_of(build) {
      <div>
        <dt>{platform.name}</dt>
        <dd><MarkLabel mark={mark_of(store.lineage, bug.evidence, build.id, platform.id)}/></dd>
      </div>
    }
  </dl>
}
