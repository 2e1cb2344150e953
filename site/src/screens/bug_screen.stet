// One bug: where it is on the map, why, and which build to try next.
import icons { Icon }
import ../app { Missing, Shell }
import ../forms/bug_form { EditBugForm }
import ../forms/fix_form { NewFixForm }
import ../map/bug_map { BugMap }
import ../parts/badges { Legend, SeverityBadge }
import ../rules/builds { BuildId }
import ../rules/register { Bug, BugId }
import ../rules/states { state_of }
import ../rules/suggestions { Check, next_check }
import ../store
import ./history { History }
import ./inspector { Inspector }

view BugScreen(id: Int, edit build: Int? = none) at "/bugs/{id}" in Shell {
  match store.register.bug(BugId(id)) {
    some(bug) => <BugDetails
      key={id}
      bug={bug}
      asked_for={@build.map(it => BuildId(it))}
      on.select={@build = Int(value)}
    />
    none => <Missing what="bug"/>
  }
}

view BugDetails(bug: Bug, asked_for: BuildId?, on.select: BuildId) {
  var is_editing = false
  var is_fixing = false

  live state = state_of(store.lineage, bug.evidence, store.current)
  live check = next_check(store.lineage, store.retired, bug.evidence)

  // It opens at the suggestion, but doesn't follow it, or each result would move the buttons to
  // another build.
  var opened_at = @check?.build
  live selected = store.register.builds.first_where(it => it.id == (asked_for else @opened_at))
    else store.register.builds.last()

  // A fix is most likely in the newest build, unless the person has picked one where it could be.
  live likely_fixed_in = store.register.builds.last_where(
    it => it.id == asked_for and not bug.evidence.sightings.any(seen => seen.build == it.id)
  ) else store.register.builds.last()

  // At the top of the page, the last buttons can be below the window. In a window that's narrow
  // enough for bug_screen.css to put them under the map, showing them would hide the build.
  task show_buttons {
    restart on @selected?.id

    if @selected is not none and not Window.matches_media("(max-width: 62rem)") {
      Window.scroll_into_view("platforms")
    }
  }

  <title>"#{bug.id} {bug.title} · Bugs Across Builds"</title>
  <header>
    <hgroup>
      <h1>{bug.title}</h1>
      <p class="details">"#{bug.id} " <SeverityBadge severity={bug.severity}/> " {bug.details}"</p>
      <p class="state">{@state.label}</p>
    </hgroup>
    <button on.click={@is_editing = true}><Icon name={icons.pencil}/>"Edit"</button>
    <button class="primary" disabled={@selected is none} on.click={@is_fixing = true}>
      <Icon name={icons.wrench}/>"Log a fix"
    </button>
  </header>
  if @is_editing {
    <EditBugForm key={bug.id} bug={bug} on.close={@is_editing = false}/>
  }
  if @is_fixing and @likely_fixed_in is some(build) {
    <NewFixForm key={bug.id} bug={bug} first_build={build.id} on.close={@is_fixing = false}/>
  }
  <div class="bug-layout">
    <section class="panel stack" aria-label="Map">
      <Suggestion check={@check} selected={@selected?.id} on.show={on.select(value)}/>
      <BugMap
        bug={bug}
        selected={@selected?.id}
        suggested={@check?.build}
        on.select={on.select(value)}
      />
      <Legend/>
    </section>
    if @selected is some(build) { <Inspector key={bug.id} bug={bug} build={build}/> }
    <History bug={bug}/>
  </div>
}

view Suggestion(check: Check?, selected: BuildId?, on.show: BuildId) {
  <div class="suggestion">
    <Icon name={icons.crosshair}/>
    if check is some(next) {
      name = store.register.build_name(next.build)
      <p>
        <strong>"Check {name} on {store.register.platform_name(next.platform)} next. "</strong>
        if next.informs > 1 {
          "Whichever way it goes, you'll know more about at least {next.informs} builds."
        }
      </p>
      if selected != next.build {
        <button class="small" on.click={on.show(next.build)}>"Go to {name}"</button>
      }
    } else {
      <p>"There's nothing left that's worth checking."</p>
    }
  </div>
}
