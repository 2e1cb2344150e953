// The first screen: where every bug stands, and what to check next.
import icons { Icon }
import ../app { Shell }
import ../forms/bug_form { NewBugForm }
import ../forms/build_form { NewBuildForm }
import ../rules/register { Register }
import ../store
import ./highlights { Highlights }
import ./matrix { Matrix }

view Board() at "/" in Shell {
  var is_reporting = false
  var is_adding = false

  live game = store.register.game
  live newest = store.register.builds.last()

  <title>"{@game} · Bugs Across Builds"</title>
  <header>
    <hgroup><h1>{@game}</h1><p>{totals(store.register)}</p></hgroup>
    if @newest is not none {
      <button on.click={@is_adding = true}>
        <Icon name={icons.git_branch_plus}/>"Add a build"
      </button>
      <button class="primary" on.click={@is_reporting = true}>
        <Icon name={icons.plus}/>"Report a bug"
      </button>
    }
  </header>
  if store.is_first_visit { <Welcome/> }
  if @newest is some(build) {
    <Highlights/>
    <Matrix/>
    if @is_reporting {
      <NewBugForm first_build={build.id} on.close={@is_reporting = false}/>
    }
  } else {
    <FirstSteps on.add_build={@is_adding = true}/>
  }
  if @is_adding {
    <NewBuildForm first_parent={@newest?.id} on.close={@is_adding = false}/>
  }
}

fn totals(register: Register) -> Text {
  bugs = register.bugs.size.with_noun("bug", "bugs")
  builds = register.builds.size.with_noun("build", "builds")
  "{bugs} across {builds} and {register.platforms.size.with_noun("platform", "platforms")}"
}

view Welcome() {
  fn start() {
    game = store.new_game()
    store.change_or_tell("Started a new game.", it => it = copy game)
  }

  <p class="welcome">
    "Log what testers see and what gets fixed, and this page works out every other build. "
    "Try it on this made-up game, or "
    <button class="link" on.click={start()}>"start your own"</button>
    "."
  </p>
}

view FirstSteps(on.add_build) {
  <ol class="first-steps">
    <li class="panel">
      <h2>"Name your game"</h2>
      <p>"List the platforms that it runs on, too. Each is tracked by itself."</p>
      <a class="button" href="/game">"Set up the game"</a>
    </li>
    <li class="panel">
      <h2>"Add its builds"</h2>
      <p>"Start with the oldest that you still test, and say what each was built from."</p>
      <button class="primary" on.click={on.add_build()}>"Add a build"</button>
    </li>
    <li class="panel">
      <h2>"Report a bug"</h2>
      <p>"One sighting is enough for the page to mark every build, and suggest what to check."</p>
    </li>
  </ol>
}
