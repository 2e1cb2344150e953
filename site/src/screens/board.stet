// The first screen: where every bug stands, and what to check next.
import icons { Icon }
import ../app { Shell }
import ../forms/bug_form { NewBugForm }
import ../store
import ./highlights { Highlights }
import ./matrix { Matrix }

view Board() at "/" in Shell {
  var is_reporting = false

  live register = store.register

  <title>"{@register.game} · Bugs Across Builds"</title>
  <header>
    <hgroup>
      <h1>{@register.game}</h1>
      <p>
        "{@register.bugs.size.with_noun("bug", "bugs")} across {@register.builds.size.with_noun("build", "builds")} and {@register.platforms.size.with_noun("platform", "platforms")}"
      </p>
    </hgroup>
    if not @register.builds.is_empty() {
      <button class="primary" on.click={@is_reporting = true}>
        <Icon name={icons.plus}/>"Report a bug"
      </button>
    }
  </header>
  <Highlights/>
  <Matrix/>
  if @is_reporting and @register.builds.last() is some(newest) {
    <NewBugForm key={1} first_build={newest.id} on.close={@is_reporting = false}/>
  }
}
