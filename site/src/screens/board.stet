// The first screen: where every bug stands, and what to check next.
import ../app { Shell }
import ../store
import ./highlights { Highlights }
import ./matrix { Matrix }

view Board() at "/" in Shell {
  live register = store.register

  <title>"{@register.game} · Bugs Across Builds"</title>
  <header>
    <hgroup>
      <h1>{@register.game}</h1>
      <p>
        "{@register.bugs.size.with_noun("bug", "bugs")} across {@register.builds.size.with_noun("build", "builds")} and {@register.platforms.size.with_noun("platform", "platforms")}"
      </p>
    </hgroup>
  </header>
  <Highlights/>
  <Matrix/>
}
