// The lines of builds, each of which can be retired or brought back.
import locale
import ../parts/retired_badge { RetiredBadge }
import ../rules/lines { is_same_line, line_names }
import ../store

pub view LineList() {
  live names = line_names(store.register.builds)

  if @names.is_empty() { return }
  <section class="panel stack">
    <h2>"Lines"</h2>
    <p class="muted">
      "Retire a line that you've stopped working on, and it no longer keeps bugs open."
    </p>
    <ul class="lines" aria-label="Lines">
      for name in @names { <LineRow name={name}/> }
    </ul>
  </section>
}

view LineRow(name: Str) {
  live is_retired = store.register.is_retired(name)
  live verb = if @is_retired { "Bring back" } else { "Retire" }
  live still_current = store.current.filter(it => @is_retired and is_same_line(it.line, name))

  fn switch() {
    line = name
    if @is_retired {
      store.change_or_tell("Brought back {name}.", it => it.bring_back_line(line))
    } else {
      store.change_or_tell("Retired {name}.", it => it.retire_line(line))
    }
  }

  <li>
    <div>
      <strong>{name}</strong><RetiredBadge line={name}/>
      if not @still_current.is_empty() {
        <small class="muted">
          "Shipped, and still current: {locale.list(@still_current.map(it => it.name))}"
        </small>
      }
    </div>
    <button class="small" aria-label="{@verb} {name}" on.click={switch()}>{@verb}</button>
  </li>
}
