// Goes after a line's name, and shows only if the line is retired.
import ../store

pub view RetiredBadge(line: Str) {
  if store.register.is_retired(line) { " " <span class="badge">"retired"</span> }
}
