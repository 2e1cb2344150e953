// What the keyboard and the palette can do.
import router
import widgets/shortcuts { Command }
import ./rules/builds { BuildId }
import ./rules/register { BugId }
import ./store

pub type Action = search | help | undo | redo | bug(BugId) | build(BuildId)

pub const keyed: List<Command<Action>> = [
  Command { id: Action.search, label: "Go to a bug or a build", keys: "mod+k" },
  Command { id: Action.undo, label: "Undo", keys: "mod+z" },
  Command { id: Action.redo, label: "Redo", keys: "mod+shift+z" },
  Command { id: Action.help, label: "How the marks work", keys: "?" },
]

pub live places = store.register.bugs.map(it => Command {
  id: Action.bug(it.id),
  label: "#{it.id} {it.title}",
})
  + store.register.builds.reversed()
    .map(it => Command { id: Action.build(it.id), label: "Build {it.name}" })

pub var is_searching = false
pub var shows_help = false

pub fn run(action: Action) {
  close_dialogs()
  match action {
    :search => @is_searching = true
    :help => @shows_help = true
    :undo => store.undo_change()
    :redo => store.redo_change()
    :bug(id) => router.push("/bugs/{id}")
    :build(id) => router.push("/builds/{id}")
  }
}

pub fn close_dialogs() { (@is_searching, @shows_help) = (false, false) }
