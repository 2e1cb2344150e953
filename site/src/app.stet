// A bug register that works out which builds and platforms have each bug. This file has the frame
// that goes round every screen.
import calls { CallError }
import icons { Icon }
import router
import widgets/dialog
import widgets/shortcuts
import widgets/toasts
import widgets/tooltips
import ./commands
import ./parts/help { Help }
import ./parts/storage_notice { StorageNotice }
import ./screens/board
import ./screens/bug_screen
import ./screens/build_screen
import ./screens/builds_screen
import ./screens/game_screen
import ./store

pub view Shell(children: view()) {
  var listener = shortcuts.Listener()

  <div
    class="shell"
    on.keydown={if @listener.press(event, commands.keyed) is some(action) { commands.run(action) }}
  >
    <header>
      <a class="brand" href="/" aria-label="Bugs Across Builds">
        <img src="/icon.svg" alt=""/><span class="wide-only">"Bugs Across Builds"</span>
      </a>
      <Sections/>
      <div class="row tools">
        <Tool label="Go to a bug or a build" icon={icons.search} action={:search}/>
        <Tool label="Undo" icon={icons.undo_2} action={:undo} is_disabled={not store.can_undo}/>
        <Tool label="Redo" icon={icons.redo_2} action={:redo} is_disabled={not store.can_redo}/>
        <Tool label="How the marks work" icon={icons.circle_help} action={:help}/>
      </div>
    </header>
    <main class="flow">
      <StorageNotice/>
      children()
    </main>
    if commands.is_searching {
      <shortcuts.Palette
        commands={commands.places}
        on.run={commands.run(value)}
        on.close={commands.close_dialogs()}
      />
    }
    if commands.shows_help { <Help on.close={commands.close_dialogs()}/> }
    <dialog.ConfirmDialog/>
    <toasts.ToastList/>
    <tooltips.Tooltips/>
  </div>
}

view Sections() {
  live section = router.segments().first() else ""

  <nav>
    <a href="/" aria-current={if @section is "" | "bugs" { "page" }}>
      <Icon name={icons.bug}/>"Bugs"
    </a>
    <a href="/builds" aria-current={if @section == "builds" { "page" }}>
      <Icon name={icons.git_branch}/>"Builds"
    </a>
    <a href="/game" aria-current={if @section == "game" { "page" }}>
      <Icon name={icons.gamepad_2}/>"Game"
    </a>
  </nav>
}

view Tool(label: Str, icon: icons.Drawing, action: commands.Action, is_disabled: Bool = false) {
  <button
    class="ghost icon"
    aria-label={label}
    data-tip={label}
    disabled={is_disabled}
    on.click={commands.run(action)}
  >
    <Icon name={icon}/>
  </button>
}

view NoSuchPage(_error: CallError) at else in Shell { <Missing what="page"/> }

pub view Missing(what: Str) {
  <title>"Not found · Bugs Across Builds"</title>
  <div class="empty">
    <Icon name={icons.ghost}/>
    <h1>"There's no such {what}"</h1>
    <a class="button" href="/">"Back to the bugs"</a>
  </div>
}
