// A bug register that works out which builds and platforms have each bug. This file has the frame
// that goes round every screen.
import calls { CallError }
import icons { Icon }
import router
import widgets/dialog
import widgets/toasts
import widgets/tooltips
import ./parts/storage_notice { StorageNotice }
import ./screens/board
import ./screens/bug_screen
import ./screens/build_screen
import ./screens/builds_screen
import ./screens/game_screen
import ./store

pub view Shell(children: view()) {
  live section = router.segments().first() else ""

  <div class="shell">
    <header>
      <a class="brand" href="/"><img src="/icon.svg" alt=""/>"Bugs Across Builds"</a>
      <nav>
        <a href="/" aria-current={if @section is "" | "bugs" { "page" }}>
          <Icon name={icons.bug}/>"Bugs"
        </a>
        <a href="/builds" aria-current={if @section == "builds" { "page" }}>
          <Icon name={icons.git_branch}/>"Builds"
        </a>
        <a href="/game" aria-current={if @section == "game" { "page" }}>
          <Icon name={icons.gamepad_2}/>"Game"
        </a>
      </nav>
      <div class="row">
        <button
          class="ghost icon"
          aria-label="Undo"
          data-tip="Undo"
          disabled={not store.can_undo}
          on.click={store.undo_change()}
        >
          <Icon name={icons.undo_2}/>
        </button>
        <button
          class="ghost icon"
          aria-label="Redo"
          data-tip="Redo"
          disabled={not store.can_redo}
          on.click={store.redo_change()}
        >
          <Icon name={icons.redo_2}/>
        </button>
      </div>
    </header>
    <main class="flow">
      <StorageNotice/>
      children()
    </main>
    <dialog.ConfirmDialog/>
    <toasts.ToastList/>
    <tooltips.Tooltips/>
  </div>
}

view NoSuchPage(_error: CallError) at else in Shell { <Missing what="page"/> }

pub view Missing(what: Str) {
  <title>"Not found · Bugs Across Builds"</title>
  <div class="empty">
    <Icon name={icons.ghost}/>
    <h1>"There's no such {what}"</h1>
    <a class="button" href="/">"Back to the bugs"</a>
  </div>
}
