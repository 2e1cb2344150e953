// Warns when what's on the screen isn't what the browser has saved.
import browser
import router
import ../store

pub view StorageNotice() {
  // Leaving the page would lose what isn't saved, but going to another of its screens doesn't.
  live leaving = router.hold_before_leaving(store.has_save_failed, "Leave without saving?")

  task allow_other_screens {
    run while @leaving.is_held

    @leaving.go_on()
  }

  if store.is_unreadable {
    <p class="alert danger" role="alert">
      <span>
        "The register that's saved here can't be read, so you're seeing the example. Before you change anything, "
        <DownloadButton storage_key={store.storage_key}/>
        "."
      </span>
    </p>
  }
  if store.has_save_failed {
    <p class="alert danger" role="alert">
      <span>
        "This browser couldn't save your last change. To keep it, "
        <a href="/game">"download the register"</a>
        "."
      </span>
    </p>
  }
}

// The slot moves a register that it couldn't read to this key, when it saves over it.
const set_aside_key = "{store.storage_key}.unread"

pub view SetAsideNotice() {
  var has_one = false

  task look {
    restart on store.is_unreadable

    @has_one = not store.is_unreadable and Storage.get(:local, set_aside_key) is not none
  }

  if not @has_one { return }
  <p class="muted">
    "An earlier register couldn't be read, and has been set aside. You can still "
    <DownloadButton storage_key={set_aside_key}/>
    "."
  </p>
}

view DownloadButton(storage_key: Str) {
  fn download() {
    text = Storage.get(:local, storage_key) else return
    Files.download(File([text], "unreadable-register.json"))
  }

  <button class="link" on.click={download()}>"download what was saved"</button>
}
