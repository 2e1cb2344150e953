// Warns when what's on the screen isn't what the browser has saved.
import browser
import ../store

pub view StorageNotice() {
  if store.is_unreadable {
    <p class="alert danger" role="alert">
      <span>
        "The register that's saved here can't be read, so you're seeing the example. Before you change anything, "
        <button class="link" on.click={download()}>"download what was saved"</button>
        "."
      </span>
    </p>
  }
  if store.has_save_failed {
    <p class="alert danger" role="alert">
      <span>
        "This browser couldn't save your last change. To keep it, "
        <a href="/game">"download the register"</a>
        "."
      </span>
    </p>
  }
}

fn download() {
  text = Storage.get(:local, store.storage_key) else return
  Files.download(File([text], "unreadable-register.json"))
}
