// The tester's name, the game's name and platforms, and the register as a file.
import browser
import icons { Icon }
import json
import router
import unicode
import uploads
import widgets/dialog
import widgets/toasts
import ../app { Shell }
import ../forms/saver { field_key }
import ../parts/storage_notice { SetAsideNotice }
import ../rules/files { read_register }
import ../rules/register { Platform, Register }
import ../store
import ../words
import ./merge_dialog { MergeButton }

view GameScreen() at "/game" in Shell {
  <title>"Game · Bugs Across Builds"</title>
  <header>
    <hgroup>
      <h1>"Game"</h1><p>"The register is kept in this browser, and is sent nowhere."</p>
    </hgroup>
  </header>
  <div class="columns settings">
    <section class="panel stack">
      <Names/>
      <Platforms/>
    </section>
    <section class="panel stack">
      <Sharing/>
      <StartOver/>
    </section>
  </div>
}

view Names() {
  fn rename_game(name: Text) {
    store.change_or_tell("Renamed the game.", it => it.rename_game(name))
  }

  <div class="stack own-name">
    <label>
      "Your name"
      <input
        placeholder="Optional"
        aria-describedby="name-hint"
        value={store.own_name}
        on.input={store.set_own_name(value)}
      />
    </label>
    <small class="muted" id="name-hint">
      "It goes on each sighting, pass and fix that you log in this browser."
    </small>
  </div>
  <label>
    "The game's name"
    <input key={field_key(:game)} value={store.register.game} on.change={rename_game(value)}/>
  </label>
}

view Platforms() {
  var new_platform = ""

  fn add_platform() {
    (name, by) = (@new_platform, store.author())
    _ = store.change("Added {name.trim()}.", it => it.add_platform(name, by)) catch refusal {
      toasts.show(refusal.message, kind: :error)
      return
    }

    @new_platform = ""
  }

  <h2>"Platforms"</h2>
  <ul class="platform-list" tabindex="-1">
    for platform in store.register.platforms {
      <PlatformRow key={field_key(:platform(platform.id))} platform={platform}/>
    }
  </ul>
  <form class="line" on.submit={add_platform()}>
    <input aria-label="New platform" placeholder="Another platform" value={edit @new_platform}/>
    <button>"Add platform"</button>
  </form>
  <small class="muted">"A new platform isn't added to the builds that you already have."</small>
}

view PlatformRow(platform: Platform) {
  fn rename(name: Text) {
    id = platform.id
    store.change_or_tell("Renamed {platform.name}.", it => it.rename_platform(id, name))
  }

  fn remove() {
    id = platform.id
    store.change_or_tell("Removed {platform.name}.", it => it.remove_platform(id))
  }

  <li class="line">
    <input aria-label="Name of {platform.name}" value={platform.name} on.change={rename(value)}/>
    <button
      class="ghost icon"
      aria-label="Remove {platform.name}"
      data-tip="Remove"
      on.click={remove()}
    >
      <Icon name={icons.trash_2}/>
    </button>
  </li>
}

view Sharing() {
  // Why the last file that was chosen, by either button, was refused.
  var problem: Text? = none

  <h2>"Back up and share"</h2>
  <p class="muted">
    "Download the whole register to keep it safe, or to hand it to other testers. "
    "Opening a file replaces yours. Merging one adds a tester's results to it."
  </p>
  <div class="row">
    <button on.click={download()}><Icon name={icons.download}/>"Download"</button>
    <OpenButton problem={edit @problem}/>
    <MergeButton problem={edit @problem}/>
  </div>
  if @problem is some(message) { <p class="alert danger" role="alert">{message}</p> }
  <SetAsideNotice/>
}

fn download() {
  store.save_example()
  tester = unicode.trim(store.own_name)
  name = if tester.is_empty() { "bug-register.json" } else { "bug-register-{tester}.json" }
  Files.download(File([json.encode(store.register)], name))
}

view OpenButton(edit problem: Text?) {
  action choose(file: File) {
    skip if running

    @problem = none
    text = await Files.read_text(file) else ""
    opened = read_register(text) else {
      @problem = words.damaged_file
      return
    }

    await replace_with(opened, "Opened {opened.game}.")
  }

  <uploads.FileButton
    accept=".json,application/json"
    multiple={false}
    on.files={for file in value { choose(file) }}
  >
    <Icon name={icons.upload}/>"Open a file"
  </uploads.FileButton>
}

view StartOver() {
  <h2>"Start over"</h2>
  <div class="row">
    <button on.click={await replace_with(store.new_game(), "Started a new game.")}>
      "Start a new game"
    </button>
    <button on.click={await replace_with(store.new_example(), "Loaded the example.")}>
      "Load the example"
    </button>
  </div>
}

fn replace_with(register: Register, summary: Str) {
  detail = "Undo can bring it back until you reload or close this tab, or change something in another. To keep it, download it first."
  if not store.is_first_visit
      and not await dialog.confirm(
        "Replace {store.register.game}?",
        detail: detail,
        accept: "Replace it",
        is_destructive: true,
      ) {
    return
  }

  store.change_or_tell(summary, it => it = copy register)
  router.push("/")
}
