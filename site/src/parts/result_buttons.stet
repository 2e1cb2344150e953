// The two buttons by which a tester says how a retest went.
import icons { Icon }
import ../rules/builds { Build, PlatformId }
import ../rules/marks { mark_of }
import ../rules/register { Bug, Finding }
import ../store

pub view ResultButtons(bug: Bug, build: Build, platform: PlatformId, note: Str = "", on.log) {
  live mark = mark_of(store.lineage, bug.evidence, build.id, platform)
  live subject = "#{bug.id} in {build.name} on {store.register.platform_name(platform)}"

  fn log(event: PointerEvent, was_seen: Bool) {
    // A double click is one result.
    if event.click_count > 1 { return }

    id = bug.id
    finding = Finding { build: build.id, platform, note, at: Clock.now(), by: store.author() }
    if was_seen {
      store.change_or_tell("Saw {@subject}.", it => it.log_sighting(id, finding))
    } else {
      store.change_or_tell("Passed {@subject}.", it => it.log_pass(id, finding))
    }

    on.log()
  }

  <div class="results">
    <button
      class="small"
      data-mark="seen"
      aria-label="Saw it: {@subject}"
      on.click={log(event, true)}
    >
      <Icon name={icons.bug}/>"Saw it"
    </button>
    // A build never changes, so a pass can't outweigh a sighting in the same one.
    <button
      class="small"
      data-mark="verified"
      aria-label="Passed: {@subject}"
      disabled={@mark is :seen | :verified}
      on.click={log(event, false)}
    >
      <Icon name={icons.check}/>"Passed"
    </button>
  </div>
}
