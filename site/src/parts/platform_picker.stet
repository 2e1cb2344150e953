// Narrows a list to one platform.
import ../rules/builds { PlatformId }
import ../rules/register { Platform }

pub view PlatformPicker(platforms: [Platform], chosen: PlatformId?, on.choose: PlatformId?) {
  if platforms.size < 2 { return }
  <div class="segmented end" role="group" aria-label="Platform">
    <button aria-pressed={chosen is none} on.click={on.choose(none)}>"All platforms"</button>
    for platform in platforms {
      <button aria-pressed={chosen == platform.id} on.click={on.choose(platform.id)}>
        {platform.name}
      </button>
    }
  </div>
}
