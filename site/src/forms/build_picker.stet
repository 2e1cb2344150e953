// A field for choosing several builds by typing.
import text_search
import unicode
import widgets/combobox { MultiSelect, Option }
import ../rules/builds { Build, BuildId }

pub view BuildPicker(
  id: HtmlName,
  label: Str,
  hint: Str,
  offered: [Build],
  edit chosen: List<BuildId>,
) {
  var search = ""

  // Enter picks the first, so a build with just that name goes before the newer ones that contain
  // it.
  live options = offered
    .filter(it => text_search.contains(it.name, @search))
    .reversed()
    .sorted_by(it => unicode.name_key(it.name) != unicode.name_key(@search))
  live picked = @chosen.filter_map(id_chosen => offered.first_where(it => it.id == id_chosen))

  <div class="stack picker">
    <label for={id}>{label}</label>
    // With this pattern, the browser won't send the form while a name is waiting to be picked.
    <MultiSelect
      id={id}
      pattern=" *"
      title="Pick a build from the list, or leave this empty."
      chosen={@picked.map(it => option_of(it))}
      options={@options.map(it => option_of(it))}
      no_options="No build has that name."
      on.search={@search = value}
      on.change={@chosen = value.filter_map(it => it.value.to_int()).map(it => BuildId(it))}
    />
    <small class="muted">{hint}</small>
  </div>
}

fn option_of(build: Build) -> Option { Option { value: "{build.id}", label: build.name } }
