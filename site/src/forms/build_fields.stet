// The fields of a build, whether it's new or being changed.
import text_search
import widgets/combobox { Combobox }
import ../rules/builds { Build, BuildId, PlatformId, Stage }
import ../rules/lines { is_same_line }
import ../store
import ./build_picker { BuildPicker }

// For a new build, naming a line makes its newest build the parent, until the person has chosen
// the parents. Otherwise a release could be left descending from main, with all of main's fixes.
pub view BuildFields(edit draft: Build, is_new: Bool) {
  var first = @draft
  var proposed = @draft

  live builds = store.register.builds
  live lines = Set.of(@builds.map(it => it.line)).into_list()
  live suggested = if @lines.has(@draft.line) {
    @lines
  } else {
    @lines.filter(line => text_search.contains(line, @draft.line))
  }

  fn set_line(line: Str) {
    @draft.line = line
    if not is_new or @draft.parents != @proposed.parents { return }

    was = replace(edit @proposed, proposal_for(line, @first))
    @draft.parents = @proposed.parents
    if @draft.platforms == was.platforms { @draft.platforms = @proposed.platforms }
    if @draft.stage == was.stage { @draft.stage = @proposed.stage }
  }

  fn set_platform(id: PlatformId, is_made: Bool) {
    ticked = @draft.platforms
    @draft.platforms = store.register.platforms
      .map(it => it.id)
      .filter(it => if it == id { is_made } else { ticked.has(it) })
  }

  <div class="pair">
    <label>"Name" <input autofocus autocomplete="off" value={edit @draft.name}/></label>
    <div class="line">
      <label for="line">"Line"</label>
      <Combobox
        id="line"
        text={@draft.line}
        options={@suggested}
        no_options="This starts a new line."
        on.input={set_line(value)}
        on.pick={set_line(value)}
      >
        view row(line) { {line} }
      </Combobox>
    </div>
  </div>
  if not @builds.is_empty() {
    <BuildPicker
      id="parents"
      label="Built from"
      hint="It inherits their bugs and fixes. Name two for a merge."
      offered={@builds.filter(it => is_new or not store.lineage.contains(it.id, @draft.id))}
      chosen={edit @draft.parents}
    />
  }
  <fieldset class="choices">
    <legend>"Made for"</legend>
    for platform in store.register.platforms {
      <label>
        <input
          type="checkbox"
          checked={@draft.platforms.has(platform.id)}
          on.change={set_platform(platform.id, checked)}
        />
        {platform.name}
      </label>
    }
  </fieldset>
  <fieldset class="choices">
    <legend>"Stage"</legend>
    for stage in Stage.all {
      <label>
        <input
          type="radio"
          name="stage"
          checked={@draft.stage == stage}
          on.change={@draft.stage = stage}
        />
        {stage.label}
      </label>
    }
  </fieldset>
}

// A new build is most likely the next on its parent's line, and much like it.
pub fn successor(parent: Build?) -> Build {
  all_platforms = store.register.platforms.map(it => it.id)
  first = Build { id: BuildId(0), name: "", line: "main", parents: [], platforms: all_platforms }
  from = parent else return first
  stage = if from.stage == :shipped { first.stage } else { from.stage }
  Build { ..first, line: from.line, parents: [from.id], platforms: from.platforms, stage }
}

// A new line branches from the build that the form was opened with.
fn proposal_for(line: Str, first: Build) -> Build {
  if is_same_line(line, first.line) { return first }
  newest = store.register.builds.last_where(it => is_same_line(it.line, line)) else return first
  successor(copy newest)
}
