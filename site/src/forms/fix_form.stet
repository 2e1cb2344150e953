// The forms that log a fix notice, and that change where a fix has been copied.
import locale
import ../rules/builds { Build, BuildId }
import ../rules/choices { Choice }
import ../rules/evidence { Fix, ReportId }
import ../rules/reach { reach_of }
import ../rules/register { Bug }
import ../store
import ./build_picker { BuildPicker }
import ./form_dialog { BuildSelect, FormDialog }
import ./saver { saver }

pub view NewFixForm(bug: Bug, first_build: BuildId, on.close) {
  var build = first_build
  var copies = List<BuildId>()
  var note = ""

  // A build that descends from the fix has no need of a copy.
  live needed = @copies.filter(it => not store.lineage.contains(it, @build))
  live draft = Fix {
    id: ReportId(0),
    build: @build,
    copies: @needed,
    note: @note,
    at: Moment.from_ms(0),
  }

  live form = saver(
    [Choice.bug(bug.id), :build(@build)] + @copies.map(it => Choice.build(it)),
    on.saved: on.close(),
  )

  fn save() {
    (id, fix, now, by) = (bug.id, @draft, Clock.now(), store.author())
    @form.save("Logged a fix for #{id}.", it => {
      _ = it.log_fix(id, fix.build, fix.copies, fix.note, now, by)
    })
  }

  <FormDialog
    title="Log a fix for #{bug.id}"
    accept="Log the fix"
    form={@form}
    on.accept={save()}
    on.close={on.close()}
  >
    <BuildSelect label="First build with the fix" build={edit @build}/>
    <Copies bug={bug} draft={@draft} copies={edit @copies}/>
    <label>"What changed" <input autocomplete="off" value={edit @note}/></label>
  </FormDialog>
}

pub view CopiesForm(bug: Bug, fix: Fix, on.close) {
  var copies = fix.copies

  // Only the differences are saved, so that a copy that another tab has made meanwhile is kept.
  var first_copies = fix.copies

  live builds = (@first_copies + @copies).map(it => Choice.build(it))
  live form = saver([Choice.bug(bug.id), :fix(bug.id, fix.id)] + @builds, on.saved: on.close())

  fn save() {
    (id, fix_id, by) = (bug.id, fix.id, store.author())
    added = @copies.filter(it => not @first_copies.has(it))
    dropped = @first_copies.filter(it => not @copies.has(it))
    @form.save("Changed where the fix for #{id} is copied.", it => {
      for build in added { it.copy_fix(id, fix_id, build) }
      for build in dropped { it.withdraw_copy(id, fix_id, build, by) }
    })
  }

  <FormDialog
    title="Copies of the fix from {store.register.build_name(fix.build)}"
    accept="Save"
    form={@form}
    on.accept={save()}
    on.close={on.close()}
  >
    <Copies bug={bug} draft={Fix { ..fix, copies: @copies }} copies={edit @copies}/>
  </FormDialog>
}

// The field for a fix's copies, and what would come of saving it.
view Copies(bug: Bug, draft: Fix, edit copies: List<BuildId>) {
  live reach = reach_of(store.lineage, bug.evidence, draft)
  live missed = @reach.stops_short_of

  <BuildPicker
    id="copies"
    label="Also copied to"
    hint="A copy counts in just the builds that are named here."
    offered={store.register.builds.filter(it => not store.lineage.contains(it.id, draft.build))}
    chosen={edit @copies}
  />
  <div class="stack outcome" role="status">
    <p>"It will count in {names(@reach.counts_in)}."</p>
    if not @missed.is_empty() {
      <p>
        "It won't count in {names(@missed)}, further down from a copy. "
        <button type="button" class="link" on.click={@copies += @missed.map(it => it.id)}>
          "Copy it there too"
        </button>
      </p>
    }
    if not @reach.reopened_in.is_empty() {
      <p class="danger">
        "The bug has been seen after this fix, so it's reopened in {names(@reach.reopened_in)}."
      </p>
    }
  </div>
}

const most_names = 8

fn names(builds: [Build]) -> Text {
  all = builds.map(it => it.name)
  if all.size <= most_names { return locale.list(all) }
  locale.list(all[..most_names - 1] + ["{all.size - most_names + 1} more"])
}
