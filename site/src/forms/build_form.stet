// The forms that add a build, and that change or delete one.
import router
import ../rules/builds { Build, BuildId }
import ../rules/choices { Choice }
import ../rules/edits { save_build }
import ../rules/offers { offers_for }
import ../store
import ./build_fields { BuildFields, successor }
import ./form_dialog { FormDialog }
import ./saver { fix_ticks, saver }

// The draft starts from `first_parent`, and stays as it is if that changes.
pub view NewBuildForm(first_parent: BuildId?, on.close) {
  var draft = successor(store.register.builds.first_where(it => it.id == first_parent))

  live offers = offers_for(store.lineage, store.register.bugs, @draft.parents)
  live ticks = fix_ticks(@offers)
  live form = saver(choices_in(@draft), ticks: @ticks, on.saved: on.close())

  fn save() {
    (build, copied, by) = (@draft, @ticks.ticked, store.author())
    id = @form.save("Added {build.name.trim()}.", it => {
      added = it.add_build(build, by)
      for offer in copied { it.copy_fix(offer.bug, offer.fix, added) }
      added
    }) else return

    if build.stage == :candidate { router.push("/builds/{id}") }
  }

  <FormDialog
    title="Add a build"
    accept="Add it"
    form={@form}
    on.accept={save()}
    on.close={on.close()}
  >
    <BuildFields key={@draft.id} draft={edit @draft} is_new={true}/>
    if not @offers.is_empty() {
      <fieldset>
        <legend>"Fixes that were copied into it"</legend>
        <div class="offers">
          for offer in @offers key (offer.bug, offer.fix) {
            <label>
              <input
                type="checkbox"
                checked={@ticks.is_ticked(offer)}
                on.change={@ticks.set(offer, checked)}
              />
              <span>
                "#{offer.bug} {offer.title} "
                <small>
                  "from {store.register.build_name(offer.fixed_in)}"
                  if offer.is_carried { ", as in its parent" }
                </small>
              </span>
            </label>
          }
        </div>
      </fieldset>
    }
  </FormDialog>
}

fn choices_in(build: Build) -> List<Choice> {
  build.parents.map(it => Choice.build(it)) + build.platforms.map(it => Choice.platform(it))
}

pub view EditBuildForm(build: Build, on.close) {
  var opened = build
  var draft = build

  live form = saver([Choice.build(build.id)] + choices_in(@draft), on.saved: on.close())

  fn save() {
    (was, typed) = (@opened, @draft)
    @form.save("Changed {typed.name.trim()}.", it => save_build(edit it, was, typed))
  }

  fn delete() {
    (id, by) = (build.id, store.author())
    @form.save("Deleted {build.name}.", it => it.remove_build(id, by)) else return
    router.replace("/builds")
  }

  <FormDialog
    title="Edit {build.name}"
    accept="Save"
    form={@form}
    on.accept={save()}
    on.close={on.close()}
  >
    <BuildFields key={@draft.id} draft={edit @draft} is_new={false}/>
    view other_button() {
      <button type="button" class="ghost danger" on.click={delete()}>"Delete build"</button>
    }
  </FormDialog>
}
