// The forms that add a build, and that change or delete one.
import router
import ../rules/builds { Build }
import ../rules/edits { save_build }
import ../rules/evidence { ReportId }
import ../rules/offers { Offer, offers_for }
import ../rules/register { BugId }
import ../store
import ./build_fields { BuildFields, successor }
import ./form_dialog { FormDialog }

pub view NewBuildForm(parent: Build?, on.close) {
  var draft = successor(parent)
  var ticks = Map<(BugId, ReportId), Bool>()
  var problem: Text? = none

  live offers = offers_for(store.lineage, store.register.bugs, @draft.parents)

  fn is_ticked(offer: Offer) -> Bool { @ticks.get((offer.bug, offer.fix)) else offer.is_carried }

  fn save() {
    (build, copied, by) = (@draft, @offers.filter(offer => is_ticked(offer)), store.author())
    id = store.change("Added {build.name.trim()}.", it => {
      added = it.add_build(build, by)
      for offer in copied { it.copy_fix(offer.bug, offer.fix, added) }
      added
    }) catch refusal {
      @problem = refusal.message
      return
    }

    on.close()
    if build.stage == :candidate { router.push("/builds/{id}") }
  }

  <FormDialog
    title="Add a build"
    accept="Add it"
    problem={@problem}
    on.accept={save()}
    on.close={on.close()}
  >
    <BuildFields key={@draft.id} draft={edit @draft} is_new={true}/>
    if not @offers.is_empty() {
      <fieldset>
        <legend>"Fixes that were copied into it"</legend>
        <div class="offers">
          for offer in @offers key (offer.bug, offer.fix) {
            <label>
              <input
                type="checkbox"
                checked={is_ticked(offer)}
                on.change={@ticks[(offer.bug, offer.fix)] = checked}
              />
              <span>
                "#{offer.bug} {offer.title} "
                <small>
                  "from {store.register.build_name(offer.fixed_in)}"
                  if offer.is_carried { ", as in its parent" }
                </small>
              </span>
            </label>
          }
        </div>
      </fieldset>
    }
  </FormDialog>
}

pub view EditBuildForm(build: Build, on.close) {
  var opened = build
  var draft = build
  var problem: Text? = none

  fn save() {
    (was, typed) = (@opened, @draft)
    store.change(
      "Changed {typed.name.trim()}.",
      it => save_build(edit it, was, typed),
    ) catch refusal {
      @problem = refusal.message
      return
    }

    on.close()
  }

  fn delete() {
    (id, by) = (build.id, store.author())
    store.change("Deleted {build.name}.", it => it.remove_build(id, by)) catch refusal {
      @problem = refusal.message
      return
    }

    router.replace("/builds")
  }

  <FormDialog
    title="Edit {build.name}"
    accept="Save"
    problem={@problem}
    on.accept={save()}
    on.close={on.close()}
  >
    <BuildFields key={@draft.id} draft={edit @draft} is_new={false}/>
    view other_button() {
      <button type="button" class="ghost danger" on.click={delete()}>"Delete build"</button>
    }
  </FormDialog>
}
