// The forms that report a bug, and that change or delete one.
import router
import ../rules/builds { BuildId, PlatformId }
import ../rules/choices { Choice }
import ../rules/edits { save_bug }
import ../rules/register { Bug, Description, Finding, Refusal, Severity }
import ../store
import ./form_dialog { BuildSelect, FormDialog }
import ./saver { saver }

pub view NewBugForm(first_build: BuildId, on.close) {
  var description = Description { title: "", severity: :major }
  var build = first_build
  var platform: PlatformId? = none

  // This outlasts a build that has only one platform.
  var last_clicked: PlatformId? = none

  live platforms = store.register.build(@build).map(it => store.register.platforms_of(it)) else []
  live form = saver(
    [Choice.build(@build)] + (@platform.map(it => [Choice.platform(it)]) else []),
    on.saved: on.close(),
  )

  // A build's only platform needs no picking. That's settled as the build is chosen, or another
  // tab's edit of the build could move the sighting to a different platform.
  task settle_platform {
    restart on @build

    @platform = if @platforms.size == 1 { @platforms[0].id } else { @last_clicked }
  }

  fn save() {
    // What was picked for one build may not exist for the next.
    seen_on = @platforms.first_where(it => it.id == @platform)?.id else {
      is_gone = store.register.build(@build) is none
      @form.refuse(
        if is_gone { Refusal.gone.message } else { "Say which platform it was seen on." }
      )
      return
    }

    described = @description
    finding = Finding { build: @build, platform: seen_on, at: Clock.now(), by: store.author() }
    id = @form.save("Reported “{described.title.trim()}”.", it => {
      added = it.add_bug(described, finding.by)
      it.log_sighting(added, finding)
      added
    }) else return

    router.push("/bugs/{id}?build={finding.build}")
  }

  <FormDialog
    title="Report a bug"
    accept="Report it"
    form={@form}
    on.accept={save()}
    on.close={on.close()}
  >
    <BugFields description={edit @description}/>
    <BuildSelect label="Seen in" build={edit @build}/>
    <fieldset class="choices">
      <legend>"Seen on"</legend>
      for each in @platforms {
        <label>
          <input
            type="radio"
            name="platform"
            checked={@platform == each.id}
            on.change={(@platform, @last_clicked) = (each.id, each.id)}
          />
          {each.name}
        </label>
      }
    </fieldset>
  </FormDialog>
}

pub view EditBugForm(bug: Bug, on.close) {
  var opened = Description { title: bug.title, severity: bug.severity, details: bug.details }
  var description = @opened

  live form = saver([:bug(bug.id)], on.saved: on.close())

  fn save() {
    (id, was, typed) = (bug.id, @opened, @description)
    @form.save("Changed #{id}.", it => save_bug(edit it, id, was, typed))
  }

  fn delete() {
    id = bug.id
    @form.save("Deleted #{id}.", it => it.remove_bug(id)) else return
    router.replace("/")
  }

  <FormDialog
    title="Edit #{bug.id}"
    accept="Save"
    form={@form}
    on.accept={save()}
    on.close={on.close()}
  >
    <BugFields description={edit @description}/>
    view other_button() {
      <button type="button" class="ghost danger" on.click={delete()}>"Delete bug"</button>
    }
  </FormDialog>
}

view BugFields(edit description: Description) {
  <label>"Title" <input autofocus autocomplete="off" value={edit @description.title}/></label>
  <label>
    "How to make it happen" <textarea rows="2" value={edit @description.details}></textarea>
  </label>
  <fieldset class="choices">
    <legend>"Severity"</legend>
    for each in Severity.all {
      <label>
        <input
          type="radio"
          name="severity"
          checked={@description.severity == each}
          on.change={@description.severity = each}
        />
        {each.label}
      </label>
    }
  </fieldset>
}
