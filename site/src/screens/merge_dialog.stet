// Takes a file to merge, shows what that would do, and then does it or not.
import browser
import icons { Icon }
import uploads
import widgets/dialog
import ../differences { differences }
import ../parts/badges { VerdictLabel }
import ../rules/files { read_as_written }
import ../rules/preview { Counts, Outcome, outcome_of }
import ../rules/register { Register }
import ../store
import ../words

// `problem` is set if the file can't be merged, and then there's no dialog.
pub view MergeButton(edit problem: Text?) {
  var merging: Register? = none

  action choose(file: File) {
    skip if running

    @problem = none
    text = await Files.read_text(file) else ""
    theirs = read_as_written(text) else {
      @problem = words.damaged_file
      return
    }

    match outcome_of(store.register, theirs) {
      :refused(refusal) => {
        @problem = words.tell_refusal(refusal)
        return
      }
      :nothing_new(after) => if after != store.register { store.keep_matches(theirs) }
      :brings(_, _) => {}
    }

    @merging = theirs
  }

  <uploads.FileButton
    accept=".json,application/json"
    multiple={false}
    on.files={for file in value { choose(file) }}
  >
    <Icon name={icons.git_merge}/>"Merge a file"
  </uploads.FileButton>
  if @merging is some(file) { <MergeDialog file={file} on.close={@merging = none}/> }
}

table title_of(outcome: Outcome) -> Str {
  :refused(_)     => "This file can't be merged"
  :nothing_new(_) => "Nothing new to merge"
  :brings(_, _)   => "Merge this file?"
}

view MergeDialog(file: Register, on.close) {
  // This follows the register, so it stays true if another tab changes that.
  live outcome = outcome_of(store.register, file)

  fn merge() {
    theirs = file

    // If it's refused, the register has just changed, and the dialog will give the reason.
    store.change("Merged a file.", it => it.merge(theirs)) catch _ { return }
    on.close()
  }

  <dialog.Dialog class="merge" aria-label="Merge a file" on.close={on.close()}>
    <h2 tabindex="-1" autofocus>{title_of(@outcome)}</h2>
    match @outcome {
      :refused(refusal) => <p class="alert danger" role="alert">{words.tell_refusal(refusal)}</p>
      :nothing_new(after) | :brings(_, after) => <div
        class="stack sections"
        tabindex="0"
        role="group"
        aria-label="Preview"
      >
        if @outcome is :brings(counts, _) {
          <Arrivals counts={counts} after={after} file={file}/>
          <Verdicts after={after}/>
        }
        <Differences after={after} file={file}/>
      </div>
    }
    <footer>
      if @outcome is :brings(_, _) {
        <button class="ghost" on.click={on.close()}>"Cancel"</button>
        <button class="primary" on.click={merge()}>"Merge"</button>
      } else {
        <button on.click={on.close()}>"Close"</button>
      }
    </footer>
  </dialog.Dialog>
}

view Arrivals(counts: Counts, after: Register, file: Register) {
  live bugs = preview.new_bugs(store.register, after, file)

  <section class="arrivals">
    <h3 class="eyebrow">"What comes in"</h3>
    <p>{words.tell_counts(counts)}</p>
    for (build, platform) in preview.gains(store.register, after) key (build, platform) {
      <p>"{after.build_name(build)} gains {after.platform_name(platform)}, for a new report."</p>
    }
  </section>
  if @bugs.is_empty() { return }
  <section class="new-bugs">
    <h3 class="eyebrow">"New bugs"</h3>
    <ul>
      for bug in @bugs {
        <li>
          <strong>
            if bug.in_file == bug.id { "#{bug.id}" } else { "#{bug.in_file} becomes #{bug.id}" }
          </strong>
          " {bug.title}"
          if bug.was_deleted {
            <small class="muted">" You deleted it, but it has a new report."</small>
          }
        </li>
      }
    </ul>
  </section>
}

view Verdicts(after: Register) {
  live changes = preview.verdict_changes(store.register, after)

  if @changes.is_empty() { return }
  <section class="verdicts">
    <h3 class="eyebrow">"Verdicts that change"</h3>
    <ul>
      for change in @changes {
        <li>
          <strong>{after.build_name(change.build)}</strong>
          <dl>
            <dt>"Before"</dt>
            <dd>
              match change.before {
                some(verdict) => <VerdictLabel verdict={verdict}/>
                none => "Not in your register"
              }
            </dd>
            <dt>"After"</dt>
            <dd><VerdictLabel verdict={change.after}/></dd>
          </dl>
        </li>
      }
    </ul>
  </section>
}

view Differences(after: Register, file: Register) {
  live found = differences(after, file)

  if @found.is_empty() { return }
  <section class="differences">
    <h3 class="eyebrow">
      "{@found.size.with_noun("difference", "differences")}, where yours stands"
    </h3>
    <ul>
      for at, it in @found key at {
        <li>
          <strong>{it.subject}</strong>
          <dl>
            <dt>"Yours"</dt>
            <dd><Value text={it.mine}/></dd>
            <dt>"The file's"</dt>
            <dd><Value text={it.theirs}/></dd>
          </dl>
        </li>
      }
    </ul>
  </section>
}

view Value(text: Str) {
  if text.is_empty() { <span class="muted">"None"</span> } else { {text} }
}
