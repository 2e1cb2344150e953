// The frame and the fields that the forms share.
import router
import widgets/dialog
import ../rules/builds { BuildId }
import ../rules/rows { rows_of }
import ../store
import ./saver { saver }

const question = "Leave without saving this form?"

// A click outside doesn't close it, since that would lose what's been typed.
pub view FormDialog(
  title: Str,
  accept: Str,
  form: saver,
  on.accept,
  on.close,
  children: view(),
  other_button: view(),
) {
  var is_touched = false

  task keep_typing {
    run while @is_touched

    await router.ask_before_leaving(question)
  }

  action escape() {
    skip if running

    may_close = not @is_touched
      or await dialog.confirm(
        question,
        accept: "Leave",
        decline: "Keep editing",
        is_destructive: true,
      )
    if may_close { await on.close() }
  }

  <dialog.AlertDialog role="dialog" class="form-dialog" aria-label={title} on.close={escape()}>
    <form on.submit={on.accept()} on.input={@is_touched = true}>
      <h2>{title}</h2>
      children()
      if form.problem is some(message) { <p class="alert danger" role="alert">{message}</p> }
      <footer>
        other_button()
        <button type="button" class="ghost end" on.click={on.close()}>"Cancel"</button>
        <button class="primary">{accept}</button>
      </footer>
    </form>
  </dialog.AlertDialog>
}

pub view BuildSelect(label: Str, edit build: BuildId) {
  <label>
    {label}
    <select value={Int(@build)} on.change={@build = BuildId(value)}>
      for at, row in rows_of(store.lineage) key at {
        <optgroup label={row.line}>
          for each in row.builds.reversed() { <option value={Int(each.id)}>{each.name}</option> }
        </optgroup>
      }
    </select>
  </label>
}
