// Saves a form to just the things that were chosen in it, whatever other tabs have done meanwhile.
import widgets/toasts
import ../rules/choices { Choice, Pin, pin_of }
import ../rules/register { Refusal, Register }
import ../store

const lost = "Your form wasn't saved, since what it was about is no longer in the register."
const replaced = "Nothing was saved, since a bug, fix, build or platform in this form has been renumbered or replaced. Cancel, and open it again."

data Replaced {}

// `chosen` has to have every id that the form would save to.
pub helper saver(chosen: List<Choice>, on.saved) {
  // Why the last try wasn't saved, which FormDialog shows.
  pub var problem: Text? = none

  var pins = Map<Choice, Pin>()
  var last_seen = store.register

  task pin_choices {
    restart on chosen

    @pins = Map.of(chosen, it => (it, @pins.get(it) else pin_of(store.register, it)))
  }

  task follow_register {
    restart on store.register

    @last_seen = store.register
  }

  // A task misses a change that removes its view, so that's how such a change is known.
  task tell_if_lost {
    on_exit(() => if @last_seen != store.register { toasts.show(lost, kind: :error, duration: 0s) })

    loop { await sleep(24h) }
  }

  pub fn refuse(message: Str) { @problem = message }

  // Makes the change as one step of Undo. If it's refused, this sets `problem` and returns none.
  pub fn save<R: Owned>(
    summary: Str,
    make_change: pure fn(edit Register) -> R fails Refusal,
  ) -> ignorable R? {
    pinned = @pins
    outcome = store.change(summary, it => {
      if not pinned.all((choice, pin) => pin.is_same_as(pin_of(it, choice))) { fail Replaced {} }
      make_change(edit it)
    }) catch failure {
      refuse(match failure {
        Refusal(refusal) => refusal.message
        Replaced(_) => replaced
      })

      return none
    }

    @last_seen = store.register
    on.saved()
    outcome
  }
}
