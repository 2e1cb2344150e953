// Saves a form to just the things that were chosen in it, whatever other tabs have done meanwhile.
import widgets/toasts
import ../rules/choices { Choice, Pin, pin_of }
import ../rules/register { Refusal, Register }
import ../store

const lost = "Your form wasn't saved, since what it was about is no longer in the register."

// `chosen` has to have every id that the form would save to.
pub helper saver(chosen: List<Choice>) {
  var pins = Map<Choice, Pin>()
  var last_seen = store.register

  task pin_choices {
    restart on chosen

    @pins = Map.of(chosen, it => (it, @pins.get(it) else pin_of(store.register, it)))
  }

  task follow_register {
    restart on store.register

    @last_seen = store.register
  }

  // A task misses a change that removes its view, so that's how such a change is known.
  task tell_if_lost {
    on_exit(() => if @last_seen != store.register { toasts.show(lost, kind: :error, duration: 0s) })

    loop { await sleep(24h) }
  }

  pub fn save<R: Owned>(summary: Str, make_change: pure fn(edit Register) -> R fails Refusal) -> R
      fails Refusal {
    pinned = @pins
    outcome = store.change(summary, it => {
      if not pinned.all((choice, pin) => pin.is_same_as(pin_of(it, choice))) {
        fail Refusal.replaced
      }

      make_change(edit it)
    })

    @last_seen = store.register
    outcome
  }
}
