// Saves a form to just the things that were chosen in it. While it's open, another tab can delete
// one of those, or give its id to something else. All that guards against this is here.
//
// A new form has to:
// 1. Make a `saver`, with every id that it would save to, and hand that to its FormDialog.
// 2. Change the register only by that saver's `save`.
// 3. Be opened by a var in a view that's drawn only while the form's subject is there, as
//    BuildDetails is. If the var outlasted that, the form would open again on the next thing to be
//    given the id.
// 4. Have a case of `Form` in choices.tests, which replaces each kind of thing under it.
//
// A lone field that saves itself needs just `key={field_key(…)}`.
import widgets/toasts
import ../rules/choices { Choice, Pin, pin_of }
import ../rules/offers { Offer }
import ../rules/origins { ReportOf }
import ../rules/register { Refusal, Register }
import ../store

const lost = "Your form wasn't saved, since what it was about is no longer in the register."
const replaced = "Nothing was saved, since a bug, fix, build or platform in this form has been renumbered or replaced. Cancel, and open it again."
const tick_lost = "Nothing was saved, since a fix that you ticked is no longer in the register."

data Replaced {}

// The fixes that are ticked in `ticks` count as chosen too.
pub helper saver(chosen: List<Choice>, ticks: fix_ticks? = none, on.saved) {
  // Why the last try wasn't saved, which FormDialog shows.
  pub var problem: Text? = none

  var pins = Map<Choice, Pin>()
  var last_seen = store.register

  live choices = chosen + (ticks?.choices else [])

  task pin_choices {
    restart on @choices

    @pins = Map.of(@choices, it => (it, @pins.get(it) else pin_of(store.register, it)))
  }

  task follow_register {
    restart on store.register

    @last_seen = store.register
  }

  // A task misses a change that removes its view, so that's how such a change is known.
  task tell_if_lost {
    on_exit(() => if @last_seen != store.register { toasts.show(lost, kind: :error, duration: 0s) })

    // The task has to last as long as the form, for that to run as the form goes.
    await until false
  }

  pub fn refuse(message: Str) { @problem = message }

  // Makes the change as one step of Undo. If it's refused, this sets `problem` and returns none.
  pub fn save<R: Owned>(
    summary: Str,
    make_change: pure fn(edit Register) -> R fails Refusal,
  ) -> ignorable R? {
    if ticks is some(fixes) and fixes.forget_lost() {
      refuse(tick_lost)
      return none
    }

    pinned = @pins
    outcome = store.change(summary, it => {
      if not pinned.all((choice, pin) => pin.is_same_as(pin_of(it, choice))) { fail Replaced {} }
      make_change(edit it)
    }) catch failure {
      refuse(match failure {
        Refusal(refusal) => refusal.message
        Replaced(_) => replaced
      })

      return none
    }

    @last_seen = store.register
    on.saved()
    outcome
  }
}

// Which of `offers` are ticked. A tick goes by origin, so it stays with a fix that's renumbered.
pub helper fix_ticks(offers: [Offer]) {
  var by_hand = Map<ReportOf, Bool>()

  pub live ticked = offers.filter(offer => is_ticked(offer))
  pub live choices = @ticked.flat_map(it => [Choice.bug(it.bug), :fix(it.bug, it.fix)])

  pub fn is_ticked(offer: Offer) -> Bool { @by_hand.get(offer.origin) else offer.is_carried }
  pub fn set(offer: Offer, is_on: Bool) { @by_hand[offer.origin] = is_on }

  // Returns whether a fix that was ticked has left the register. It has left the list too, where it
  // can't be unticked, so its tick is dropped here and the next try can save.
  pub fn forget_lost() -> Bool {
    if not @by_hand.any((fix, is_on) => is_on and not has_fix(fix)) { return false }
    @by_hand.retain((fix, _) => has_fix(fix))
    true
  }
}

fn has_fix(fix: ReportOf) -> Bool {
  store.register.bug_from(fix.bug) is some(bug)
    and bug.evidence.fixes.any(it => it.origin == fix.report)
}

// A field with this key starts afresh once `choice` stands for something else, so what was half
// typed in it is dropped.
pub fn field_key(choice: Choice) -> Pin { pin_of(store.register, choice) }
