// Reads a register from a file or from the browser's storage, which anyone may have edited.
import fnv
import json
import ./origins { no_origin, stamp_limit }
import ./register { Register, upgraded }

// For a file that's opened.
pub fn read_register(text: Str) -> Register? { up_to_date(try read_as_written(text), text) }

// This checks the register's own rules, and leaves out the three other checks of a file. Those
// catch slips in editing, while the page wrote this text itself, and a newer page may have added a
// field. And refusing a file changes nothing, but refusing this hides the person's own work.
pub fn read_saved(text: Str) -> Register? { up_to_date(try json.try_decode<Register>(text), text) }

// A merge reads its file this way, so that one with no identity stays so, and is refused.
//
// A field that isn't known is refused. If it were skipped, a slip in its name would lose all that
// it held, since most fields have a default.
pub fn read_as_written(text: Str) -> Register? {
  register = json.decode_strict<Register>(text) catch _ { return none }
  is_sound = register.has_numbers_left() and (register.identity is none or has_origins(register))
  if is_sound { register } else { none }
}

// A merge couldn't recognize a thing that had lost its origin, and would double it.
fn has_origins(register: Register) -> Bool {
  platforms = Set.of(register.ledger.platforms.values())
  builds = Set.of(register.ledger.builds.values())
  register.bugs.all(bug => bug.origin != no_origin and not bug.evidence.origins().has(no_origin))
    and register.platforms.all(it => platforms.has(it.id))
    and register.builds.all(it => builds.has(it.id))
}

// An old register's identity comes from its text, so every tab and every visit agrees on it. Two
// old copies that have drifted apart become separate games, since they use one id for different
// things.
fn up_to_date(take register: Register, text: Str) -> Register {
  if register.identity is not none { return register }
  upgraded(register, Int(fnv.hash_64(text) % stamp_limit))
}
