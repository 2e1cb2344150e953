// Reads a register from a file, which anyone may have edited.
import json
import ./register { Register }

// A field that isn't known is refused. If it were skipped, a slip in its name would lose all that
// it held, since most fields have a default.
pub fn read_register(text: Str) -> Register? {
  register = json.decode_strict<Register>(text) catch _ { return none }
  if register.has_numbers_left() { register } else { none }
}
