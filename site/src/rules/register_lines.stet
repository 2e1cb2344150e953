// Retires a register's lines, and brings them back.
part of register

pub fn Register.is_retired(self, line: Str) -> Bool { is_retired(@retired_lines, line) }

// Retiring a line twice is the same as retiring it once.
pub fn Register.retire_line(edit self, line: Str) {
  claim if fails { identical(self, old self) }
  claim succeeds == has_line(@builds, line)

  // No build or report changes, and they're all that a mark or a verdict is worked out from.
  claim identical(self, Register { ..old self, retired_lines: @retired_lines })
  claim if succeeds {
    every other: Text {
      @is_retired(other) == ((old self).is_retired(other) or is_same_line(other, line))
    }
  }

  spelled = first_spelling(@builds, line) else fail Refusal.gone
  if not @is_retired(line) { @retired_lines.push(spelled) }
}

pub fn Register.bring_back_line(edit self, line: Str) {
  claim identical(self, Register { ..old self, retired_lines: @retired_lines })
  claim every other: Text {
    @is_retired(other) == ((old self).is_retired(other) and not is_same_line(other, line))
  }

  @retired_lines.retain(it => not is_same_line(it, line))
}

// Retiring a line and bringing it back leaves everything as it was.
pub proof fn bringing_back_restores(was: Register, line: Str) {
  require not was.is_retired(line)

  claim if there_and_back(was, line) returns now { identical(now, was) }
}

spec fn there_and_back(was: Register, line: Str) -> Register fails Refusal {
  var now = copy was
  now.retire_line(line)
  now.bring_back_line(line)
  now
}
