// The small signs that stand for a mark, a verdict or a severity.
import icons { Icon }
import ../rules/marks { Mark }
import ../rules/register { Severity }
import ../rules/release { Verdict }
import ../words

// What's been observed is solid and what's presumed is dashed, so color is never the only clue.
pub view MarkIcon(mark: Mark) {
  <span class="mark" data-mark={mark} aria-hidden="true">
    match mark {
      :seen | :presumed_present => <Icon name={icons.bug}/>
      :presumed_fixed => <Icon name={icons.wrench}/>
      :presumed_absent => <Icon name={icons.minus}/>
      :verified => <Icon name={icons.check}/>
    }
  </span>
}

pub view MarkLabel(mark: Mark) {
  <span class="mark-label" data-mark={mark}><MarkIcon mark={mark}/>{mark.label}</span>
}

pub view VerdictLabel(verdict: Verdict) {
  sign = words.verdict_sign(verdict)

  <strong class="mark-label" data-mark={sign}>
    <MarkIcon mark={sign}/>{words.verdict_title(verdict)}
  </strong>
}

// One pip for each of the game's platforms. It's none if the build isn't made for that one.
pub view Pips(marks: [Mark?]) {
  if marks.size < 2 { return }
  <span class="pips" aria-hidden="true">
    for at, mark in marks key at { <i data-mark={mark}></i> }
  </span>
}

pub view Legend(children: view()) {
  <p class="legend">
    for mark in Mark.all { <MarkLabel mark={mark}/> }
    children()
  </p>
}

pub view SeverityBadge(severity: Severity) {
  <span class="badge" class.danger={severity == :blocker} class.warning={severity == :major}>
    {severity.label}
  </span>
}
