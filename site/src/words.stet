// Puts what the rules have worked out into sentences.
import locale
import ./rules/evidence { Report }
import ./rules/marks { Mark }
import ./rules/preview { Counts }
import ./rules/reasons { FixNews, Reason }
import ./rules/register { MergeRefusal, Register }
import ./rules/release { Verdict }

pub fn explain(register: Register, reason: Reason) -> Text {
  match reason {
    :seen_here => "A tester saw it in this build."
    :passed_here => "It has the fix, and passed a retest."
    :passed_without_fix => "It passed a retest, though no fix accounts for that."
    :seen_earlier(build) => "Seen in {register.build_name(build)}, and no fix holds here."
    :seen_on_other_platform(build, platform) => "Seen in {register.build_name(build)} on {register.platform_name(platform)}, and no fix holds here."
    :passed_earlier_without_fix(build) =>
      "It passed in {register.build_name(build)}, but no fix holds here."
    :never_seen_on_line => "Never seen in this build's history, but nothing rules it out."
    :fix_passed_nearby(build) =>
      "The same fix passed on this platform in {register.build_name(build)}."
    :fix_untested(build) => "It has the fix from {register.build_name(build)}, which is untried on this line and platform."
    :fix_failed_elsewhere(build) =>
      "It has the fix, but the bug came back in {register.build_name(build)}."
    :ruled_out(build) =>
      "The pass in {register.build_name(build)} shows that the bug came in elsewhere or later."
  }
}

pub fn tell_report(register: Register, report: Report, verb: Str) -> Text {
  "{verb} in {register.build_name(report.build)} on {register.platform_name(report.platform)}"
}

pub fn tell_news(register: Register, news: FixNews) -> Text {
  match news {
    :no_fix => "There's no fix yet."
    :failed(fixed_in, seen_in) => "Reopened: it was seen in {register.build_name(seen_in)}, after the fix from {register.build_name(fixed_in)}. It needs a new fix."
    :not_copied_on(fix) => "The fix from {register.build_name(fix.build)} was copied to an earlier build, but not to this one."
    :fixed_later(build) => "This build is from before the fix in {register.build_name(build)}."
    :not_here(fix) => "The fix from {register.build_name(fix.build)} hasn't reached this build."
  }
}

pub fn verdict_title(verdict: Verdict) -> Text {
  match verdict {
    :blocked(count) => "Blocked by {count.with_noun("bug", "bugs")}"
    :unproven(count) => "{count.with_noun("blocker", "blockers")} still to verify"
    :clear(0) => "Clear of blockers"
    :clear(count) => "Clear of blockers, {count} with no fix"
  }
}

pub table verdict_detail(verdict: Verdict) -> Text {
  :blocked(_)  => "A blocker is seen or presumed present in this build."
  :unproven(_) => "No blocker is thought to be here, but that's partly a presumption."
  :clear(_)    => "Every blocker in the register has passed a retest on each of this build's platforms."
}

// The mark whose color and icon a verdict borrows.
pub table verdict_sign(verdict: Verdict) -> Mark {
  :blocked(_)  => :seen
  :unproven(_) => :presumed_fixed
  :clear(_)    => :verified
}

pub fn tell_counts(counts: Counts) -> Text {
  kinds = [
    (counts.platforms, "platform", "platforms"),
    (counts.builds, "build", "builds"),
    (counts.bugs, "bug", "bugs"),
    (counts.reports, "report", "reports"),
    (counts.copies, "copy of a fix", "copies of fixes"),
  ]
  locale.list(kinds.filter(it => it.0 > 0).map(((count, one, many)) => count.with_noun(one, many)))
}

pub const damaged_file =
  "That file isn't a register from this page, or it's been damaged. Nothing has changed."

pub fn tell_refusal(refusal: MergeRefusal) -> Text {
  match refusal {
    :damaged => damaged_file
    :too_old => "That file was downloaded before this page could merge, so it can only be opened. Nothing has changed."
    :other_game => "That file is of a game that was started separately, so it can only be opened. Nothing has changed."
    :builds_clash(groups) => tell_clashes("builds", groups)
    :platforms_clash(groups) => tell_clashes("platforms", groups)
  }
}

fn tell_clashes(kind: Str, groups: [List<Text>]) -> Text {
  clashes = groups.map(
    names => "The file's {kind} {locale.list(names.map(it => "“{it}”"))} would become one here. "
  )
  "{clashes.join("")}Rename or delete one of them, or rename yours, and try again. Nothing has changed."
}
