// Everything that's been logged about a bug, with the newest first.
import icons { Icon }
import locale
import widgets/relative_time { RelativeTime }
import ../forms/fix_form { CopiesForm }
import ../parts/badges { MarkIcon }
import ../rules/evidence { Fix, Report, ReportId }
import ../rules/marks { Mark, is_outweighed }
import ../rules/register { Bug }
import ../store
import ../words

data Entry {
  key id: ReportId,
  sign: Mark,
  headline: Text,
  note: Text,
  at: Moment,
  by: Text,
  is_outweighed: Bool = false,
  fix: Fix? = none,
}

fn entries_of(bug: Bug) -> List<Entry> {
  sightings = bug.evidence.sightings.map(it => report_entry(it, :seen, "Seen"))
  passes = bug.evidence.passes.map(it => Entry {
    ..report_entry(it, :verified, "Passed"),
    is_outweighed: is_outweighed(store.lineage, bug.evidence, it),
  })

  fixes = bug.evidence.fixes.map(fix => fix_entry(fix))
  (sightings + passes + fixes).sorted_by(entry => entry.id).reversed()
}

fn report_entry(report: Report, sign: Mark, verb: Str) -> Entry {
  headline = words.tell_report(store.register, report, verb)
  Entry { id: report.id, sign, headline, note: report.note, at: report.at, by: report.by }
}

fn fix_entry(fix: Fix) -> Entry {
  var headline = "Fixed in {store.register.build_name(fix.build)}"
  if not fix.copies.is_empty() {
    headline.add(
      ", and copied to {locale.list(fix.copies.map(it => store.register.build_name(it)))}"
    )
  }

  Entry { id: fix.id, sign: :presumed_fixed, headline, note: fix.note, at: fix.at, by: fix.by, fix }
}

pub view History(bug: Bug) {
  live entries = entries_of(bug)

  fn withdraw(entry: Entry) {
    (id, report) = (bug.id, entry.id)
    store.change_or_tell("Withdrew “{entry.headline}”.", it => it.withdraw(id, report))
  }

  <section class="panel stack">
    <h2>"History"</h2>
    if @entries.is_empty() {
      <p class="muted">"Nothing has been logged about this bug."</p>
    }
    <ol class="history" tabindex="-1">
      for entry in @entries {
        <li>
          <MarkIcon mark={entry.sign}/>
          <div>
            <strong>{entry.headline}</strong>
            if not entry.by.is_empty() { <span class="by muted">" by {entry.by}"</span> }
            if entry.is_outweighed {
              " " <span class="badge warning">"outweighed by a sighting"</span>
            }
            if not entry.note.is_empty() { <p>{entry.note}</p> }
          </div>
          if entry.fix is some(fix) {
            <CopiesButton bug={bug} fix={fix} headline={entry.headline}/>
          }
          <span class="when muted wide-only">
            <RelativeTime at={entry.at} is_past={true}/>
            <small>{locale.date_time(entry.at)}</small>
          </span>
          <button
            class="ghost icon small"
            aria-label="Withdraw: {entry.headline}"
            data-tip="Withdraw this"
            on.click={withdraw(entry)}
          >
            <Icon name={icons.x}/>
          </button>
        </li>
      }
    </ol>
  </section>
}

view CopiesButton(bug: Bug, fix: Fix, headline: Str) {
  var is_open = false

  <button class="small" aria-label="Copies: {headline}" on.click={@is_open = true}>"Copies"</button>
  if @is_open {
    <CopiesForm key={fix.id} bug={bug} fix={fix} on.close={@is_open = false}/>
  }
}
