// Explains the marks, the rules behind them, and the keys.
import widgets/dialog
import widgets/shortcuts
import ../commands
import ../rules/marks { Mark }
import ./badges { MarkLabel }

table meaning(mark: Mark) -> Str {
  :seen             => "A tester saw the bug in this build, on this platform."
  :presumed_present => "No fix holds here, and no retest rules it out."
  :presumed_fixed   => "A fix counts here, but nobody has retested it."
  :presumed_absent  => "A retest shows that the bug came in later, or on another line."
  :verified         => "This build passed a retest on this platform."
}

pub view Help(on.close) {
  <dialog.Dialog class="help" aria-label="How the marks work" on.close={on.close()}>
    <div class="stack">
      <h2 tabindex="-1" autofocus>"How the marks work"</h2>
      <dl class="meanings">
        for mark in Mark.all {
          <dt><MarkLabel mark={mark}/></dt>
          <dd>{meaning(mark)}</dd>
        }
      </dl>
      <ul>
        <li>
          "A fix counts in its own build, that build's descendants, and the builds that you say it was copied to."
        </li>
        <li>"A pass on one platform says nothing about another."</li>
        <li>
          "A sighting after a fix reopens the bug in that build and its descendants, on every platform."
        </li>
        <li>
          "A presumed mark has 1 to 4 points of doubt, by how weak its evidence is. That's doubled for a major bug, and multiplied by five for a blocker."
        </li>
      </ul>
      <shortcuts.Sheet commands={commands.keyed}/>
      <button class="end" on.click={on.close()}>"Close"</button>
    </div>
  </dialog.Dialog>
}
