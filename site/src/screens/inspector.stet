// Says why a bug has its marks in one build, and takes the result of a retest there.
import ../parts/badges { MarkLabel }
import ../parts/news { News }
import ../parts/result_buttons { ResultButtons }
import ../rules/builds { Build }
import ../rules/marks { mark_of }
import ../rules/reasons { reason_for }
import ../rules/register { Bug }
import ../store
import ../words

pub view Inspector(bug: Bug, build: Build) {
  var note = ""

  <section class="panel stack inspector" aria-label="In {build.name}">
    <hgroup>
      <h2><a href="/builds/{build.id}">{build.name}</a></h2>
      <p>"{build.stage.label}, on the {build.line} line"</p>
    </hgroup>
    <News bug={bug} build={build}/>
    <ul class="platforms" id="platforms">
      for platform in store.register.platforms_of(build) {
        mark = mark_of(store.lineage, bug.evidence, build.id, platform.id)
        <li>
          <h3>{platform.name}</h3>
          <MarkLabel mark={mark}/>
          <p>
            {words.explain(
              store.register,
              reason_for(store.lineage, bug.evidence, build.id, platform.id),
            )}
          </p>
          <ResultButtons
            bug={bug}
            build={build}
            platform={platform.id}
            note={@note}
            on.log={@note = ""}
          />
        </li>
      }
    </ul>
    <input
      aria-label="Note for the next result"
      placeholder="A note for the next result (optional)"
      value={edit @note}
    />
  </section>
}
