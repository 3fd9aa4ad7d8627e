// The panel that shows the geologist's reading of a core.
import icons { Icon }
import ../core { Core }
import ../geologist/reading { Reading }
import ./core_chart { CoreChart }
import ./coring
import ./panel_side { side_for }
import ./verdict { blame, error_note, verdict }
import ./viewport

var is_folded = false

pub view CorePanel(core: Core, on.close) {
  live reading = Reading(core)
  live unlabeled = @reading.marks.size - @reading.labeled.size

  <aside
    class="core panel"
    class.folded={@is_folded}
    class.on-left={side_for(core, viewport.camera, coring.held_side) == :left}
    aria-label="Core"
  >
    <header>
      <h2>"What the geologist reads"</h2>
      <button class="ghost small" on.click={@is_folded = not @is_folded}>
        if @is_folded { "Show chart" } else { "Hide chart" }
      </button>
      <button class="ghost icon small" aria-label="Put the core away" on.click={on.close()}>
        <Icon name={icons.x}/>
      </button>
    </header>
    // This is above the words, whose length would otherwise move it.
    <div class="search">
      <button on.click={coring.ask_for_mixup()}>"Next mix-up"</button>
      <p class="no-other" role="status">
        if coring.has_searched_in_vain { "No other place has a mix-up." }
      </p>
      if not coring.has_searched_in_vain {
        <p class="hint">"Press or drag on the bed to core somewhere else."</p>
      }
    </div>
    <div class="words" role="status">
      <p class="verdict" class.misled={@reading.misreading is not none}>
        {verdict(@reading.marks, @reading.misreading)}
      </p>
      for sentence in blame(@reading) { <p class="culprit">{sentence}</p> }
    </div>
    if not @is_folded {
      <CoreChart core={core} reading={@reading}/>
      if @unlabeled > 0 {
        <p class="unlabeled">
          "{@unlabeled.with_noun("more event has", "more events have")} no label."
        </p>
      }
      <p class="error">{error_note(core, @reading.mixups)}</p>
    }
  </aside>
}
