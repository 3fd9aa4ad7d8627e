// The geologist's reading of a core.
import icons { Icon }
import ../core { Core, Mark, Mixup, mixups_among, worst_of }
import ./core_chart { CoreChart }
import ./pointer

fn verdict(marks: [Mark], mixups: [Mixup]) -> Text {
  if marks.size < 2 { return "There are too few events here to put in order." }
  worst = worst_of(mixups) else return "All {marks.size} events read in their true order."
  gap = (worst.later.true_year - worst.earlier.true_year).with_noun("year", "years")
  "The {worst.later.stuff.label} looks older than the {worst.earlier.stuff.label}, but it fell {gap} later."
}

fn error_note(core: Core, mixups: [Mixup]) -> Text {
  dates =
    "On average, a grain's depth misdates it by {core.mean_error().with_noun("year", "years")}."
  if mixups.is_empty() { return dates }
  "{mixups.size.with_noun("pair of events is", "pairs of events are")} swapped. {dates}"
}

// The panel keeps to the other side of the window from the core.
pub view CorePanel(core: Core, on.close) {
  live marks = core.marks()
  live mixups = mixups_among(@marks)
  live shown = pointer.camera.view()

  <aside
    class="core panel"
    class.on-left={F32(core.left) > @shown.top_left.x + @shown.size.x * 0.6}
    aria-label="Core"
  >
    <header>
      <h2>"What the geologist reads"</h2>
      <button class="ghost icon small" aria-label="Put the core away" on.click={on.close()}>
        <Icon name={icons.x}/>
      </button>
    </header>
    <p class="verdict" class.misled={not @mixups.is_empty()} role="status">
      {verdict(@marks, @mixups)}
    </p>
    <CoreChart core={core} marks={@marks} mixups={@mixups}/>
    <p class="error">{error_note(core, @mixups)}</p>
    <p class="hint">"Press or drag on the bed to core somewhere else."</p>
  </aside>
}
