// The controls along the bottom of the window, and what the viewer has chosen with them.
import icons { Icon }
import ../chronicle { Material }
import ../draw/palette { Lens }
import ../oxygen { Percent }
import ./guide

const fast_pace = 5

pub var material = Material.ash
pub var is_coring = false
pub var supply: Percent = 100
pub var is_paused = Window.matches_media("(prefers-reduced-motion: reduce)")
var is_fast = false
var shows_dates = false
var layers_asked_for: List<Material> = []

// How many seconds pass in the sea for each real one.
pub live pace: Size = if @is_paused { 0 } else if @is_fast { fast_pace } else { 1 }

pub live lens: Lens = if @shows_dates { :date } else { :color }

pub fn take_layers() -> List<Material> { replace(edit @layers_asked_for, []) }

pub fn choose(choice: Material) { (@material, @is_coring) = (choice, false) }

pub fn switch_coring() { @is_coring = not @is_coring }

pub fn switch_lens() { @shows_dates = not @shows_dates }

pub fn switch_pause() { @is_paused = not @is_paused }

pub fn switch_speed() { @is_fast = not @is_fast }

pub fn drop_layer() { @layers_asked_for.push(@material) }

pub fn switch_oxygen() {
  @supply = if @supply == 0 { 100 } else { 0 }
}

pub view Toolbar() {
  <footer class="toolbar panel">
    <div class="group">
      <div class="segmented" role="group" aria-label="Tool">
        for choice in Material.all {
          <button aria-pressed={@material == choice and not @is_coring} on.click={choose(choice)}>
            <span class="swatch swatch-{choice.name}"></span>
            {choice.label}
          </button>
        }
      </div>
      <button class="primary" on.click={drop_layer()}>
        <Icon name={icons.layers}/>
        "Drop a layer"
      </button>
    </div>
    <OxygenControls/>
    <button class="toggle" aria-pressed={@is_coring} on.click={switch_coring()}>
      <Icon name={icons.test_tube}/>
      "Take a core"
    </button>
    <div class="group">
      <Toggle label="Color by date" is_on={edit @shows_dates}><Icon name={icons.rainbow}/></Toggle>
      <Toggle label="Pause" is_on={edit @is_paused}><Icon name={icons.pause}/></Toggle>
      <Toggle label="Fast forward" is_on={edit @is_fast}><Icon name={icons.fast_forward}/></Toggle>
      <button
        class="ghost icon"
        aria-label="Field guide"
        data-tip="Field guide"
        on.click={guide.open()}
      >
        <Icon name={icons.book_open}/>
      </button>
    </div>
  </footer>
}

// The arrows move the view, unless the slider has the focus.
fn keep_arrows(event: KeyEvent) {
  if event.key.starts_with("Arrow") and not event.shift { event.stop_propagation() }
}

view OxygenControls() {
  <div class="group oxygen">
    <label>
      <span>"Oxygen"</span>
      <input
        type="range"
        min="0"
        max="100"
        step="5"
        value={edit @supply}
        on.keydown={keep_arrows(event)}
      />
    </label>
    <button on.click={switch_oxygen()}>
      if @supply == 0 { "Restore" } else { "Cut off" }
    </button>
  </div>
}

view Toggle(label: Str, edit is_on: Bool, children: view()) {
  <button
    class="ghost icon toggle"
    aria-label={label}
    data-tip={label}
    aria-pressed={@is_on}
    on.click={@is_on = not @is_on}
  >
    children()
  </button>
}
