// The controls along the bottom of the window, and what the viewer has chosen with them.
import icons { Icon }
import widgets/floating
import widgets/menus
import ../chronicle { Material }
import ../draw/palette { Lens }
import ../oxygen { Percent }
import ./animals { AnimalSwitches }
import ./guide

const fast_pace = 5

pub type Tool = sprinkler | corer | stick

pub var material = Material.ash
pub var tool = Tool.sprinkler
pub var supply: Percent = 100
pub var is_paused = Window.matches_media("(prefers-reduced-motion: reduce)")
var is_fast = false
pub var lens = Lens.color
var layers_asked_for: List<Material> = []

pub live is_stick_chosen = @tool == :stick

// How many seconds pass in the sea for each real one.
pub live pace: Size = if @is_paused { 0 } else if @is_fast { fast_pace } else { 1 }

pub fn take_layers() -> List<Material> { replace(edit @layers_asked_for, []) }

pub fn choose(choice: Material) { (@material, @tool) = (choice, :sprinkler) }

pub fn switch_tool(choice: Tool) {
  @tool = if @tool == choice { :sprinkler } else { choice }
}

pub fn switch_lens(choice: Lens) {
  @lens = if @lens == choice { :color } else { choice }
}

pub fn switch_pause() { @is_paused = not @is_paused }

pub fn switch_speed() { @is_fast = not @is_fast }

pub fn drop_layer() { @layers_asked_for.push(@material) }

pub fn switch_oxygen() {
  @supply = if @supply == 0 { 100 } else { 0 }
}

pub view Toolbar(is_folded: Bool) {
  <footer class="toolbar panel">
    if not is_folded {
      <MaterialControls/>
      <OxygenControls/>
    }
    <button class="toggle" aria-pressed={@tool == :corer} on.click={switch_tool(:corer)}>
      <Icon name={icons.test_tube}/>
      "Take a core"
    </button>
    if not is_folded { <StirButton/> }
    <div class="group">
      <Toggle label="Color by date" is_on={@lens == :date} on.switch={switch_lens(:date)}>
        <Icon name={icons.rainbow}/>
      </Toggle>
      <Toggle
        label="Color by who stirred"
        is_on={@lens == :last_animal}
        on.switch={switch_lens(:last_animal)}
      >
        <Icon name={icons.worm}/>
      </Toggle>
      <Toggle label="Pause" is_on={@is_paused} on.switch={switch_pause()}>
        <Icon name={icons.pause}/>
      </Toggle>
      if is_folded { <MoreControls/> } else { <SpeedAndGuide/> }
    </div>
    if not is_folded { <AnimalSwitches/> }
  </footer>
}

// All that a folded toolbar leaves out.
view MoreControls() {
  <menus.Popover
    class="ghost icon"
    aria-label="More controls"
    popup_label="More controls"
    popup_class="more"
    placement={floating.Placement { side: :top, align: :center, gap: 10 }}
  >
    view label() { <Icon name={icons.ellipsis}/> }
    <MaterialControls/>
    <OxygenControls/>
    <StirButton/>
    <div class="group"><SpeedAndGuide/></div>
    <AnimalSwitches/>
  </menus.Popover>
}

view MaterialControls() {
  <div class="group">
    <div class="segmented" role="group" aria-label="Tool">
      for choice in Material.all {
        <button
          aria-pressed={@material == choice and @tool == :sprinkler}
          on.click={choose(choice)}
        >
          <span class="swatch swatch-{choice.name}"></span>
          {choice.label}
        </button>
      }
    </div>
    <button class="primary" on.click={drop_layer()}>
      <Icon name={icons.layers}/>
      "Drop a layer"
    </button>
  </div>
}

view StirButton() {
  <button class="toggle" aria-pressed={@is_stick_chosen} on.click={switch_tool(:stick)}>
    <Icon name={icons.tornado}/>
    "Stir"
  </button>
}

view SpeedAndGuide() {
  <Toggle label="Fast forward" is_on={@is_fast} on.switch={switch_speed()}>
    <Icon name={icons.fast_forward}/>
  </Toggle>
  <button
    class="ghost icon"
    aria-label="Field guide"
    data-tip="Field guide"
    on.click={
      menus.close_popover()
      guide.open()
    }
  >
    <Icon name={icons.book_open}/>
  </button>
}

// The arrows move the view, unless the slider has the focus.
fn keep_arrows(event: KeyEvent) {
  if event.key.starts_with("Arrow") and not event.shift { event.stop_propagation() }
}

view OxygenControls() {
  <div class="group oxygen">
    <label>
      <span>"Oxygen"</span>
      <input
        type="range"
        min="0"
        max="100"
        step="5"
        value={edit @supply}
        on.keydown={keep_arrows(event)}
      />
    </label>
    <button on.click={switch_oxygen()}>
      if @supply == 0 { "Restore" } else { "Cut off" }
    </button>
  </div>
}

view Toggle(label: Str, is_on: Bool, children: view(), on.switch) {
  <button
    class="ghost icon toggle"
    aria-label={label}
    data-tip={label}
    aria-pressed={is_on}
    on.click={on.switch()}
  >
    children()
  </button>
}
