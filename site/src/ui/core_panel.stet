// The geologist's reading of a core.
import icons { Icon }
import shading { vec2 }
import ../camera { Camera }
import ../core { Core }
import ../geologist/reading { Reading }
import ../seabed { Seabed }
import ../terrain
import ./core_chart { CoreChart }
import ./coring
import ./layouts { is_upright, panel_room }
import ./verdict { blame, error_note, verdict }
import ./viewport

type Side = left | right

var is_folded = false

// "Next mix-up" holds the panel on its side, so that the button stays under the mouse. The view
// moves instead, and may go far enough past the wall there to bring the last column out.
var held_side: Side? = none

pub live overhang: F32 = match @held_side {
  some(side) if not is_upright(viewport.camera.window) => (panel_room + 16)
    * if side == :left { -1 } else { 1 }
  else => 0
}

// How many pixels lie between the core and each side of the window.
fn room_beside(core: Core, camera: Camera) -> (F32, F32) {
  left = camera.pixel_of(vec2(F32(core.left), 0)).x
  right = camera.pixel_of(vec2(F32(core.left + core.strips.size), 0)).x
  (left, camera.window.x - right)
}

// The panel keeps to the other side of the window from the core.
fn is_on_left(core: Core, camera: Camera) -> Bool {
  (left, right) = room_beside(core, camera)
  left > camera.window.x * 0.6 or right < panel_room <= left
}

// An upright panel takes the whole width, so there's no getting out of its way.
fn Side.covers(self, core: Core, camera: Camera) -> Bool {
  (left, right) = room_beside(core, camera)
  not is_upright(camera.window) and (if self == :left { left } else { right }) < panel_room
}

// A panel that's held only changes sides if that uncovers the core.
fn side_for(core: Core, camera: Camera, held: Side?) -> Side {
  if held is some(side) {
    other = if side == :left { Side.right } else { :left }
    return if side.covers(core, camera) and not other.covers(core, camera) { other } else { side }
  }

  if is_on_left(core, camera) { :left } else { :right }
}

pub fn ask_for_mixup() {
  if coring.sample is some(core) { @held_side = side_for(core, viewport.camera, @held_side) }
  coring.ask_for_mixup()
}

pub fn put_away() {
  @held_side = none
  coring.put_away()
}

pub fn bring_into_view(core: Core, bed: Seabed) {
  half_width = F32(core.strips.size) / 2
  x = F32(core.left) + half_width
  viewport.show(
    vec2(x, terrain.height_near(bed, x)),
    half_width + 2,
    camera => (@held_side else side_for(core, camera, none)).covers(core, camera),
  )
}

pub view CorePanel(core: Core, on.close) {
  live reading = Reading(core)
  live unlabeled = @reading.marks.size - @reading.labeled.size

  <aside
    class="core panel"
    class.folded={@is_folded}
    class.on-left={side_for(core, viewport.camera, @held_side) == :left}
    aria-label="Core"
  >
    <header>
      <h2>"What the geologist reads"</h2>
      <button class="ghost small" on.click={@is_folded = not @is_folded}>
        if @is_folded { "Show chart" } else { "Hide chart" }
      </button>
      <button class="ghost icon small" aria-label="Put the core away" on.click={on.close()}>
        <Icon name={icons.x}/>
      </button>
    </header>
    // This is above the words, whose length would otherwise move it.
    <div class="search">
      <button on.click={ask_for_mixup()}>"Next mix-up"</button>
      <p class="no-other" role="status">
        if coring.has_searched_in_vain { "No other place has a mix-up." }
      </p>
      if not coring.has_searched_in_vain {
        <p class="hint">"Press or drag on the bed to core somewhere else."</p>
      }
    </div>
    <div class="words" role="status">
      <p class="verdict" class.misled={@reading.misreading is not none}>
        {verdict(@reading.marks, @reading.misreading)}
      </p>
      for sentence in blame(@reading) { <p class="culprit">{sentence}</p> }
    </div>
    if not @is_folded {
      <CoreChart core={core} reading={@reading}/>
      if @unlabeled > 0 {
        <p class="unlabeled">
          "{@unlabeled.with_noun("more event has", "more events have")} no label."
        </p>
      }
      <p class="error">{error_note(core, @reading.mixups)}</p>
    }
  </aside>
}
