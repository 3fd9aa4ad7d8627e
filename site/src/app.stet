// The page: the sea fills the window, and everything else floats over it.
import widgets/tooltips { Tooltips }
import ./ui/core_panel { CorePanel }
import ./ui/coring
import ./ui/crosshair { Crosshair }
import ./ui/guide { Guide }
import ./ui/heading { Heading }
import ./ui/keys
import ./ui/label { GrainLabel }
import ./ui/layouts
import ./ui/sea { Sea }
import ./ui/stick_tool { Ring }
import ./ui/toolbar { Toolbar }
import ./ui/viewport

view Page() {
  live is_cramped = layouts.is_cramped(viewport.camera.window, toolbar.tool == :corer)

  <main class="dark" class.cramped={@is_cramped} on.keydown={keys.press(event)}>
    <Sea/>
    <Heading/>
    <Crosshair/>
    <Ring/>
    if toolbar.tool == :corer and coring.sample is some(sample) {
      <CorePanel core={sample} on.close={toolbar.switch_tool(:corer)}/>
    }
    <Toolbar is_folded={@is_cramped}/>
    // This comes after the panels, so it's in front of any that it can't keep clear of.
    <GrainLabel/>
    <Guide/>
    <Tooltips/>
  </main>
}
