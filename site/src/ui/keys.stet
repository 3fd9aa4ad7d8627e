// The keyboard's shortcuts.
import extra/gestures
import widgets/shortcuts { Command, Listener }
import ../chronicle { Material }
import ../draw/palette { Lens }
import ../record { Kind }
import ./animals
import ./coring
import ./crosshair
import ./guide
import ./toolbar { Tool }
import ./viewport

pub type Shortcut =
  | choose(Material)
  | animals(Kind)
  | drop_layer
  | oxygen
  | tool(Tool)
  | next_mixup
  | lens(Lens)
  | pause
  | fast
  | guide
  | aim(right: Int, down: Int)
  | use_tool

pub const commands: List<Command<Shortcut>> = [
  Command { id: :choose(:ash), label: "Sprinkle ash", keys: "1" },
  Command { id: :choose(:shell), label: "Sprinkle shell", keys: "2" },
  Command { id: :choose(:food), label: "Sprinkle food", keys: "3" },
  Command { id: :animals(:cucumber), label: "Sea cucumbers on or off", keys: "4" },
  Command { id: :animals(:lifter), label: "Orange worms on or off", keys: "5" },
  Command { id: :animals(:burier), label: "Green worms on or off", keys: "6" },
  Command { id: :animals(:rambler), label: "Pink worms on or off", keys: "7" },
  Command { id: :drop_layer, label: "Drop a layer", keys: "l" },
  Command { id: :oxygen, label: "Cut off or restore the oxygen", keys: "o" },
  Command { id: :tool(:stick), label: "Stir", keys: "s" },
  Command { id: :tool(:corer), label: "Take a core", keys: "c" },
  Command { id: :next_mixup, label: "Next mix-up", keys: "n" },
  Command { id: :lens(:date), label: "Color by date", keys: "d" },
  Command { id: :lens(:last_animal), label: "Color by who stirred", keys: "w" },
  Command { id: :pause, label: "Pause", keys: "p" },
  Command { id: :fast, label: "Fast forward", keys: "f" },
  Command { id: :guide, label: "Field guide", keys: "?" },
  Command { id: :aim(-1, 0), label: "Aim left", keys: "shift+left" },
  Command { id: :aim(1, 0), label: "Aim right", keys: "shift+right" },
  Command { id: :aim(0, -1), label: "Aim up", keys: "shift+up" },
  Command { id: :aim(0, 1), label: "Aim down", keys: "shift+down" },
  Command { id: :use_tool, label: "Sprinkle, stir or core there", keys: "x" },
]

var listener = Listener()

pub fn press(event: KeyEvent) {
  window = viewport.camera.window

  // The whole page is the frame, so a key is meant for it even while a button has the focus.
  on_frame = KeyEvent { ..event, target_is_self: true }
  if @listener.press(event, commands) is some(shortcut) {
    run(shortcut)
  } else if gestures.key(on_frame, F64(window.x), F64(window.y)) is some(motion) {
    viewport.move_view(motion)
  }
}

fn run(shortcut: Shortcut) {
  match shortcut {
    :choose(material) => toolbar.choose(material)
    :animals(kind) => animals.switch(kind)
    :drop_layer => toolbar.drop_layer()
    :oxygen => toolbar.switch_oxygen()
    :tool(tool) => toolbar.switch_tool(tool)
    :next_mixup => coring.ask_for_mixup()
    :lens(lens) => toolbar.switch_lens(lens)
    :pause => toolbar.switch_pause()
    :fast => toolbar.switch_speed()
    :guide => guide.open()
    :aim(right, down) => crosshair.move(right, down)
    :use_tool => crosshair.press()
  }
}
