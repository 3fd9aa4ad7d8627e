// A field guide, which says who's who and what to try.
import icons { Icon }
import widgets/dialog { Dialog }
import widgets/shortcuts
import ../draw/palette { skin_hex }
import ../record { Kind }
import ./keys
import ./swatch { SplitSwatch, Swatch }

table story(kind: Kind) -> Str {
  :cucumber => "swallow the surface, and leave it in heaps further on."
  :lifter   => "feed deep down, and carry old grains up."
  :burier   => "feed near the top, and carry young grains down."
  :rambler  => "tunnel along, and smear grains sideways."
}

var is_open = false

pub fn open() { @is_open = true }

pub view Guide() {
  if @is_open {
    <Dialog class="guide" aria-label="Field guide" on.close={@is_open = false}>
      <header>
        <h2>"Ocean mud is a calendar that animals keep stirring"</h2>
        <button class="ghost icon" aria-label="Back to the sea" on.click={@is_open = false}>
          <Icon name={icons.x}/>
        </button>
      </header>
      <ul class="entries">
        for kind in Kind.all {
          <li>
            if kind == :cucumber {
              <SplitSwatch left={skin_hex(:sail_tail)} right={skin_hex(:sea_pig)}/>
            } else {
              <Swatch hex={kind.hex}/>
            }
            <span><strong>{kind.title}</strong>" {story(kind)}"</span>
          </li>
        }
        <li>
          <span class="swatch swatch-front"></span>
          <span>
            <strong>"The dashed line"</strong>
            " is where the oxygen runs out. Nothing below it moves."
          </span>
        </li>
      </ul>
      <h3>"Things to try"</h3>
      <ul>
        <li>
          "Drop two layers a moment apart, fast forward, and look for a core that reads them the wrong way round."
        </li>
        <li>
          "Find out who stirred. Switch off all but the green worms, and wait for the others to leave. Drop ash and then shell, and note the year. Fast forward, take a core and press Next mix-up. Look for a verdict that ends with a year just after yours, since an older mix-up may be any kind's work. Then try it with each of the other kinds. Some kinds may swap nothing."
        </li>
        <li>
          "Stir it yourself. Choose Stir, drag the ring through two layers above the dashed line, and take a core to see what the geologist makes of it."
        </li>
        <li>
          "Cut off the oxygen and drop some more. Bury them deep before you restore it, or the worms will get them."
        </li>
        <li>
          "Food draws a crowd, but a heap of it rots, and makes a little dead zone of its own."
        </li>
        <li>
          "Point at a grain to read its date, and who has moved it. A finger that starts on the mud only reads, unless it's stirring or coring, so touch the water to sprinkle."
        </li>
        <li>"Scroll down into the past, and zoom in to see what each animal has swallowed."</li>
      </ul>
      <div class="wide-only">
        <h3>"Keys"</h3>
        <shortcuts.Sheet commands={keys.commands}/>
        <p>"The arrows scroll, and + and − zoom."</p>
      </div>
    </Dialog>
  }
}
