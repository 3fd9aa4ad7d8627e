// The sea's colors, as the page shows them beside its words.
import colors { Color }

pub fn css_color(hex: u32) -> Color {
  colors.rgb(u8.wrap(hex >> 16), u8.wrap(hex >> 8), u8.wrap(hex))
}

pub view Swatch(hex: u32) {
  <span class="swatch" style.background-color="{css_color(hex)}"></span>
}

pub view SplitSwatch(left: u32, right: u32) {
  <span
    class="swatch"
    style.background-image="conic-gradient({css_color(right)} 50%, {css_color(left)} 0)"
  ></span>
}
