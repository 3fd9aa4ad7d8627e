// How the heading, the zoom buttons, the core's panel and the toolbar share the window. A large
// window has none of these layouts, and a small one has several at once. Sizes are in pixels.
//
// Layout     | Window                              | What changes
// -----------|-------------------------------------|------------------------------------------
// stacked    | up to 1007 wide, or a touch screen  | Each animal's name goes over its switch.
// tight      | up to 860 wide                      | The toolbar closes up.
// narrow     | up to 640 wide                      | The switches get a row of their own.
// phone      | narrow, or up to 480 high           | The panel loses its title and its hint.
// upright    | under 560 wide, or narrow and over  | The panel takes the whole width.
//            | 480 high                            |
// tiny       | narrowest, under 390 high, or       | The heading shrinks.
//            | narrow and under 560 high           |
// narrowest  | under 360 wide                      | The toolbar's buttons lose their icons.
// cramped    | under 600 high, or narrow and under | The toolbar folds to one row, and the
//            | 700 high, while a core is read      | heading loses its title.
//
// `is_cramped` decides the last. Each of the others is a media query of that name, at the end of
// style.css. The four constants below are in style.css too, so change them there at the same time.
// A test checks that the two files agree on the panel's room, and on which windows are upright.
import shading { Vec2 }

// This is in the queries for narrow, phone, upright and tiny.
const widest_narrow: F32 = 640

// This is in the queries for phone and upright.
const tallest_sideways: F32 = 480

// This is in the query for upright.
const narrowest_sideways: F32 = 560

// This is the width of `.core`, and the padding of `main` beside it.
pub const panel_room: F32 = 384

pub fn is_upright(window: Vec2) -> Bool {
  window.x < narrowest_sideways or (window.x <= widest_narrow and window.y > tallest_sideways)
}

// The longest reading wouldn't fit between the longest heading and the whole toolbar. These heights
// were measured, and have a line to spare, so measure them again if any of the three grows.
pub fn is_cramped(window: Vec2, has_core: Bool) -> Bool {
  has_core and window.y < if window.x <= widest_narrow { 700 } else { 600 }
}
