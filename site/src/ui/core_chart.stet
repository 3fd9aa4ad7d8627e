// A core as it was found, beside the same grains in the order that they fell. A line joins each
// event's two places, so lines cross where the record misleads.
import ../core { Core }
import ../geologist/clue { Clue }
import ../geologist/dating { Mark, row_of }
import ../geologist/reading { Reading }
import ../grain { Stuff }
import ./swatch { css_color }

// These are in the chart's own units, and a grain is a square of `grain_size`.
const grain_size = 3
const strip_width = core.width * grain_size
const chart_height = core.length * grain_size
const scale_right = 44
const found_left = 128
const fallen_left = 220
const label_height = 14.0
const rows_per_tick = 20

// Moves labels just far enough apart to be read. They run from the bottom of the chart up.
fn spread(wanted: [F64]) -> List<F64> {
  var places = List<F64>(), floor = F64(chart_height)
  for index, y in wanted {
    place = max(min(y, floor), F64(wanted.size - 1 - index) * label_height)
    places.push(place)
    floor = place - label_height
  }

  places
}

fn y_of(core: Core, year: Int) -> F64 {
  F64(chart_height) - (row_of(core, year) + 0.5) * F64(grain_size)
}

// The round depths under the bed's surface that the chart reaches, and the y of each.
fn ticks(core: Core) -> List<(Int, Int)> {
  deepest = core.surface - core.bottom
  var found = List<(Int, Int)>()
  for depth in 0..=deepest by rows_per_tick {
    y = chart_height - (deepest - depth) * grain_size
    if y >= 0 { found.push((depth, y)) }
  }

  found
}

// One path for all of the grains of one stuff, which is far lighter than a shape for each.
fn squares(core: Core, stuff: Stuff, is_as_found: Bool) -> Text {
  var path = ""
  for x, strip in core.strips {
    for row, grain in (if is_as_found { strip.found } else { strip.fallen }) {
      if grain.stuff != stuff { continue }
      (left, bottom) = (x * grain_size, chart_height - row * grain_size)
      path.add("M{left} {bottom}h{grain_size}v-{grain_size}h-{grain_size}z")
    }
  }

  path
}

pub view CoreChart(core: Core, reading: Reading) {
  <svg
    class="core-chart"
    viewBox="-4 -44 378 {chart_height + 52}"
    role="img"
    aria-label="The core as found, and in true order"
  >
    <DepthScale core={core}/>
    <Strip core={core} left={found_left} is_as_found={true}/>
    <Strip core={core} left={fallen_left} is_as_found={false}/>
    <g class="titles">
      <Title x={scale_right} anchor="end" first="Depth" second="in rows"/>
      <Title x={found_left - 10} anchor="end" first="Apparent" second="year"/>
      <Title x={found_left + strip_width / 2} anchor="middle" first="As" second="found"/>
      <Title x={fallen_left + strip_width / 2} anchor="middle" first="As it" second="fell"/>
      <Title x={fallen_left + strip_width + 10} anchor="start" first="True" second="year"/>
    </g>
    for mark in reading.marks {
      is_mixed_up = reading.mixups.any(mixup => mark == mixup.earlier or mark == mixup.later)
      (from, to) = (y_of(core, mark.apparent_year), y_of(core, mark.true_year))
      (start, middle) = (found_left + strip_width, (found_left + strip_width + fallen_left) / 2)
      <Painted stuff={mark.stuff}>
        <path
          class="tie"
          class.mixed-up={is_mixed_up}
          d="M{start} {from}C{middle} {from} {middle} {to} {fallen_left} {to}"
        />
      </Painted>
    }
    if reading.clue is some(ringed) { <Ring clue={ringed}/> }
    <ApparentYears core={core} marks={reading.labeled.sorted_by(mark => mark.apparent_year)}/>
    <TrueYears core={core} marks={reading.labeled}/>
  </svg>
}

view Title(x: Int, anchor: Literal, first: Str, second: Str) {
  <text class="title" text-anchor={anchor} x={x} y="-32">{first}</text>
  <text class="title" text-anchor={anchor} x={x} y="-18">{second}</text>
}

view DepthScale(core: Core) {
  <g class="scale">
    <path d="M{scale_right} 0V{chart_height}"/>
    for (depth, y) in ticks(core) key depth {
      <path d="M{scale_right} {y}h-4"/>
      <text class="depth" x={scale_right - 7} y={y}>{depth.with_commas()}</text>
    }
  </g>
}

view Strip(core: Core, left: Int, is_as_found: Bool) {
  <g transform="translate({left} 0)" class={if is_as_found { "found" } else { "fallen" }}>
    for stuff in Stuff.all {
      <Painted stuff={stuff}><path class="grains" d={squares(core, stuff, is_as_found)}/></Painted>
    }
  </g>
}

// It has a dark edge, so that it shows against shell.
view Ring(clue: Clue) {
  x = F64(found_left) + (F64(clue.column) + 0.5) * F64(grain_size)
  y = F64(chart_height) - (F64(clue.row) + 0.5) * F64(grain_size)

  <g class="ring" transform="translate({x} {y})">
    <circle class="edge" r="6"/>
    <circle r="6"/>
  </g>
}

view ApparentYears(core: Core, marks: List<Mark>) {
  live places = spread(marks.map(mark => y_of(core, mark.apparent_year)))

  for index, mark in marks {
    <Painted stuff={mark.stuff}>
      <text class="apparent" x={found_left - 10} y={@places[index]}>
        {mark.apparent_year.with_commas()}
      </text>
    </Painted>
  }
}

view TrueYears(core: Core, marks: List<Mark>) {
  live places = spread(marks.map(mark => y_of(core, mark.true_year)))

  for index, mark in marks {
    <Painted stuff={mark.stuff}>
      <text class="true" x={fallen_left + strip_width + 10} y={@places[index]}>
        "{mark.true_year.with_commas()} {mark.stuff.label}"
      </text>
    </Painted>
  }
}

view Painted(stuff: Stuff, children: view()) {
  <g class="stuff-{stuff.name}" style.color="{css_color(stuff.hex)}">children()</g>
}
