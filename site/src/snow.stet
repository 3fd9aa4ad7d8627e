// The grains that are still sinking through the water.
import random { Rng }
import shading { Vec2, vec2 }
import ./grain { Grain, Stuff }
import ./record { unmoved }
import ./seabed { ColumnId, Seabed, width }
import ./terrain

// Snow comes into being out of sight, at least this far above the bed's level and its peak.
const ceiling_over_level: F32 = 110
const ceiling_over_peak: F32 = 30

// The everyday mud builds up by this many rows a second.
const mud_rate: F32 = 0.6
const mud_speed: F32 = 15

// Ash, shell and food are coarser than mud, and sink faster.
const coarse_speed: F32 = 30

// A cloud starts at least this far above the bed's level, and takes this long to land.
const cloud_height: F32 = 72
const cloud_seconds: F32 = 2.6

// It rides up over a mound, so as to start at least this far above each column.
const cloud_clearance: F32 = 20

// `drift` is a push that soon dies away, which leaves the flake sinking at `speed`.
pub data Flake { at: Vec2, drift: Vec2, speed: F32, stuff: Stuff, shade: u8, event: Int? }

// Mud falls a row at a time, on each of the `unfed` columns in turn, which keeps its stripes even.
// The climate swings between pale and dark mud every few rows.
pub type Snow {
  pub readonly flakes: List<Flake> = [],
  rng: Rng,
  unfed: List<ColumnId> = [],
  season: Stuff = :pale_mud,
  rows_left_in_season: Int = 0,
  flakes_due: F32 = 0,
}

pub fn Snow.new(seed: Int) -> Snow { Snow { rng: random.new(seed) } }

// The flakes that were sinking still are, and `count` more of this stuff and event have joined
// them.
pub spec fn Snow.has_added(self, earlier: Snow, count: Int, stuff: Stuff, event: Int) -> Bool {
  @flakes.size == earlier.flakes.size + count
    and count >= 0
    and (every k, flake in earlier.flakes { identical(@flakes[k], flake) })
    and every k in earlier.flakes.size..@flakes.size {
      @flakes[k].stuff == stuff and @flakes[k].event == event
    }
}

// A handful that's thrown into the water, and spreads as it sinks.
pub fn Snow.sprinkle(edit self, stuff: Stuff, event: Int, at: Vec2, count: Size) {
  claim @has_added(old self, count, stuff, event)

  for _ in 0..count {
    (x, y) = @rng.normal32_pair()
    @add(stuff, event, at + vec2(x, y), vec2(x * 15, y * 7), coarse_speed)
  }
}

// A billowing cloud across the whole sea. Its top sinks faster than its bottom, so that it all
// lands at once, and makes a crisp layer.
pub fn Snow.blanket(edit self, stuff: Stuff, event: Int, rows: Size, bed: Seabed, level: F32) {
  claim @has_added(old self, rows * width, stuff, event)

  for column in 0..width {
    x = F32(column) + 0.5
    billow = shading.noise(vec2(x * 0.035, level * 0.37)) * 20
    base = max(level, F32(bed.columns[column].height()) + cloud_clearance - cloud_height)
    for row in 0..rows {
      invariant @has_added(old self, rows * column + row, stuff, event)

      height = cloud_height + billow + F32(@rng.float()).powi(2) * 22
      @add(stuff, event, vec2(x, base + height), Vec2.zero(), height / cloud_seconds)
    }
  }
}

pub fn ceiling(bed: Seabed, level: F32) -> F32 {
  max(level + ceiling_over_level, F32(terrain.peak(bed)) + ceiling_over_peak)
}

pub fn Snow.shed_mud(edit self, seconds: F32, height: F32) {
  claim every grain: Grain {
    if grain.event is not none {
      flakes_like(@flakes, grain) == flakes_like(old @flakes, grain)
    }
  }

  @flakes_due += seconds * mud_rate * F32(width)
  while @flakes_due >= 1 {
    @flakes_due -= 1
    if @unfed.is_empty() { @begin_row() }
    column = @unfed.pop() else panic("a row has columns")
    at = vec2(F32(column) + 0.5, height + F32(@rng.float()) * 2)
    @add(@season, none, at, Vec2.zero(), mud_speed)
  }
}

fn Snow.begin_row(edit self) {
  for column in 0..width { @unfed.push(column) }
  @rng.shuffle(edit @unfed)
  if @rows_left_in_season == 0 {
    @season = if @season == :pale_mud { :dark_mud } else { :pale_mud }
    @rows_left_in_season = @rng.between(2, 3)
  }

  @rows_left_in_season -= 1
}

fn Snow.add(edit self, stuff: Stuff, event: Int?, at: Vec2, drift: Vec2, usual_speed: F32) {
  speed = usual_speed * F32(0.98 + @rng.float() * 0.04)
  @flakes.push(Flake { at, drift, speed, stuff, shade: u8(@rng.below(256)), event })
}

// How many of the flakes would become this grain, if they landed in its year.
pub spec fn flakes_like(flakes: [Flake], grain: Grain) -> Int {
  flakes.count(
    flake => flake.stuff == grain.stuff
      and flake.shade == grain.shade
      and flake.event == grain.event
      and grain.record == unmoved
  )
}

// The grains that the bed has gained are just the flakes that the water has lost, all dated `year`.
spec fn have_landed(was: [Flake], now: [Flake], before: Seabed, bed: Seabed, year: Int) -> Bool {
  every grain: Grain {
    bed.fallen.count_of(grain) - before.fallen.count_of(grain)
      == if grain.year == year { flakes_like(was, grain) - flakes_like(now, grain) } else { 0 }
  }
}

spec fn Flake.is_above(self, bed: Seabed) -> Bool {
  @at.y > F32(bed.columns[terrain.column_at(@at.x)].height())
}

// Each flake that reaches the bed becomes a grain, with the date that it keeps from then on.
pub fn Snow.sink(edit self, edit bed: Seabed, seconds: F32, year: Int) {
  claim have_landed(old @flakes, @flakes, old bed, bed, year)
  claim (old bed).fallen.is_prefix_of(bed.fallen)

  // They land on top, and each one lifts its column's front by a row.
  claim every x, before in (old bed).columns { bed.columns[x].has_grown_from(before, year) }
  claim bed.guts == (old bed).guts

  // No flake is left hanging in the mud.
  claim every flake in @flakes { flake.is_above(old bed) }

  for edit flake in @flakes {
    invariant every grain: Grain {
      flakes_like(@flakes, grain) == flakes_like(old @flakes, grain)
    }

    flake.at += (flake.drift - vec2(0, flake.speed)) * seconds
    flake.drift *= 1 - seconds * 2
  }

  for index in reverse 0..@flakes.size {
    invariant have_landed(old @flakes, @flakes, old bed, bed, year)
    invariant every x, before in (old bed).columns { bed.columns[x].has_grown_from(before, year) }
    invariant index <= @flakes.size
      and every k in index..@flakes.size { @flakes[k].is_above(old bed) }

    x = terrain.column_at(@flakes[index].at.x)
    if @flakes[index].at.y > F32(bed.columns[x].height()) { continue }
    flake = @flakes.swap_remove(index)
    grain = Grain { stuff: flake.stuff, year, shade: flake.shade, event: flake.event }
    bed.settle(terrain.resting_place(bed, x), grain)
  }
}
