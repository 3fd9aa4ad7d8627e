// Worms, which carry grains up, down and sideways. A worm can only read the bed, and asks for each
// change as an Act.
import math { pi }
import random { Rng }
import shading { Vec2, direction, mix, modulo, vec2 }
import ./oxygen { Oxygen }
import ./presence { Presence }
import ./record { Kind }
import ./seabed { Act, GutId, Seabed, width }
import ./terrain { cell_at, column_at, height_near }

// A lifter feeds deep down, and casts on the surface. A burier does the reverse. A rambler tunnels
// along, and fills its tunnel with what it ate a little way back.
pub table Habit | kind: Kind {
  lifter        | :lifter
  burier        | :burier
  rambler       | :rambler
}

pub const body_length = 24
pub const gut_size = 45
const path_length = 80
const home_range: F32 = 45
const digging_speed: F32 = 10.5
const swimming_speed: F32 = 19

// This is long enough for a whole worm to climb out from the deepest front.
const seconds_to_surface: F32 = 10

// `depth` goes from 0 at the surface to 1 where the oxygen runs out, so a goal moves with the
// front.
data Goal { x: F32, depth: F32, seconds_left: F32 }

// `path` has the places where the head has been, one cell apart, from the newest back. The body
// lies along the start of it, and the rest is burrow.
pub type Worm {
  pub readonly habit: Habit,
  pub readonly gut: GutId,
  pub readonly presence: Presence = :away,
  pub readonly head: Vec2 = Vec2.zero(),
  pub readonly path: List<Vec2> = [],
  heading: F32 = 0,
  wriggle: F32 = 0,
  goal: Goal = Goal { x: 0, depth: 0, seconds_left: 0 },
  is_laden: Bool = false,
  seconds_emptying: F32 = 0,
  rng: Rng,
}

pub fn Worm.new(habit: Habit, gut: GutId, seed: Int) -> Worm {
  Worm { habit, gut, rng: random.stream(seed, gut) }
}

pub fn Worm.step(
  edit self,
  bed: Seabed,
  oxygen: Oxygen,
  is_welcome: Bool,
  seconds: F32,
) -> List<Act> {
  // It uses only its own gut, does nothing while it swims, and leaves the bed empty.
  claim @gut == old @gut and every act in result { act.is_by(@gut) }
  claim if not @presence.may_carry() {
    result.is_empty() and if (old @presence).may_carry() { bed.guts[@gut].is_empty() }
  }

  // One that isn't welcome digs nothing. It only puts back what it has.
  claim if @presence == :feeding {
    is_welcome
  } else {
    every act in result { act is :pass(_, _) }
  }

  claim @habit == old @habit
  claim is_welcome or @presence.has_withdrawn_since(old @presence)

  if @presence == :away and is_welcome { @appear(bed) }
  altitude = @head.y - height_near(bed, @head.x)
  @presence = @presence.next(is_welcome, bed.guts[@gut].is_empty(), altitude)
  if @presence == :away { return [] }

  @plan(bed, oxygen, seconds)
  @crawl(bed, seconds)
  var acts = List<Act>()
  while (@head - @path[0]).length() >= 1 {
    // This saves the prover a long search.
    invariant (every act in acts { act.is_by(@gut) })
      and if @presence.is_swimming() { acts.is_empty() }

    @path.insert(0, @path[0] + (@head - @path[0]).normalize_or_zero())
    @path.truncate(path_length)
    @work(bed, edit acts)
  }

  acts
}

// Steps of the golden ratio spread the homes evenly, however many worms there are.
fn Worm.home(self) -> F32 { shading.fract(F32(@gut) * 0.618) * F32(width) }

fn Worm.appear(edit self, bed: Seabed) {
  x = @home()
  @head = vec2(x, height_near(bed, x) + presence.far_above + F32(@rng.below(50)))
  @path = List.filled_by(body_length + 1, k => @head + vec2(0, F32(k)))
  @heading = -pi / 2
}

// ## Moving

fn Worm.plan(edit self, bed: Seabed, oxygen: Oxygen, seconds: F32) {
  claim @gut == old @gut and @presence == old @presence

  load = bed.guts[@gut].size
  was_laden = @is_laden
  @is_laden = load >= gut_size or (was_laden and load > 0)
  @seconds_emptying = if @presence == :emptying { @seconds_emptying + seconds } else { 0 }
  @goal.seconds_left -= seconds
  has_arrived = (@destination(bed) - @head).length() < 4
  if has_arrived or @goal.seconds_left < 0 or @is_laden != was_laden { @choose_goal(oxygen) }
}

// It tends to carry on the way that it's going, until it's far from home. Food outweighs that.
fn Worm.choose_goal(edit self, oxygen: Oxygen) {
  urge = @heading.cos() + (@home() - @head.x) / home_range + F32(@rng.normal()) * 0.4
  stride = F32(@rng.between(12, 36)) * shading.sign(urge)
  (ahead, behind) = (@head.x + stride, @head.x - stride)
  smells_food_behind = oxygen.food_near(column_at(behind)) > oxygen.food_near(column_at(ahead)) + 8
  x = if smells_food_behind { behind } else { ahead }

  luck = F32(@rng.float())
  depth = match (@habit, @is_laden) {
    (:rambler, _) => luck
    (:lifter, false) | (:burier, true) => 0.65 + luck * 0.35
    (:burier, false) => 0.05 + luck * 0.15
    (:lifter, true) => 0
  }

  @goal = Goal { x: x.clamp(2, F32(width - 2)), depth, seconds_left: 8 }
}

fn Worm.destination(self, bed: Seabed) -> Vec2 {
  surface = height_near(bed, @goal.x)
  match @presence {
    :feeding => vec2(@goal.x, mix(surface, lowest_place(bed, @goal.x), @goal.depth))
    :emptying => vec2(@goal.x, surface + 2)
    :arriving => vec2(mix(@head.x, @goal.x, 0.2), @head.y - 20)
    :departing | :away => vec2(mix(@head.x, @goal.x, 0.2), @head.y + 20)
  }
}

// The lowest that a head can be at x, with all of its girth in the oxygen.
fn lowest_place(bed: Seabed, x: F32) -> F32 { F32(bed.columns[column_at(x)].front) + 1.5 }

fn Worm.crawl(edit self, bed: Seabed, seconds: F32) {
  claim @gut == old @gut and @presence == old @presence

  is_swimming = @presence.is_swimming()
  distance = seconds * (if is_swimming { swimming_speed } else { digging_speed })
  to_goal = @destination(bed) - @head
  turn = modulo(to_goal.y.atan2(to_goal.x) - @heading + pi, 2 * pi) - pi
  @heading = modulo(@heading + turn.clamp(-1, 1) * distance * 0.22, 2 * pi)
  @wriggle = modulo(@wriggle + distance * 0.36, 2 * pi)

  sway: F32 = if is_swimming { 0.9 } else { 0.45 }
  moved = @head + direction(@heading + @wriggle.sin() * sway) * distance
  x = moved.x.clamp(0.5, F32(width) - 0.5)
  @head = vec2(x, max(moved.y, lowest_place(bed, x)))
}

// ## Feeding

// This is done once for each cell that the worm moves.
fn Worm.work(self, bed: Seabed, edit acts: List<Act>) {
  claim if every act in old acts { act.is_by(@gut) } {
    every act in acts { act.is_by(@gut) }
  }

  claim if @presence.is_swimming() { acts == old acts }
  claim if @presence == :emptying and every act in old acts { act is :pass(_, _) } {
    every act in acts { act is :pass(_, _) }
  }

  if @presence.is_swimming() { return }
  (head, tail) = (@path[0], @path[body_length])
  if @presence == :emptying {
    // If layers fall so fast that they keep its tail buried, it casts up through them.
    may_cast = is_at_surface(bed, tail) or @seconds_emptying > seconds_to_surface
    if may_cast { @cast(bed, tail, edit acts) }
    return
  }

  match (@habit, @is_laden) {
    (:rambler, _) => @tunnel(bed, edit acts)
    (:lifter, false) if is_deep(bed, head) => @gulp(edit acts)
    (:lifter, true) if is_at_surface(bed, tail) => @cast(bed, tail, edit acts)
    (:burier, false) if is_shallow(bed, head) => @gulp(edit acts)
    (:burier, true) if is_deep(bed, tail) => {
      for place in @girth(body_length - 1) { acts.push(:pass(@gut, cell_at(place))) }
    }
    else => @jostle(edit acts)
  }
}

// The three places across the body at a joint.
fn Worm.girth(self, joint: Size) -> [Vec2; 3] {
  across = (@path[joint] - @path[joint + 1]).perpendicular()
  [@path[joint] - across, @path[joint], @path[joint] + across]
}

// Each grain that it swallows is replaced at once by the oldest in its gut, so nothing caves in.
fn Worm.tunnel(self, bed: Seabed, edit acts: List<Act>) {
  for place in @girth(0) {
    cell = cell_at(place)
    if not bed.has_oxygen_at(cell) { continue }
    acts.push(:swallow(@gut, cell))
    if bed.guts[@gut].size >= gut_size { acts.push(:pass(@gut, cell)) }
  }
}

fn Worm.gulp(self, edit acts: List<Act>) {
  for place in @girth(0) { acts.push(:swallow(@gut, cell_at(place))) }
}

fn Worm.cast(self, bed: Seabed, tail: Vec2, edit acts: List<Act>) {
  for side in -1..=1 {
    acts.push(:pass(@gut, terrain.landing_cell(bed, tail.x + F32(side))))
  }
}

// Even a worm that isn't feeding pushes the grains in its way up or down.
fn Worm.jostle(self, edit acts: List<Act>) {
  for place in @girth(0) {
    acts.push(:shove(cell_at(place), cell_at(place + vec2(0, @wriggle.cos() * 3))))
  }
}

fn is_at_surface(bed: Seabed, place: Vec2) -> Bool { place.y > height_near(bed, place.x) - 3 }

fn is_shallow(bed: Seabed, place: Vec2) -> Bool { place.y > height_near(bed, place.x) - 8 }

fn is_deep(bed: Seabed, place: Vec2) -> Bool {
  place.y < mix(height_near(bed, place.x), lowest_place(bed, place.x), 0.55)
}
