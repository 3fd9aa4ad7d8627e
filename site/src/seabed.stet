// Every grain that has landed, whether it lies in the bed or is passing through an animal. Other
// modules can only move grains by these methods, so the rules here hold whatever they do.
//
// The page says "stir" of both the animals and the viewer, but the rules keep them apart. So in the
// code an animal digs, which adds to a grain's record, and only the stick stirs, which marks cells.
must only panic explicitly

import ./column { Column }
import ./grain { Grain, Morsel }
import ./layout { Layout }
import ./record { Kind, unmoved }

pub const width = 384
pub const gut_count = 32

pub type ColumnId = Int where 0 <= it < width
pub type GutId = Int where 0 <= it < gut_count

pub data Cell { x: ColumnId, row: Int }

// All that an animal can do to the bed. A gut passes its grains in the order it swallowed them.
pub type Act =
  | swallow(gut: GutId, from: Cell)
  | pass(gut: GutId, to: Cell)
  | shove(from: Cell, to: Cell)

pub spec fn Act.gut(self) -> GutId? {
  match self {
    :swallow(gut, _) | :pass(gut, _) => gut
    :shove(_, _) => none
  }
}

// The act touches no gut but this one.
pub spec fn Act.is_by(self, own: GutId) -> Bool { @gut() is none or @gut() == own }

// `fallen` lists every grain that ever landed. It's only for the proof, and is never stored.
// `stick_stirred` says which cells the stick has stirred, up to the highest one in each column.
pub type Seabed {
  pub readonly columns: List<Column>,
  pub readonly guts: List<List<Morsel>>,
  pub readonly fallen: ProofOnly<List<Grain>> = proof_only([]),
  pub readonly stick_stirred: List<List<Bool>> = List.filled(width, List<Bool>()),
} where columns.size == width and guts.size == gut_count and stick_stirred.size == width
  // No mineral grain is ever lost, copied, recolored or given another date.
  claim every grain: Grain {
    if grain.is_mineral() { copies(@columns, @guts, grain) == @fallen.count_of(grain) }
  }
  // Food can be digested, but it's never copied or given another date either.
  claim every grain: Grain { copies(@columns, @guts, grain) <= @fallen.count_of(grain) }

// How many grains there are that match this one in every way, once their records are left out.
spec fn copies(columns: [Column], guts: [List<Morsel>], grain: Grain) -> Int {
  columns.sum(column => column.grains.count(other => other.as_fallen() == grain))
    + guts.sum(gut => gut.count(morsel => morsel.grain.as_fallen() == grain))
}

// How many grains in the bed match this one, record and all.
pub spec fn Seabed.count_in_columns(self, grain: Grain) -> Int {
  @columns.sum(column => column.grains.count_of(grain))
}

// How many moves by this kind there are in the records of all of the mineral grains.
spec fn Seabed.moves_by(self, kind: Kind) -> Int {
  @columns.sum(column => column.grains.sum(grain => mineral_moves(grain, kind)))
    + @guts.sum(gut => gut.sum(morsel => mineral_moves(morsel.grain, kind)))
}

spec fn mineral_moves(grain: Grain, kind: Kind) -> Int {
  if grain.is_mineral() { grain.record.of(kind).moves } else { 0 }
}

// Every grain that lacked oxygen in `earlier` is exactly where it was.
pub spec fn Seabed.preserves(self, earlier: Seabed) -> Bool {
  every x in 0..width { @columns[x].preserves(earlier.columns[x]) }
}

// The bed has the grains that `earlier` had, records and all, and no column's height has changed.
pub spec fn Seabed.rearranges(self, earlier: Seabed) -> Bool {
  (every grain: Grain { @count_in_columns(grain) == earlier.count_in_columns(grain) })
    and (every x in 0..width { @columns[x].height() == earlier.columns[x].height() })
    and @guts == earlier.guts
    and @fallen == earlier.fallen
}

// No grain has oxygen, and none is inside an animal.
pub fn Seabed.is_still(self) -> Bool {
  @columns.all(column => column.front == column.height()) and @guts.all(gut => gut.is_empty())
}

// Each gut has only what's left of the grains that it had in `earlier`.
pub spec fn Seabed.has_swallowed_nothing_since(self, earlier: Seabed) -> Bool {
  every gut, waiting in earlier.guts { waiting.ends_with(@guts[gut]) }
}

pub spec fn Seabed.layout(self) -> Layout {
  Layout {
    stacks: @columns.map(column => column.grains),
    fronts: @columns.map(column => Int(column.front)),
    guts: @guts,
  }
}

pub fn Seabed.new() -> Seabed {
  Seabed { columns: List.filled(width, Column()), guts: List.filled(gut_count, List<Morsel>()) }
}

// The cell just above the top of a column.
pub fn Seabed.above(self, x: ColumnId) -> Cell { Cell { x, row: @columns[x].height() } }

// The cell that holds a column's top grain.
pub fn Seabed.top(self, x: ColumnId) -> Cell { Cell { x, row: @columns[x].height() - 1 } }

pub fn Seabed.grain_at(self, cell: Cell) -> Grain? { @columns[cell.x].grains.get(cell.row) }

pub fn Seabed.has_oxygen_at(self, cell: Cell) -> Bool { @columns[cell.x].has_oxygen_at(cell.row) }

pub fn Seabed.has_room_at(self, cell: Cell) -> Bool { @columns[cell.x].has_room_at(cell.row) }

// The mark is on the cell, and stays there whichever grains come and go.
pub fn Seabed.is_stick_stirred_at(self, cell: Cell) -> Bool {
  @stick_stirred[cell.x].get(cell.row) == true
}

pub fn Seabed.mark_stick_stirred(edit self, cell: Cell) {
  proved require @has_oxygen_at(cell)
  claim @columns == old @columns and @guts == old @guts and @fallen == old @fallen
  claim every other: Cell {
    @is_stick_stirred_at(other) == (other == cell or (old self).is_stick_stirred_at(other))
  }

  edit rows = @stick_stirred[cell.x]
  if rows.size <= cell.row { rows.grow_by(cell.row + 1 - rows.size, false) }
  rows[cell.row] = true
}

pub fn Seabed.settle(edit self, x: ColumnId, grain: Grain) {
  proved require grain.record == unmoved
  claim @fallen == old @fallen + [grain] and @guts == old @guts
  claim @columns[x].grains == (old @columns)[x].grains + [grain]
  claim @columns[x].front == (old @columns)[x].front + 1
  claim every other in 0..width { other == x or @columns[other] == (old @columns)[other] }

  @columns[x].settle(grain)
  @fallen = proof_only(@fallen + [grain])
}

pub fn Seabed.move_front_toward(edit self, cell: Cell) {
  claim @fallen == old @fallen and @guts == old @guts
  claim every x in 0..width { @columns[x].grains == (old @columns)[x].grains }
  claim every x, before in old @columns {
    @columns[x].front
      == if x == cell.x {
        cell.row.clamp(before.front - 1, before.front + 1).clamp(0, before.height())
      } else {
        before.front
      }
  }

  @columns[cell.x].move_front_toward(cell.row)
}

// Two grains trade places. That's no animal's doing, so it adds to neither record.
pub fn Seabed.trade(edit self, one: Cell, other: Cell) {
  proved require @has_oxygen_at(one) and @has_oxygen_at(other)
  claim @rearranges(old self) and @preserves(old self)
  claim every cell: Cell {
    @grain_at(cell)
      == (old self).grain_at(if cell == one { other } else if cell == other { one } else { cell })
  }

  grain = @columns[one.x].grains[one.row]
  displaced = @columns[other.x].exchange(other.row, grain)
  _ = @columns[one.x].exchange(one.row, displaced)
}

// Carries out each act of an animal of this kind in turn, apart from those that need a cell that
// has no oxygen.
pub fn Seabed.let_animal_dig(edit self, kind: Kind, acts: [Act]) {
  claim @layout() == (old self).layout().after_all(kind, acts)
  claim @preserves(old self)
  claim @fallen == old @fallen
  claim if (old self).is_still() { identical(self, old self) }

  // No kind is blamed for what another has done.
  claim every other: Kind {
    other == kind or @moves_by(other) == (old self).moves_by(other)
  }

  // No grain jumps the queue. A gut loses grains only from its front, at most one for each pass,
  // and any new ones are behind those that are left.
  claim every gut, waiting in old @guts { has_kept_order(waiting, @guts[gut], passes(acts, gut)) }

  claim if every act in acts { act is :pass(_, _) } { @has_swallowed_nothing_since(old self) }

  // A gut that no act names is left alone.
  claim every gut, waiting in old @guts {
    if every act in acts { act.gut() != gut } { @guts[gut] == waiting }
  }

  spec var gone = (old @guts).map(_ => 0)
  for done, act in acts {
    invariant @layout() == (old self).layout().after_all(kind, acts[..done])
      and gone.size == gut_count
    invariant every gut, waiting in old @guts {
      0 <= gone[gut] <= passes(acts[..done], gut)
        and waiting[min(gone[gut], waiting.size)..].is_prefix_of(@guts[gut])
    }

    spec gone = if act is :pass(gut, to) and @has_room_at(to) {
      gone.with_item_at(gut, gone[gut] + 1)
    } else {
      gone
    }

    match act {
      :swallow(gut, from) => @swallow(gut, from)
      :pass(gut, to) => @pass(kind, gut, to)
      :shove(from, to) => @shove(kind, from, to)
    }
  }
}

spec fn passes(acts: [Act], gut: Int) -> Int {
  acts.count(act => act is :pass(own, _) and own == gut)
}

spec fn has_kept_order(waiting: [Morsel], now: [Morsel], most_gone: Int) -> Bool {
  any gone in 0..=min(most_gone, waiting.size) { waiting[gone..].is_prefix_of(now) }
}

fn Seabed.swallow(edit self, gut: GutId, from: Cell) {
  claim @layout() == (old self).layout().after_swallow(gut, from)
  claim @preserves(old self) and @fallen == old @fallen
  claim every kind: Kind { @moves_by(kind) == (old self).moves_by(kind) }
  claim every other in 0..gut_count { other == gut or @guts[other] == (old @guts)[other] }
  claim if old @has_oxygen_at(from) {
    @guts[gut]
      == (old @guts)[gut]
        + [Morsel { grain: (old @columns)[from.x].grains[from.row], row: from.row }]
  } else {
    identical(self, old self)
  }

  if not @has_oxygen_at(from) { return }
  @guts[gut].push(Morsel { grain: @columns[from.x].dig_out(from.row), row: from.row })
}

// Food that reaches the end of a gut is digested, and a mineral grain comes out as it went in, but
// for one more move in its record.
fn Seabed.pass(edit self, kind: Kind, gut: GutId, to: Cell) {
  spec waiting = (old @guts)[gut]
  claim @layout() == (old self).layout().after_pass(kind, gut, to)
  claim @preserves(old self) and @fallen == old @fallen
  claim every other in 0..gut_count { other == gut or @guts[other] == (old @guts)[other] }
  claim every other: Kind {
    other == kind or @moves_by(other) == (old self).moves_by(other)
  }

  claim if waiting.size > 0 and old @has_room_at(to) {
    @guts[gut] == waiting[1..]
      and if waiting[0].grain.is_mineral() {
        @columns[to.x].grains[to.row].as_fallen() == waiting[0].grain.as_fallen()
      } else {
        @columns == old @columns
      }
  } else {
    identical(self, old self)
  }

  if @guts[gut].is_empty() or not @has_room_at(to) { return }
  Morsel { grain, row } = @guts[gut].remove(0)
  if grain.is_mineral() {
    @columns[to.x].push_in(to.row, grain.moved(kind, to.row - row))
  }
}

// A grain that slides off a heap has been moved by nobody.
pub fn Seabed.crumble(edit self, from: Cell, to: Cell) {
  claim @layout() == (old self).layout().after_shove(none, from, to)
  claim @preserves(old self) and @fallen == old @fallen and @guts == old @guts
  claim if (old self).is_still() { identical(self, old self) }
  claim every grain: Grain {
    @count_in_columns(grain) == (old self).count_in_columns(grain)
  }

  @shove(none, from, to)
}

fn Seabed.shove(edit self, pusher: Kind?, from: Cell, to: Cell) {
  claim @layout() == (old self).layout().after_shove(pusher, from, to)
  claim @preserves(old self) and @fallen == old @fallen and @guts == old @guts
  claim every other: Kind {
    other == pusher or @moves_by(other) == (old self).moves_by(other)
  }

  if not @has_oxygen_at(from) or not @has_room_at(to) { return }
  var grain = @columns[from.x].dig_out(from.row)

  // A column that has just given up the grain is one row shorter, so it may land where it was.
  landing = Cell { x: to.x, row: min(to.row, @columns[to.x].height()) }
  if pusher is some(kind) and landing != from { grain = grain.moved(kind, landing.row - from.row) }
  @columns[to.x].push_in(landing.row, grain)
}
