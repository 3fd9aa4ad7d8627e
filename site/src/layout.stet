// A plain model of where the grains are, and of what each act does to them and to their records.
// It's only for proofs, and shares no code with the seabed that it checks.
import ./grain { Grain, Morsel }
import ./record { Kind, Record, Tally }
import ./seabed { Act, Cell, GutId, gut_count, width }

pub spec data Layout { stacks: List<List<Grain>>, fronts: List<Int>, guts: List<List<Morsel>> }

// The acts are carried out one at a time, from the first to the last.
pub spec fn Layout.after_all(self, kind: Kind, acts: [Act]) -> Layout {
  latest = acts.last() else return self
  before = @after_all(kind, acts[..acts.size - 1])
  match latest {
    :swallow(gut, from) => before.after_swallow(gut, from)
    :pass(gut, to) => before.after_pass(kind, gut, to)
    :shove(from, to) => before.after_shove(kind, from, to)
  }
}

spec fn Layout.is_whole(self) -> Bool {
  @stacks.size == width and @fronts.size == width and @guts.size == gut_count
}

// The grain joins the back of the gut. That isn't yet a move.
pub spec fn Layout.after_swallow(self, gut: GutId, from: Cell) -> Layout {
  if not @is_whole() { return self }
  stack = @stacks[from.x]
  row = Size.of(from.row) else return self
  if not (@fronts[from.x] <= row < stack.size) { return self }
  Layout {
    fronts: @fronts,
    stacks: @stacks.with_item_at(from.x, stack.without(row)),
    guts: @guts.with_item_at(gut, @guts[gut] + [Morsel { grain: stack[row], row }]),
  }
}

// The grain at the front of the gut comes out, unless it's food. That's one move, from the row
// where it was swallowed.
pub spec fn Layout.after_pass(self, kind: Kind, gut: GutId, to: Cell) -> Layout {
  if not @is_whole() { return self }
  stack = @stacks[to.x]
  if @guts[gut].is_empty() or not (max(@fronts[to.x], 0) <= to.row <= stack.size) { return self }
  morsel = @guts[gut][0]
  grain = carried(morsel.grain, kind, morsel.row, to.row)
  Layout {
    fronts: @fronts,
    stacks: if grain.stuff == :food {
      @stacks
    } else {
      @stacks.with_item_at(to.x, stack[..to.row] + [grain] + stack[to.row..])
    },
    guts: @guts.with_item_at(gut, @guts[gut][1..]),
  }
}

// It's one move if an animal does it, and the grain ends up in another cell.
pub spec fn Layout.after_shove(self, pusher: Kind?, from: Cell, to: Cell) -> Layout {
  if not @is_whole() { return self }
  source = @stacks[from.x]
  if not (max(@fronts[from.x], 0) <= from.row < source.size) { return self }
  if not (max(@fronts[to.x], 0) <= to.row <= @stacks[to.x].size) { return self }
  dug = @stacks.with_item_at(from.x, source.without(from.row))
  target = dug[to.x]
  row = min(to.row, target.size)
  grain = if pusher is some(kind) and (to.x != from.x or row != from.row) {
    carried(source[from.row], kind, from.row, row)
  } else {
    source[from.row]
  }

  Layout { ..self, stacks: dug.with_item_at(to.x, target[..row] + [grain] + target[row..]) }
}

// A move adds to its own kind's tally, makes that kind the last, and changes nothing else.
spec fn carried(grain: Grain, kind: Kind, from_row: Int, to_row: Int) -> Grain {
  (was, rise) = (grain.record, to_row - from_row)
  record = Record {
    cucumber: counted(was.cucumber, kind == :cucumber, rise),
    lifter: counted(was.lifter, kind == :lifter, rise),
    burier: counted(was.burier, kind == :burier, rise),
    rambler: counted(was.rambler, kind == :rambler, rise),
    last: kind,
  }

  Grain { ..grain, record }
}

spec fn counted(tally: Tally, is_mover: Bool, rise: Int) -> Tally {
  if not is_mover { return tally }

  // The code would panic sooner than overflow, so it doesn't matter what's said of that.
  moves = Int.of(tally.moves + 1) else return tally
  total = Int.of(tally.rise + rise) else return tally
  Tally { moves, rise: total }
}
