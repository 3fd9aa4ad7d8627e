// A plain model of where the grains are, and of what each act does to them. It's only for proofs,
// and shares no code with the seabed that it checks.
import ./grain { Grain }
import ./seabed { Act, gut_count, width }

pub spec data Layout { stacks: List<List<Grain>>, fronts: List<Int>, guts: List<List<Grain>> }

// The acts are carried out one at a time, from the first to the last.
pub spec fn Layout.after_all(self, acts: [Act]) -> Layout {
  latest = acts.last() else return self
  @after_all(acts[..acts.size - 1]).after(latest)
}

pub spec fn Layout.after(self, act: Act) -> Layout {
  if @stacks.size != width or @fronts.size != width or @guts.size != gut_count { return self }

  match act {
    // The grain joins the back of the gut.
    :swallow(gut, from) => {
      stack = @stacks[from.x]
      if not (max(@fronts[from.x], 0) <= from.row < stack.size) { return self }
      Layout {
        fronts: @fronts,
        stacks: @stacks.with_item_at(from.x, stack.without(from.row)),
        guts: @guts.with_item_at(gut, @guts[gut] + [stack[from.row]]),
      }
    }

    // The grain at the front of the gut comes out unchanged, unless it's food.
    :pass(gut, to) => {
      stack = @stacks[to.x]
      if @guts[gut].is_empty() or not (max(@fronts[to.x], 0) <= to.row <= stack.size) {
        return self
      }

      grain = @guts[gut][0]
      Layout {
        fronts: @fronts,
        stacks: if grain.stuff == :food {
          @stacks
        } else {
          @stacks.with_item_at(to.x, stack[..to.row] + [grain] + stack[to.row..])
        },
        guts: @guts.with_item_at(gut, @guts[gut][1..]),
      }
    }

    :shove(from, to) => {
      source = @stacks[from.x]
      if not (max(@fronts[from.x], 0) <= from.row < source.size) { return self }
      if not (max(@fronts[to.x], 0) <= to.row <= @stacks[to.x].size) { return self }
      dug = @stacks.with_item_at(from.x, source.without(from.row))
      target = dug[to.x]
      row = min(to.row, target.size)
      Layout {
        ..self,
        stacks: dug.with_item_at(to.x, target[..row] + [source[from.row]] + target[row..]),
      }
    }
  }
}
