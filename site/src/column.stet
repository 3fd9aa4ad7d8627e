// One column of the seabed: a stack of grains, of which only the top few have oxygen.
import ./grain { Grain }

// Rows count up from the bedrock, so a grain keeps its row as more fall on top. `front` is the
// lowest row that has enough oxygen for an animal.
pub type Column { pub readonly grains: List<Grain> = [], pub readonly front: Size = 0 }
  claim @front <= @grains.size

pub fn Column.new() -> Column { Column {} }

pub fn Column.height(self) -> Size { @grains.size }

// Whether this row holds a grain that an animal may dig out.
pub fn Column.has_oxygen_at(self, row: Int) -> Bool { @front <= row < @grains.size }

// Whether a grain may be pushed in at this row, which may be the one above the top.
pub fn Column.has_room_at(self, row: Int) -> Bool { @front <= row <= @grains.size }

// Every grain that lacked oxygen in `earlier` is still in its row, and the front hasn't moved.
pub spec fn Column.preserves(self, earlier: Column) -> Bool {
  @front == earlier.front and every row in 0..earlier.front { @grains[row] == earlier.grains[row] }
}

// The column is `earlier` with only grains of this year on top, and no more rows have oxygen.
pub spec fn Column.has_grown_from(self, earlier: Column, year: Int) -> Bool {
  @grains.size - @front == earlier.grains.size - earlier.front
    and @grains.size >= earlier.grains.size
    and (every row, grain in earlier.grains { @grains[row] == grain })
    and every row in earlier.grains.size..@grains.size { @grains[row].year == year }
}

// The new grain buries the others by one more row, so the front rises with it.
pub fn Column.settle(edit self, grain: Grain) {
  claim @grains == old @grains + [grain] and @front == old @front + 1

  @grains.push(grain)
  @front += 1
}

// The grains above sink into the gap.
pub fn Column.dig_out(edit self, row: Int) -> Grain {
  proved require @has_oxygen_at(row)
  claim result == (old @grains)[row] and @grains == (old @grains).without(row)
  claim @preserves(old self)

  @grains.remove(row)
}

// The grains above are lifted to make room.
pub fn Column.push_in(edit self, row: Int, grain: Grain) {
  proved require @has_room_at(row)
  claim @grains == (old @grains)[..row] + [grain] + (old @grains)[row..]
  claim @preserves(old self)

  @grains.insert(row, grain)
}

// Returns the grain that was there.
pub fn Column.exchange(edit self, row: Int, grain: Grain) -> Grain {
  proved require @has_oxygen_at(row)
  claim result == (old @grains)[row] and @grains == (old @grains).with_item_at(row, grain)
  claim @preserves(old self)

  replace(edit @grains[row], grain)
}

// Oxygen spreads slowly, so the front moves by one row at most.
pub fn Column.move_front_toward(edit self, row: Int) {
  claim @grains == old @grains
  claim @front == row.clamp(old @front - 1, old @front + 1).clamp(0, @grains.size)

  if row < @front and @front > 0 { @front -= 1 }
  if row > @front and @front < @grains.size { @front += 1 }
}
