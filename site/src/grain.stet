// A grain of sediment, which remembers what it's made of, when it fell and who has moved it.
import ./record { Kind, Record, unmoved }

pub table Stuff | label: Str    | hex: u32 {
  pale_mud      | "pale mud"    | 0xa08b6e
  dark_mud      | "dark mud"    | 0x64554a
  red_ash       | "red ash"     | 0xe2482b
  blue_ash      | "blue ash"    | 0x3f8fe0
  gold_ash      | "gold ash"    | 0xf7b521
  violet_ash    | "violet ash"  | 0x9b62dc
  white_shell   | "white shell" | 0xfbf6ea
  pink_shell    | "pink shell"  | 0xf9a3bd
  food          | "food"        | 0x63c947
}

// `shade` makes each grain a little lighter or darker than its neighbors, and gives it its shape.
// `event` numbers the ash fall, shell fall or bloom that brought it. Everyday mud has none.
pub data Grain {
  stuff: Stuff,
  year: Int,
  shade: u8 = 128,
  event: Int? = none,
  record: Record = unmoved,
}

// Food can be digested, and everything else is mineral.
pub fn Grain.is_mineral(self) -> Bool { @stuff != :food }

// The grain as it landed, before any animal had moved it.
pub fn Grain.as_fallen(self) -> Grain { Grain { ..self, record: unmoved } }

pub fn Grain.moved(self, kind: Kind, rise: Int) -> Grain {
  Grain { ..self, record: @record.with_move(kind, rise) }
}

// A grain in a gut, and the row where it was swallowed.
pub data Morsel { grain: Grain, row: Size }
