// What a grain remembers of the animals that have moved it.

// The kinds of animal, in the order that lists them and settles ties. Each has a color of its own.
pub table Kind | title: Str      | hex: u32 {
  cucumber     | "Sea cucumbers" | 0xffc94d
  lifter       | "Orange worms"  | 0xff7a5c
  burier       | "Green worms"   | 0x35e0c0
  rambler      | "Pink worms"    | 0xffc2d6
}

// One kind's moves of one grain. `rise` is how many rows they add up to, and is negative for down.
pub data Tally { moves: Int = 0, rise: Int = 0 }

// There's a tally for each kind, and `last` is the kind that made the latest move. Fields take
// less of a page's memory than an array would.
pub data Record {
  cucumber: Tally = Tally {},
  lifter: Tally = Tally {},
  burier: Tally = Tally {},
  rambler: Tally = Tally {},
  last: Kind? = none,
}

pub const unmoved = Record {}

pub fn Record.of(self, kind: Kind) -> Tally {
  match kind {
    :cucumber => @cucumber
    :lifter => @lifter
    :burier => @burier
    :rambler => @rambler
  }
}

pub fn Record.with_move(self, kind: Kind, rise: Int) -> Record {
  tally = Tally { moves: @of(kind).moves + 1, rise: @of(kind).rise + rise }
  match kind {
    :cucumber => Record { ..self, cucumber: tally, last: kind }
    :lifter => Record { ..self, lifter: tally, last: kind }
    :burier => Record { ..self, burier: tally, last: kind }
    :rambler => Record { ..self, rambler: tally, last: kind }
  }
}

// The kind that has moved the grain furthest down in all, if any has moved it down.
pub fn Record.culprit(self) -> Kind? {
  claim (result is none) == every kind: Kind { @of(kind).rise >= 0 }
  claim if result is some(blamed) {
    every other: Kind {
      @of(blamed).rise < @of(other).rise
        or (@of(blamed).rise == @of(other).rise and Int(blamed) <= Int(other))
    }
  }

  var blamed: Kind? = none, lowest = 0
  for kind in Kind.all {
    if @of(kind).rise < lowest { (blamed, lowest) = (kind, @of(kind).rise) }
  }

  blamed
}
