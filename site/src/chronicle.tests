test "each fall of ash has the next color, whatever falls in between" {
  var chronicle = Chronicle()
  falls: List<Material> = [:ash, :shell, :ash, :food, :ash, :shell, :ash, :ash]
  expect falls.map(material => chronicle.begin(material, 0).stuff.label[..].cut(' ').0)
    == ["red", "white", "blue", "food", "gold", "pink", "violet", "red"]
}

test "handfuls are one event until there's a pause or another material" {
  var chronicle = Chronicle()
  handfuls: List<(Material, Int)> = [
    (:ash, 0), (:ash, 25), (:ash, 50), (:ash, 76), (:food, 76), (:ash, 77),
  ]
  expect handfuls.map(((material, year)) => chronicle.begin_or_extend(material, year).number)
    == [0, 0, 0, 1, 2, 3]
}
