import test_tabs { css }
import ../page_helpers { open_sea }

test "the guide names each kind beside its color, and shows both species of sea cucumber"
    with test_tabs {
  set_time_limit(6m)
  tab = open_sea()
  tab.press("?")
  expect tab.texts(css(".entries strong"))
    == ["Sea cucumbers", "Orange worms", "Green worms", "Pink worms", "The dashed line"]

  styles = List.filled_by(
    4,
    k => tab.attribute(css(".entries li:nth-child({k + 1}) .swatch"), "style")
      else panic("it has a color"),
  )
  expect styles == [
    "background-image: conic-gradient(rgb(255, 156, 192) 50%, rgb(255, 201, 77) 0deg);",
    "background-color: rgb(255, 122, 92);",
    "background-color: rgb(53, 224, 192);",
    "background-color: rgb(255, 194, 214);",
  ]
}
