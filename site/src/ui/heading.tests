import test_tabs { css, wait }
import ../page_helpers { open_sea }

const too_thick = "The water is too thick for more. Let it settle."

test "the heading says that the basin is full, just while it is" {
  var world = World(1, brim: 10)
  expect Report(world).notices().is_empty()
  world.pass_years(500)
  expect Report(world).notices() == ["The basin is full. Reload the page for a new one."]
}

test "the heading says that the water is too thick, just while it is" with test_tabs {
  set_time_limit(6m)
  tab = open_sea()
  for presses in 1..=8 {
    tab.click("Drop a layer")
    wait(200ms)
    expect (presses, tab.texts(css(".heading p")).has(too_thick)) == (presses, presses >= 7)
  }

  tab.click("Pause")
  wait(4s)
  expect not tab.is_visible(too_thick)

  // The eighth added nothing, so a core finds seven layers that fell since the page opened.
  tab.click("Take a core")
  wait(200ms)
  expect tab.texts(css(".true")).count(label => label >= "2,250") == 7
}
