import test_tabs { css, wait }
import ../page_helpers { open_sea, play_for, press_at }

const too_thick = "The water is too thick for more. Let it settle."

test "the heading says that the basin is full, just while it is" {
  var world = World(1, brim: 10)
  expect Report(world).notices().is_empty()
  world.pass_years(500)
  expect Report(world).notices() == ["The basin is full. Reload the page for a new one."]
}

test "the heading says that the water is too thick, just while it is" with test_tabs {
  set_time_limit(6m)
  tab = open_sea()
  for presses in 1..=8 {
    tab.click("Drop a layer")
    wait(200ms)
    expect (presses, tab.texts(css(".heading p")).has(too_thick)) == (presses, presses >= 7)
  }

  tab.click("Pause")
  wait(4s)
  expect not tab.is_visible(too_thick)

  // The eighth added nothing, so a core finds seven layers that fell since the page opened.
  tab.click("Take a core")
  wait(200ms)
  expect tab.texts(css(".true")).count(label => label >= "2,250") == 7
}

test "the heading invites the viewer to sprinkle until they have" with test_tabs {
  set_time_limit(6m)
  (tab, invitation) = (open_sea(), "Press the water to sprinkle ash.")

  // Reading a grain, taking a core and dropping layers aren't sprinkling.
  tab.finger_down(css("canvas"), 200.0, 400.0)
  tab.finger_up()
  tab.press("c")
  press_at(tab, 200, 150)
  tab.press("x")
  wait(200ms)
  tab.press("c")
  for _ in 0..7 { tab.press("l") }
  wait(200ms)

  // Nor is a press that the thick water ignores.
  press_at(tab, 400, 150)
  expect tab.is_visible(too_thick) and tab.is_visible(invitation)

  play_for(tab, 4s)
  press_at(tab, 400, 150)
  wait(200ms)
  expect not tab.is_visible(invitation)
}
