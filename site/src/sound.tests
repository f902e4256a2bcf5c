import test_tabs { open_tab }
import ./levels { Level }

test "half the radius rings an octave higher" {
  net = Level.first_light.net()
  expect pitch(net, 6).is_near(2.0 * pitch(net, 3), 0.001)
}

test "the sound stays off after a reload" with test_tabs {
  tab = open_tab("/")
  tab.click("Turn sound off")
  tab.reload()
  expect tab.is_visible("Turn sound on")
}
