import test_tabs { css, open_tab, wait }

with test_tabs

test "the page opens on a plate with a heap of red sauce" {
  tab = open_tab("/")
  wait(100ms)
  box = tab.bounding_box(css("canvas"))
  sauce = tab.color_at(css("canvas"), box.width * 0.3, box.height * 0.5)
  expect sauce.a == 255 and sauce.r > 2 * sauce.g
}
