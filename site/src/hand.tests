// Joining ends by mouse, finger and keyboard.
import test_tabs { css, wait }
import ./canvas { paint_at }
import ./diner { join, joins, open_page }

with test_tabs

test "two presses join two ends, and a second press on one end puts it down" {
  tab = open_page("/")
  join(tab, "3-3 12-5")
  expect joins(tab) == "5-12"
  tab.click("End 1")
  expect tab.attribute("End 1", "aria-pressed") == "true"
  tab.press("escape")
  join(tab, "2-4")
  expect joins(tab) == "2-4 5-12"
}

test "the keyboard joins ends too, even straight after a drag" {
  tab = open_page("/")
  tab.drag("End 2", "End 9")
  tab.press_in("End 1", "enter")
  tab.press_in("End 16", "space")
  expect joins(tab) == "1-16 2-9"
}

test "a drag joins two ends, and leaves nothing in the hand" {
  tab = open_page("/")
  tab.click("End 7")
  tab.drag("End 2", "End 9")
  expect joins(tab) == "2-9" and tab.count(css("[aria-pressed=true].noodle-end")) == 0
}

test "an end that's dropped on the sauce, or whose drag is interrupted, goes back" {
  tab = open_page("/", has_touch: true)
  join(tab, "1-2")
  tab.drag("End 1", css("canvas"))
  tab.finger_down("End 1", 20.0, 20.0)
  tab.finger_move("End 8", 30.0, 30.0)
  tab.cancel_touch()
  expect joins(tab) == "1-2"

  tab.finger_down("End 1", 20.0, 20.0)
  tab.finger_move("End 8", 30.0, 30.0)
  tab.finger_up()
  tab.tap("End 3")
  tab.tap("End 4")
  expect joins(tab) == "1-8 3-4"
}

test "the rest can be joined at once, swapped two at a time, and loosened" {
  tab = open_page("/")
  join(tab, "2-15")
  tab.click("Join the rest")
  expect joins(tab) == "1-3 2-15 4-5 6-7 8-9 10-11 12-13 14-16"
  join(tab, "4-11")
  expect joins(tab) == "1-3 2-15 4-11 5-10 6-7 8-9 12-13 14-16"
  tab.click("Loosen")
  expect joins(tab) == "" and tab.is_disabled("Loosen")
}

test "a drag lights the end that it's over, and Escape abandons it" {
  tab = open_page("/?dish=7")
  beside_the_number = layout.tag_at(7, 16) + Point { x: -24.0 }
  tab.hover("End 1")
  tab.pointer_down()
  tab.hover("End 8")
  wait(400ms)
  expect paint_at(tab, beside_the_number) == :noodle
  tab.press("escape")
  tab.pointer_up()
  wait(400ms)
  expect paint_at(tab, beside_the_number) == :other
  expect joins(tab) == "" and tab.count(css("[aria-pressed=true].noodle-end")) == 0
}
