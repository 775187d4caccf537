import test_tabs { BrowserTab, css }
import ./helpers { first_puzzle, knobs, lit_knobs, open_shop }

with test_tabs

const zoom = css("[role=slider][aria-label=Zoom]")

fn open_knobs() -> BrowserTab {
  tab = open_shop()
  tab.click("Show me which")
  tab
}

test "the buttons and the arrow keys turn one knob a click at a time, up to its stop" {
  tab = open_knobs()
  tab.click("Turn Tilt down")
  for _ in 0..10 { tab.press_in(zoom, "right") }
  expect knobs(tab) == "0 0 +8 -1 0"
  tab.press_in(zoom, "down")
  expect tab.attribute(zoom, "aria-valuenow") == some("7")
  tab.click("All to 0")
  expect knobs(tab) == "0 0 0 0 0"
}

test "a drag turns a knob in whole clicks, until it's let go" {
  tab = open_knobs()
  tab.point_at(zoom, 30, 30)
  tab.pointer_down()
  tab.point_at(zoom, 30, -10)
  expect knobs(tab) == "0 0 +2 0 0"
  tab.point_at(zoom, -20, 30)
  expect knobs(tab) == "0 0 -3 0 0"
  tab.pointer_up()
  tab.point_at(zoom, 4, 30)
  tab.point_at(zoom, 54, 30)
  expect knobs(tab) == "0 0 -3 0 0"
}

test "a touch that's interrupted leaves no part of a click behind" {
  tab = open_knobs()
  tab.finger_down(zoom, 20, 30)
  tab.finger_move(zoom, 50, 30)
  tab.cancel_touch()
  expect knobs(tab) == "0 0 +1 0 0"
  tab.finger_down(zoom, 20, 30)
  tab.finger_move(zoom, 50, 30)
  expect knobs(tab) == "0 0 +2 0 0"
}

test "the hint lights the knob that's out" {
  tab = open_knobs()
  expect tab.count(css(".lit")) == 0
  tab.click("Hint")
  expect lit_knobs(tab) == [first_puzzle().fault.knob.label]
}

test "the left arrow stops at the lower stop, and the verdict counts each click that was made" {
  tab = open_shop()
  tab.click("Set 13")
  for _ in 0..10 { tab.press_in("Timing", "left") }
  expect knobs(tab) == "0 0 0 0 -8"
  tab.press_in("Timing", "up")
  expect knobs(tab) == "0 0 0 0 -7"
  tab.click("Melt the frames")
  expect tab.texts(css(".reading[aria-pressed=true] > *"))
    == ["Your repair", "30 px too high", "1750 ms late"]
}
