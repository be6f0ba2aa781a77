import test_tabs { css, open_blank_tab, open_tab, role, wait }
import ./playing { blue, blue_at_home, blue_in_fish, corners, drag, hold, pinned_heart }

with test_tabs

test "dragging a hinged piece swings it round its pin" {
  tab = pinned_heart()
  drag(tab, (-200.0, 340.0), (-335.0, 390.0))
  expect corners(tab, blue) == [(-300, 500), (-400, 400), (-300, 300)]
  expect corners(tab, ".mat .piece.yellow")[0] == (-250, 50)
}

test "the red piece carries the chain, and pinned corners stay together in every frame" {
  set_time_limit(120s)
  tab = pinned_heart()
  hold(tab, -100.0, 200.0)
  tab.point_at(css(".mat"), 410.0, 180.0)
  for frame in 0..40 {
    if frame == 10 { tab.pointer_up() }
    wait(30ms)
    yellow = corners(tab, ".mat .piece.yellow")
    expect yellow[0] == corners(tab, ".mat .piece.red")[6] and yellow[4] == corners(tab, blue)[2]
  }

  expect corners(tab, blue) == [(400, 300), (300, 400), (200, 300)]
}

test "a loose piece can be tried in the outline, and leaves a trace there" {
  tab = open_tab("/")
  tab.press_in("The blue piece", "shift+enter")
  wait(1s)
  drag(tab, (-160.0, 350.0), (240.0, 250.0))
  expect corners(tab, blue) == blue_in_fish and tab.count(css(".socket")) == 4
  expect tab.has_text(role(:status), "1 of 3 in the fish.")
  tab.click("Back to pinning")
  wait(1s)
  expect corners(tab, blue) == blue_at_home and corners(tab, ".trace.blue") == blue_in_fish
  expect tab.count(css(".socket")) == 6 and tab.is_disabled("Back to pinning")
}

test "a shaky click turns a piece one step, and the button turns it back" {
  tab = pinned_heart()
  drag(tab, (-200.0, 340.0), (-195.0, 345.0))
  expect corners(tab, blue) == [(-300, 500), (-400, 400), (-300, 300)]
  tab.click("Turn blue left")
  wait(1s)
  expect corners(tab, blue) == blue_at_home
}

test "Escape gives up a drag" {
  tab = pinned_heart()
  hold(tab, -100.0, 200.0)
  tab.point_at(css(".mat"), 400.0, 200.0)
  tab.press("escape")
  tab.pointer_up()
  wait(1s)
  expect corners(tab, blue) == blue_at_home
}

test "a second finger is ignored, and an interrupted touch puts the piece back" {
  tab = open_tab("/")
  tab.finger_down(css(".mat"), -200.0, 350.0)
  tab.finger_down(css(".mat"), -100.0, 150.0, finger: 2)
  tab.finger_move(css(".mat"), 300.0, 150.0, finger: 2)
  tab.finger_up(finger: 2)
  tab.finger_move(css(".mat"), 0.0, 350.0)
  wait(1s)
  expect corners(tab, ".mat .piece.red")[0] == (0, 100) and corners(tab, blue) != blue_at_home
  tab.cancel_touch()
  wait(1s)
  expect corners(tab, blue) == blue_at_home
}

test "a drag goes on whatever another touch does, such as a palm that's canceled" {
  set_time_limit(120s)
  tab = open_tab("/")
  tab.finger_down(css(".mat"), -200.0, 350.0)
  tab.finger_move(css(".mat"), 0.0, 350.0)
  for piece in ["The red piece", "The blue piece"] {
    for event in ["pointerdown", "pointermove", "pointerup", "pointercancel"] {
      tab.fire_event(piece, event)
    }
  }

  tab.finger_up()
  wait(1s)
  expect corners(tab, blue) == [(100, 300), (0, 400), (-100, 300)]
}

test "the view widens to show a piece that the arrow keys have moved out of it" {
  tab = open_tab("/")
  expect tab.attribute(css(".mat"), "viewBox") == "-490 -90 1280 580"
  for key in ["down", "down", "down", "up", "left", "right", "right"] {
    tab.press_in("The blue piece", key)
  }

  wait(2s)
  expect corners(tab, blue) == [(0, 500), (-100, 600), (-200, 500)]
  expect tab.attribute(css(".mat"), "viewBox") == "-490 -90 1280 710"
}

test "on the triangular grid, a step is a sixth of a turn" {
  tab = open_tab("/?puzzle=7-5")
  pink = ".mat .piece.pink"
  tab.click("Pin white and pink at corner 5")
  expect corners(tab, pink).sorted() != corners(tab, ".mat .piece.white").sorted()
  tab.press_in("The pink piece", "enter")
  wait(1s)
  expect corners(tab, pink).sorted() == corners(tab, ".mat .piece.white").sorted()
}

test "with reduced motion, nothing loops and a move shows at once" {
  tab = open_blank_tab()
  tab.set_reduced_motion(true)
  tab.visit("/")
  expect tab.is_visible("Play the loops")
  tab.press_in("The blue piece", "right")
  wait(50ms)
  expect corners(tab, blue) == [(0, 300), (-100, 400), (-200, 300)]
}

test "a piece that fits stays put, however far its neighbor is pulled" {
  tab = pinned_heart()
  tab.click("Turn red left")
  wait(1.4s)
  drag(tab, (-250.0, 150.0), (550.0, 250.0))
  drag(tab, (550.0, 450.0), (-400.0, 0.0))
  expect corners(tab, ".mat .piece.red")[..2] == [(500, 100), (600, 100)]
}

test "a hinge holds at once, though its piece is still flying home" {
  tab = open_tab("/")
  for _ in 0..4 { tab.press_in("The blue piece", "right") }
  wait(1s)
  tab.click("Back to pinning")
  tab.click("Pin red and blue at corner 6")
  for _ in 0..10 {
    expect corners(tab, ".mat .piece.red").has(corners(tab, blue)[0])
    wait(20ms)
  }
}

test "a piece whose tip sticks out of Dudeney's square isn't counted as in it" {
  tab = open_tab("/?puzzle=classic")
  for key in ["shift+enter", "up"] { tab.press_in("The green piece", key) }
  for _ in 0..7 { tab.press("right") }
  tab.press("down")
  wait(1s)

  // The square's side passes through (892, 336).
  expect corners(tab, ".mat .piece.green") == [(892, 385), (780, 257), (892, 159)]
  expect tab.has_text(role(:status), "0 of 4 in the square.")
}

test "the first figure has a faint drawing of a piece from when it's picked up until it's back" {
  tab = open_tab("/")
  expect tab.count(css(".vacated")) == 0
  hold(tab, -200.0, 340.0)
  tab.point_at(css(".mat"), 100.0, 340.0)
  expect corners(tab, ".vacated.blue") == blue_at_home
  tab.pointer_up()
  expect corners(tab, ".vacated") == blue_at_home
  tab.click("Back to pinning")
  expect tab.count(css(".vacated")) == 0
}
