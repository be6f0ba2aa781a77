import test_tabs { css, open_tab, role, wait }
import ./drawing { paint }
import ./playing { blue_at_home, corners, lay, open_puzzle }
import ./rules/puzzles { Code }
import ./rules/samples { every_kind }

with test_tabs

test "the page opens with a heart in pieces and the outline of a fish" {
  tab = open_tab("/")
  expect tab.texts(css(".caption")) == ["heart", "fish"]
  expect tab.count(css(".mat .piece")) == 3 and tab.count(css(".socket")) == 6
  expect corners(tab, ".mat .blue") == blue_at_home
  expect corners(tab, ".first-figure")[..3] == [(0, 100), (0, 200), (-200, 400)]
  expect corners(tab, ".second-figure")[..4] == [(200, 100), (300, 200), (400, 200), (500, 100)]
}

test "a ring takes a hinge, and gives it back" {
  tab = open_tab("/")
  tab.click("Pin red and blue at corner 6")
  expect tab.texts(css(".tray")) == ["1 of 2 hinges"] and tab.count(css(".tray .pinned")) == 1

  // One leaf points up and left into the red piece, and the other down and left into the blue.
  expect corners(tab, ".mat .leaf") == [(-110, 275), (-100, 300), (-125, 310)]
  tab.press_in("Unpin red and blue at corner 6", "enter")
  expect tab.texts(css(".tray")) == ["0 of 2 hinges"] and tab.count(css(".mat .hinge")) == 0
}

test "a whole chain takes no more hinges, and the page says why" {
  tab = open_tab("/")
  tab.click("Pin red and blue at corner 6")
  tab.click("Pin yellow and blue at corner 4")
  expect tab.has_text(role(:status), "That's one chain.")
  tab.click("Pin red and yellow at corner 1")
  expect tab.has_text(role(:status), "The red and yellow pieces are already joined.")
  expect tab.count(css(".mat .hinge")) == 2
  tab.click("Unpin red and blue at corner 6")
  expect tab.has_text(role(:status), "Click a ring")
}

test "in a tall window the outline goes below, and the hinges stay" {
  tab = open_tab("/")
  tab.click("Pin red and blue at corner 6")
  tab.resize(390, 800)
  expect corners(tab, ".second-figure")[0] == (-500, 600)
  expect tab.count(css(".mat .hinge")) == 1
}

test "where three corners meet, a menu asks which two to pin, and won't make a ring" {
  tab = open_tab("/?puzzle=7-5")
  corner = "Choose pieces to pin at corner 4"
  for pair in ["Pin red and blue", "Pin blue and purple"] {
    tab.click(corner)
    tab.click(pair)
  }

  tab.click(corner)
  expect tab.texts(role(:menuitem))
    == ["Unpin red and blue", "Pin red and purple (already joined)", "Unpin blue and purple"]
  expect tab.is_disabled("Pin red and purple (already joined)")
  expect ["", ".red", ".blue", ".purple"].map(it => tab.count(css(".lit{it}"))) == [6, 2, 2, 2]
  tab.click("Unpin red and blue")
  expect tab.is_visible("1 of 6 hinges") and tab.count(role(:menuitem)) == 0
}

test "where four corners meet, the menu has all six pairs" {
  tab = open_tab("/?puzzle=7-123")
  tab.click("Choose pieces to pin at corner 2")
  expect tab.count(role(:menuitem)) == 6
}

test "any two pieces can be pinned and unpinned at any corner that they share" {
  set_time_limit(240s)
  code = each(Code.classic, Code.fresh(7, 5), Code.fresh(7, 123))
  pieces = code.build().chain.pieces
  tab = open_tab("/?puzzle={code.text()}")
  for second, piece in pieces {
    for first in 0..second {
      for at in piece.filter(corner => pieces[first].has(corner)) {
        has_menu = pieces.count(other => other.has(at)) > 2
        for (verb, hinge_count) in [("Pin", 1), ("Unpin", 0)] {
          tab.click(css("#socket-{at.x}-{at.y}"))
          if has_menu {
            tab.click("{verb} {paint(first).name} and {paint(second).name}")
          }

          expect tab.count(css(".mat .hinge")) == hinge_count
        }
      }
    }
  }
}

test "on a phone, a tap inside one of Dudeney's two close rings pins that one" {
  tab = open_tab("/?puzzle=classic")
  tab.resize(390, 800)
  wait(2s)
  tab.finger_down(css(".mat"), 236.0, 286.0)
  tab.finger_up()
  expect corners(tab, ".mat .leaf")[1] == (243, 280)
}

test "no ring takes presses that are nearer to another, in any kind of puzzle" {
  set_time_limit(120s)
  tab = open_tab("/")
  tab.set_frame_rate(4)
  for code in every_kind {
    tab.visit("/?puzzle={code.text()}")
    for (width, height) in [(390, 800), (1280, 800)] {
      tab.resize(width, height)
      reaches = tab.bounding_boxes(css(".reach"))
      for i, a in reaches {
        for b in reaches[..i] {
          (across, down) =
            (a.x - b.x + (a.width - b.width) / 2.0, a.y - b.y + (a.height - b.height) / 2.0)

          // Boxes are measured to a fraction of a pixel.
          expect max(a.width, b.width) <= across.hypot(down) + 0.1
        }
      }
    }
  }
}

test "the menu keeps off the pieces that it asks about, in either figure and any shape of window" {
  set_time_limit(240s)
  (code, ring, colors) = each(
    ("7-123", "corner 2", ".red, .yellow, .purple, .white"),
    ("7-5", "corner 4", ".red, .blue, .purple"),
    ("3-51", "corner 1 of the crab", ".red, .yellow, .blue"),
  )
  tab = open_puzzle(code)
  if code == "3-51" { lay(tab, code, [5, 1, 3]) }
  for (width, height) in [(1280, 800), (800, 800), (360, 740), (740, 360)] {
    tab.resize(width, height)
    wait(3s)
    tab.click("Choose pieces to pin at {ring}")
    menu = tab.bounding_box(role(:menu))
    pieces = tab.bounding_boxes(css(".mat .piece:is({colors})"))
    expect pieces.size >= 3 and not pieces.any(piece => piece.overlaps(menu))
    expect 0.0 <= menu.x and menu.x + menu.width <= F64(width)
    tab.press("escape")
  }
}

test "the menu's maps show the figure that the ring is in" {
  set_time_limit(120s)
  tab = open_puzzle("3-51")
  is_in_outline = each(false, true)
  if is_in_outline { lay(tab, "3-51", [5, 1, 3]) }
  wait(3s)
  tab.click(css(".socket:nth-child(1 of [aria-haspopup])"))
  map = "[role=menuitem]:first-of-type .pair"
  expect corners(tab, "{map} .ground")
    == corners(tab, if is_in_outline { ".second-figure" } else { ".first-figure" })
  for color in ["red", "yellow"] {
    expect corners(tab, "{map} .lit.{color}") == corners(tab, ".mat .piece.{color}")
  }
}
