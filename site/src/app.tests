import test_tabs { css, open_tab, wait }
import ./playing { blue, corner_at, corners, lay, open_puzzle, sentence }

with test_tabs

test "the first puzzle is solved just as README.md says" {
  set_time_limit(120s)
  tab = open_puzzle("3-34")
  expect List.filled_by(6, i => corner_at(tab, i + 1)).min_by(it => it.1) == corner_at(tab, 1)
  tab.click("Pin red and yellow at corner 1")
  expect tab.is_visible("1 of 2 hinges") and corners(tab, blue).min() == corner_at(tab, 4)
  tab.click("Pin yellow and blue at corner 4")
  expect sentence(tab).starts_with("That's one chain.")
  for color in ["blue", "blue", "yellow", "yellow"] {
    wait(2s)
    tab.click("The {color} piece")
  }

  expect sentence(tab) == "Solved! The heart swings into the fish."
  expect tab.is_visible("Next puzzle")
}

test "the emblem swings from Dudeney's square to his triangle, and back" {
  tab = open_tab("/")

  // Two half turns slide the green piece by (-4, -392), and centering the square adds (1, 98).
  in_square = [(112, 98), (240, -14), (338, 98)]
  expect corners(tab, ".masthead .green") == in_square
  wait(5s)
  expect corners(tab, ".masthead .green") == [(115, 392), (243, 280), (341, 392)]
  wait(4.5s)
  expect corners(tab, ".masthead .green") == in_square
}

test "the whole bench fits on a phone, and the mat keeps its size as the advice changes" {
  tab = open_tab("/?puzzle=7-5")
  tab.resize(360, 740)
  expect not tab.overflows_horizontally(css("html, .bench, .chooser"))
  bench = tab.bounding_box(css(".bench"))
  expect bench.y + bench.height <= 740.0
  mat = tab.bounding_box(css(".mat"))
  tab.click("Hint")
  expect tab.bounding_box(css(".mat")) == mat
}

test "the mat keeps its size under a hint that has all three sentences" {
  (width, height) = each((360, 740), (1280, 800))
  tab = open_tab("/?puzzle=3-0")
  tab.resize(width, height)
  mat = tab.bounding_box(css(".mat"))
  for _ in 0..2 { tab.click("Hint") }
  tab.click("Pin red and yellow at corner 3")
  tab.click("Hint")
  expect tab.is_visible(
    "Your hinges can make the ribbon. The places have moved to suit your hinges. The outline now shows a place for the blue piece."
  )

  expect tab.bounding_box(css(".mat")) == mat
}

test "the sentences teach fitting first, and the mat keeps its size under them" {
  set_time_limit(120s)
  (width, height) = each((360, 740), (1280, 800))
  tab = open_puzzle("4-23")
  tab.resize(width, height)
  mat = tab.bounding_box(css(".mat"))
  expect sentence(tab).ends_with("arrow. Or fit the pieces in, and pin them there.")
  tab.click("Turn red left")
  expect sentence(tab)
    == "0 of 4 in the arrow. Click a piece to turn it. Corners that touch in both figures get a ring."
  expect tab.bounding_box(css(".mat")) == mat
  lay(tab, "4-23", [3, 0, 0, 2])
  expect sentence(tab) == "This pattern can't be hinged. Try another."
  expect tab.bounding_box(css(".mat")) == mat
}

test "random use breaks nothing" {
  set_time_limit(240s)
  open_tab("/?puzzle=6-8").run_random_steps(120)
}
