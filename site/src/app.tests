import test_tabs { css, open_tab, wait }
import ./playing { corners }

with test_tabs

test "the emblem swings from Dudeney's square to his triangle, and back" {
  tab = open_tab("/")

  // Two half turns slide the green piece by (-4, -392), and centering the square adds (1, 98).
  in_square = [(112, 98), (240, -14), (338, 98)]
  expect corners(tab, ".masthead .green") == in_square
  wait(5s)
  expect corners(tab, ".masthead .green") == [(115, 392), (243, 280), (341, 392)]
  wait(4.5s)
  expect corners(tab, ".masthead .green") == in_square
}

test "the whole bench fits on a phone, and the mat keeps its size as the advice changes" {
  tab = open_tab("/?puzzle=7-5")
  tab.resize(360, 740)
  expect not tab.overflows_horizontally(css("html, .bench, .chooser"))
  bench = tab.bounding_box(css(".bench"))
  expect bench.y + bench.height <= 740.0
  mat = tab.bounding_box(css(".mat"))
  tab.click("Hint")
  expect tab.bounding_box(css(".mat")) == mat
}

test "the mat keeps its size under a hint that has all three sentences" {
  (width, height) = each((360, 740), (1280, 800))
  tab = open_tab("/?puzzle=3-0")
  tab.resize(width, height)
  mat = tab.bounding_box(css(".mat"))
  for _ in 0..2 { tab.click("Hint") }
  tab.click("Pin red and yellow at corner 3")
  tab.click("Hint")
  expect tab.is_visible(
    "Your hinges can make the ribbon. The places have moved to suit your hinges. The outline now shows a place for the blue piece."
  )

  // Three lines of text are laid out a 64th of a pixel taller than the room that's kept for them.
  expect tab.bounding_box(css(".mat")).height.round() == mat.height.round()
}

test "random use breaks nothing" {
  set_time_limit(240s)
  open_tab("/?puzzle=6-8").run_random_steps(120)
}
