import test_tabs { open_tab, wait }
import ./playing { corners }

with test_tabs

test "the emblem swings from Dudeney's square to his triangle, and back" {
  tab = open_tab("/")

  // Two half turns slide the green piece by (-4, -392), and centering the square adds (1, 98).
  in_square = [(112, 98), (240, -14), (338, 98)]
  expect corners(tab, ".masthead .green") == in_square
  wait(5s)
  expect corners(tab, ".masthead .green") == [(115, 392), (243, 280), (341, 392)]
  wait(4.5s)
  expect corners(tab, ".masthead .green") == in_square
}
