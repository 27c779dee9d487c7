import test_tabs { css, open_tab }

with test_tabs

test "the first chart opens with its given winds, and the rest of the sea blank" {
  tab = open_tab("/")
  puzzle = set_puzzle(:hauraki, 1)
  expect tab.count(css(".winds .blank")) == puzzle.givens.blanks().size
  expect tab.count(css(".winds .given")) == 22 - puzzle.givens.blanks().size
}
