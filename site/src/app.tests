import test_tabs
import ./driver { color_of, is_sunlit, open_game }
import ./caves/levels

with test_tabs

test "the first cave is dark, but for its old skylight" {
  tab = open_game()
  cave = levels.load(1).start.cave
  expect is_sunlit(color_of(tab, cave, 6, 2))
  expect not is_sunlit(color_of(tab, cave, 30, 8))
  expect not is_sunlit(color_of(tab, cave, 25, 7))
}
