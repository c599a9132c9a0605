import random
import ./tests/support/pins { all_pins }
import ./tests/support/plain_planner { plain_plan }

// Draws the pins that a pulse from the given start would select.
fn planned(drawing: Str, row: Int, column: Int, pin_limit: PinLimit) -> Text {
  movable = Bitmap.parse(drawing)
  pulse = plan(movable, Pin { row, column }, :raise, pin_limit)
  Bitmap.drawn_by(movable.width, movable.height, pin => pulse.selects(pin)).drawing()
}

test "rows that need the same columns share a pulse" {
  expect planned("#.#.\n##..\n#.##\n", 0, 0, 99) == "#.#.\n....\n#.#.\n"
}

test "a long row is cut to the pins that are nearest to the start" {
  expect planned("##.####\n", 0, 4, 3) == "...###.\n"
  expect planned("##.####\n", 0, 3, 4) == ".#.###.\n"
  expect planned("##.####\n", 0, 6, 1) == "......#\n"
}

test "only whole rows are added, nearest first, and within the limit" {
  expect planned("##\n##\n##\n##\n", 2, 0, 5) == "..\n##\n##\n..\n"
}

test "the masks select what the plain version does" (seed: Int) {
  var rng = random.new(seed)
  width = [1, 5, 64, 65, 130][rng.below(5)]
  height = [1, 5, 64, 70][rng.below(4)]
  pin_limit = [1, 2, 7, 24, 200, Int.max_value()][rng.below(6)]
  percent = [3, 50, 98, 100][rng.below(4)]
  start = Pin { row: rng.below(height), column: rng.below(width) }
  movable = Bitmap.drawn_by(width, height, pin => pin == start or rng.below(100) < percent)

  pulse = plan(movable, start, :lower, pin_limit)
  expect pulse == plain_plan(movable, start, :lower, pin_limit)
  expect pulse.pins() == all_pins(movable).filter(pin => pulse.selects(pin))
  expect pulse.selects(start) and pulse.pin_count() <= pin_limit
  expect pulse.rows.size == height.ceil_div(64) and pulse.columns.size == width.ceil_div(64)
}
