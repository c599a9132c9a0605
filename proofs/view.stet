// Lemmas that take a proof from the runs of a hand to its pins.

part of view

spec fn View.is_under_run(self, run: Run, dot: Dot) -> Bool {
  0 <= dot.row - (@corner.row + run.row * @scale) < @scale
    and @corner.column + run.first * @scale <= dot.column < @corner.column + (run.last + 1) * @scale
}

proof fn run_is_part_of_hand(view: View, hand: Hand, grid: Bitmap, at: Int, dot: Dot) {
  require 0 <= at < hand.runs.size, view.is_under_run(hand.runs[at], dot)
  require grid.width > 0, grid.height > 0, hand.fits(grid.width, grid.height)
  claim view.is_under(hand, grid, dot)

  run = hand.runs[at]
  column = (dot.column - view.corner.column) / view.scale
  prove run.first <= column <= run.last
  pin = Pin { row: run.row, column }
  prove grid.is_on_grid(pin) and hand.covers(pin) and view.covers(pin, dot)
}
