fn raise(rows: u64, columns: u64) -> Pulse {
  Pulse { direction: :raise, rows: [rows], columns: [columns] }
}

fn lower(rows: u64, columns: u64) -> Pulse { Pulse { ..raise(rows, columns), direction: :lower } }

test "selected rows and columns move together" {
  var grid = Simulator(4, 3, 6)
  grid.apply(raise(0b101, 0b1011))
  expect grid.raised.drawing() == "##.#\n....\n##.#\n"
  grid.apply(lower(0b100, 0b0011))
  expect grid.raised.drawing() == "##.#\n....\n...#\n"
  expect grid.pulse_count == 2
}

test "a firm finger pushes pins down and holds them, and a light one doesn't" {
  var grid = Simulator(5, 2, 10)
  grid.apply(raise(0b01, 0b11111))
  grid.place_finger(Pin { row: 0, column: 0 }, 1, :firm)
  grid.place_finger(Pin { row: 0, column: 4 }, 1, :light)
  grid.apply(raise(0b10, 0b11111))
  expect grid.touching.drawing() == "##.##\n#...#\n"
  expect grid.raised.drawing() == "..###\n.####\n"

  grid.lift_fingers()
  grid.apply(raise(0b11, 0b00001))
  expect grid.raised.drawing() == "#.###\n#####\n"
}

test "a jammed pin stays where it is until it's freed" {
  pin = Pin { row: 0, column: 0 }
  var grid = Simulator(2, 1, 2)
  grid.apply(raise(1, 0b11))
  grid.set_jammed(pin, true)
  grid.place_finger(pin, 0, :firm)
  grid.apply(lower(1, 0b11))
  expect grid.raised.drawing() == "#.\n"

  grid.set_jammed(pin, false)
  grid.apply(lower(1, 0b01))
  expect grid.raised.is_blank()
}

test "a touch between two readings is reported once" {
  var grid = Simulator(2, 1, 2)
  grid.place_finger(Pin { row: 0, column: 1 }, 0, :light)
  grid.lift_fingers()
  reading = grid.scan()
  expect reading.touching.is_blank() and reading.touched.drawing() == ".#\n"
  expect grid.scan().touched.is_blank()
}

test "a pulse that breaks the hardware's rules moves nothing" {
  var grid = Simulator(4, 3, 2)
  expect grid.apply(raise(1, 0b111)) fails :over_limit
  expect grid.apply(raise(0b1001, 1)) fails :off_grid
  expect grid.apply(lower(1, 1)) fails :already_there
  expect grid.raised.is_blank() and grid.pulse_count == 0
}

test "a pulse isn't blamed for a pin that a finger moved after the last reading" {
  var grid = Simulator(1, 1, 1)
  grid.apply(raise(1, 1))
  _ = grid.scan()
  grid.place_finger(Pin { row: 0, column: 0 }, 0, :firm)
  expect grid.apply(lower(1, 1)) succeeds
  _ = grid.scan()
  expect grid.apply(lower(1, 1)) fails :already_there
}
