test "a pulse selects the pins where its rows and columns cross" {
  pulse = Pulse { direction: :raise, rows: [0b101], columns: [1 << 63, 0b10] }
  expected = [(0, 63), (0, 65), (2, 63), (2, 65)].map(((row, column)) => Pin { row, column })
  expect pulse.pins() == expected
  expect pulse.pin_count() == 4
  for row in -1..=64 {
    for column in -1..=128 {
      expect pulse.selects(Pin { row, column }) == expected.has(Pin { row, column })
    }
  }
}
