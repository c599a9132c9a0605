test "a drawing reads back as it was written" {
  drawing = "#..\n.##\n"
  bitmap = Bitmap.parse(drawing)
  expect bitmap.width == 3 and bitmap.height == 2
  expect bitmap.words == [0b001, 0b110]
  expect bitmap.drawing() == drawing
  expect Bitmap.parse("#..\r\n.##") == bitmap
}

test "a bad drawing is refused, with the place of its mistake" {
  expect Bitmap.parse("##\n#\n") fails :uneven_line(2)
  expect Bitmap.parse("##\n###\n") fails :uneven_line(2)
  expect Bitmap.parse("###\n#.é\n") fails :unknown_symbol(2, 3)
  expect "{ParseError.uneven_line(2)}" == "line 2 isn't as long as the first line"
  expect "{ParseError.unknown_symbol(2, 3)}" == "line 2, column 3 is neither # nor a period"
}

expect Bitmap.parse("") == Bitmap(0, 0)

test "setting a pin changes no other, on either side of a word's edge" {
  pin = Pin { row: each(0, 2), column: each(0, 63, 64, 129) }
  var bitmap = Bitmap(130, 3)
  bitmap.set(pin, true)
  for row in -1..=3 {
    for column in -1..=192 {
      other = Pin { row, column }
      expect bitmap.has(other) == (other == pin)
    }
  }

  expect not bitmap.is_blank()
  bitmap.set(pin, false)
  expect bitmap.is_blank()
}

test "pins are given in reading order, on either side of a word's edge" {
  pins = [(0, 63), (0, 64), (0, 129), (2, 0), (2, 128)].map(((row, column)) => Pin { row, column })
  expect Bitmap.drawn_by(130, 3, pin => pins.has(pin)).pick_pins((_, word) => word) == pins
  expect Bitmap(each(0, 130), each(0, 3)).pick_pins((_, word) => word) == []
}

test "a row's bits past the last column are dropped" {
  width = each(1, 63, 64, 65, 128)
  var bitmap = Bitmap(width, 3)
  bitmap.set_row(1, List.filled(bitmap.stride, u64.max_value()))
  expect bitmap == Bitmap.drawn_by(width, 3, pin => pin.row == 1)
  expect bitmap.row(1).sum(word => word.count_ones()) == width
  bitmap.clear()
  expect bitmap == Bitmap(width, 3)
}
