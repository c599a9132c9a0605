import random
import ./tests/support/pins { pins_in }

fn hand_on(drawing: Str) -> Hand {
  var hand = Hand()
  hand.move_to(Bitmap.parse(drawing))
  hand
}

test "before any touch, the top left comes first" {
  expect Hand().nearest(Bitmap.parse("...#\n.#..\n")) == Pin { row: 1, column: 1 }
}

test "with two hands, a pin beside one beats a pin between them" {
  expect hand_on("#.......#").nearest(Bitmap.parse("....#..#.")) == Pin { row: 0, column: 7 }
}

test "a hand that has lifted is remembered" {
  var hand = hand_on("...#")
  hand.move_to(Bitmap(4, 1))
  expect hand.nearest(Bitmap.parse("#.#.")) == Pin { row: 0, column: 2 }
}

test "with no pins, none is nearest" {
  expect Hand().nearest(Bitmap(each(0, 70), each(0, 3))) is none
}

test "the nearest pin is the one that measuring every pair finds" (seed: Int) {
  var rng = random.new(seed)
  width = [1, 7, 64, 65, 140][rng.below(5)]
  height = 1 + rng.below(9)
  finger = Pin { row: rng.below(height), column: rng.below(width) }
  length = 1 + rng.below(70)
  touches = Bitmap.drawn_by(width, height, pin => {
    rng.below(200) == 0 or (pin.row == finger.row and 0 <= pin.column - finger.column < length)
  })

  rarity = [3, 40, 300][rng.below(3)]
  var pins = Bitmap.drawn_by(width, height, _ => rng.below(rarity) == 0), hand = Hand()
  hand.move_to(touches)

  touched = pins_in(touches)
  expected = pins_in(pins).sorted_by(pin => {
    touched.map(at => (at.row - pin.row).pow(2) + (at.column - pin.column).pow(2)).min() else 0
  })

  for pin in expected {
    expect hand.nearest(pins) == pin
    pins.set(pin, false)
  }

  expect hand.nearest(pins) is none
}
