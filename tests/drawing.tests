// Draws pictures on a sound tablet, in shared pulses within the limit (rules 1 to 3 of NOTES.md).
import random
import /bitmap { Bitmap }
import /pingraph { Problem }
import /tablet { Pulse, Reading, Tablet }
import ./support/pins { all_pins, at }
import ./support/rig { Rig }

test "a picture is raised in shared pulses, and then left alone" {
  var rig = Rig("#.#.#\n#####\n#.#.#\n")
  expect rig.settle() == :complete([])
  expect rig.bench.grid.raised == rig.driver.picture and rig.bench.grid.pulse_count == 2
  expect rig.step() == :complete([]) and rig.bench.grid.pulse_count == 2
}

test "a low limit takes more pulses" {
  var rig = Rig("####\n####\n####\n", each(1, 2, 4))
  expect rig.settle() == :complete([])
  expect rig.bench.grid.raised == rig.driver.picture
  expect rig.bench.grid.pulse_count == 12 / rig.driver.pin_limit
}

test "a new picture moves only the pins that differ" {
  var rig = Rig("###.\n")
  _ = rig.settle()
  rig.driver.show(Bitmap.parse(".###\n"))
  expect rig.step() == :pulsed(Pulse { direction: :lower, rows: [1], columns: [0b0001] })
  expect rig.step() == :pulsed(Pulse { direction: :raise, rows: [1], columns: [0b1000] })
  expect rig.step() == :complete([])
}

test "pins that were left up before the driver started come down" {
  var rig = Rig("#..\n")
  rig.bench.grid.push(at(0, 2), true)
  expect rig.settle() == :complete([]) and rig.drawing() == "#..\n"
}

test "a tablet with no pins is complete" {
  var rig = Rig(each("", "\n"))
  expect rig.step() == :complete([])
  expect rig.driver.suspect_pins() == [] and rig.driver.unfinished_pins() == []
}

test "a picture or a tablet of another size is refused" {
  var rig = Rig("##\n")
  other = Bitmap.parse(each("###\n", "##\n##\n"))
  expect rig.driver.show(other) fails :wrong_picture_size
  expect rig.driver.picture.drawing() == "##\n"

  good = rig.bench.grid.scan()
  Tablet.read.answer_next(
    :sensed(
      each(
        Reading { ..good, raised: other },
        Reading { ..good, touching: other },
        Reading { ..good, touched: other },
      )
    )
  )
  expect rig.step() fails :wrong_reading_size
  expect rig.bench.grid.pulse_count == 0
}

expect "{Problem.wrong_picture_size}" == "the picture isn't the same size as the tablet"

test "a picture takes no more pulses than sending it a row at a time" (seed: Int) {
  var rng = random.new(seed)
  pin_limit = [3, 16, 200][rng.below(3)]
  percent = [5, 50, 95][rng.below(3)]
  before = Bitmap.drawn_by(70, 8, _ => rng.below(100) < 30)
  picture = Bitmap.drawn_by(70, 8, _ => rng.below(100) < percent)
  var rig = Rig.showing(picture, pin_limit), row_by_row = 0
  for row in all_pins(picture).chunks(70) {
    for pin in row { rig.bench.grid.push(pin, before.has(pin)) }
    row_by_row += row.count(pin => picture.has(pin) and not before.has(pin)).ceil_div(pin_limit)
    row_by_row += row.count(pin => before.has(pin) and not picture.has(pin)).ceil_div(pin_limit)
  }

  rig.bench.grid.place_finger(at(rng.below(8), rng.below(70)), 1, :light)
  _ = rig.settle()
  expect rig.bench.grid.raised == picture and rig.bench.grid.pulse_count <= row_by_row
}
