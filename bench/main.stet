// Counts the pulses that whole pictures take, and times each step, with the simulator's share.
import pingraph { Driver }
import random
import pingraph/bitmap { Bitmap, Pin }
import pingraph/simulator { Simulator }
import pingraph/tablet { Tablet }

const pin_limit = 24

type Scene = graph_paper | bars | noise | solid

fn picture(scene: Scene, width: Size, height: Size) -> Bitmap {
  var rng = random.new(1)
  Bitmap.drawn_by(width, height, pin => match scene {
    :graph_paper => pin.row % 5 == 0 or pin.column % 6 == 0 or pin.row == pin.column / 2
    :bars => pin.column % 8 > 2 and pin.row > pin.column / 8 * 37 % height
    :noise => rng.below(2) == 0
    :solid => true
  })
}

fn enlarged(small: Bitmap, scale: Size) -> Bitmap {
  Bitmap.drawn_by(small.width * scale, small.height * scale, dot => {
    small.has(Pin { row: dot.row / scale, column: dot.column / scale })
  })
}

// Draws a picture on a flat tablet, with a hand resting lightly on it. The picture is the overview
// of a sheet at this scale, which should make no difference to a step.
fn measure(scene: Scene, width: Size, height: Size, hand_radius: Size, scale: Size = 1) {
  var driver = Driver(picture(scene, width, height), pin_limit)
  driver.open(enlarged(driver.picture, scale))
  var grid = Simulator(width, height, pin_limit)
  grid.place_finger(Pin { row: height * 2 / 3, column: width / 3 }, hand_radius, :light)

  start = Clock.monotonic()
  with Tablet = edit grid {
    while driver.step() is :pulsed(_) {}
  }

  elapsed = Clock.monotonic() - start
  if grid.raised != driver.picture { panic("the picture wasn't finished") }

  pins = driver.picture.words.sum(word => word.count_ones())
  step = F64(elapsed.micros()) / F64(grid.pulse_count + 1)
  Console.print(
    "{width}x{height} {scene.name}, hand radius {hand_radius}: {pins} pins in {grid.pulse_count} "
      + "pulses (at least {pins.ceil_div(pin_limit)}), {step.to_fixed(1)} us a step"
  )
}

fn main() {
  for (width, height) in [(60, 40), (120, 60), (512, 512)] {
    for scene in Scene.all {
      for hand_radius in [2, 18] { measure(scene, width, height, hand_radius) }
    }
  }

  for scale in [1, 10, 100] {
    Console.print("From a sheet of {120 * scale}x{60 * scale}:")
    measure(:noise, 120, 60, 2, scale)
  }
}
