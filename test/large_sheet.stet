// Times the built driver on a sheet of 4,000 by 2,000 dots and a tablet of 120 by 60 pins.
import pingraph { Driver }
import pingraph/bitmap { Bitmap, Pin }
import pingraph/simulator { Simulator }
import pingraph/tablet { Tablet }

const time_limit = 100ms

// A blank sheet is the slowest, since no search ends early.
type Scene = blank | diagonal | solid

fn sheet(scene: Scene) -> Bitmap {
  Bitmap.drawn_by(4000, 2000, dot => match scene {
    :blank => false
    :diagonal => dot.row == dot.column / 2
    :solid => true
  })
}

// The best of three, so that a busy machine doesn't fail the test.
fn time(driver: Driver, change: fn(edit Driver)) -> Duration {
  var best = 1h
  for _ in 0..3 {
    var trial = driver
    start = Clock.monotonic()
    change(edit trial)
    best = min(best, Clock.monotonic() - start)
  }

  best
}

// Returns the slowest zoom or pan at any scale, with the whole tablet under the hand.
fn slowest_move(scene: Scene) -> Duration {
  var driver = Driver(Bitmap(120, 60), 24), grid = Simulator(120, 60, 24), slowest = 0s
  driver.open(sheet(scene))
  grid.place_finger(Pin { row: 30, column: 60 }, 70, :light)
  _ = with Tablet = edit grid { driver.step() }
  for scale in reverse 1..=driver.overview_scale() {
    slowest = max(slowest, time(driver, (edit trial) => trial.zoom(scale) catch e { panic("{e}") }))
    driver.zoom(scale)
    slowest = max(slowest, time(driver, (edit trial) => { _ = trial.pan(1, 1) }))
  }

  slowest
}

fn main() -> u8 {
  for scene in Scene.all {
    slowest = slowest_move(scene)
    Console.print("{scene.name}: the slowest zoom or pan took {slowest}")
    if slowest >= time_limit { return 1 }
  }

  0
}
