import motion { Event, Sensor, Settings, Side }
import motion/simulator { Flaws, Simulator }

// A sensor on a simulated board, as a user would have it.
pub data Robot { board: Simulator, sensor: Sensor }

pub fn Robot.new(flaws: Flaws = Flaws {}, settings: Settings = Settings {}) -> Robot {
  var board = Simulator(flaws)
  sensor = Sensor.start(edit board, settings)
  Robot { board, sensor }
}

// Runs a control loop that reads the sensor every 20 ms, and returns the events.
pub fn Robot.run(edit self, millis: Int) -> List<Event> {
  var events = List<Event>()
  for _ in 0..millis / 20 {
    @board.advance(20_000)
    while @sensor.next(edit @board) is some(event) { events.push(event) }
  }

  events
}

// Tumbles the robot, and puts it down on a side.
pub fn Robot.turn_to(edit self, side: Side) {
  @board.rotation = [90_000, -40_000, 10_000]
  _ = @run(200)
  @board.rotation = [0; 3]
  @board.acceleration = [0; 3]
  @board.acceleration[Int(side) / 2] = if Int(side) % 2 == 0 { 1_000_000 } else { -1_000_000 }
}

pub fn Robot.rest_on(edit self, side: Side) {
  @turn_to(side)
  _ = @run(2100)
}
