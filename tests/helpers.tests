import motion { Event, Sensor, Settings }
import motion/simulator { Flaws, Simulator }

// A sensor on a simulated board, as a user would have it.
pub data Robot { board: Simulator, sensor: Sensor }

pub fn Robot.new(flaws: Flaws = Flaws {}, settings: Settings = Settings {}) -> Robot {
  var board = Simulator(flaws)
  sensor = Sensor.start(edit board, settings)
  Robot { board, sensor }
}

// Runs a control loop that reads the sensor every 20 ms, and returns the events.
pub fn Robot.run(edit self, millis: Int) -> List<Event> {
  var events = List<Event>()
  for _ in 0..millis / 20 {
    @board.advance(20_000)
    while @sensor.next(edit @board) is some(event) { events.push(event) }
  }

  events
}
