// Times the driver on an hour of samples at the chip's top rates. The simulator's own work is
// recorded first and played back, so that it isn't counted.

import motion { Rates, Sensor, Settings }
import motion/board { Board, Micros }
import motion/simulator { Simulator, typical_flaws }

const passes = 3600 * 50

type Tape { bytes: List<u8> = [], times: List<Micros> = [] }
type Recorder { board: Simulator, tape: Tape = Tape {} }
type Player { tape: Tape, bytes_at: Size = 0, times_at: Size = 0 }

Recorder is Board {
  fn read(edit self, register: u8, edit bytes: [u8]) -> Bool {
    is_read = @board.read(register, edit bytes)
    @tape.bytes.extend(bytes)
    is_read
  }

  fn write(edit self, register: u8, value: u8) -> Bool { @board.write(register, value) }

  fn now(edit self) -> Micros {
    @tape.times.push(@board.time)
    @board.time
  }
}

Player is Board {
  fn read(edit self, _register: u8, edit bytes: [u8]) -> Bool {
    bytes.copy_from(@tape.bytes[@bytes_at..@bytes_at + bytes.size])
    @bytes_at += bytes.size
    true
  }

  fn write(edit self, _register: u8, _value: u8) -> Bool { true }

  fn now(edit self) -> Micros {
    @times_at += 1
    @tape.times[@times_at - 1]
  }
}

// Returns the number of samples, and a checksum that keeps the work from being optimized away.
fn drive<B: Board>(edit board: B, wait: fn(edit B)) -> (Int, Int) {
  rates = Rates { acceleration: :hz800, rotation: :hz800 }
  var sensor = Sensor.start(edit board, Settings { rates }), samples = 0, checksum = 0
  for _ in 0..passes {
    wait(edit board)
    while sensor.next(edit board) is some(event) {
      match event {
        :acceleration(sample) | :rotation(sample) => {
          samples += 1
          checksum +%= sample.time + sample.x + sample.y + sample.z
        }
        :gap(_) => panic("the loop keeps up")
      }
    }
  }

  (samples, checksum)
}

fn main() {
  var recorder = Recorder { board: Simulator(typical_flaws) }
  recorded = drive(edit recorder, (edit board) => board.board.advance(20_000))

  var player = Player { tape: take recorder.tape }
  start = Clock.monotonic()
  (samples, checksum) = drive(edit player, (edit _) => {})
  elapsed = Clock.monotonic() - start
  if (samples, checksum) != recorded { panic("the playback differs") }
  Console.print(
    "{samples.with_commas()} samples in {elapsed}: {elapsed.micros() * 1000 / samples} ns each"
  )
}
