import motion/board { Board, Micros }
import motion/simulator { Simulator }
import ./helpers { Robot }

// Passes on a board's transfers, but damages those that hold samples.
type Noisy { chip: Simulator }

Noisy is Board {
  fn read(edit self, register: u8, edit bytes: [u8]) -> Bool {
    if bytes.size > 12 { @chip.next_fault = :flipped_bit(99) }
    @chip.read(register, edit bytes)
  }

  fn write(edit self, register: u8, value: u8) -> Bool { @chip.write(register, value) }
  fn now(edit self) -> Micros { @chip.now() }
}

// Loses the next 20 ms of samples.
fn damage_a_burst(edit robot: Robot) {
  var board = Noisy { chip: robot.chip() }
  board.chip.advance(20_000)
  expect robot.sensor.next(edit board) fails :damaged
  robot.chip() = board.chip
}

// A turn of 300°, half a second in.
fn mid_turn() -> Robot {
  var robot = Robot.in_match()
  robot.keep_turning(2, 100, 500)
  robot
}

test "a damaged burst loses none of a steady turn" {
  var robot = mid_turn()
  damage_a_burst(edit robot)
  robot.turn(2, 100, 2480)
  robot.expect_angles(300.0, 0.0, 0.0)
  expect robot.warning() == :gap
}

test "a stall loses the turn that overflowed" {
  var robot = mid_turn()
  robot.chip().advance(2_000_000)
  robot.read_all()
  robot.turn(2, 100, 500)
  robot.expect_angles(185.3, 0.0, 0.0)
  expect robot.warning() == :gap
  robot.sensor.set_heading(0)
  expect robot.warning() is none
}

test "an unplugged bus only warns until the next event, if no sample is lost" {
  var robot = mid_turn()
  for _ in 0..10 {
    robot.chip().next_fault = :unplugged
    expect robot.run(20) fails :no_answer
    expect robot.warning() == :not_answering
  }

  expect robot.next() is not none
  expect robot.warning() is none
  robot.turn(2, 100, 2300)
  robot.expect_angles(300.0, 0.0, 0.0)
  expect robot.warning() is none
}

// The rotation samples come every 2.5 ms, and the first after a restart is 2.5 ms into it.
test "a gap is turned through at the mean if its samples are 0.1 s apart, and not if they're more" {
  var robot = mid_turn()
  before = robot.sensor.angles().heading
  (stopped, turned) = each((97_500, 20_000), (97_501, 0))
  robot.chip().brown_out()
  robot.chip().advance(stopped)
  robot.read_all()
  robot.chip().rotation[2] = 300_000
  robot.chip().advance(2500)
  robot.read_all()
  expect robot.sensor.angles().heading - before == turned
}

test "a heading that's set at a gap doesn't gain the gap's turn" {
  var robot = mid_turn()
  robot.chip().brown_out()
  robot.chip().advance(80_000)
  expect robot.next() is some(:gap(_))
  robot.sensor.set_heading(0)
  robot.keep_turning(2, 100, 100)
  expect robot.sensor.angles().heading == 10_000 and robot.warning() is none
}
