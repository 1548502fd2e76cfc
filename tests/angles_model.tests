// Checks the angles against a slow model, which is written from the ticket's words and shares no
// code with the driver. It turns the robot's three axes in the world, a little at a time.

import motion { Angles, Event, Rate, Rates, Sample, Settings, Warning }
import motion/simulator { Fault, typical_flaws }
import ./driving { switched_on }
import ./helpers { Robot }

type Vector = [F64; 3]

type Model {
  axes: [Vector; 3] = [[1.0, 0.0, 0.0], [0.0, 1.0, 0.0], [0.0, 0.0, 1.0]],
  heading: F64 = 0.0,   // In degrees.
  steepest: F64 = 0.0,  // The furthest that the pitch has been from 0.
  earlier: Sample? = none,
  has_gap: Bool = false,
}

fn Model.bearing(self) -> F64 { @axes[0][1].atan2(@axes[0][0]).to_degrees() }
fn Model.pitch(self) -> F64 { @axes[0][2].clamp(-1.0, 1.0).asin().to_degrees() }
fn Model.roll(self) -> F64 { @axes[1][2].atan2(@axes[2][2]).to_degrees() }

fn wrapped(degrees: F64) -> F64 { (degrees + 180.0).floor_mod(360.0) - 180.0 }

fn Model.turn_about(edit self, axis: Int, degrees: F64) {
  (next, other) = ((axis + 1) % 3, (axis + 2) % 3)
  (cos, sin) = (degrees.to_radians().cos(), degrees.to_radians().sin())
  for part in 0..3 {
    (a, b) = (@axes[next][part], @axes[other][part])
    (@axes[next][part], @axes[other][part]) = (a * cos + b * sin, b * cos - a * sin)
  }
}

fn Model.turn(edit self, degrees: Vector) {
  steps = 1 + (degrees.sum(part => part.abs()) * 5.0).to_int_clamped()
  for _ in 0..steps {
    before = @bearing()
    for axis in [0, 1, 2, 2, 1, 0] { @turn_about(axis, degrees[axis] / F64(2 * steps)) }
    @heading += wrapped(@bearing() - before)
    @steepest = max(@steepest, @pitch().abs())
  }
}

fn Model.add(edit self, event: Event) {
  if event is :gap(_) { @has_gap = true }
  :rotation(sample) = event else return
  if @earlier is some(earlier) and not (@has_gap and sample.time - earlier.time > 100_000) {
    scale = F64(sample.time - earlier.time) / 2e9
    @turn([
      F64(earlier.x + sample.x) * scale,
      F64(earlier.y + sample.y) * scale,
      F64(earlier.z + sample.z) * scale,
    ])
  }

  (@earlier, @has_gap) = (sample, false)
}

fn Model.expect_like(self, angles: Angles) {
  expect (F64(angles.pitch) / 1000.0 - @pitch()).abs() <= 0.01

  // With the nose straight up, the least error can send the other two anywhere.
  if @steepest < 85.0 {
    expect (F64(angles.heading) / 1000.0 - @heading).abs() <= 0.05
    expect wrapped(F64(angles.roll) / 1000.0 - @roll()).abs() <= 0.05
  }
}

type Speed = Int where -1100 <= it <= 1100
type Step = spin([Speed; 3]) | run(u8) | stall(u8) | fault(Fault) | brown_out
type Steps = List<Step> where it.size <= 20
type Spins = List<[Speed; 3]> where it.size <= 10

fn take_step(edit robot: Robot, step: Step) {
  match step {
    :spin(speeds) => for axis in 0..3 { robot.board.rotation[axis] = speeds[axis] * 1000 }
    :run(millis) => robot.board.advance(Int(millis) * 1000)
    :stall(cycles) => robot.board.advance(Int(cycles) * 20_000)
    :fault(fault) => robot.board.next_fault = fault
    :brown_out => robot.board.brown_out()
  }

  robot.board.advance(20_000)
}

// It feels no gravity, so only the rotation counts.
test "any rotation is followed as the model has it, through any gaps" (steps: Steps, rates: Rates) {
  var robot = switched_on(settings: Settings { rates }), model = Model {}
  robot.board.acceleration = [0; 3]
  for step in steps {
    take_step(edit robot, step)
    loop {
      event = robot.sensor.next(edit robot.board) catch _ { break }
      model.add(event else break)
      if event is some(:rotation(_)) { model.expect_like(robot.sensor.angles()) }
    }
  }
}

test "a robot is tipped once the model's pitch has passed 80 degrees, and not before" (
  spins: Spins,
  rate: Rate,
) {
  var robot =
    switched_on(settings: Settings { rates: Rates { acceleration: rate, rotation: rate } })
  var model = Model {}
  for event in robot.run(2000) { model.add(event) }
  robot.sensor.set_heading(0)
  robot.board.acceleration = [0; 3]
  for speeds in spins {
    for axis in 0..3 { robot.board.rotation[axis] = speeds[axis] * 900 }
    for event in robot.run(100) { model.add(event) }
    warning = robot.sensor.angles().warning
    if model.steepest > 80.1 { expect warning == :tipped }

    // An acceleration event may have guessed a tick further, which is 1°.
    if model.steepest < 78.9 { expect warning is none }
  }
}

type Felt = Int where -1500 <= it <= 1500

// The heading is set after this many of the step's events.
data Setting { after: u8, heading: i32 }
type Story = List<(Step, [Felt; 3]?, Setting?)> where it.size <= 20

test "setting the heading changes nothing else, and a doubtful one always has a warning" (
  story: Story,
  rates: Rates,
  is_settled: Bool,
) {
  var robot = switched_on(typical_flaws, Settings { rates }), first: Warning? = :never_set
  if is_settled { _ = robot.run(2000) }
  for (step, felt, setting) in story {
    if felt is some(milli_g) {
      for axis in 0..3 { robot.board.acceleration[axis] = milli_g[axis] * 1000 }
    }

    take_step(edit robot, step)
    var twin = copy robot
    for count in 0..2000 {
      if setting is some(set) and count == set.after {
        robot.sensor.set_heading(set.heading)
        expect robot.sensor.angles().heading == set.heading
        first = if robot.sensor.bias_time() is none { :no_bias } else { none }
        if robot.sensor.angles().pitch.abs() > 80_000 { first = first else :tipped }
      }

      event = robot.sensor.next(edit robot.board) catch _ {
        expect robot.sensor.angles().warning == (first else :not_answering)
        break
      }

      expect twin.sensor.next(edit twin.board) == event
      angles = robot.sensor.angles()
      match event else break {
        :gap(_) => first = first else :gap
        :rotation(sample) if sample.is_clipped => first = first else :clipped
        else => {}
      }

      if angles.pitch.abs() > 80_000 or angles.warning == :tipped { first = first else :tipped }
      expect angles.warning == first
      expect angles.pitch.abs() <= 90_000 and angles.roll.abs() <= 180_000
      expect (angles.pitch - twin.sensor.angles().pitch).abs() <= 1
    }

    expect robot.sensor.calibration() == twin.sensor.calibration()
    expect robot.sensor.guidance() == twin.sensor.guidance()
  }
}
