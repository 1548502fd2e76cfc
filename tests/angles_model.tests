// Checks the angles against a slow model, which is written from README.md and NOTES.md, and shares
// no code with the driver. It turns the robot's three axes in the world, a little at a time.

import motion { Angles, Event, Rate, Rates, Sample, Settings, Warning }
import motion/simulator { Fault, typical_flaws }
import ./helpers { Robot }

type Vector = [F64; 3]

type Model {
  axes: [Vector; 3] = [[1.0, 0.0, 0.0], [0.0, 1.0, 0.0], [0.0, 0.0, 1.0]],
  heading: F64 = 0.0,   // In degrees.
  steepest: F64 = 0.0,  // The furthest that the pitch has been from 0.
  earlier: Sample? = none,
  has_gap: Bool = false,
}

fn Model.bearing(self) -> F64 { @axes[0][1].atan2(@axes[0][0]).to_degrees() }
fn Model.pitch(self) -> F64 { @axes[0][2].clamp(-1.0, 1.0).asin().to_degrees() }
fn Model.roll(self) -> F64 { @axes[1][2].atan2(@axes[2][2]).to_degrees() }

fn wrapped(degrees: F64) -> F64 { (degrees + 180.0).floor_mod(360.0) - 180.0 }

fn Model.turn_about(edit self, axis: Int, degrees: F64) {
  (next, other) = ((axis + 1) % 3, (axis + 2) % 3)
  (cos, sin) = (degrees.to_radians().cos(), degrees.to_radians().sin())
  for part in 0..3 {
    (a, b) = (@axes[next][part], @axes[other][part])
    (@axes[next][part], @axes[other][part]) = (a * cos + b * sin, b * cos - a * sin)
  }
}

fn Model.turn(edit self, degrees: Vector) {
  steps = 1 + (degrees.sum(part => part.abs()) * 5.0).to_int_clamped()
  for _ in 0..steps {
    before = @bearing()
    for axis in [0, 1, 2, 2, 1, 0] { @turn_about(axis, degrees[axis] / F64(2 * steps)) }
    @heading += wrapped(@bearing() - before)
    @steepest = max(@steepest, @pitch().abs())
  }
}

// Any turning after `until` is left out.
fn Model.add(edit self, event: Event, until: Int = Int.max_value()) {
  if event is :gap(_) { @has_gap = true }
  :rotation(sample) = event else return
  if @earlier is some(earlier) and not (@has_gap and sample.time - earlier.time > 100_000) {
    scale = F64(min(sample.time, until) - earlier.time) / 2e9
    @turn([
      F64(earlier.x + sample.x) * scale,
      F64(earlier.y + sample.y) * scale,
      F64(earlier.z + sample.z) * scale,
    ])
  }

  (@earlier, @has_gap) = (sample, false)
}

fn Model.expect_like(self, angles: Angles) {
  expect (F64(angles.pitch) / 1000.0 - @pitch()).abs() <= 0.01

  // With the nose straight up, the least error can send the other two anywhere.
  if @steepest < 85.0 {
    expect (F64(angles.heading) / 1000.0 - @heading).abs() <= 0.05
    expect wrapped(F64(angles.roll) / 1000.0 - @roll()).abs() <= 0.05
  }
}

type Speed = Int where -1100 <= it <= 1100
type Step = spin([Speed; 3]) | run(u8) | stall(u8) | fault(Fault) | brown_out
type Steps = List<Step> where it.size <= 20
type Spins = List<[Speed; 3]> where it.size <= 10

fn take_step(edit robot: Robot, step: Step) {
  match step {
    :spin(speeds) => for axis in 0..3 { robot.chip().rotation[axis] = speeds[axis] * 1000 }
    :run(millis) => robot.chip().advance(Int(millis) * 1000)
    :stall(cycles) => robot.chip().advance(Int(cycles) * 20_000)
    :fault(fault) => robot.chip().next_fault = fault
    :brown_out => robot.chip().brown_out()
  }

  robot.chip().advance(20_000)
}

// It feels no gravity, so only the rotation counts.
test "any rotation is followed as the model has it, through any gaps" (steps: Steps, rates: Rates) {
  var robot = Robot.exact(settings: Settings { rates }), model = Model {}
  robot.chip().acceleration = [0; 3]
  for step in steps {
    take_step(edit robot, step)
    loop {
      event = robot.next() catch _ { break }
      model.add(event else break)
      if event is some(:rotation(_)) { model.expect_like(robot.sensor.angles()) }
    }
  }
}

test "a robot is tipped once the model's pitch has passed 80 degrees, and not before" (
  spins: Spins,
  rate: Rate,
) {
  var robot =
    Robot.exact(settings: Settings { rates: Rates { acceleration: rate, rotation: rate } })
  var model = Model {}
  for event in robot.record(2000) { model.add(event) }
  robot.sensor.set_heading(0)
  robot.chip().acceleration = [0; 3]
  for speeds in spins {
    for axis in 0..3 { robot.chip().rotation[axis] = speeds[axis] * 900 }
    for event in robot.record(100) { model.add(event) }
    warning = robot.sensor.angles().warning
    if model.steepest > 80.1 { expect warning == :tipped }

    // An acceleration event may have guessed a tick further, which is 1°.
    if model.steepest < 78.9 { expect warning is none }
  }
}

type Age = Int where 0 <= it <= 500_000
type Sightings = List<(Step, Age, i32)> where it.size <= 12

// `past` has each rotation event, and the model as it was just before.
fn heading_at(past: [(Model, Event)], time: Int) -> F64 {
  (before, event) = past.first_where(((_, event)) => event.time() >= time) else panic("it's past")
  var model = copy before
  model.add(event, until: time)
  model.heading
}

// Each sighting comes at a rotation event, since the model doesn't guess beyond one.
test "a sighting gains the turn that the model has since then" (story: Sightings, rates: Rates) {
  var robot = Robot.exact(settings: Settings { rates }), model = Model {}
  var past = List<(Model, Event)>(), offset = 0.0
  robot.chip().acceleration = [0; 3]
  for (step, age, heading) in story {
    take_step(edit robot, step)
    var has_sighted = false
    loop {
      next = robot.next() catch _ { break }
      event = next else break
      if event is :rotation(_) { past.push((model, event)) }
      model.add(event)
      if event is not :rotation(_) { continue }
      if not has_sighted and event.time() > robot.chip().time - 20_000 {
        time = max(event.time() - age, 0)
        robot.sensor.set_heading_at(heading, time)
        offset = F64(heading) / 1000.0 - heading_at(past, time)
        has_sighted = true
      }

      Model { ..model, heading: model.heading + offset }.expect_like(robot.sensor.angles())
    }
  }
}

type Felt = Int where -1500 <= it <= 1500

// The heading is set after this many of the step's events.
data Setting { after: u8, heading: i32 }
type Story = List<(Step, [Felt; 3]?, Setting?)> where it.size <= 20

test "setting the heading changes nothing else, and a doubtful one always has a warning" (
  story: Story,
  rates: Rates,
  is_settled: Bool,
) {
  var robot = Robot.exact(typical_flaws, Settings { rates }), first: Warning? = :never_set
  var has_crept = false  // It takes a slow turn to put the bias in doubt. bias.tests says when.
  if is_settled { robot.run(2000) }
  for (step, felt, setting) in story {
    if step is :spin(speeds) and speeds != [0; 3] and speeds.all(speed => speed.abs() <= 7) {
      has_crept = true
    }

    if felt is some(milli_g) {
      for axis in 0..3 { robot.chip().acceleration[axis] = milli_g[axis] * 1000 }
    }

    take_step(edit robot, step)
    var twin = copy robot
    for count in 0..2000 {
      if setting is some(set) and count == set.after {
        robot.sensor.set_heading(set.heading)
        expect robot.sensor.angles().heading == set.heading
        first = if robot.sensor.bias_time() is none { :no_bias } else { none }
        if robot.sensor.angles().pitch.abs() > 80_000 { first = first else :tipped }
      }

      event = robot.next() catch _ {
        expect robot.sensor.angles().warning == (first else :not_answering)
        break
      }

      expect twin.next() == event
      angles = robot.sensor.angles()
      match event else break {
        :gap(_) => first = first else :gap
        :rotation(sample) if sample.is_clipped => first = first else :clipped
        else => {}
      }

      if angles.pitch.abs() > 80_000 or angles.warning == :tipped { first = first else :tipped }
      expect angles.warning == first
        or (first is none and has_crept and angles.warning == :doubted_bias)
      expect angles.pitch.abs() <= 90_000 and angles.roll.abs() <= 180_000
      expect (angles.pitch - twin.sensor.angles().pitch).abs() <= 1
    }

    expect robot.sensor.calibration() == twin.sensor.calibration()
    expect robot.sensor.guidance() == twin.sensor.guidance()
  }
}

// Reads an event, unless the read fails or there's none.
fn read_one(edit robot: Robot) -> Event? {
  robot.next() catch _ { none }
}

type Moves = List<(Step, [Felt; 3]?, Age?)> where it.size <= 10

type Lead = List<Step> where it.size <= 3

// The twin is told the heading on time. The robot is told late, after other sightings.
test "a late sighting does what setting the heading would have done at the time" (
  lead: Lead,
  skipped: u8,
  moves: Moves,
  rates: Rates,
  is_settled: Bool,
  has_gravity: Bool,
) {
  var robot = Robot.exact(typical_flaws, Settings { rates }), rotated_at = 0
  robot.run(if is_settled { 2000 } else { 1800 })
  if not has_gravity {
    robot.chip().acceleration = [0; 3]
    robot.run(240)  // It has to leave the average too.
  }

  for step in lead { take_step(edit robot, step) }
  for _ in 0..skipped {
    if read_one(edit robot) is some(:rotation(sample)) { rotated_at = sample.time }
  }

  var twin = copy robot, steepest = 0
  twin.sensor.set_heading(1234)
  seen_at = twin.sensor.latest_time()
  is_between_rotations = rotated_at != seen_at
  for (step, felt, age) in moves {
    if has_gravity and felt is some(milli_g) {
      for axis in 0..3 { robot.chip().acceleration[axis] = milli_g[axis] * 1000 }
    }

    take_step(edit robot, step)
    twin.board = robot.board
    loop {
      steepest = max(steepest, twin.sensor.angles().pitch.abs())
      event = read_one(edit robot)
      expect read_one(edit twin) == event
      if event is some(:rotation(sample)) { rotated_at = sample.time }
      now = robot.sensor.latest_time()
      if age is some(micros) { robot.sensor.set_heading_at(-5, now - micros) }
      before = robot.sensor.angles()
      if now - seen_at > 500_000 {
        expect robot.sensor.set_heading_at(1234, seen_at) fails :too_old
        expect robot.sensor.angles() == before
        return
      }

      robot.sensor.set_heading_at(1234, seen_at)
      (late, on_time) = (robot.sensor.angles(), twin.sensor.angles())
      expect late == Angles { ..before, heading: late.heading, warning: late.warning }

      // A tip may count until the next rotation sample, as NOTES.md says.
      expect late.warning == on_time.warning or (is_between_rotations and late.warning == :tipped)

      // Until that sample, both only guess, and gravity's pull sets their guesses apart.
      is_guess = has_gravity and is_between_rotations and rotated_at < seen_at
      if not is_guess and steepest < 80_000 and late.warning != :tipped {
        expect (late.heading - on_time.heading).abs() <= 1
      }

      if event is none { break }
    }

    expect robot.sensor.calibration() == twin.sensor.calibration()
    expect robot.sensor.guidance() == twin.sensor.guidance()
  }
}
