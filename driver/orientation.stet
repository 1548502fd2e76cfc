// Follows the robot's heading, pitch and roll through its events.

import math { pi }
import vectors { vec3 }
import ../motion { Event, Sample }
import ./chip { Rate }
import ./gravity { Gravity, Pull }
import ./tilt { Swing, Tilt, Vector }
import ./timeline { Timed, Timeline }
import ./warning { Warning }

// The furthest apart that the rotation samples around a gap can be, for its turn to be guessed.
const max_bridge_micros = 100_000

// How long before the latest event a sighting may be from.
const max_age_micros = 500_000

// Rotation samples are further apart than this, unless a correction has squeezed their timestamps.
// Leaving out those that aren't means that the ones which are kept always reach back far enough.
const min_leg_micros = 1000
const max_legs = max_age_micros / min_leg_micros + 1

// The angles are in millidegrees.
pub data Angles {
  time: Int,          // That of the latest event.
  heading: Int,       // Where the nose points, seen from above. Left is positive. It doesn't wrap.
  pitch: Int,         // The nose's angle above the horizon, from -90° to 90°.
  roll: Int,          // About the nose, from -180° to 180°. The left side up is positive.
  warning: Warning?,  // Why the heading can't be trusted, if it can't.
}

pub type SightingError = too_old | too_new

pub SightingError is Shown {
  fn text(self) -> Text {
    match self {
      :too_old =>
        "The sighting is too old: it's over 0.5 s before the latest event, or before the start."
      :too_new => "The sighting is too new: it's after the latest event."
    }
  }
}

type Time = Int where 0 <= it

// When the nose passed 80°. A rotation sample can show a tip from before the heading was last set,
// since its turn goes back to the sample before.
pub type Tip = before_set | since_set

// The latest rotation sample. The robot is guessed to keep its rate, until a gap or the next one.
type Spin { time: Time, rate: Vector, guessed_until: Time, has_gap_after: Bool = false }

// A steady turn, with the tilt and the orientation's `turned` as they were at its end.
type Leg { rate: Vector, tilt: Tilt, turned: F64 }

pub type Orientation {
  pub readonly started_at: Time,
  pub readonly time: Time,
  pub readonly tilt: Tilt = Tilt(),
  spin: Spin? = none,
  gravity: Gravity,
  // The heading is kept as what it was last set to, and the radians that it has swung since.
  set_to: Int = 0,
  set_at: Time,
  swing: F64 = 0.0,
  turned: F64 = 0.0,  // The swing since the start, whatever was set.
  turned_before_guess: F64 = 0.0,
  legs: Timeline<Leg, max_legs> = Timeline(),  // The turn up to each rotation sample.
}

pub fn Orientation.new(time: Time, acceleration_rate: Rate) -> Orientation {
  Orientation { started_at: time, time, gravity: Gravity(acceleration_rate), set_at: time }
}

pub fn Orientation.angles(self, warning: Warning? = none) -> Angles {
  Angles {
    time: @time,
    heading: @set_to.saturating_add(millidegrees(@swing)),
    pitch: millidegrees(@tilt.pitch()),
    roll: millidegrees(@tilt.roll()),
    warning,
  }
}

pub fn Orientation.set_heading(edit self, heading: Int) {
  claim @angles().heading == heading and identical(@tilt, old @tilt)

  @set_to = heading
  @set_at = @time
  @swing = 0.0
}

pub fn Orientation.set_heading_at(edit self, heading: Int, time: Int) fails SightingError {
  if time > @time { fail :too_new }
  if time < max(@time - max_age_micros, @started_at) { fail :too_old }

  @set_heading(heading)
  if time < @time {
    @set_at = time
    @swing = @turned_since(time)
  }
}

// Retraces the leg that the time is in, since a tilted robot's heading doesn't change evenly.
fn Orientation.turned_since(self, time: Time) -> F64 {
  end = @legs.first_after(time - 1) else @guessed_leg() else return 0.0
  if end.time < time { return 0.0 }  // It's in a gap, whose turn isn't known yet.
  var tilt = copy end.item.tilt
  @turned - end.item.turned - tilt.turn(end.item.rate * -seconds(time, end.time)).radians
}

// The turn since the latest rotation sample.
fn Orientation.guessed_leg(self) -> Timed<Leg>? {
  spin = try @spin
  Timed { time: spin.guessed_until, item: Leg { rate: spin.rate, tilt: @tilt, turned: @turned } }
}

// Takes in an event, and the corrected mean of any rest that it completes. Returns the tip that
// they show, if any.
pub fn Orientation.add(edit self, event: Event, pull: Pull, rest: [i32; 3]? = none) -> Tip? {
  require event.time() >= 0
  claim @time == event.time() and @started_at == old @started_at
  claim if @tilt.is_tipped() { result == :since_set }

  if event is not :gap(_) { @gravity.add_time(seconds(@time, event.time())) }
  @time = event.time()

  var tip: Tip? = none
  match event {
    :rotation(sample) => tip = @follow(sample)
    :acceleration(sample) => {
      tip = @keep_turning(sample.time)
      @feel(sample, pull)
    }
    :gap(_) => if edit @spin is some(spin) { spin.has_gap_after = true }
  }

  if @tilt.is_tipped() { tip = :since_set }
  if rest is some(mean) {
    @rest(mean)
    if @tilt.is_tipped() { tip = :since_set }
  }

  tip
}

// A rest's mean is far better evidence than any one sample.
fn Orientation.rest(edit self, mean: [i32; 3]) {
  claim @angles().heading == (old self).angles().heading

  @tilt.set(vec3(F64(mean[0]), F64(mean[1]), F64(mean[2])))
}

// Replaces the guess with the turn since the last rotation sample, at the mean of the two.
fn Orientation.follow(edit self, sample: Sample) -> Tip? {
  require sample.time >= 0

  rate = vector_of(sample) * 0.001.to_radians()
  spin = Spin { time: sample.time, rate, guessed_until: sample.time }
  earlier = replace(edit @spin, spin) else {
    @end_leg(sample.time, Vector.zero())
    return none
  }

  if earlier.guessed_until > earlier.time { @take_back_guess(earlier) }

  is_lost = earlier.has_gap_after and sample.time - earlier.time > max_bridge_micros
  mean = if is_lost { Vector.zero() } else { (earlier.rate + rate) * 0.5 }

  // A heading that was set meanwhile already includes the turn up to then.
  var tip: Tip? = none
  if @set_at > earlier.time {
    if @turn(mean * seconds(earlier.time, @set_at)).has_tipped { tip = :before_set }
    @swing = 0.0
  }

  since = max(earlier.time, @set_at)
  if @turn(mean * seconds(since, sample.time)).has_tipped { tip = :since_set }
  @end_leg(sample.time, mean)
  tip
}

fn Orientation.take_back_guess(edit self, spin: Spin) {
  require spin.time <= spin.guessed_until

  _ = @turn(spin.rate * -seconds(spin.time, spin.guessed_until))

  // A nose that went over the top may come back round the other side, a whole turn out.
  left_over = @turned - @turned_before_guess
  if left_over.abs() > pi {
    @swing -= left_over
    @turned -= left_over
  }
}

fn Orientation.end_leg(edit self, time: Time, rate: Vector) {
  @turned_before_guess = @turned
  if @legs.latest() is some(latest) and latest.time > time - min_leg_micros { return }
  @legs.add(time, Leg { rate, tilt: @tilt, turned: @turned })
}

// Brings the angles up to a time between two rotation samples, which may be 20 ms apart.
fn Orientation.keep_turning(edit self, time: Time) -> Tip? {
  edit spin = @spin else return none
  if spin.has_gap_after { return none }
  guess = spin.rate * seconds(spin.guessed_until, time)
  spin.guessed_until = time
  if @turn(guess).has_tipped { :since_set } else { none }
}

fn Orientation.feel(edit self, sample: Sample, pull: Pull) {
  claim @angles().heading == (old self).angles().heading

  @gravity.correct(edit @tilt, vector_of(sample), pull)
}

fn Orientation.turn(edit self, by: Vector) -> Swing {
  @gravity.add_turn(by)
  swing = @tilt.turn(by)
  @swing += swing.radians
  @turned += swing.radians
  swing
}

fn vector_of(sample: Sample) -> Vector { vec3(F64(sample.x), F64(sample.y), F64(sample.z)) }
fn seconds(from: Time, to: Time) -> F64 { F64(to - from) * 1e-6 }
fn millidegrees(radians: F64) -> Int { (radians.to_degrees() * 1000.0).round().to_int_clamped() }
