// Follows the robot's heading, pitch and roll through its events.

import vectors { vec3 }
import ../motion { Event, Sample }
import ./tilt { Tilt, Vector }
import ./warning { Warning }

// The furthest apart that the rotation samples around a gap can be, for its turn to be guessed.
const max_bridge_micros = 100_000

// Acceleration outside these limits, in micro-g, can't be mostly gravity.
const min_gravity = 700_000.0
const max_gravity = 1_300_000.0

// How fast gravity pulls, in radians a second. Until the bias is known, it has to outrun that.
const slow_pull = 1.0.to_radians()
const fast_pull = 10.0.to_radians()

// The angles are in millidegrees.
pub data Angles {
  time: Int,          // That of the latest event.
  heading: Int,       // Where the nose points, seen from above. Left is positive. It doesn't wrap.
  pitch: Int,         // The nose's angle above the horizon, from -90° to 90°.
  roll: Int,          // About the nose, from -180° to 180°. The left side up is positive.
  warning: Warning?,  // Why the heading can't be trusted, if it can't.
}

type Time = Int where 0 <= it

// The latest rotation sample. The robot is guessed to keep its rate, until a gap or the next one.
type Spin { time: Time, rate: Vector, guessed_until: Time, has_gap_after: Bool = false }

pub type Orientation {
  pub readonly time: Time,
  pub readonly tilt: Tilt = Tilt(),
  spin: Spin? = none,
  has_felt_gravity: Bool = false,
  pull_seconds: F64 = 0.0,  // Since the last acceleration sample, leaving out gaps.
  // The heading is kept as what it was last set to, and the radians that it has swung since.
  set_to: Int = 0,
  set_at: Time,
  swing: F64 = 0.0,
  pub readonly mishap: Warning? = :never_set,  // The first since the heading was set.
  pub readonly has_failed: Bool = false,       // Whether a read has failed since the latest event.
}

pub fn Orientation.new(time: Time) -> Orientation { Orientation { time, set_at: time } }

pub fn Orientation.angles(self) -> Angles {
  Angles {
    time: @time,
    heading: @set_to.saturating_add(millidegrees(@swing)),
    pitch: millidegrees(@tilt.pitch()),
    roll: millidegrees(@tilt.roll()),
    warning: if @mishap is none and @has_failed { :not_answering } else { @mishap },
  }
}

pub fn Orientation.set_heading(edit self, heading: Int, has_bias: Bool) {
  claim @angles().heading == heading and identical(@tilt, old @tilt)

  @set_to = heading
  @set_at = @time
  @swing = 0.0
  @mishap = if has_bias { none } else { :no_bias }
  @check_tilt()
}

pub fn Orientation.note_failure(edit self) { @has_failed = true }

pub fn Orientation.add(edit self, event: Event, has_bias: Bool) {
  require event.time() >= 0

  if event is not :gap(_) { @pull_seconds += seconds(@time, event.time()) }
  match event {
    :rotation(sample) => {
      if sample.is_clipped { @warn(:clipped) }
      @follow(sample)
    }
    :acceleration(sample) => {
      @keep_turning(sample.time)
      @feel(vector_of(sample), if has_bias { slow_pull } else { fast_pull })
    }
    :gap(_) => {
      @warn(:gap)
      if edit @spin is some(spin) { spin.has_gap_after = true }
    }
  }

  @check_tilt()
  @time = event.time()
  @has_failed = false
}

// Takes in a rest's corrected mean, which is far better evidence than any one sample.
pub fn Orientation.rest(edit self, mean: [i32; 3]) {
  claim @angles().heading == (old self).angles().heading

  @tilt.set(vec3(F64(mean[0]), F64(mean[1]), F64(mean[2])))
  @check_tilt()
}

// Replaces the guess with the turn since the last rotation sample, at the mean of the two.
fn Orientation.follow(edit self, sample: Sample) {
  require sample.time >= 0

  rate = vector_of(sample) * 0.001.to_radians()
  spin = Spin { time: sample.time, rate, guessed_until: sample.time }
  earlier = replace(edit @spin, spin) else return
  if earlier.guessed_until > earlier.time {
    @swing += @tilt.turn(earlier.rate * -seconds(earlier.time, earlier.guessed_until)).radians
  }

  is_lost = earlier.has_gap_after and sample.time - earlier.time > max_bridge_micros
  mean = if is_lost { Vector.zero() } else { (earlier.rate + rate) * 0.5 }

  // A heading that was set meanwhile already includes the turn up to then.
  if @set_at > earlier.time {
    _ = @tilt.turn(mean * seconds(earlier.time, @set_at))
    @swing = 0.0
  }

  @turn(mean * seconds(max(earlier.time, @set_at), sample.time))
}

// Brings the angles up to a time between two rotation samples, which may be 20 ms apart.
fn Orientation.keep_turning(edit self, time: Time) {
  edit spin = @spin else return
  if spin.has_gap_after { return }
  guess = spin.rate * seconds(spin.guessed_until, time)
  spin.guessed_until = time
  @turn(guess)
}

// Corrects the tilt by an acceleration sample, if that could be gravity.
fn Orientation.feel(edit self, felt: Vector, pull_rate: F64) {
  claim @angles().heading == (old self).angles().heading

  pull = pull_rate * replace(edit @pull_seconds, 0.0)
  if not (min_gravity * min_gravity <= felt.length_squared() <= max_gravity * max_gravity) {
    return
  }

  if @has_felt_gravity { @tilt.pull(felt, pull) } else { @tilt.set(felt) }
  @has_felt_gravity = true
}

fn Orientation.turn(edit self, by: Vector) {
  swing = @tilt.turn(by)
  @swing += swing.radians
  if swing.has_tipped { @warn(:tipped) }
}

fn Orientation.check_tilt(edit self) {
  if @tilt.is_tipped() { @warn(:tipped) }
}

fn Orientation.warn(edit self, mishap: Warning) {
  if @mishap is none { @mishap = mishap }
}

fn vector_of(sample: Sample) -> Vector { vec3(F64(sample.x), F64(sample.y), F64(sample.z)) }
fn seconds(from: Time, to: Time) -> F64 { F64(to - from) * 1e-6 }
fn millidegrees(radians: F64) -> Int { (radians.to_degrees() * 1000.0).round().to_int_clamped() }
