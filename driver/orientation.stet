// Follows the robot's heading, pitch and roll through its events.

import math { pi }
import vectors { vec3 }
import ../motion { Event, Sample }
import ./chip { Rate }
import ./gravity { Gravity, Pull }
import ./sightings { Leg, SightingError, Trail }
import ./tilt { Swing, Tilt, Vector }
import ./timeline { Time, Timed, seconds }

// The furthest apart that the rotation samples around a gap can be, for its turn to be guessed.
const max_bridge_micros = 100_000

// When the nose passed 80°. A rotation sample can show a tip from before the heading was last set,
// since its turn goes back to the sample before.
pub type Tip = before_set | since_set

// The latest rotation sample. The robot is guessed to keep its rate, until a gap or the next one.
type Spin {
  time: Time,
  rate: Vector,
  turned: F64,  // The orientation's, before any guess.
  guessed_until: Time,
  has_gap_after: Bool = false,
}

// What the heading was last set to, as of which time, and the radians that it has swung since.
type Setting { set_to: Int = 0, set_at: Time, swing: F64 = 0.0 }

pub type Orientation {
  pub readonly time: Time,  // That of the latest event.
  pub readonly tilt: Tilt = Tilt(),
  setting: Setting,
  turned: F64 = 0.0,  // The swing since the start, whatever was set.
  spin: Spin? = none,
  gravity: Gravity,
  pub readonly trail: Trail,
}

pub fn Orientation.new(time: Time, acceleration_rate: Rate) -> Orientation {
  Orientation {
    time,
    setting: Setting { set_at: time },
    gravity: Gravity(acceleration_rate),
    trail: Trail(time),
  }
}

// These three are in millidegrees.
pub fn Orientation.heading(self) -> Int {
  @setting.set_to.saturating_add(millidegrees(@setting.swing))
}

pub fn Orientation.pitch(self) -> Int { millidegrees(@tilt.pitch()) }
pub fn Orientation.roll(self) -> Int { millidegrees(@tilt.roll()) }

pub fn Orientation.set_heading(edit self, heading: Int) {
  claim @heading() == heading and identical(@tilt, old @tilt)

  @setting = Setting { set_to: heading, set_at: @time }
}

pub fn Orientation.set_heading_at(edit self, heading: Int, time: Int) fails SightingError {
  @trail.check(time, now: @time)
  swing = if time < @time { @turned_since(time) } else { 0.0 }
  @setting = Setting { set_to: heading, set_at: time, swing }
}

fn Orientation.turned_since(self, time: Time) -> F64 {
  spin = @spin else return 0.0  // Nothing turns before the first rotation sample.
  guess = Leg { rate: spin.rate, tilt: @tilt, turned: @turned }
  @trail.turned_since(time, Timed { time: spin.guessed_until, item: guess })
}

// Takes in an event, and the corrected mean of any rest that it completes. Returns the tip that
// they show, if any.
pub fn Orientation.add(edit self, event: Event, pull: Pull, rest: [i32; 3]? = none) -> Tip? {
  require event.time() >= 0
  claim @time == event.time() and @trail.started_at == old @trail.started_at
  claim if @tilt.is_tipped() { result == :since_set }

  if event is not :gap(_) { @gravity.add_time(seconds(@time, event.time())) }
  @time = event.time()

  var tip: Tip? = none
  match event {
    :rotation(sample) => tip = @follow(sample)
    :acceleration(sample) => {
      tip = @keep_turning(sample.time)
      @feel(sample, pull)
    }
    :gap(_) => if edit @spin is some(spin) { spin.has_gap_after = true }
  }

  if @tilt.is_tipped() { tip = :since_set }
  if rest is some(mean) {
    @rest(mean)
    if @tilt.is_tipped() { tip = :since_set }
  }

  tip
}

// A rest's mean is far better evidence than any one sample.
fn Orientation.rest(edit self, mean: [i32; 3]) {
  claim @heading() == (old self).heading()

  @tilt.set(vec3(F64(mean[0]), F64(mean[1]), F64(mean[2])))
}

// Replaces the guess with the turn since the last rotation sample, at the mean of the two.
fn Orientation.follow(edit self, sample: Sample) -> Tip? {
  require sample.time >= 0

  rate = vector_of(sample) * 0.001.to_radians()
  earlier = @spin else {
    @end_leg(sample.time, Vector.zero(), next_rate: rate)
    return none
  }

  if earlier.guessed_until > earlier.time { @take_back_guess(earlier) }

  is_lost = earlier.has_gap_after and sample.time - earlier.time > max_bridge_micros
  mean = if is_lost { Vector.zero() } else { (earlier.rate + rate) * 0.5 }

  // A heading that was set meanwhile already includes the turn up to then.
  var tip: Tip? = none
  if @setting.set_at > earlier.time {
    if @turn(mean * seconds(earlier.time, @setting.set_at)).has_tipped { tip = :before_set }
    @setting.swing = 0.0
  }

  since = max(earlier.time, @setting.set_at)
  if @turn(mean * seconds(since, sample.time)).has_tipped { tip = :since_set }
  @end_leg(sample.time, mean, next_rate: rate)
  tip
}

fn Orientation.take_back_guess(edit self, spin: Spin) {
  require spin.time <= spin.guessed_until

  _ = @turn(spin.rate * -seconds(spin.time, spin.guessed_until))

  // A nose that went over the top may come back round the other side, a whole turn out.
  left_over = @turned - spin.turned
  if left_over.abs() > pi {
    @setting.swing -= left_over
    @turned -= left_over
  }
}

// Ends a steady turn at a rotation sample, from which the next guess begins.
inline fn Orientation.end_leg(edit self, time: Time, rate: Vector, next_rate: Vector) {
  @trail.add(time, Leg { rate, tilt: @tilt, turned: @turned })
  @spin = Spin { time, rate: next_rate, turned: @turned, guessed_until: time }
}

// Brings the angles up to a time between two rotation samples, which may be 20 ms apart.
fn Orientation.keep_turning(edit self, time: Time) -> Tip? {
  edit spin = @spin else return none
  if spin.has_gap_after { return none }
  guess = spin.rate * seconds(spin.guessed_until, time)
  spin.guessed_until = time
  if @turn(guess).has_tipped { :since_set } else { none }
}

fn Orientation.feel(edit self, sample: Sample, pull: Pull) {
  claim @heading() == (old self).heading()

  @gravity.correct(edit @tilt, vector_of(sample), pull)
}

fn Orientation.turn(edit self, by: Vector) -> Swing {
  @gravity.add_turn(by)
  swing = @tilt.turn(by)
  @setting.swing += swing.radians
  @turned += swing.radians
  swing
}

fn vector_of(sample: Sample) -> Vector { vec3(F64(sample.x), F64(sample.y), F64(sample.z)) }
fn millidegrees(radians: F64) -> Int { (radians.to_degrees() * 1000.0).round().to_int_clamped() }
