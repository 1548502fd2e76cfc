// Finds the periods when the robot is still, and averages their samples.
//
// A stretch is an unbroken series of samples that show no movement. Once one has lasted for six
// phases of 0.32 s, its middle four are averaged into a Rest. The first and last are left out, as
// they may hold the faint end of one movement or the start of the next.

import ./calibration { Bias, MicroG, divide_rounded, is_rounded, max_bias, one_g }
import ./chip { Counts, Kind, Rate, Rates, counts_per_degree, counts_per_g }

const phase_ticks = 512

// How far an axis may vary within a stretch. These are a little more than the chip's own noise.
const acceleration_spread = counts_per_g / 25
const rotation_spread = counts_per_degree

// A movement can be steady too, such as a fall or a turn on the spot. These are the limits of what
// the chip's errors could explain.
const min_gravity_squared = (counts_per_g * 7).pow(2).ceil_div(100)
const max_gravity_squared = (counts_per_g * 13).pow(2) / 100
const max_resting_rotation = max_bias * counts_per_degree / 1000

// What "no movement" means, for the proofs. These are README.md's limits in CHIP.md's units: 4,096
// counts to 1 g, and 32 to 1°/s. They're written out on purpose. If they used the constants or the
// functions of the code, a slip there would change the claims too.
spec fn shows_no_movement(accelerations: [Counts], rotations: [Counts]) -> Bool {
  is_steady(accelerations, 4096 * 4 / 100)
    and is_steady(rotations, 32)
    and accelerations.all(counts => is_near_one_g(counts))
    and rotations.all(counts => is_slow_turn(counts))
}

// From 0.7 g to 1.3 g, in any direction.
spec fn is_near_one_g(counts: Counts) -> Bool {
  squared = counts[0] * counts[0] + counts[1] * counts[1] + counts[2] * counts[2]
  (7 * 4096) * (7 * 4096) <= 100 * squared <= (13 * 4096) * (13 * 4096)
}

// At most 4°/s about each axis.
spec fn is_slow_turn(counts: Counts) -> Bool {
  every axis in 0..3 { -4 * 32 <= counts[axis] <= 4 * 32 }
}

// No two samples differ by more than the spread.
spec fn is_steady(samples: [Counts], spread: Int) -> Bool {
  every a in samples {
    every b in samples {
      every axis in 0..3 { a[axis] - b[axis] <= spread }
    }
  }
}

spec fn total(samples: [Counts], axis: Int) -> Int { samples.sum(counts => counts[axis]) }

// Whether `mean` is that of the middle four of six phases, with `unit` to every `per` counts.
spec fn is_middle_mean(
  mean: Int,
  samples: [Counts],
  phase: Int,
  axis: Int,
  unit: Int,
  per: Int,
) -> Bool {
  0 < 6 * phase <= samples.size
    and is_rounded(mean, total(samples[phase..5 * phase], axis) * unit, 4 * phase * per)
}

// One kind of sample's part of the current stretch.
pub type Channel {
  pub readonly phase: Int where 16 <= it <= 256,  // The samples in a phase.
  // This stops at six phases, while the other channel catches up.
  seen: Int where 0 <= it <= 1536 = 0,
  low: Counts = [32_767; 3],
  high: Counts = [-32_768; 3],
  sum: [Int; 3] = [0; 3],  // Of the middle phases.
  pub readonly samples: ProofOnly<List<Counts>> = proof_only([]),
}
  claim @seen == min(@samples.size, 6 * @phase)
  claim every counts in @samples {
    every axis in 0..3 { @low[axis] <= counts[axis] <= @high[axis] }
  }
  claim every axis in 0..3 {
    if @samples.size == 0 {
      @low[axis] == 32_767 and @high[axis] == -32_768
    } else {
      @samples.any(counts => counts[axis] == @low[axis])
        and @samples.any(counts => counts[axis] == @high[axis])
    }
  }
  claim every axis in 0..3 {
    @sum[axis] == total(@samples[min(@seen, @phase)..min(@seen, 5 * @phase)], axis)
  }
  claim every axis in 0..3 { -32_768 * @seen <= @sum[axis] <= 32_767 * @seen }

fn Channel.new(rate: Rate) -> Channel { Channel { phase: phase_ticks / rate.period() } }

fn Channel.clear(edit self) { self = Channel { phase: @phase } }

fn Channel.is_full(self) -> Bool { @seen == 6 * @phase }

// Adds a sample, unless that would make an axis vary by more than `spread`.
fn Channel.add(edit self, counts: Counts, spread: Int) -> Bool {
  claim @phase == old @phase
  claim result == is_steady(old @samples + [counts], spread)
  claim if result { @samples == old @samples + [counts] } else { identical(self, old self) }

  for axis in 0..3 {
    if Int(max(@high[axis], counts[axis])) - min(@low[axis], counts[axis]) > spread { return false }
  }

  is_measured = @phase <= @seen < 5 * @phase
  for axis in 0..3 {
    @low[axis] = min(@low[axis], counts[axis])
    @high[axis] = max(@high[axis], counts[axis])
    if is_measured { @sum[axis] += counts[axis] }
  }

  @seen = min(@seen + 1, 6 * @phase)
  @samples = proof_only(@samples + [counts])
  true
}

// The mean of the middle phases, with `unit` to every `per` counts.
fn Channel.mean(self, axis: Int, unit: Int, per: Int) -> Int {
  require 0 <= axis < 3 and 0 < unit <= one_g and 0 < per <= counts_per_g
  claim if @is_full() { is_middle_mean(result, @samples, @phase, axis, unit, per) }

  divide_rounded(@sum[axis] * unit, 4 * @phase * per)
}

// The uncorrected means of a still period, in micro-g and in millidegrees a second. The calibration
// learns from nothing else.
pub type Rest {
  pub readonly acceleration: [MicroG; 3],
  pub readonly rotation: [Bias; 3],
  pub readonly accelerations: ProofOnly<Channel>,
  pub readonly rotations: ProofOnly<Channel>,
}
  claim shows_no_movement(@accelerations.samples, @rotations.samples)
  claim every axis in 0..3 {
    is_middle_mean(
      @acceleration[axis],
      @accelerations.samples,
      @accelerations.phase,
      axis,
      one_g,
      counts_per_g,
    )
  }
  claim every axis in 0..3 {
    is_middle_mean(
      @rotation[axis],
      @rotations.samples,
      @rotations.phase,
      axis,
      1000,
      counts_per_degree,
    )
  }

pub type Detector {
  pub readonly acceleration: Channel,
  pub readonly rotation: Channel,
  pub readonly is_still: Bool = false,
  gravity: [MicroG; 3] = [0; 3],  // Estimated as the robot becomes still, and then by each Rest.
}
  claim shows_no_movement(@acceleration.samples, @rotation.samples)
  claim every pub method {
    @acceleration.phase == old @acceleration.phase and @rotation.phase == old @rotation.phase
  }

pub spec fn Detector.is_empty(self) -> Bool {
  @acceleration.samples.size == 0 and @rotation.samples.size == 0
}

// A phase is 0.32 s.
spec fn samples_in_phase(rate: Rate) -> Int {
  per_second = match rate {
    :hz800 => 800
    :hz400 => 400
    :hz200 => 200
    :hz100 => 100
    :hz50 => 50
  }

  per_second * 32 / 100
}

pub fn Detector.new(rates: Rates) -> Detector {
  claim result.is_empty()
  claim result.acceleration.phase == samples_in_phase(rates.acceleration)
  claim result.rotation.phase == samples_in_phase(rates.rotation)

  Detector { acceleration: Channel(rates.acceleration), rotation: Channel(rates.rotation) }
}

// Drops the current stretch, because the robot moved or may have.
pub fn Detector.interrupt(edit self) {
  claim @is_empty() and not @is_still

  @acceleration.clear()
  @rotation.clear()
  @is_still = false
}

// Takes in a sample, and returns the Rest that it completes, if any.
pub fn Detector.add(edit self, kind: Kind, counts: Counts) -> Rest? {
  // A sample either joins the stretch or ends it. None is skipped, so no stretch spans a movement.
  spec accelerations = old @acceleration.samples + if kind is :acceleration { [counts] } else { [] }
  spec rotations = old @rotation.samples + if kind is :rotation { [counts] } else { [] }

  claim @is_empty() or (@acceleration.samples == accelerations and @rotation.samples == rotations)
  claim if result is some(rest) {
    rest.accelerations.samples == accelerations
      and rest.rotations.samples == rotations
      and rest.accelerations.phase == @acceleration.phase
      and rest.rotations.phase == @rotation.phase
  }

  // Only a movement spoils a stretch, and one that lasts six phases always gives a Rest.
  spec is_unspoiled = shows_no_movement(accelerations, rotations)
  spec is_long_enough =
    accelerations.size >= 6 * old @acceleration.phase and rotations.size >= 6 * old @rotation.phase

  claim (result is not none) == (is_unspoiled and is_long_enough)
  claim @is_empty() == (not is_unspoiled or is_long_enough)
  claim @is_still == (is_unspoiled and (old @is_still or rotations.size >= @rotation.phase))

  // Noise can't sway the position. While the robot stays still, it only changes to a Rest's.
  claim match result {
    some(rest) => @position() == rest.acceleration
    none => if old @is_still and @is_still { @position() == (old self).position() }
  }

  is_quiet = match kind {
    :acceleration => could_be_gravity(counts) and @acceleration.add(counts, acceleration_spread)
    :rotation => could_be_bias(counts) and @rotation.add(counts, rotation_spread)
  }

  if not is_quiet {
    @interrupt()
    return none
  }

  if not @is_still and @rotation.seen >= @rotation.phase {
    @is_still = true
    @gravity = @rough_acceleration()
  }

  if not (@acceleration.is_full() and @rotation.is_full()) { return none }
  rest = @rest()
  @gravity = rest.acceleration
  @acceleration.clear()
  @rotation.clear()
  rest
}

fn Detector.rest(self) -> Rest {
  require @acceleration.is_full() and @rotation.is_full()

  Rest {
    acceleration: [@mean_acceleration(0), @mean_acceleration(1), @mean_acceleration(2)],
    rotation: [@mean_rotation(0), @mean_rotation(1), @mean_rotation(2)],
    accelerations: proof_only(@acceleration),
    rotations: proof_only(@rotation),
  }
}

fn Detector.mean_acceleration(self, axis: Int) -> MicroG {
  require 0 <= axis < 3 and @acceleration.is_full()

  @acceleration.mean(axis, one_g, counts_per_g)
}

fn Detector.mean_rotation(self, axis: Int) -> Bias {
  require 0 <= axis < 3 and @rotation.is_full()

  @rotation.mean(axis, 1000, counts_per_degree)
}

// The middle of the range that each axis has covered, which has far less noise than one sample.
fn Detector.rough_acceleration(self) -> [MicroG; 3] {
  var middle: [MicroG; 3] = [0; 3]
  for axis in 0..3 {
    twice = Int(@acceleration.low[axis]) + @acceleration.high[axis]
    middle[axis] = twice * one_g / (2 * counts_per_g)
  }

  middle
}

// Roughly how the robot lies, in uncorrected micro-g, if it's still.
pub fn Detector.position(self) -> [MicroG; 3]? {
  if @is_still { @gravity } else { none }
}

fn could_be_gravity(counts: Counts) -> Bool {
  claim result == is_near_one_g(counts)

  [x, y, z] = counts
  squared: Int = x * x + y * y + z * z
  min_gravity_squared <= squared <= max_gravity_squared
}

fn could_be_bias(counts: Counts) -> Bool {
  claim result == is_slow_turn(counts)

  counts.all(count => -max_resting_rotation <= count <= max_resting_rotation)
}
