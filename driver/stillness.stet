// Finds the periods when the robot is still, and averages their samples.
//
// A stretch is an unbroken series of samples that show no movement. Once one has lasted for six
// phases of 0.32 s, its middle four are averaged into a Rest. The first and last are left out, as
// they may hold the faint end of one movement or the start of the next.

import ./calibration { Bias, MicroG, divide_rounded, max_bias, one_g }
import ./chip { Counts, Kind, Rate, Rates, counts_per_degree, counts_per_g }

const phase_ticks = 512

// How far an axis may vary within a stretch. These are a little more than the chip's own noise.
const acceleration_spread = counts_per_g / 25
const rotation_spread = counts_per_degree

// A movement can be steady too, such as a fall or a turn on the spot. These are the limits of what
// the chip's errors could explain.
const min_gravity = counts_per_g * 7 / 10
const max_gravity = counts_per_g * 13 / 10
const max_resting_rotation = max_bias * counts_per_degree / 1000

// The uncorrected means of a still period, in micro-g and in millidegrees a second.
pub type Rest { pub readonly acceleration: [MicroG; 3], pub readonly rotation: [Bias; 3] }

// One kind of sample's part of the current stretch.
type Channel {
  phase: Int where 16 <= it <= 256,  // The samples in a phase.
  seen: Int = 0,  // This stops at six phases, while the other channel catches up.
  low: Counts = [32_767; 3],
  high: Counts = [-32_768; 3],
  sum: [Int; 3] = [0; 3],  // Of the middle phases.
}

fn Channel.new(rate: Rate) -> Channel { Channel { phase: phase_ticks / rate.period() } }

fn Channel.clear(edit self) { self = Channel { phase: @phase } }

fn Channel.is_full(self) -> Bool { @seen == 6 * @phase }

// Adds a sample, unless that would make an axis vary by more than `spread`.
fn Channel.add(edit self, counts: Counts, spread: Int) -> Bool {
  for axis in 0..3 {
    if Int(max(@high[axis], counts[axis])) - min(@low[axis], counts[axis]) > spread { return false }
  }

  is_measured = @phase <= @seen < 5 * @phase
  for axis in 0..3 {
    @low[axis] = min(@low[axis], counts[axis])
    @high[axis] = max(@high[axis], counts[axis])
    if is_measured { @sum[axis] += counts[axis] }
  }

  if not @is_full() { @seen += 1 }
  true
}

pub type Detector {
  acceleration: Channel,
  rotation: Channel,
  pub readonly is_still: Bool = false,
  gravity: Counts = [0; 3],  // The latest acceleration.
}

pub fn Detector.new(rates: Rates) -> Detector {
  Detector { acceleration: Channel(rates.acceleration), rotation: Channel(rates.rotation) }
}

// Drops the current stretch, because the robot moved or may have.
pub fn Detector.interrupt(edit self) {
  @acceleration.clear()
  @rotation.clear()
  @is_still = false
}

// Takes in a sample, and returns the Rest that it completes, if any.
pub fn Detector.add(edit self, kind: Kind, counts: Counts) -> Rest? {
  is_quiet = match kind {
    :acceleration => could_be_gravity(counts) and @acceleration.add(counts, acceleration_spread)
    :rotation => could_be_bias(counts) and @rotation.add(counts, rotation_spread)
  }

  if not is_quiet {
    @interrupt()
    return none
  }

  if kind is :acceleration { @gravity = counts }
  if @rotation.seen >= @rotation.phase { @is_still = true }
  if not (@acceleration.is_full() and @rotation.is_full()) { return none }
  rest = rest_of(@acceleration, @rotation)
  @acceleration.clear()
  @rotation.clear()
  rest
}

// Roughly how the robot lies, in uncorrected micro-g, if it's still.
pub fn Detector.position(self) -> [MicroG; 3]? {
  if not @is_still { return none }
  var position: [MicroG; 3] = [0; 3]
  for axis in 0..3 { position[axis] = Int(@gravity[axis]) * one_g / counts_per_g }
  position
}

fn could_be_gravity(counts: Counts) -> Bool {
  [x, y, z] = counts
  squared: Int = x * x + y * y + z * z
  min_gravity * min_gravity <= squared <= max_gravity * max_gravity
}

fn could_be_bias(counts: Counts) -> Bool {
  counts.all(count => -max_resting_rotation <= count <= max_resting_rotation)
}

fn rest_of(acceleration: Channel, rotation: Channel) -> Rest {
  var rest = Rest { acceleration: [0; 3], rotation: [0; 3] }
  for axis in 0..3 {
    rest.acceleration[axis] =
      divide_rounded(acceleration.sum[axis] * one_g, 4 * acceleration.phase * counts_per_g)
    rest.rotation[axis] =
      divide_rounded(rotation.sum[axis] * 1000, 4 * rotation.phase * counts_per_degree)
  }

  rest
}
