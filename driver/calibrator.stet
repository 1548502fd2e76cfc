// Keeps the calibration up to date from the rests that the robot happens to take.

import ./calibration { Bias, Calibration, no_correction }
import ./chip { Rates }
import ./fit { Fit, FitError, Positions, Side, are_all_one_g, first_missing, fit, lies_on, side_of }
import ./guidance { Guidance }
import ./mounting { Mounting }
import ./reader { Entry }
import ./stillness { Detector, Rest }

// A rest that's further than this from the bias in use, in millidegrees a second, may have been a
// slow turn. It takes a row of them to show that the chip itself has changed.
const max_bias_step = 100
const convincing_rests = 5

pub type Calibrator {
  detector: Detector,
  pub readonly calibration: Calibration,
  pub readonly bias_time: Int? = none,  // When a rest last set the bias.
  // The rotation of each rest since then, outside a run.
  pub readonly doubted: ProofOnly<List<[Bias; 3]>> = proof_only([]),
  last_doubted: [Bias; 3] = [0; 3],
  row: Int where 0 <= it < convincing_rests = 0,  // How many of the last ones agree.
  pub readonly positions: Positions = [none; 6],  // By the chip's sides, and in its axes.
  pub readonly is_fitted: Bool = false,  // Whether the calibration comes from these positions.
  // Whether it started with saved offsets or scales, and `forget_sides` hasn't been called since.
  pub readonly has_saved_fit: Bool,
  pub readonly is_in_run: Bool = false,
}
  claim @doubted.last() == if @row == 0 { none } else { @last_doubted }
  claim ends_in_row(@doubted, @row) and not ends_in_row(@doubted, @row + 1)
  claim every side: Side {
    if @positions[Int(side)] is some(position) { lies_on(position, side) }
  }

  // A fit is applied as soon as there is one, and it makes all six positions read 1 g.
  claim @is_fitted == (fit(@positions) succeeds)
  claim if @is_fitted {
    fit(@positions) == Fit { offset: @calibration.offset, scale: @calibration.scale }
      and are_all_one_g(@positions, @calibration.offset, @calibration.scale)
  }

  // Only `add` can teach it anything.
  claim every pub method except [add] {
    @calibration == old @calibration
      and @bias_time == old @bias_time
      and @doubted == old @doubted
      and (@positions == old @positions or @positions.all(position => position is none))
  }

pub fn Calibrator.new(rates: Rates, calibration: Calibration) -> Calibrator {
  claim identical(result.detector, Detector(rates))

  has_saved_fit =
    calibration.offset != no_correction.offset or calibration.scale != no_correction.scale
  Calibrator { detector: Detector(rates), calibration, has_saved_fit }
}

// Returns the Rest that the entry completes, if any, whether or not it was learned from.
pub fn Calibrator.add(edit self, entry: Entry) -> Rest? {
  // The detector sees every reading once, but for a run's backlog. No stretch spans that or a gap.
  claim Detector.add.calls.size <= Int(entry is :reading(_))
  claim match entry {
    :reading(reading) if not reading.is_backlog =>
      Detector.add(kind: reading.kind, counts: reading.counts) called
    else => Detector.add never called and @detector.is_empty()
  }

  // Nothing else disturbs its stretch.
  claim before Detector.add(detector, _, _) { identical(detector, old @detector) }
  claim every Detector.add(detector, _, _) returned _ { identical(@detector, detector) }

  // Nothing is learned but from a Rest, and nothing during a run.
  claim @is_in_run == old @is_in_run and if @is_in_run { @knows_same_as(old self) }
  claim @knows_same_as(old self)
    or any Detector.add returned some(rest) { @has_learned(old self, rest, entry.time()) }

  claim every Detector.add returned found { identical(result, found) }
  claim Detector.add called or result is none

  // Outside a run, no Rest goes to waste.
  claim every Detector.add returned found {
    if found is some(rest) and not @is_in_run { @has_learned(old self, rest, entry.time()) }
  }

  // After the first rest, it takes five that agree to move the bias by over 0.1°/s.
  claim old @bias_time is none
    or agree(@calibration.bias, old @calibration.bias)
    or is_fifth_to_agree(@calibration.bias, old @doubted)

  match entry {
    :gap(_) => @detector.interrupt()  // The robot may have moved unseen.
    :reading(reading) if reading.is_backlog => @detector.interrupt()  // It may be from a run.
    :reading(reading) => {
      rest = try @detector.add(reading.kind, reading.counts)
      if not @is_in_run { @learn(rest, reading.time) }
      return rest
    }
  }

  none
}

// Within 0.1°/s on every axis. It's written out so that a slip in the code doesn't change it too.
spec fn agree(one: [Bias; 3], other: [Bias; 3]) -> Bool {
  every axis in 0..3 { -100 <= one[axis] - other[axis] <= 100 }
}

// Whether there are this many rests at the end that each agree with the one before, but the first.
spec fn ends_in_row(rests: [[Bias; 3]], size: Int) -> Bool {
  0 <= size <= rests.size
    and every at in rests.size - size + 1..rests.size { agree(rests[at], rests[at - 1]) }
}

spec fn is_fifth_to_agree(rotation: [Bias; 3], earlier: [[Bias; 3]]) -> Bool {
  ends_in_row(earlier, 4) and agree(rotation, earlier[earlier.size - 1])
}

spec fn Calibrator.knows_same_as(self, earlier: Calibrator) -> Bool {
  @calibration == earlier.calibration
    and @bias_time == earlier.bias_time
    and @doubted == earlier.doubted
    and @positions == earlier.positions
}

// Whether a rest has set the bias or been doubted, whichever it should.
spec fn Calibrator.has_weighed(self, earlier: Calibrator, rotation: [Bias; 3], time: Int) -> Bool {
  is_believed = earlier.bias_time is none
    or agree(rotation, earlier.calibration.bias)
    or is_fifth_to_agree(rotation, earlier.doubted)
  if is_believed {
    @calibration.bias == rotation and @bias_time == time and @doubted.size == 0
  } else {
    @calibration.bias == earlier.calibration.bias
      and @bias_time == earlier.bias_time
      and @doubted == earlier.doubted + [rotation]
  }
}

// Until there's a fit, a rest replaces the side that it's on, even if its rotation is doubted.
spec fn Calibrator.has_learned(self, earlier: Calibrator, rest: Rest, time: Int) -> Bool {
  is_refitted = @calibration.offset != earlier.calibration.offset
    or @calibration.scale != earlier.calibration.scale
  @has_weighed(earlier, rest.rotation, time)
    and (every side: Side {
      if lies_on(rest.acceleration, side) and not earlier.is_fitted {
        @positions[Int(side)] == rest.acceleration
      } else {
        @positions[Int(side)] == earlier.positions[Int(side)]
      }
    })
    and if is_refitted { @is_fitted and not earlier.is_fitted }
}

fn Calibrator.learn(edit self, rest: Rest, time: Int) {
  claim @has_learned(old self, rest, time) and @is_in_run == old @is_in_run

  @weigh(rest.rotation, time)
  if @is_fitted { return }

  side = side_of(rest.acceleration) else return
  @positions[Int(side)] = rest.acceleration

  // If the fit is refused, the old calibration stays. The caller can ask `fitted` for the reason.
  found = fit(@positions) catch FitError(_) { return }
  (@calibration.offset, @calibration.scale) = (found.offset, found.scale)
  @is_fitted = true
}

// Takes a rest's rotation as the bias, unless it's in doubt.
fn Calibrator.weigh(edit self, rotation: [Bias; 3], time: Int) {
  claim @has_weighed(old self, rotation, time)

  row = if is_near(rotation, @last_doubted) { @row + 1 } else { 1 }
  if @bias_time is none or is_near(rotation, @calibration.bias) or row == convincing_rests {
    @calibration.bias = rotation
    @bias_time = time
    @doubted = proof_only([])
    @row = 0
  } else {
    @doubted = proof_only(@doubted + [rotation])
    @last_doubted = rotation
    @row = row
  }
}

fn is_near(one: [Bias; 3], other: [Bias; 3]) -> Bool {
  claim result == agree(one, other)

  3.all_below(axis => (one[axis] - other[axis]).abs() <= max_bias_step)
}

pub fn Calibrator.has_rested_on(self, side: Side, mounting: Mounting) -> Bool {
  @positions[Int(mounting.chip_side(side))] is not none
}

// The first of the robot's sides that it hasn't rested on.
fn Calibrator.missing_side(self, mounting: Mounting) -> Side? {
  for side in Side.all {
    if not @has_rested_on(side, mounting) { return side }
  }

  none
}

// The calibration that the recorded positions give.
pub fn Calibrator.fitted(self, mounting: Mounting) -> Calibration fails FitError {
  if @missing_side(mounting) is some(side) { fail :missing(side) }
  found = fit(@positions)
  Calibration { offset: found.offset, scale: found.scale, bias: @calibration.bias }
}

pub fn Calibrator.begin_run(edit self) { @is_in_run = true }

pub fn Calibrator.end_run(edit self) {
  claim not @is_in_run and if old @is_in_run { @detector.is_empty() }

  // A robot that's driving may turn slowly and steadily, which would pass for bias.
  if @is_in_run { @detector.interrupt() }
  @is_in_run = false
}

pub fn Calibrator.forget_sides(edit self) {
  @positions = [none; 6]
  @is_fitted = false
  @has_saved_fit = false
}

// Whether a rest has been doubted since one last set the bias.
pub fn Calibrator.is_in_doubt(self) -> Bool { @row > 0 }

pub fn Calibrator.is_still(self) -> Bool { @detector.is_still }

pub fn Calibrator.guidance(self, mounting: Mounting) -> Guidance {
  if @is_fitted { return :done }
  if @has_saved_fit and first_missing(@positions) is not none { return :using_saved }
  if @is_in_run { return :in_run }
  wanted = @missing_side(mounting) else return :poor_fit
  position = @detector.position() else return :turn_to(wanted)
  side = mounting.robot_side(side_of(position) else return :straighten)
  if @has_rested_on(side, mounting) { :turn_to(wanted) } else { :hold_still(side) }
}
