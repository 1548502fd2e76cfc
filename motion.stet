// A driver for the MS6 motion sensor, which gives corrected, timestamped samples, and the robot's
// heading, pitch and roll.

pub module

part motion_terms

import ./board { Board }
import ./driver/calibration
import ./driver/calibrator { Calibrator }
import ./driver/chip
import ./driver/correction { corrected_mean, event_of, is_event_of }
import ./driver/fit
import ./driver/gravity { Pull }
import ./driver/guidance
import ./driver/mounting
import ./driver/orientation { Orientation }
import ./driver/reader { Reader }
import ./driver/sightings
import ./driver/warning { Conditions, Mishap, Warnings }

pub type Bias = calibration.Bias
pub type Calibration = calibration.Calibration
pub type Cause = reader.Cause
pub type Direction = mounting.Direction
pub type FitError = fit.FitError
pub type Gap = reader.Gap
pub type Guidance = guidance.Guidance
pub type Lost = reader.Lost
pub type Mounting = mounting.Mounting
pub type MountingError = mounting.MountingError
pub type Offset = calibration.Offset
pub type Rate = chip.Rate
pub type Rates = chip.Rates
pub type ReadError = reader.ReadError
pub type Scale = calibration.Scale
pub type Side = fit.Side
pub type SightingError = sightings.SightingError
pub type Warning = warning.Warning

pub const no_correction: Calibration = calibration.no_correction
pub const default_mounting: Mounting = mounting.default_mounting

pub data Settings {
  rates: Rates = Rates {},
  calibration: Calibration = no_correction,
  mounting: Mounting = default_mounting,
}

// Acceleration is in micro-g, and rotation in millidegrees a second. The axes are the robot's: x
// forward, y left and z up.
pub data Sample {
  time: Int,  // When it was taken, in microseconds on the board's clock plus `clock_offset()`.
  x: i32,
  y: i32,
  z: i32,
  is_clipped: Bool,  // An axis was at the end of its range, so its true value may be larger.
}

pub type Event = acceleration(Sample) | rotation(Sample) | gap(Gap)

// Each of a sensor's events has a later time than the one before.
pub fn Event.time(self) -> Int {
  match self {
    :acceleration(sample) | :rotation(sample) => sample.time
    :gap(gap) => gap.time
  }
}

// The angles are in millidegrees.
pub data Angles {
  time: Int,          // That of the latest event.
  heading: Int,       // Where the nose points, seen from above. Left is positive. It doesn't wrap.
  pitch: Int,         // The nose's angle above the horizon, from -90° to 90°.
  roll: Int,          // About the nose, from -180° to 180°. The left side up is positive.
  warning: Warning?,  // Why the heading can't be trusted, if it can't.
}

pub type Sensor {
  reader: Reader,
  calibrator: Calibrator,
  mounting: Mounting,
  orientation: Orientation,
  warnings: Warnings,
}
  // Only `next` can change the calibration, and only `end_run` can end a run.
  claim every pub method except [next] {
    @calibration() == (old self).calibration() and @bias_time() == (old self).bias_time()
  }
  claim every pub method except [end_run] {
    if (old self).is_in_run() { @is_in_run() }
  }
  claim every pub method except [forget_sides] { @has_saved_fit() == (old self).has_saved_fit() }
  claim every pub method {
    @mounting == old @mounting and @start_time() == (old self).start_time()
  }

  // The angles are as of the latest event. Only that or a new heading changes them.
  claim @angles().time == @latest_time()
  claim every pub method except [next, set_heading, set_heading_at] {
    identical(@orientation, old @orientation) and identical(@warnings, old @warnings)
  }
  claim @mishap() is not some(:not_answering | :doubted_bias)
  claim if @is_tipped() { @mishap() is not none }
  claim @start_time() <= @latest_time() and @troubled_until() <= @latest_time()

  // No heading is sound if it's from before the chip was surely running again.
  claim @troubled_until() >= min(@stopped_until(), @latest_time())
  claim if @latest_time() < @stopped_until() { @mishap() is not none }

// Checks that the chip is there, and starts it sampling. Pass the same board to `next`.
pub fn Sensor.start<B: Board>(edit board: B, settings: Settings = Settings {}) -> Sensor
    fails ReadError {
  claim if succeeds {
    result.calibration() == settings.calibration
      and result.mounting == settings.mounting
      and result.bias_time() is none
      and result.angles().warning == :never_set
      and result.start_time() == result.latest_time()
      and result.clock_offset() == 0
      and not result.is_in_run()
      and every side: Side { not result.has_rested_on(side) }
  }

  claim if succeeds {
    result.has_saved_fit() == any axis in 0..3 {
      settings.calibration.offset[axis] != 0 or settings.calibration.scale[axis] != 1_000_000
    }
  }

  started = Reader.start(edit board, settings.rates)
  Sensor {
    reader: started,
    calibrator: Calibrator(settings.rates, settings.calibration),
    mounting: settings.mounting,
    orientation: Orientation(started.latest_time(), settings.rates.acceleration),
    warnings: Warnings(),
  }
}

// Returns the next event, or none once it has returned all that were waiting. After a failure, just
// call it again. Whatever was lost then comes as a gap.
pub fn Sensor.next<B: Board>(edit self, edit board: B) -> Event? fails ReadError {
  claim if succeeds and result is some(event) {
    (old self).latest_time() < event.time() == @latest_time()
  } else {
    @latest_time() == (old self).latest_time()
  }

  // The event is the reader's next entry, corrected. None is dropped, and none is made up.
  claim Reader.next.calls.size == 1 and succeeds == (Reader.next returned _)
  claim if succeeds {
    every Reader.next<B> returned entry { is_event_of(result, entry, @calibration(), @mounting) }
  }

  // The calibrator sees every entry once, and nothing else. A run's calibration is frozen.
  claim Calibrator.add.calls.size <= 1
  claim before Calibrator.add(_, added) {
    any Reader.next<B> returned entry { entry == added }
  }

  claim after Reader.next returned some(entry) { Calibrator.add(entry: entry) called }
  claim Calibrator.add called or identical(@calibrator, old @calibrator)
  claim @is_in_run() == (old self).is_in_run()
  claim if @is_in_run() { @calibration() == (old self).calibration() }

  // The first mishap stays. Failing that, this event's is the one, and nothing else gives one.
  claim if (old self).mishap() is not none or not (succeeds and result is not none) {
    @mishap() == (old self).mishap()
  } else if result is some(:gap(_)) {
    @mishap() == :gap
  } else if result is some(:rotation(sample)) and sample.is_clipped {
    @mishap() == :clipped
  } else {
    @mishap() is none | some(:tipped)
  }

  // Whatever the warning is now, a sighting from before a mishap can't miss it.
  claim @troubled_until() >= (old self).troubled_until()
  claim if succeeds and result is some(event) and is_mishap(event, old self, self) {
    @troubled_until() == event.time()
  }

  claim @has_failed() == (fails or (result is none and (old self).has_failed()))

  fetched = @reader.next(edit board) catch e {
    @warnings.note_failure()
    fail e
  }

  entry = try fetched
  before = Conditions(@reader, @calibrator, @orientation)
  found = @calibrator.add(entry)
  event = event_of(entry, @calibrator.calibration, @mounting)

  pull: Pull = if @calibrator.bias_time is none { :fast } else { :slow }
  mean = found.map(rest => corrected_mean(rest, @calibrator.calibration, @mounting))
  tip = @orientation.add(event, pull, mean)
  @warnings.add(event, before, tip)
  event
}

// The robot's heading, pitch and roll, as of the latest event.
pub fn Sensor.angles(self) -> Angles {
  claim result.warning == match @mishap() {
    some(mishap) => mishap
    none if @has_failed() => :not_answering
    none => if @doubted_rests() > 0 { :doubted_bias } else { none }
  }

  Angles {
    time: @orientation.time,
    heading: @orientation.heading(),
    pitch: @orientation.pitch(),
    roll: @orientation.roll(),
    warning: @warnings.current(@conditions()),
  }
}

// Says what the heading was at the latest event, in millidegrees. It may be called in a run.
// Setting the heading is the only way to clear a warning, other than `not_answering` and
// `doubted_bias`.
pub fn Sensor.set_heading(edit self, heading: Int) {
  claim @angles().heading == heading and @has_failed() == (old self).has_failed()
  claim @mishap()
    == if @bias_time() is none {
      :no_bias
    } else if @is_tipped() {
      :tipped
    } else if @latest_time() < @stopped_until() {
      :gap
    } else {
      none
    }

  // The events, the calibration and the guidance come from these alone.
  claim identical(@reader, old @reader) and identical(@calibrator, old @calibrator)

  claim @troubled_until() >= (old self).troubled_until()

  now = @conditions()
  @orientation.set_heading(heading)
  @warnings.start_over(now)
}

// Says what the heading was at a time up to 0.5 s before the latest event, as a camera does. The
// heading becomes that, plus what the robot has turned since. The time is on the timestamps' scale.
// Its warning is the first since that time, so it doesn't clear one for what came after.
pub fn Sensor.set_heading_at(edit self, heading: Int, time: Int) fails SightingError {
  claim (fails :too_new) == (time > @latest_time())
  claim (fails :too_old) == (time < @latest_time() - 500_000 or time < @start_time())
  claim if fails { identical(self, old self) }

  claim if succeeds {
    (@mishap() is none)
      == (@bias_time() is not none
        and not @is_tipped()
        and time >= max((old self).troubled_until(), @stopped_until()))
  }

  // Only the heading and its warning change.
  claim @angles().pitch == (old self).angles().pitch and @angles().roll == (old self).angles().roll
  claim @is_tipped() == (old self).is_tipped() and @has_failed() == (old self).has_failed()
  claim identical(@reader, old @reader) and identical(@calibrator, old @calibrator)
  claim @troubled_until() >= (old self).troubled_until()

  now = @conditions()
  @orientation.set_heading_at(heading, time)
  @warnings.count_from(time, now)
}

// The time of the latest event, or of the start if there hasn't been one.
pub fn Sensor.latest_time(self) -> Int { @reader.latest_time() }

// The microseconds to add to the board's clock to compare it with timestamps. It's 0 until the
// clock jumps.
pub fn Sensor.clock_offset(self) -> Int { @reader.clock_offset() }

// The calibration that's being applied, in the chip's axes. Save it, and put it in the Settings at
// the next start.
pub fn Sensor.calibration(self) -> Calibration { @calibrator.calibration }

// Returns the calibration that the six sides give, or says why there isn't one. The sensor applies
// it by itself as soon as there is.
pub fn Sensor.fit(self) -> Calibration fails FitError {
  claim (fails :missing(_)) == any side: Side { not @has_rested_on(side) }
  claim if fails :missing(side) { not @has_rested_on(side) }
  claim if succeeds { result == @calibration() }

  @calibrator.fitted(@mounting)
}

// The next step of the six-sided calibration. It prints as a sentence.
pub fn Sensor.guidance(self) -> Guidance {
  claim (result is :done) == (@fit() succeeds)
  claim (result is :using_saved) == (@has_saved_fit() and (@fit() fails :missing(_)))
  claim (result is :in_run) == (@is_in_run() and result is not :done | :using_saved)
  claim (result is :poor_fit) == (not @is_in_run() and (@fit() fails :implausible))

  // Nobody is sent to a side that's been done, or told to hold a robot that's seen to move.
  claim if result is :turn_to(side) | :hold_still(side) { not @has_rested_on(side) }
  claim if result is :hold_still(_) | :straighten { @is_still() }

  @calibrator.guidance(@mounting)
}

pub fn Sensor.has_rested_on(self, side: Side) -> Bool { @calibrator.has_rested_on(side, @mounting) }

// Starts collecting the six sides again. The calibration stays until they give a new one.
pub fn Sensor.forget_sides(edit self) {
  claim not @has_saved_fit() and every side: Side { not @has_rested_on(side) }

  @calibrator.forget_sides()
}

// Freezes the calibration until `end_run`, so that readings don't shift in the middle of a match.
pub fn Sensor.begin_run(edit self) {
  claim @is_in_run()

  @calibrator.begin_run()
}

// Lets the calibration learn again, though not from the run's samples that are yet to be read.
pub fn Sensor.end_run(edit self) {
  claim not @is_in_run()
  claim @reader.backlog_end == if (old self).is_in_run() { none } else { old @reader.backlog_end }

  if @is_in_run() { @reader.mark_backlog() }
  @calibrator.end_run()
}

pub fn Sensor.is_in_run(self) -> Bool { @calibrator.is_in_run }

// When a rest last set the rotation bias. It's none if that hasn't happened since the start.
pub fn Sensor.bias_time(self) -> Int? { @calibrator.bias_time }

// Whether the last 0.32 s or more of samples show no movement.
pub fn Sensor.is_still(self) -> Bool { @calibrator.is_still() }

fn Sensor.conditions(self) -> Conditions { Conditions(@reader, @calibrator, @orientation) }
