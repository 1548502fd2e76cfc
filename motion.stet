// A driver for the MS6 motion sensor, which gives corrected, timestamped samples.

pub module

import ./board { Board }
import ./driver/calibration
import ./driver/chip
import ./driver/reader { Reader, Reading }

pub type Bias = calibration.Bias
pub type Calibration = calibration.Calibration
pub type Cause = reader.Cause
pub type Gap = reader.Gap
pub type Lost = reader.Lost
pub type Offset = calibration.Offset
pub type Rate = chip.Rate
pub type Rates = chip.Rates
pub type ReadError = reader.ReadError
pub type Scale = calibration.Scale

pub data Settings { rates: Rates = Rates {}, calibration: Calibration = Calibration {} }

// Acceleration is in micro-g, and rotation in millidegrees a second.
pub data Sample {
  time: Int,  // When it was taken, in microseconds on the board's clock.
  x: i32,
  y: i32,
  z: i32,
  is_clipped: Bool,  // An axis was at the end of its range, so its true value may be larger.
}

pub type Event = acceleration(Sample) | rotation(Sample) | gap(Gap)

// Each of a sensor's events has a later time than the one before.
pub fn Event.time(self) -> Int {
  match self {
    :acceleration(sample) | :rotation(sample) => sample.time
    :gap(gap) => gap.time
  }
}

pub type Sensor { reader: Reader, calibration: Calibration }

// Checks that the chip is there, and starts it sampling. Pass the same board to `next`.
pub fn Sensor.start<B: Board>(edit board: B, settings: Settings = Settings {}) -> Sensor
    fails ReadError {
  Sensor { reader: Reader.start(edit board, settings.rates), calibration: settings.calibration }
}

// Returns the next event, or none once it has returned all that were waiting. After a failure, just
// call it again. Whatever was lost then comes as a gap.
pub fn Sensor.next<B: Board>(edit self, edit board: B) -> Event? fails ReadError {
  match try @reader.next(edit board) {
    :reading(reading) => corrected(reading, @calibration)
    :gap(gap) => :gap(gap)
  }
}

fn corrected(reading: Reading, by: Calibration) -> Event {
  time = reading.time
  [x, y, z] = reading.counts
  is_clipped = chip.is_clipped(reading.counts)
  match reading.kind {
    :acceleration => :acceleration(Sample {
      time,
      x: by.acceleration(0, x),
      y: by.acceleration(1, y),
      z: by.acceleration(2, z),
      is_clipped,
    })
    :rotation => :rotation(Sample {
      time,
      x: by.rotation(0, x),
      y: by.rotation(1, y),
      z: by.rotation(2, z),
      is_clipped,
    })
  }
}
