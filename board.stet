// What the driver needs from the robot's computer: a bus to the chip, and a clock.

pub module

// A reading of the board's clock, in microseconds. The range has room for Unix time until 2112.
pub type Micros = Int where 0 <= it < 1 << 52

// This is a trait and not a port, since a call through a port can't be shown not to allocate. It
// also lets a robot have two sensors.
pub trait Board {
  // Fills `bytes` from a register in one transfer, of at most 252 bytes. Returns false if it
  // failed.
  read(edit self, register: u8, edit bytes: [u8]) -> Bool

  // Returns false if the transfer failed.
  write(edit self, register: u8, value: u8) -> Bool

  // The clock may be coarse, wrap, be set, stand still, run slow or give a wild reading. README.md
  // says what then happens to the timestamps, and which faults can't be noticed.
  now(edit self) -> Micros
}
