// The chip's registers, sampling schedule and burst format, from CHIP.md.

import crc

pub const identity_register: u8 = 0x00
pub const control_register: u8 = 0x01
pub const queue_register: u8 = 0x02
pub const identity: u8 = 0x6d

pub const queue_capacity = 512
pub const counts_per_g = 4096
pub const counts_per_degree = 32

// The most records that fit in one of a board's transfers.
pub const max_burst_records = 30
pub const max_burst_bytes = 12 + 8 * max_burst_records

pub type Tick = Int where 0 <= it < 1 << 40
pub type Level = Int where 0 <= it <= queue_capacity  // A number of queued records.
pub type Counts = [i16; 3]
pub type Kind = acceleration | rotation

// How many samples the chip takes in a second. A rate's position is its code in CONTROL.
pub type Rate = hz800 | hz400 | hz200 | hz100 | hz50

// The ticks from one sample to the next.
internal fn Rate.period(self) -> Int { 2 << Int(self) }

pub data Rates { acceleration: Rate = :hz200, rotation: Rate = :hz400 }

// The value of CONTROL that runs the chip at these rates.
internal fn Rates.control(self) -> u8 { u8(0x80 + 16 * Int(@rotation) + Int(@acceleration)) }

// The schedule in the datasheet's words, for the proofs.
pub spec fn is_sampled(rates: Rates, kind: Kind, tick: Int) -> Bool {
  tick >= 1 and match kind {
    :acceleration => phase_of(tick, rates.acceleration) == 1
    :rotation => phase_of(tick, rates.rotation) == 0
  }
}

spec fn phase_of(tick: Int, rate: Rate) -> Int {
  match rate {
    :hz800 => tick % 2
    :hz400 => tick % 4
    :hz200 => tick % 8
    :hz100 => tick % 16
    :hz50 => tick % 32
  }
}

// The number of samples of a kind after one tick, up to and including another.
pub spec fn samples_between(rates: Rates, kind: Kind, after: Int, through: Int) -> Int {
  range_list(after + 1, through + 1).count(tick => is_sampled(rates, kind, tick))
}

pub proof fn counts_samples(rates: Rates, kind: Kind, after: Tick, through: Tick) {
  require after <= through
  claim samples_between(rates, kind, after, through)
    == rates.taken_by(kind, through) - rates.taken_by(kind, after)
  decreases through

  if after < through {
    counts_samples(rates, kind, after, through - 1)
    counts_one_tick(rates, kind, through)
  }
}

proof fn counts_one_tick(rates: Rates, kind: Kind, tick: Tick) {
  require tick >= 1
  claim rates.taken_by(kind, tick)
    == rates.taken_by(kind, tick - 1) + Int(is_sampled(rates, kind, tick))
}

// How many samples of a kind the chip has taken, up to and including this tick.
internal fn Rates.taken_by(self, kind: Kind, tick: Tick) -> Int {
  match kind {
    :acceleration => (tick + @acceleration.period() - 1) >> (Int(@acceleration) + 1)
    :rotation => tick >> (Int(@rotation) + 1)
  }
}

internal fn Rates.is_due(self, kind: Kind, tick: Tick) -> Bool {
  claim result == is_sampled(self, kind, tick)

  match kind {
    :acceleration => (tick & (@acceleration.period() - 1)) == 1
    :rotation => tick > 0 and (tick & (@rotation.period() - 1)) == 0
  }
}

pub data Header { tick: Tick = 0, control: u8 = 0, level: Level = 0, has_overflowed: Bool = false }

pub data Record { kind: Kind, tick: Tick, counts: Counts }

pub fn burst_size(records: Int) -> Int {
  require 0 <= records <= max_burst_records

  12 + 8 * records
}

// The layout of a burst in the datasheet's words, byte by byte, for the proofs.
spec fn u16_at(bytes: [u8], at: Int) -> Int { bytes[at] + 256 * bytes[at + 1] }

spec fn i16_at(bytes: [u8], at: Int) -> Int {
  if bytes[at + 1] < 128 { u16_at(bytes, at) } else { u16_at(bytes, at) - 65_536 }
}

pub spec fn tick_of(burst: [u8]) -> Int {
  u16_at(burst, 0) + 65_536 * (u16_at(burst, 2) + 65_536 * burst[4])
}

pub spec fn level_of(burst: [u8]) -> Int { u16_at(burst, 6) % 1024 }
pub spec fn tells_of_overflow(burst: [u8]) -> Bool { burst[7] >= 128 }

pub spec fn is_intact(burst: [u8]) -> Bool {
  end = burst.size - 4
  12 <= burst.size <= 252
    and crc.crc32(0, burst[..end]) == u16_at(burst, end) + 65_536 * u16_at(burst, end + 2)
    and level_of(burst) <= 512
}

// Whether a slot holds this record, in a burst that began at tick `now`.
pub spec fn holds(burst: [u8], slot: Int, now: Int, record: Record) -> Bool {
  at = 8 + 8 * slot
  tag = if record.kind is :acceleration { 1 } else { 2 }
  u16_at(burst, at) == tag * 16_384 + record.tick % 16_384
    and now - 16_384 < record.tick <= now
    and every axis in 0..3 { record.counts[axis] == i16_at(burst, at + 2 + 2 * axis) }
}

// Returns none if the burst was damaged on its way.
pub fn parse_header(burst: [u8]) -> Header? {
  require 12 <= burst.size <= max_burst_bytes
  claim (result is not none) == is_intact(burst)
  claim if result is some(header) {
    header.tick == tick_of(burst)
      and header.control == burst[5]
      and header.level == level_of(burst)
      and header.has_overflowed == tells_of_overflow(burst)
  }

  end = burst.size - 4
  if crc.crc32(0, burst[..end]) != burst.load_le32(end) { return none }
  status = burst.load_le16(6)
  level = Int(status & 0x3ff)
  if level > queue_capacity { return none }
  tick = Int(burst.load_le32(0)) + (Int(burst[4]) << 32)
  Header { tick, control: burst[5], level, has_overflowed: status >= 0x8000 }
}

// Reads a record of a burst that began at tick `now`. Returns none if it isn't a sample.
pub fn parse_record(burst: [u8; max_burst_bytes], slot: Int, now: Tick) -> Record? {
  require 0 <= slot < max_burst_records
  claim every record: Record { (result == record) == holds(burst, slot, now, record) }

  at = 8 + 8 * slot
  word = Int(burst.load_le16(at))
  kind: Kind = match word / 0x4000 {
    1 => :acceleration
    2 => :rotation
    else => return none
  }

  // The record's tick is the latest one, up to now, that ends in the record's 14 bits.
  age = (now + 0x4000 - word % 0x4000) % 0x4000
  counts = [
    i16.wrap(burst.load_le16(at + 2)),
    i16.wrap(burst.load_le16(at + 4)),
    i16.wrap(burst.load_le16(at + 6)),
  ]
  Record { kind, tick: try Tick.of(now - age), counts }
}

// Whether the chip may have felt more than it can report.
pub fn is_clipped(counts: Counts) -> Bool {
  counts.any(count => count == -32_768 or count == 32_767)
}
