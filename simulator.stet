// A board with a simulated chip, for trying a robot's code without hardware.
//
// It's written from CHIP.md, and shares no code with the driver, so that each tests the other. It
// panics if a driver breaks the datasheet's rules.

pub module

import crc
import ./board { Board, Micros }

const capacity = 512

// How this chip differs from a perfect one.
pub data Flaws {
  offset: [Int; 3] = [0; 3],  // In micro-g.
  scale_ppm: [Int; 3] = [0; 3],
  bias: [Int; 3] = [0; 3],       // In millidegrees a second.
  acceleration_noise: Size = 0,  // The most that a sample is off, in micro-g.
  rotation_noise: Size = 0,      // The same, in millidegrees a second.
  tick_nanos: Int = 625_000,
  seed: u64 = 0,
}

// A chip as it might come out of the bag.
pub const typical_flaws: Flaws = Flaws {
  offset: [62_000, -41_000, 85_000],
  scale_ppm: [31_000, -24_000, 42_000],
  bias: [1_400, -2_100, 1_750],
  acceleration_noise: 10_000,
  rotation_noise: 300,
  tick_nanos: 637_000,
}

// What goes wrong with a transfer. After `unacknowledged`, the chip has acted but the board reports
// a failure. `flipped_bit` damages a read without the board noticing.
pub type Fault = unplugged | unacknowledged | flipped_bit(u16)

pub type Simulator {
  pub flaws: Flaws,
  pub acceleration: [Int; 3] = [0, 0, 1_000_000],  // What the chip really feels, in micro-g.
  pub rotation: [Int; 3] = [0; 3],                 // How it really turns, in millidegrees a second.
  pub micros_per_byte: Size = 2,                   // How slow the bus is.
  pub next_fault: Fault? = none,                   // This only affects the next transfer.
  pub readonly time: Micros = 0,
  pub readonly started_at: Micros = 0,  // When tick 0 began.
  pub readonly tick: Int = 0,
  nanos_into_tick: Int = 0,
  control: u8 = 0,
  queue: [[u16; 4]; capacity] = [[0; 4]; capacity],
  oldest: Int = 0,
  level: Int = 0,
  has_overflowed: Bool = false,
}

pub fn Simulator.new(flaws: Flaws = Flaws {}) -> Simulator { Simulator { flaws } }

// Lets time pass, with the chip feeling the present `acceleration` and `rotation` throughout.
pub fn Simulator.advance(edit self, micros: Size) {
  @time += micros
  if @control < 0x80 { return }
  nanos = @nanos_into_tick + micros * 1000
  current = @tick + nanos / @flaws.tick_nanos

  // At any rate, this many ticks overflow the queue, so earlier ones would leave no trace.
  for tick in max(@tick + 1, current - 10_000)..=current {
    if tick % (2 << Int(@control & 7)) == 1 { @push(1, tick, @acceleration_at(tick)) }
    if tick % (2 << Int((@control >> 4) & 7)) == 0 { @push(2, tick, @rotation_at(tick)) }
  }

  @tick = current
  @nanos_into_tick = nanos % @flaws.tick_nanos
}

// Dips the power, as a stalled motor does.
pub fn Simulator.brown_out(edit self) { @set_control(0) }

// The counts that the chip would record on this tick.
pub fn Simulator.acceleration_at(self, tick: Int) -> [i16; 3] {
  var counts = [i16(0); 3]
  for axis in 0..3 {
    scaled = @acceleration[axis] * (1_000_000 + @flaws.scale_ppm[axis]) / 1_000_000
    felt = scaled + @flaws.offset[axis] + @noise(tick, axis, @flaws.acceleration_noise)
    counts[axis] = to_counts(felt * 4096, 1_000_000)
  }

  counts
}

pub fn Simulator.rotation_at(self, tick: Int) -> [i16; 3] {
  var counts = [i16(0); 3]
  for axis in 0..3 {
    felt = @rotation[axis] + @flaws.bias[axis] + @noise(tick, axis, @flaws.rotation_noise)
    counts[axis] = to_counts(felt * 32, 1000)
  }

  counts
}

// Rounds to the nearest count, and clips as the chip does.
fn to_counts(amount: Int, unit: Int) -> i16 {
  i16((amount + unit / 2).floor_div(unit).clamp(-32_768, 32_767))
}

// Noise is a hash of the tick, so that a test can work out any sample again.
fn Simulator.noise(self, tick: Int, axis: Int, limit: Size) -> Int {
  var hash = (u64(tick * 3 + axis) +% (@flaws.seed <<% 32)) *% 0x9e37_79b9_7f4a_7c15
  hash = (hash ^ (hash >> 30)) *% 0xbf58_476d_1ce4_e5b9
  hash = (hash ^ (hash >> 27)) *% 0x94d0_49bb_1331_11eb
  Int(hash >> 24) % (2 * limit + 1) - limit
}

fn Simulator.push(edit self, tag: Int, tick: Int, counts: [i16; 3]) {
  if @level == capacity {
    @drop_oldest()
    @has_overflowed = true
  }

  @queue[(@oldest + @level) % capacity] = [
    u16(tag * 0x4000 + tick % 0x4000),
    u16.wrap(counts[0]),
    u16.wrap(counts[1]),
    u16.wrap(counts[2]),
  ]
  @level += 1
}

fn Simulator.drop_oldest(edit self) {
  @oldest = (@oldest + 1) % capacity
  @level -= 1
}

fn Simulator.set_control(edit self, value: u8) {
  @control = value
  @started_at = @time
  @tick = 0
  @nanos_into_tick = 0
  @level = 0
  @has_overflowed = false
}

fn Simulator.send_burst(edit self, edit bytes: [u8]) {
  if bytes.size < 12 or bytes.size % 8 != 4 { panic("a burst has 12 + 8n bytes") }
  bytes.fill(0)
  bytes.store_le64(0, u64(@tick))
  bytes[5] = @control
  bytes.store_le16(6, u16(@level + if @has_overflowed { 0x8000 } else { 0 }))
  for slot in 0..min((bytes.size - 12) / 8, @level) {
    for at, word in @queue[@oldest] { bytes.store_le16(8 + slot * 8 + at * 2, word) }
    @drop_oldest()
    @has_overflowed = false
  }

  bytes.store_le32(bytes.size - 4, crc.crc32(0, bytes[..bytes.size - 4]))
}

pub Simulator is Board {
  fn read(edit self, register: u8, edit bytes: [u8]) -> Bool {
    fault = @next_fault.take()
    if fault is :unplugged { return false }
    if bytes.size > 252 { panic("the transfer is too long for a board") }

    @advance(@micros_per_byte)  // The register's address goes first.
    match register {
      0x00 if bytes.size == 1 => bytes[0] = 0x6d
      0x02 => @send_burst(edit bytes)
      else => panic("the chip doesn't allow this read")
    }

    @advance(@micros_per_byte * bytes.size)
    if fault is :flipped_bit(bit) { bytes[Int(bit / 8) % bytes.size] ^= 1 << (bit % 8) }
    fault is not :unacknowledged
  }

  fn write(edit self, register: u8, value: u8) -> Bool {
    fault = @next_fault.take()
    if fault is :unplugged { return false }
    if register != 0x01 or (value & 0x0f) > 4 or ((value >> 4) & 7) > 4 {
      panic("the chip doesn't allow this write")
    }

    @advance(@micros_per_byte * 2)
    @set_control(value)
    fault is not :unacknowledged
  }

  fn now(edit self) -> Micros { @time }
}
