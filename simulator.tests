import ./tests/helpers { RealTick }

// A chip that samples acceleration every 4 ticks and rotation every 2.
fn running(flaws: Flaws = Flaws {}) -> Simulator {
  var chip = Simulator(flaws)
  chip.micros_per_byte = 0
  expect chip.write(0x01, 0x81)
  chip
}

fn burst(edit chip: Simulator, records: Size) -> List<u8> {
  var bytes = List.filled(12 + 8 * records, u8(0xff))
  expect chip.read(0x02, edit bytes)
  bytes
}

test "a burst is laid out as the datasheet says" {
  var chip = running()
  chip.rotation = [1000, -1000, 2_000_000]
  chip.advance(3 * 625)
  bytes = burst(edit chip, 3)
  expect bytes[..8] == [3, 0, 0, 0, 0, 0x81, 2, 0]
  expect bytes[8..16] == [1, 0x40, 0, 0, 0, 0, 0, 0x10]
  expect bytes[16..24] == [2, 0x80, 32, 0, 0xe0, 0xff, 0xff, 0x7f]
  expect bytes[24..32] == [0, 0, 0, 0, 0, 0, 0, 0]
  expect bytes.load_le32(32) == crc.crc32(0, bytes[..32])
}

test "a full queue loses its oldest records, and says so until one is read" {
  var chip = running()
  chip.advance(1024 * 625)
  expect burst(edit chip, 0).load_le16(6) == 0x8000 + 512
  bytes = burst(edit chip, 1)
  expect bytes.load_le16(6) == 0x8000 + 512
  expect bytes.load_le16(8) == 0x8000 + 342
  expect burst(edit chip, 0).load_le16(6) == 511
}

test "a chip's flaws show in its samples and its ticks" {
  var chip =
    running(Flaws { offset: [0, 0, 125_000], scale_ppm: [0, 0, 62_500], tick_nanos: 640_000 })
  chip.advance(64_000)
  expect chip.acceleration_at(1) == [0, 0, 4096 + 512 + 256]
  expect chip.tick == 100
}

test "a brownout stops the chip" {
  var chip = running()
  chip.advance(10_000)
  chip.brown_out()
  chip.advance(10_000)
  expect burst(edit chip, 0).load_le64(0) == 0
}

test "a change in the tick's length leaves the ticks that have passed alone" {
  var chip = running()
  chip.advance(625_000_000)
  chip.flaws.tick_nanos = each(624_000, 626_000)
  chip.advance(10 * chip.flaws.tick_nanos / 1000)
  expect chip.tick == 1_000_010
}

data Spell { tick_nanos: RealTick, micros: u32 where it <= 5_000_000 }
type Spells = List<Spell> where it.size <= 20

test "the chip counts ticks at its present rate, whatever that was before" (spells: Spells) {
  var chip = running()
  for spell in spells {
    before = chip.tick
    chip.flaws.tick_nanos = spell.tick_nanos
    chip.advance(spell.micros)

    // Less than one long tick was left over from the spell before.
    nanos = Int(spell.micros) * 1000
    expect nanos / spell.tick_nanos <= chip.tick - before <= (nanos + 643_749) / spell.tick_nanos
  }
}
