fn sealed(body: [u8]) -> List<u8> { concat([body, crc.crc32(0, body).le_bytes()]) }

fn holding(record: [u8]) -> [u8; max_burst_bytes] {
  var burst = [u8(0); max_burst_bytes]
  burst[8..16].copy_from(record)
  burst
}

expect Rates { acceleration: :hz50, rotation: :hz400 }.control() == 0x94

test "the schedule is the datasheet's" {
  rates = Rates { acceleration: each(Rate.all), rotation: each(Rate.all) }
  periods = [2, 4, 8, 16, 32]
  var accelerations = 0, rotations = 0
  for tick in 0..200 {
    is_acceleration = tick % periods[Int(rates.acceleration)] == 1
    is_rotation = tick >= 1 and tick % periods[Int(rates.rotation)] == 0
    accelerations += Int(is_acceleration)
    rotations += Int(is_rotation)
    expect rates.is_due(:acceleration, tick) == is_acceleration
    expect rates.is_due(:rotation, tick) == is_rotation
    expect rates.taken_by(:acceleration, tick) == accelerations
    expect rates.taken_by(:rotation, tick) == rotations
  }
}

test "a header is read" {
  expect parse_header(sealed([1, 2, 3, 4, 5, 0x92, 0x00, 0x82]))
    == Header { tick: 0x05_0403_0201, control: 0x92, level: 512, has_overflowed: true }
}

test "a burst with any bit flipped is refused" {
  var burst = sealed([9, 0, 0, 0, 0, 0x92, 1, 0, 9, 0x40, 1, 2, 3, 4, 5, 6])
  expect parse_header(burst) is not none
  bit = each(0..160)
  burst[bit / 8] ^= 1 << (bit % 8)
  expect parse_header(burst) is none
}

test "a stuck bus and an impossible level are refused" {
  expect parse_header([u8(0); 12]) is none
  expect parse_header([u8(0xff); 12]) is none
  expect parse_header(sealed([0, 0, 0, 0, 0, 0x92, 0x01, 0x02])) is none
}

test "a record's tick is rebuilt across the wrap of its 14 bits" {
  burst = holding([0xfe, 0xbf, 1, 0, 0xff, 0xff, 0, 0x80])
  expect parse_record(burst, 0, 3 * 0x4000 + 5)
    == Record { kind: :rotation, tick: 3 * 0x4000 - 2, counts: [1, -1, -32_768] }
  expect parse_record(burst, 0, 5) is none  // That would be before the chip started.
}

test "padding and unknown tags aren't samples" {
  expect parse_record(holding([1, each(0x00, 0xc0), 0, 0, 0, 0, 0, 0]), 0, 100) is none
}
