test divide_rounded {
  5, 2  => 3
  -5, 2 => -3
  4, 3  => 1
  -5, 3 => -2
  0, 7  => 0
}

test "without a calibration, counts are only converted" {
  expect no_correction.acceleration(0, 4096) == 1_000_000
  expect no_correction.acceleration(1, -32_768) == -8_000_000
  expect no_correction.rotation(2, -90 * 32) == -90_000
}

test "a correction agrees with floating point" (calibration: Calibration, count: i16) {
  for axis in 0..3 {
    g = (F64(count) / 4096.0 * 1e6 - F64(calibration.offset[axis])) / F64(calibration.scale[axis])
    degrees = F64(count) / 32.0 - F64(calibration.bias[axis]) / 1e3
    expect (F64(calibration.acceleration(axis, count)) - g * 1e6).abs() <= 0.500001
    expect (F64(calibration.rotation(axis, count)) - degrees * 1e3).abs() <= 0.500001
  }
}

test "a saved calibration reads back the same" (calibration: Calibration) {
  expect json.decode<Calibration>(json.encode(calibration)) == calibration
}

expect json.try_decode<Calibration>(`{"offset":[0,0,0],"scale":[0,0,0],"bias":[0,0,0]}`) is none
