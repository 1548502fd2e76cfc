import json
import motion { Calibration }

const saved = `{"offset":[1,2,3],"scale":[1000000,1000000,1000000],"bias":[0,0,0]}`

test "the wrong file is refused, and the right one loads" {
  expect json.decode<Calibration>(`{}`) fails json.Error { .. }
  expect json.decode<Calibration>(saved.replace("offset", "ofset")) fails json.Error {
    path: "offset",
    ..,
  }

  expect json.decode<Calibration>(saved)
    == Calibration { offset: [1, 2, 3], scale: [1_000_000; 3], bias: [0; 3] }
}

// This goes by the fields that are written, so it will cover one that's added later.
test "a calibration only loads if it has every field, and a missing one is named" (
  calibration: Calibration,
  dropped_bits: u8,
) {
  whole = json.parse(json.encode(calibration))
  var kept = json.object(), missing = List<Text>(), bits = dropped_bits
  for field in whole.root().entries() {
    if bits % 2 == 1 {
      missing.push(field.name)
    } else {
      kept = kept.put(field.name, field.value.raw())
    }

    bits /= 2
  }

  file = kept.finish()
  if missing.is_empty() {
    expect json.decode<Calibration>(file) == calibration
  } else {
    expect json.decode<Calibration>(file) fails json.Error(e) and missing.has(e.path)
  }
}
