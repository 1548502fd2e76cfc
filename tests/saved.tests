import json
import motion { Calibration }

const saved = `{"offset":[1,2,3],"scale":[1000000,1000000,1000000],"bias":[0,0,0]}`

test "the wrong file is refused, and the right one loads" {
  expect json.decode<Calibration>(`{}`) fails json.Error { .. }
  expect json.decode<Calibration>(saved.replace("offset", "ofset")) fails json.Error {
    path: "offset",
    ..,
  }

  expect json.decode<Calibration>(saved)
    == Calibration { offset: [1, 2, 3], scale: [1_000_000; 3], bias: [0; 3] }
}
