// The robot's pitch and roll, kept as the direction of up in its own axes.
//
// The heading isn't part of it. A turn says how far it swung the nose, and nothing else can.

import vectors { Vec3, vec3 }

pub type Vector = Vec3<F64>

const nose: Vector = vec3(1.0, 0.0, 0.0)

// A large turn is made in pieces, so that the nose is followed all the way round. Only a step of
// the clock could call for more pieces than this, and then they're larger.
const piece_radians = 2.0.to_radians()
const max_pieces = 1000

pub type Tilt { up: Vector = vec3(0.0, 0.0, 1.0) }

pub fn Tilt.new() -> Tilt { Tilt {} }

// These two are in radians.
pub fn Tilt.pitch(self) -> F64 { @up.x.atan2(@up.y.hypot(@up.z)) }
pub fn Tilt.roll(self) -> F64 { @up.y.atan2(@up.z) }

// Turns the robot about an axis of its own, by as many radians as that's long. Returns how far the
// nose swung left, as seen from above.
pub fn Tilt.turn(edit self, by: Vector) -> F64 {
  pieces = (by.length() / piece_radians).ceil().to_int_clamped(1, max_pieces)
  piece = gibbs_vector(by / F64(pieces))
  moved_nose = rotated(nose, piece)
  var swing = 0.0
  for _ in 0..pieces {
    across = @up.dot(nose.cross(moved_nose))
    along = nose.cross(@up).dot(moved_nose.cross(@up))
    swing += across.atan2(along)
    @up = rotated(@up, piece * -1.0)  // To the robot, the world turns the other way.
  }

  swing
}

// A turn's axis, times the tangent of half its angle. For a piece, the series is right to 1e-9.
fn gibbs_vector(turn: Vector) -> Vector { turn * (0.5 + turn.length_squared() / 24.0) }

// This takes no sines, and keeps the vector's length however large the turn is.
fn rotated(vector: Vector, gibbs: Vector) -> Vector {
  vector + gibbs.cross(vector + gibbs.cross(vector)) * (2.0 / (1.0 + gibbs.length_squared()))
}
