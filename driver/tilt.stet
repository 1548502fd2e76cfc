// The robot's pitch and roll, kept as the direction of up in its own axes.
//
// The heading isn't part of it. A turn says how far it swung the nose, and nothing else can.

import vectors { Vec3, vec3 }

pub type Vector = Vec3<F64>

const nose: Vector = vec3(1.0, 0.0, 0.0)
const left: Vector = vec3(0.0, 1.0, 0.0)

// A large turn is made in pieces, so that the nose is followed all the way round. Only a step of
// the clock could call for more pieces than this, and then they're larger.
const piece_radians = 2.0.to_radians()
const max_pieces = 1000

// The height of a nose whose pitch would be given as over 80°, in whole millidegrees.
const max_rise = 80.0005.to_radians().sin()

// How far a turn swung the nose left, as seen from above, and whether it tipped it on the way.
pub data Swing { radians: F64, has_tipped: Bool }

pub type Tilt { up: Vector = vec3(0.0, 0.0, 1.0) }

pub fn Tilt.new() -> Tilt { Tilt {} }

// These two are in radians.
pub fn Tilt.pitch(self) -> F64 { @up.x.atan2(@up.y.hypot(@up.z)) }
pub fn Tilt.roll(self) -> F64 { @up.y.atan2(@up.z) }

pub fn Tilt.is_tipped(self) -> Bool { @up.x.abs() >= max_rise }

// Takes up to be where gravity shows it, which can't be zero.
pub fn Tilt.set(edit self, gravity: Vector) { @up = gravity * (1.0 / gravity.length()) }

// Moves up that way by at most this angle.
pub fn Tilt.pull(edit self, gravity: Vector, radians: F64) {
  shown = gravity * (1.0 / gravity.length())
  if (shown - @up).length_squared() <= radians * radians {
    @up = shown
    return
  }

  // If they're exactly opposite, any way is as short. Rolling doesn't take the nose over the top.
  axis = @up.cross(shown).normalize() else @up.cross(nose).cross(@up).normalize() else left
  @up = rotated(@up, gibbs_vector(axis * radians))
}

// Turns the robot about an axis of its own, by as many radians as that's long.
pub fn Tilt.turn(edit self, by: Vector) -> Swing {
  if by.length_squared() <= piece_radians * piece_radians { return @turn_a_little(by) }
  pieces = (by.length() / piece_radians).ceil().to_int_clamped(1, max_pieces)
  var whole = Swing { radians: 0.0, has_tipped: false }
  for _ in 0..pieces {
    piece = @turn_a_little(by / F64(pieces))
    whole.radians += piece.radians
    if piece.has_tipped { whole.has_tipped = true }
  }

  whole
}

inline fn Tilt.turn_a_little(edit self, by: Vector) -> Swing {
  gibbs = gibbs_vector(by)
  moved = rotated(nose, gibbs)

  // The sine and the cosine of the swing, both scaled by the lengths of the nose's two shadows.
  across = @up.z * moved.y - @up.y * moved.z
  along = moved.x * (@up.y * @up.y + @up.z * @up.z) - @up.x * (@up.y * moved.y + @up.z * moved.z)
  @up = rotated(@up, gibbs * -1.0)  // To the robot, the world turns the other way.
  Swing { radians: angle_of(across, along), has_tipped: @is_tipped() }
}

// Where a vector that's fixed in the world lies after the robot has turned. A large turn comes out
// short, by 5° in 100°.
pub inline fn seen_after(turn: Vector, vector: Vector) -> Vector {
  rotated(vector, gibbs_vector(turn) * -1.0)
}

// This is atan2, but quicker for the usual small angle, and right to 1e-9 of it.
fn angle_of(across: F64, along: F64) -> F64 {
  if across.abs() >= 0.04 * along { return across.atan2(along) }
  tangent = across / along
  squared = tangent * tangent
  tangent * (1.0 - squared * (1.0 / 3.0 - squared * 0.2))
}

// A turn's axis, times the tangent of half its angle. For a piece, it's right to 2e-8 of that.
fn gibbs_vector(turn: Vector) -> Vector { turn * (0.5 + turn.length_squared() * (1.0 / 24.0)) }

// This takes no sines, and keeps the vector's length however large the turn is.
fn rotated(vector: Vector, gibbs: Vector) -> Vector {
  vector + gibbs.cross(vector + gibbs.cross(vector)) * (2.0 / (1.0 + gibbs.length_squared()))
}
