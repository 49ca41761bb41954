// Directions, in whole arcseconds.

pub const minute = 60
pub const degree = 3_600
pub const right_angle = 324_000
pub const half_turn = 648_000
pub const full_turn = 1_296_000

// A direction, measured clockwise from north.
pub type Azimuth = Int where 0 <= it < full_turn

// An angle of up to 90°.
pub type Angle = Int where 0 <= it <= right_angle

pub type Quadrant = north_east | south_east | south_west | north_west

// A direction as a deed gives it: an angle from north or south, toward east or west.
pub data Bearing { quadrant: Quadrant, angle: Angle }

pub fn Bearing.azimuth(self) -> Azimuth {
  claim result == match @quadrant {
    :north_east => @angle
    :south_east => 180 * 3_600 - @angle
    :south_west => 180 * 3_600 + @angle
    :north_west => (360 * 3_600 - @angle) % 1_296_000
  }

  match @quadrant {
    :north_east => @angle
    :south_east => half_turn - @angle
    :south_west => half_turn + @angle
    :north_west => if @angle == 0 { 0 } else { full_turn - @angle }
  }
}

pub proof fn due_north_is_zero_on_either_side() {
  claim Bearing { quadrant: :north_east, angle: 0 }.azimuth() == 0
  claim Bearing { quadrant: :north_west, angle: 0 }.azimuth() == 0
}

// Returns the direction that's `by` clockwise of `azimuth`.
fn turn(azimuth: Azimuth, by: Int) -> Azimuth {
  require -full_turn <= by <= full_turn

  (azimuth + by + full_turn) % full_turn
}

// Returns the direction of the same line, read from its other end.
pub fn opposite(azimuth: Azimuth) -> Azimuth {
  claim (result - azimuth).abs() == 180 * 3_600

  turn(azimuth, half_turn)
}

// The neighbor's deed swaps both letters and keeps the angle.
pub proof fn a_reversed_call_has_the_opposite_azimuth(angle: Angle) {
  claim opposite(Bearing { quadrant: :north_east, angle }.azimuth())
    == Bearing { quadrant: :south_west, angle }.azimuth()
  claim opposite(Bearing { quadrant: :south_east, angle }.azimuth())
    == Bearing { quadrant: :north_west, angle }.azimuth()
}

// Writes an angle or an azimuth as in 45°30'05".
pub fn format(arcseconds: Azimuth) -> Text {
  (minutes, seconds) = (arcseconds % degree / minute, arcseconds % minute)
  "{arcseconds / degree}°{minutes.zero_pad(2)}'{seconds.zero_pad(2)}\""
}

// How far a hand that points at `from` turns clockwise to point at `to`.
spec fn sweep(from: Int, to: Int) -> Int { (to - from).floor_mod(1_296_000) }

// The smaller angle between two directions.
pub spec fn gap(a: Int, b: Int) -> Int { min(sweep(a, b), sweep(b, a)) }

// The directions clockwise from `start` to `end`, including both.
pub data Range { start: Azimuth, end: Azimuth }

pub const every_direction = Range { start: 0, end: full_turn - 1 }

// Returns the directions that are at most `tolerance` to either side of `center`.
pub fn Range.around(center: Azimuth, tolerance: Angle) -> Range {
  claim every azimuth: Azimuth {
    result.contains(azimuth) == (gap(center, azimuth) <= tolerance)
  }

  Range { start: turn(center, -tolerance), end: turn(center, tolerance) }
}

pub fn Range.crosses_north(self) -> Bool { @start > @end }

pub fn Range.contains(self, azimuth: Azimuth) -> Bool {
  claim if @start > @end { result == (azimuth >= @start or azimuth <= @end) }
  claim if @start <= @end { result == (@start <= azimuth <= @end) }

  // North isn't special: a hand that turns from the start reaches the azimuth by the end.
  claim result == (sweep(@start, azimuth) <= sweep(@start, @end))

  if @crosses_north() { azimuth >= @start or azimuth <= @end } else { @start <= azimuth <= @end }
}

// Returns the directions of the same lines, read from their other ends.
pub fn Range.reversed(self) -> Range {
  claim every azimuth: Azimuth { result.contains(azimuth) == @contains(opposite(azimuth)) }

  Range { start: opposite(@start), end: opposite(@end) }
}
