// Says which texts are calls, and what each one means, for the claims in calls.stet. It shares no
// code or constant with the readers, and has to stay that way. None means that a text is refused.
import ./spelling { Piece }

pub spec fn pieces_of(text: [u8]) -> [Piece]? {
  plain = spelling.plain(text)
  if every byte in plain { spelling.is_allowed(byte) } { spelling.pieces(plain, 0) } else { none }
}

pub spec fn is_one_of(piece: Piece, words: [Str]) -> Bool {
  not piece.is_number and any word in words { piece.text == word }
}

// `pieces` without its first, if that's one of `words`.
pub spec fn after(pieces: [Piece], words: [Str]) -> [Piece] {
  if pieces.size > 0 and is_one_of(pieces[0], words) { pieces[1..] } else { pieces }
}

pub spec fn is_digits(text: [u8]) -> Bool {
  every byte in text { '0' <= byte <= '9' }
}

// Whether a piece can be part of an angle or a distance.
pub spec fn is_in_measure(piece: Piece) -> Bool {
  compass(piece) is none and not spelling.is_stray_point(piece)
}

// ## Bearings, in arcseconds

pub spec fn whole_number(pieces: [Piece], most: Int) -> Int? {
  piece = try pieces.first()
  if not (piece.is_number and piece.text.size > 0 and is_digits(piece.text)) { return none }
  value = value_of_digits(piece.text, 10)
  if value <= most { value } else { none }
}

pub spec fn angle(pieces: [Piece]) -> Int? {
  claim if result is some(size) {
    size >= 0 and every piece in pieces { is_in_measure(piece) }
  }

  degrees = try whole_number(pieces, 999)
  rest = after(pieces[1..], ["degrees", "degree", "deg"])
  degrees * 3_600 + if rest.is_empty() { 0 } else { try from_minutes(after(rest, ["-"])) }
}

pub spec fn from_minutes(pieces: [Piece]) -> Int? {
  claim if result is some(size) {
    size >= 0 and every piece in pieces { is_in_measure(piece) }
  }

  minutes = try whole_number(pieces, 59)
  rest = after(pieces[1..], ["'", "minutes", "minute", "min"])
  minutes * 60 + if rest.is_empty() { 0 } else { try from_seconds(after(rest, ["-"])) }
}

pub spec fn from_seconds(pieces: [Piece]) -> Int? {
  claim if result is some(size) {
    size >= 0 and every piece in pieces { is_in_measure(piece) }
  }

  seconds = try whole_number(pieces, 59)
  if after(pieces[1..], ["\"", "seconds", "second", "sec"]).is_empty() { seconds } else { none }
}

// The degrees of the point of the compass that a word names.
pub spec fn compass(piece: Piece) -> Int? {
  if is_one_of(piece, ["n", "north"]) { return 0 }
  if is_one_of(piece, ["e", "east"]) { return 90 }
  if is_one_of(piece, ["s", "south"]) { return 180 }
  if is_one_of(piece, ["w", "west"]) { 270 } else { none }
}

// The azimuth of a point of the compass, or of an angle between two, which may follow "due".
pub spec fn bearing(pieces: [Piece]) -> Int? {
  named = after(pieces, ["due"])
  from = try compass(try named.first())
  if named.size == 1 { return from * 3_600 }
  toward = try compass(named[named.size - 1])
  size = try angle(named[1..named.size - 1])
  if size > 90 * 3_600 { return none }
  match (from, toward) {
    (0, 90) => size
    (180, 90) => 180 * 3_600 - size
    (180, 270) => 180 * 3_600 + size
    (0, 270) => (360 * 3_600 - size) % 1_296_000
    else => none
  }
}

// An end of a search's range of bearings.
pub spec fn direction_in(text: [u8]) -> Int? {
  pieces = try pieces_of(text)
  if angle(pieces) is some(size) and size < 360 * 3_600 { size } else { bearing(pieces) }
}

// A tolerance for a bearing.
pub spec fn angle_in(text: [u8]) -> Int? {
  size = try angle(try pieces_of(text))
  if size <= 90 * 3_600 { size } else { none }
}
