// Says which texts are calls, and what each one means, for the claims in calls.stet. It shares no
// code or constant with the readers, and has to stay that way. None means that a text is refused.
import ./spelling { Piece }

pub spec fn pieces_of(text: [u8]) -> [Piece]? {
  plain = spelling.plain(text)
  if spelling.is_allowed(plain) { spelling.pieces(plain, 0) } else { none }
}

pub spec fn is_one_of(piece: Piece, words: [Str]) -> Bool {
  not piece.is_number and any word in words { piece.text == word }
}

// `pieces` without its first, if that's one of `words`.
pub spec fn after(pieces: [Piece], words: [Str]) -> [Piece] {
  if pieces.size > 0 and is_one_of(pieces[0], words) { pieces[1..] } else { pieces }
}

pub spec fn is_digits(text: [u8]) -> Bool {
  every byte in text { '0' <= byte <= '9' }
}

// Whether a piece can be part of an angle or a distance.
pub spec fn is_in_measure(piece: Piece) -> Bool {
  compass(piece) is none and not spelling.is_stray(piece)
}

// ## Fractions

// Twelve times the value of the fraction that `pieces` begins with, after any hyphen. Which numbers
// it may follow, and how closely, is for spelling.stet to say.
pub spec fn twelfths(pieces: [Piece]) -> Int? {
  piece = try after(pieces, ["-"]).first()
  if not (piece.is_number and spelling.is_fraction(piece.text)) { return none }
  12 * Int(piece.text[0] - '0') / Int(piece.text[2] - '0')
}

// `pieces` without any fraction that it begins with.
pub spec fn after_fraction(pieces: [Piece]) -> [Piece] {
  if twelfths(pieces) is none { pieces } else { after(pieces, ["-"])[1..] }
}

// ## Bearings, in arcseconds

pub spec fn whole_number(pieces: [Piece], most: Int) -> Int? {
  piece = try pieces.first()
  if not (piece.is_number and piece.text.size > 0 and is_digits(piece.text)) { return none }
  value = value_of_digits(piece.text, 10)
  if value <= most { value } else { none }
}

pub spec fn angle(pieces: [Piece]) -> Int? {
  claim if result is some(size) {
    size >= 0 and every piece in pieces { is_in_measure(piece) }
  }

  degrees = try whole_number(pieces, 999)
  rest = after(after_fraction(pieces[1..]), ["degrees", "degree", "deg"])
  if twelfths(pieces[1..]) is some(fraction) {
    return if rest.is_empty() { degrees * 3_600 + fraction * 300 } else { none }
  }

  degrees * 3_600 + if rest.is_empty() { 0 } else { try from_minutes(after(rest, ["-"])) }
}

pub spec fn from_minutes(pieces: [Piece]) -> Int? {
  claim if result is some(size) {
    size >= 0 and every piece in pieces { is_in_measure(piece) }
  }

  minutes = try whole_number(pieces, 59)
  rest = after(pieces[1..], ["'", "minutes", "minute", "min"])
  minutes * 60 + if rest.is_empty() { 0 } else { try from_seconds(after(rest, ["-"])) }
}

pub spec fn from_seconds(pieces: [Piece]) -> Int? {
  claim if result is some(size) {
    size >= 0 and every piece in pieces { is_in_measure(piece) }
  }

  seconds = try whole_number(pieces, 59)
  if after(pieces[1..], ["\"", "seconds", "second", "sec"]).is_empty() { seconds } else { none }
}

// The degrees of the point of the compass that a word names.
pub spec fn compass(piece: Piece) -> Int? {
  if is_one_of(piece, ["n", "north"]) { return 0 }
  if is_one_of(piece, ["e", "east"]) { return 90 }
  if is_one_of(piece, ["s", "south"]) { return 180 }
  if is_one_of(piece, ["w", "west"]) { 270 } else { none }
}

// The azimuth of a point of the compass, or of an angle between two, which may follow "due".
pub spec fn bearing(pieces: [Piece]) -> Int? {
  claim if result is not none {
    every piece in pieces { not spelling.is_stray(piece) }
  }

  named = after(pieces, ["due"])
  from = try compass(try named.first())
  if named.size == 1 { return from * 3_600 }
  toward = try compass(named[named.size - 1])
  size = try angle(named[1..named.size - 1])
  if size > 90 * 3_600 { return none }
  match (from, toward) {
    (0, 90) => size
    (180, 90) => 180 * 3_600 - size
    (180, 270) => 180 * 3_600 + size
    (0, 270) => (360 * 3_600 - size) % 1_296_000
    else => none
  }
}

// An end of a search's range of bearings.
pub spec fn direction_in(text: [u8]) -> Int? {
  pieces = try pieces_of(text)
  if angle(pieces) is some(size) and size < 360 * 3_600 { size } else { bearing(pieces) }
}

// A tolerance for a bearing.
pub spec fn angle_in(text: [u8]) -> Int? {
  size = try angle(try pieces_of(text))
  if size <= 90 * 3_600 { size } else { none }
}

// ## Distances, in hundredths of a foot

// A chain is 66 feet, 4 rods or 100 links.
pub spec fn unit(piece: Piece) -> Int? {
  chain = 66 * 100
  if is_one_of(piece, ["feet", "foot", "ft", "'"]) { return 100 }
  if is_one_of(piece, ["chains", "chain", "chs", "ch"]) { return chain }
  if is_one_of(piece, ["links", "link", "lks", "lk"]) { return chain / 100 }
  is_rod = is_one_of(piece, ["rods", "rod", "rds", "rd", "poles", "pole", "perches", "perch"])
  if is_rod { chain / 4 } else { none }
}

// Digits, with either no commas or one before each group of three.
pub spec fn is_grouped(whole: [u8]) -> Bool {
  groups = whole.parts(',')
  groups[0].size > 0
    and (groups.size == 1 or (groups[0].size <= 3 and whole[0] != '0'))
    and (every group in groups[1..] { group.size == 3 })
    and is_digits(whole.replace(",", ""))
}

proof fn groups_have_no_stray_comma(whole: [u8]) {
  require whole.parts(',')[0].size > 0, is_digits(whole.replace(",", ""))
  require every group in whole.parts(',')[1..] { group.size == 3 }
  decreases whole.size
  claim not spelling.has_stray_comma(whole)

  end = whole.find_or_end(',')
  if end == whole.size { return }
  groups_have_no_stray_comma(whole[end + 1..])
  prove spelling.is_before_thousands(whole, end)  // That leaves just the first comma.
}

pub spec fn decimal_at(decimals: [u8], at: Int) -> Int {
  if 0 <= at < decimals.size { decimals[at] - '0' } else { 0 }
}

// A thousand times the value of a number, whose decimals after the third have to be zeros.
pub spec fn thousandths(number: [u8]) -> Int? {
  claim if result is some(value) { value >= 0 and number.size > 0 and number[0] != '.' }
  claim if result is not none { not spelling.has_stray_comma(number) }

  (whole, after_point) = number.cut('.')
  decimals = after_point else []
  if not (is_grouped(whole) and is_digits(decimals)) { return none }
  if any at in 3..decimals.size { decimals[at] != '0' } { return none }
  proof groups_have_no_stray_comma(whole)
  prove every at in 0..number.size {
    if spelling.is_stray_comma(number, at) { spelling.is_stray_comma(whole, at) }
  }

  value_of_digits(whole.replace(",", ""), 10) * 1_000
    + decimal_at(decimals, 0) * 100
    + decimal_at(decimals, 1) * 10
    + decimal_at(decimals, 2)
}

// 12,000 times the length of one or more amounts, which may be joined by "and". Each is a number,
// any fraction, and a unit of its own, which isn't one of `used`. It's shorter than one of the unit
// just before it.
pub spec fn amounts(pieces: [Piece], used: [Int]) -> Int? {
  decreases pieces.size
  claim if result is some(length) {
    length >= 0 and every piece in pieces { is_in_measure(piece) }
  }

  if pieces.size < 2 or not pieces[0].is_number { return none }
  count = 12 * (try thousandths(pieces[0].text)) + 1_000 * (twelfths(pieces[1..]) else 0)
  rest = after_fraction(pieces[1..])
  size = try unit(try rest.first())
  if used.has(size) { return none }
  if used.last() is some(before) and count * size >= 12_000 * before { return none }
  if rest.size == 1 { return count * size }
  count * size + try amounts(after(rest[1..], ["and"]), used + [size])
}

// Nothing is rounded, and the limit is 100,000,000 feet.
pub spec fn distance(pieces: [Piece]) -> Int? {
  exact = try amounts(pieces, [])
  if exact % 12_000 == 0 and exact / 12_000 <= 100_000_000 * 100 { exact / 12_000 } else { none }
}

pub spec fn distance_in(text: [u8]) -> Int? { distance(try pieces_of(text)) }

// ## Calls

pub spec data Call { azimuth: Int, distance: Int }

// What a text means if its first `cut` pieces, after any "thence", are a bearing, and all of the
// others are a distance. A text is a call if there's any such cut.
pub spec fn call_in(text: [u8], cut: Int) -> Call? {
  pieces = after(try pieces_of(text), ["thence"])
  if not 0 <= cut <= pieces.size { return none }
  Call { azimuth: try bearing(pieces[..cut]), distance: try distance(pieces[cut..]) }
}

pub spec fn means(text: [u8], cut: Int, azimuth: Int, distance: Int) -> Bool {
  call_in(text, cut) is some(call) and call.azimuth == azimuth and call.distance == distance
}

// ## What must never happen

// No reader guesses whether "45. 30" is one number or two, wherever in a text that is.
pub proof fn a_broken_decimal_is_refused(text: [u8], left: Int, right: Int, cut: Int) {
  require spelling.is_broken_decimal(spelling.plain(text), left, right)
  claim call_in(text, cut) is none
  claim direction_in(text) is none and angle_in(text) is none and distance_in(text) is none

  spelling.keeps_broken_decimal(spelling.plain(text), left, right, 0)
}

// No reader guesses whether ",5" is five or a half. This is about the text as it was typed, in
// which a degree sign isn't a letter.
pub proof fn a_stray_comma_is_refused(text: [u8], cut: Int) {
  require spelling.has_stray_comma(text)
  claim call_in(text, cut) is none
  claim direction_in(text) is none and angle_in(text) is none and distance_in(text) is none

  plain = spelling.plain(text)
  spelling.plain_keeps_stray_comma(text)
  prove every comma in 0..plain.size {
    if spelling.is_stray_comma(plain, comma) {
      any piece in spelling.pieces(plain, 0) { spelling.is_stray(piece) }
    }
  } by {
    if spelling.is_stray_comma(plain, comma) { spelling.keeps_stray_comma(plain, comma, 0) }
  }
}

// A line isn't moved by writing it with a fraction: 12 1/2 degrees is the angle that 12 30 is.
pub proof fn a_fraction_of_a_degree_is_its_minutes(
  degrees: Piece,
  fraction: Piece,
  minutes: Piece,
) {
  require fraction.is_number, spelling.is_fraction(fraction.text)
  require whole_number([minutes], 59) is some(count)
    and count * denominator(fraction) == 60 * numerator(fraction)
  claim angle([degrees, fraction]) == angle([degrees, minutes])
}

// Nor is a fraction of a unit ever dropped or rounded.
pub proof fn a_fraction_of_a_unit_is_exact(whole: Piece, fraction: Piece, name: Piece) {
  require fraction.is_number, spelling.is_fraction(fraction.text)
  claim if distance([whole, fraction, name]) is some(length) {
    thousandths(whole.text) is some(count)
      and unit(name) is some(size)
      and (1_000 * length - count * size) * denominator(fraction)
        == 1_000 * size * numerator(fraction)
  }
}

// A length that's given again in another unit, as in "20 rods, 330 feet", is never counted twice.
// That takes at least 1 of the first unit, since "0.5 chains 33 feet" could be a sum.
pub proof fn a_restated_distance_is_refused(
  number: Piece,
  name: Piece,
  other_number: Piece,
  other_name: Piece,
) {
  require thousandths(number.text) is some(count) and count >= 1_000
  require distance([number, name]) is some(length)
    and distance([other_number, other_name]) == some(length)
  claim distance([number, name, other_number, other_name]) is none
}

spec fn numerator(fraction: Piece) -> Int { decimal_at(fraction.text, 0) }
spec fn denominator(fraction: Piece) -> Int { decimal_at(fraction.text, 2) }
