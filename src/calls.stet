// Reads a deed's calls, such as N 45°30'15" E 120.50 feet. Every word has to be understood, since a
// misread call would hide its deed from a search without anyone noticing.
import error
import ./bearings { Angle, Azimuth, Bearing, Quadrant }
import ./distances { Distance, Part, Twelfths, Unit }
import ./grammar
import ./spelling { Piece }
import ./tokens { Token, as_pieces, piece_of }

pub data Call { azimuth: Azimuth, distance: Distance }

pub table Refusal  | reason: Literal {
  bad_character    | "has a character that isn't used in a call"
  bad_bearing      | "needs a bearing such as N 45°30' E"
  bad_angle        | "needs an angle in whole degrees, with any minutes and seconds under 60"
  over_right_angle | "has an angle of over 90°"
  full_turn        | "has an azimuth of 360° or more, and north is 0°"
  bad_distance     | "needs a distance such as 120.50 feet or 4 chains 10 links, and nothing after it"
  long_part        | "has a later part of its distance that isn't shorter than one of the unit before it"
  inexact          | "has a distance that isn't a whole number of hundredths of a foot"
  too_long         | "has a distance of over 100,000,000 feet"
}

// Returns the 400 for a request whose `field` was refused.
pub fn Refusal.in_field(self, field: Str) -> error.Error {
  error.with_field(error.bad_request("{@reason}", code: "{self}"), field)
}

pub fn read_call(text: Str) -> Call {
  claim never panics

  // A call is read as what it means, and anything else is refused.
  claim if succeeds {
    any cut: Size { grammar.means(text, cut, result.azimuth, result.distance) }
  }

  // Every call is accepted, and none could also mean something else.
  claim every cut: Size {
    if grammar.call_in(text, cut) is not none {
      succeeds and grammar.means(text, cut, result.azimuth, result.distance)
    }
  }

  words = tokens_of(text)
  call = tokens.skip(words, ["thence"])
  (bearing, rest) = take_bearing(call)
  prove as_pieces(rest) == as_pieces(call)[call.size - rest.size..]
  distance = distance_of(rest)
  prove grammar.means(text, call.size - rest.size, bearing.azimuth(), distance)
  Call { azimuth: bearing.azimuth(), distance }
}

// Reads either an azimuth, such as 355°30', or a bearing, such as N 4°30' W.
pub fn read_direction(text: Str) -> Azimuth {
  claim never panics
  claim if grammar.direction_in(text) is some(meant) { succeeds and result == meant } else { fails }

  words = tokens_of(text)
  if words.first() is some(:number(_)) {
    return Azimuth.of(arcseconds_of(words)) else fail Refusal.full_turn
  }

  (bearing, rest) = take_bearing(words)
  if not rest.is_empty() { fail Refusal.bad_bearing }
  bearing.azimuth()
}

pub fn read_angle(text: Str) -> Angle {
  claim never panics
  claim if grammar.angle_in(text) is some(meant) { succeeds and result == meant } else { fails }

  angle_of(tokens_of(text))
}

pub fn read_distance(text: Str) -> Distance {
  claim never panics
  claim if grammar.distance_in(text) is some(meant) { succeeds and result == meant } else { fails }

  distance_of(tokens_of(text))
}

fn tokens_of(text: Str) -> List<Token> {
  claim if grammar.pieces_of(text) is some(pieces) {
    succeeds and as_pieces(result) == pieces
  } else {
    fails
  }

  tokens.split(text) else fail Refusal.bad_character
}

// Returns the fraction that `words` begins with, and the words after it.
fn take_fraction(words: [Token]) -> (Twelfths, [Token])? {
  spec pieces = as_pieces(words)
  claim if result is some((twelfths, rest)) {
    grammar.twelfths(pieces) == some(twelfths) and as_pieces(rest) == grammar.after_fraction(pieces)
  } else {
    grammar.twelfths(pieces) is none
  }

  rest = tokens.skip(words, ["-"])
  [:number(figures), ..] = rest else return none
  (try tokens.twelfths_of(figures), rest[1..])
}

// ## Bearings

pub type Point = north | east | south | west

pub fn point_named(word: Str) -> Point? {
  Point.all.first_where(point => word == point.name or word == point.name[..1])
}

fn point_of(token: Token) -> Point? {
  claim if result is some(point) {
    grammar.compass(piece_of(token)) == some(Int(point) * 90)
  } else {
    grammar.compass(piece_of(token)) is none
  }

  :word(word) = token else return none
  point_named(word)
}

table quadrant_of(from: Point, toward: Point) -> Quadrant? {
  :north | :east => :north_east
  :south | :east => :south_east
  :south | :west => :south_west
  :north | :west => :north_west
  _      | _     => none
}

table due(point: Point) -> Bearing {
  :north => Bearing { quadrant: :north_east, angle: 0 }
  :east  => Bearing { quadrant: :north_east, angle: bearings.right_angle }
  :south => Bearing { quadrant: :south_east, angle: 0 }
  :west  => Bearing { quadrant: :north_west, angle: bearings.right_angle }
}

// Returns the bearing that `words` begins with, and the words after it.
fn take_bearing(words: [Token]) -> (Bearing, [Token]) {
  spec pieces = as_pieces(words)
  claim if succeeds {
    result.1.size <= words.size
      and result.1 == words[words.size - result.1.size..]
      and grammar.bearing(pieces[..words.size - result.1.size]) == some(result.0.azimuth())
  }

  // If any bearing has only a measure after it, then that's the one which is taken.
  claim every cut in 0..=words.size {
    if grammar.bearing(pieces[..cut]) is not none
        and (every i in cut..words.size { grammar.is_in_measure(pieces[i]) }) {
      succeeds and result.1.size == words.size - cut
    }
  }

  named = tokens.skip(words, ["due"])
  first = named.first() else fail Refusal.bad_bearing
  from = point_of(first) else fail Refusal.bad_bearing
  rest = named[1..]
  for at, token in rest {
    invariant every i in 0..at { grammar.compass(piece_of(rest[i])) is none }

    toward = point_of(token) else continue
    quadrant = quadrant_of(from, toward) else fail Refusal.bad_bearing
    return (Bearing { quadrant, angle: angle_of(rest[..at]) }, rest[at + 1..])
  }

  (due(from), rest)
}

fn angle_of(words: [Token]) -> Angle {
  claim if grammar.angle(as_pieces(words)) is some(meant) and meant <= 90 * 3_600 {
    succeeds and result == meant
  } else {
    fails
  }

  Angle.of(arcseconds_of(words)) else fail Refusal.over_right_angle
}

table Place | arcseconds: Int | most: Int | marks: [Str] {
  degrees   | bearings.degree | 999       | ["degrees", "degree", "deg"]
  minutes   | bearings.minute | 59        | ["'", "minutes", "minute", "min"]
  seconds   | 1               | 59        | ["\"", "seconds", "second", "sec"]
}

// Reads degrees, and then either a fraction or any minutes and seconds. A mark may be left out, but
// has to be the right one for its place. There are no decimals, since surveyors also write 45°30'
// as 45.30.
fn arcseconds_of(words: [Token]) -> Int {
  claim if grammar.angle(as_pieces(words)) is some(meant) {
    succeeds and result == meant
  } else {
    fails
  }

  (degrees, rest) = take_count(words, :degrees)
  if take_fraction(rest) is some((twelfths, after)) {
    if not tokens.skip(after, Place.degrees.marks).is_empty() { fail Refusal.bad_angle }
    return degrees + twelfths * bearings.degree / 12
  }

  degrees + minutes_and_seconds_of(tokens.skip(rest, Place.degrees.marks))
}

// Reads whatever follows an angle's whole degrees, in arcseconds. Each number may follow a hyphen.
fn minutes_and_seconds_of(words: [Token]) -> Int {
  var rest = words, total = 0
  for place in [Place.minutes, :seconds] {
    if rest.is_empty() { break }
    (arcseconds, after) = take_count(tokens.skip(rest, ["-"]), place)
    total += arcseconds
    rest = tokens.skip(after, place.marks)
  }

  if not rest.is_empty() { fail Refusal.bad_angle }
  total
}

// Returns the count of `place` that `words` begins with, in arcseconds, and the words after it.
fn take_count(words: [Token], place: Place) -> (Int, [Token]) {
  [:number(digits), ..] = words else fail Refusal.bad_angle
  count = digits.bytes.parse_digits(10) else fail Refusal.bad_angle
  if count > place.most { fail Refusal.bad_angle }
  (count * place.arcseconds, words[1..])
}

// ## Distances

pub fn unit_of(word: Str) -> Unit? {
  spec meant = grammar.unit(Piece { is_number: false, text: word.bytes })
  claim if result is some(unit) { meant == some(unit.hundredths) } else { meant is none }

  match word {
    "chains" | "chain" | "chs" | "ch" => :chain
    "rods" | "rod" | "rds" | "rd" | "poles" | "pole" | "perches" | "perch" => :rod
    "feet" | "foot" | "ft" | "'" => :foot
    "links" | "link" | "lks" | "lk" => :link
    else => none
  }
}

// Reads one or more amounts, which may be joined by "and", and adds them up.
fn distance_of(words: [Token]) -> Distance {
  claim if grammar.distance(as_pieces(words)) is some(meant) {
    succeeds and result == meant
  } else {
    fails
  }

  var rest = words, parts = List<Part>()
  spec whole = grammar.amounts(as_pieces(words), [])
  loop {
    spec done = parts.sum(part => distances.exact_length(part))
    spec left = grammar.amounts(as_pieces(rest), parts.map(part => Int(part.unit.hundredths)))

    invariant done >= 0
    invariant if left is some(length) { whole == some(done + length) } else { whole is none }

    (amount, after) = take_amount(rest)
    parts.push(amount.as_part_after(parts))
    if after.is_empty() { break }
    rest = tokens.skip(after, ["and"])
  }

  total_of(parts)
}

// One part of a distance, whose number is still as it was written.
data Amount { number: Str, twelfths: Twelfths, unit: Unit }

// Returns the number, any fraction and the unit that `words` begins with, and the words after them.
fn take_amount(words: [Token]) -> (Amount, [Token]) {
  spec pieces = as_pieces(words)
  claim if pieces.size >= 2
      and pieces[0].is_number
      and grammar.after_fraction(pieces[1..]).first() is some(name)
      and grammar.unit(name) is some(size) {
    succeeds
      and result.0.number.bytes == pieces[0].text
      and result.0.twelfths == (grammar.twelfths(pieces[1..]) else 0)
      and result.0.unit.hundredths == size
      and as_pieces(result.1) == grammar.after_fraction(pieces[1..])[1..]
  } else {
    fails
  }

  [:number(number), ..] = words else fail Refusal.bad_distance
  (twelfths, from_unit) = take_fraction(words[1..]) else (0, words[1..])
  [:word(word), ..] = from_unit else fail Refusal.bad_distance
  unit = unit_of(word) else fail Refusal.bad_distance
  (Amount { number, twelfths, unit }, from_unit[1..])
}

// Reads it as the next part of a distance. It needs a unit of its own, and has to be short, since a
// long part could be the same length again, as in "20 rods, 330 feet".
fn Amount.as_part_after(self, earlier: [Part]) -> Part {
  if earlier.any(part => part.unit == @unit) { fail Refusal.bad_distance }
  next = Part { thousandths: thousandths_of(@number), twelfths: @twelfths, unit: @unit }
  if earlier.last() is some(before) and not next.is_shorter_than_one(before.unit) {
    fail Refusal.long_part
  }

  next
}

fn total_of(parts: [Part]) -> Distance {
  distances.total(parts) catch refusal {
    fail match refusal {
      :inexact => Refusal.inexact
      :too_long => Refusal.too_long
    }
  }
}

// Reads a number such as 1,320.50.
fn thousandths_of(number: Str) -> Size {
  claim if grammar.thousandths(number) is some(meant) and meant <= 1 << 56 {
    succeeds and result == meant
  } else {
    fails
  }

  (whole, after_point) = number.cut('.')
  decimals = (after_point else "").bytes
  if not is_whole_number(whole) or not decimals.all(byte => byte.is_digit()) {
    fail Refusal.bad_distance
  }

  if decimals.size > 3 and decimals[3..].any(byte => byte != '0') { fail Refusal.inexact }
  var thousandths = i128(whole.replace(",", "").bytes.parse_digits(10) else fail Refusal.too_long)
  for at in 0..3 {
    thousandths = thousandths * 10 + ((decimals.get(at) else '0') - '0')
  }

  Size.of(thousandths) else fail Refusal.too_long
}

// Commas may only separate thousands, so that 120,50 isn't taken for 12,050.
fn is_whole_number(digits: Str) -> Bool {
  claim (result and grammar.is_digits(digits.replace(",", ""))) == grammar.is_grouped(digits)

  (first, rest) = digits.cut(',')
  groups = rest else return not first.is_empty()
  1 <= first.size <= 3 and first[0] != '0' and groups.split(',').all(group => group.size == 3)
}
