// Finds the call in a course's wording, by the rules in README.md. This only says which words are
// the call. What they mean, and whether they're accepted, is for calls.stet to say.
import unicode
import ./calls
import ./prose { Word }
import ./tokens

// A course's text, and its words after "thence".
data Wording { text: Str, words: [Word] }

// The words from `first` up to but not including `end`.
data Span { first: Size, end: Size }

// "N 5 E" has an angle, and "due north" doesn't.
data Bearing { span: Span, has_angle: Bool }

// Returns the bearing and the distance as they're written, or none if the course is unread.
pub fn call_in(text: Str) -> Text? {
  all_words = prose.words_of(text)
  if not begins_with_phrase(all_words, ["thence"]) { return none }
  words = all_words[1..]
  wording = Wording { text, words }
  bearing = try wording.bearing()
  distance = try first_distance(words, bearing.span.end)

  before = words[..bearing.span.first]
  between = words[bearing.span.end..distance.first]
  after = words[distance.end..]
  is_read = (is_lead_in(between) or runs_along_something(bearing, between, words[distance.first]))
    and not wording.follows_decimal_point(distance.first)
    and may_follow_distance(after)
    and not (casts_doubt(before) or casts_doubt(between) or casts_doubt(after))
  if not is_read { return none }

  "{wording.as_written(bearing.span)} {wording.as_written(distance)}"
}

// Returns whether the text before the first "thence" seems to give a line of its own.
pub fn is_first_course(opening: Str) -> Bool {
  words = prose.words_of(opening)
  runs = words.find_where(word => word.is_one_of(["running", "runs"]))
  not bearings_with_angles(words).is_empty()
    or (runs is some(at) and first_amount(words, at) is not none)
}

fn Wording.as_written(self, span: Span) -> Text {
  unicode.words(@text[@words[span.first].start..@words[span.end - 1].end]).join(" ")
}

fn Span.follows_thence(self) -> Bool { @first == 0 }

// ## The bearing

// Returns the course's only bearing. If none has an angle, it's the point that it sets out on.
fn Wording.bearing(self) -> Bearing? {
  match bearings_with_angles(@words) {
    [] => Bearing { span: try @point_set_out_on(), has_angle: false }
    [only] => {
      span = @with_due(only)
      if not @may_be_bearing(span) or @sets_out_another_way(span) { return none }
      Bearing { span, has_angle: true }
    }
    else => none
  }
}

// Returns the point of the compass that directly follows "thence", as in "thence due West".
fn Wording.point_set_out_on(self) -> Span? {
  at = try @words.find_where(word => point_of(word) is not none)
  point = @with_due(Span { first: at, end: at + 1 })
  if point.follows_thence() { point } else { none }
}

// "Thence West along Road N 50 E" runs west, so N 50 E isn't its bearing.
fn Wording.sets_out_another_way(self, bearing: Span) -> Bool {
  not bearing.follows_thence() and @point_set_out_on() is not none
}

// Returns a bearing along with any "due" before it, if a bearing may begin there.
fn Wording.with_due(self, bearing: Span) -> Span {
  if bearing.follows_thence() { return bearing }
  longer = Span { first: bearing.first - 1, end: bearing.end }
  if @words[longer.first].is_one_of(["due"]) and @may_be_bearing(longer) { longer } else { bearing }
}

// "U.S. 40 East" is a road, so a bearing has to follow "thence" or white space.
fn Wording.may_be_bearing(self, span: Span) -> Bool {
  before = @text[..@words[span.first].start]
  (_, spaces) = unicode.split_suffix_where(before, char => char.is_space())
  span.follows_thence() or not spaces.is_empty()
}

fn point_of(word: Word) -> calls.Point? {
  if word.is_letters() { calls.point_named(word.spelling) } else { none }
}

// This goes by form, so that a bearing which a call would refuse, such as N 12.5 E, isn't
// overlooked. Each begins as late as it can, so "U.S. 40, N 5 E" has just one.
fn bearings_with_angles(words: [Word]) -> List<Span> {
  var found = List<Span>(), begun: Size? = none
  for at, word in words {
    point = point_of(word)
    if point is some(:north | :south) and begins_with_angle(words[at + 1..]) {
      begun = at
    } else if point is some(:east | :west) {
      if begun.take() is some(first) { found.push(Span { first, end: at + 1 }) }
    } else if not is_in_angle(word) {
      begun = none
    }
  }

  found
}

// A fraction by itself names part of a section, as in "the N 1/2 E 1/2", but "N ½° E" has an angle.
fn begins_with_angle(words: [Word]) -> Bool {
  number = words.first() else return false
  has_degrees = words.get(1) is some(next) and (next.is_mark() or next.has_any_prefix(["deg"]))
  number.is_number() and (has_degrees or not number.is_fraction_below_one())
}

fn is_in_angle(word: Word) -> Bool {
  word.is_number()
    or word.is_mark()
    or word.is_single_letter()
    or word.is_one_of(["and"])
    or word.has_any_prefix(["deg", "min", "sec"])
}

// ## The distance

// Returns the first number and unit at or after `from`, with any more that follow them.
fn first_distance(words: [Word], from: Size) -> Span? {
  var distance = try first_amount(words, from)
  loop {
    next = skip(words, distance.end, "and")
    distance.end = end_of_amount(words, next) else return distance
  }
}

fn first_amount(words: [Word], from: Size = 0) -> Span? {
  for first in from..words.size {
    if end_of_amount(words, first) is some(end) { return Span { first, end } }
  }

  none
}

// An amount is a number, any fraction and a unit. Whatever is between the number and its fraction
// stays in the call, so "7, 1/2 chain" is found here and then refused.
fn end_of_amount(words: [Word], first: Size) -> Size? {
  if not (try words.get(first)).is_number() { return none }
  fraction = skip(words, first + 1, "-")
  unit = if (try words.get(fraction)).looks_like_fraction() { fraction + 1 } else { first + 1 }
  if is_unit(try words.get(unit)) and not is_ordinal(words[unit - 1], words[unit]) {
    unit + 1
  } else {
    none
  }
}

// Returns the position after `at` if the word there is `name`, or else `at` itself.
fn skip(words: [Word], at: Size, name: Str) -> Size {
  if begins_with_phrase(words[at..], [name]) { at + 1 } else { at }
}

// "3rd" is 3 rods in a call, but in a deed's own text it's more likely to be a street.
fn is_ordinal(number: Word, suffix: Word) -> Bool {
  suffix.is_one_of(["rd"])
    and number.end == suffix.start
    and number.spelling[number.spelling.size - 1].is_digit()
}

fn is_unit(word: Word) -> Bool { calls.unit_of(word.spelling) is not none }

// The call leaves out the punctuation before its distance, so its reader would never see this.
fn Wording.follows_decimal_point(self, at: Size) -> Bool {
  gap = @text.bytes[@words[at - 1].end..@words[at].start]
  not gap.is_empty() and tokens.has_loose_point(gap, @words[at - 1].is_letters())
}

// ## The words around them

fn begins_with_phrase(words: [Word], phrase: [Str]) -> Bool {
  words.size >= phrase.size and every at, name in phrase { words[at].is_one_of([name]) }
}

fn is_lead_in(words: [Word]) -> Bool {
  rest = if begins_with_phrase(words, ["for"]) { words[1..] } else { words }
  rest.is_empty() or (rest.size == 3 and begins_with_phrase(rest, ["a", "distance", "of"]))
}

// Returns whether the words between a bearing and its distance's first number only say what the
// line runs along, as in "N 5 E along the road 100 feet".
fn runs_along_something(bearing: Bearing, between: [Word], number: Word) -> Bool {
  first = between.first() else return false
  if not (bearing.has_angle and first.is_one_of(["along", "with"])) { return false }

  // They could end with the start of the distance, as in "one mile and 200 feet" or a scan's
  // "l20 feet".
  last = between.last_where(word => not word.is_mark()) else first
  if last.is_one_of(["and"]) or (last.is_letters() and last.end == number.start) { return false }

  // Without "distance of", any number or unit among them could be part of the distance too, as in
  // "along the road four chains 10 links". The apostrophe in "Brown's" doesn't count as feet.
  begins_with_phrase(between.last_items(2), ["distance", "of"])
    or not between.any(word => word.is_number() or (word.is_letters() and is_unit(word)))
}

// "And" may lead into the next "thence", but with more after it, it could be "and a half".
fn may_follow_distance(words: [Word]) -> Bool {
  next = words.first() else return true
  next.is_one_of(["to", "along", "with"])
    or begins_with_phrase(words, ["more", "or", "less"])
    or (words.size == 1 and next.is_one_of(["and"]))
}

// Returns whether the words have another distance, or speak of a curve.
fn casts_doubt(words: [Word]) -> Bool {
  first_amount(words) is not none
    or words.any(word => word.is_one_of(["curve", "curving", "arc", "radius", "chord"]))
}
