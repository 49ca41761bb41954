// Finds the bearings in a course's wording, as it's recorded.
import ./calls
import ./prose { Word }

// The words from `first` up to but not including `end`.
data Span { first: Size, end: Size }

pub fn has_bearing_with_angle(text: Str) -> Bool {
  not bearings_with_angles(prose.words_of(text)).is_empty()
}

// This goes by form, so that a bearing which a call would refuse, such as N 12½ E, isn't overlooked.
fn bearings_with_angles(words: [Word]) -> List<Span> {
  var found = List<Span>()
  for first, word in words {
    if calls.point_of(word.token) is not some(:north | :south) { continue }
    rest = words[first + 1..]
    size = rest.find_where(next => not is_in_angle(next)) else continue
    if begins_angle(rest[0]) and calls.point_of(rest[size].token) is some(:east | :west) {
      found.push(Span { first, end: first + size + 2 })
    }
  }

  found
}

// A fraction by itself names part of a section, as in "the N 1/2 E 1/2".
fn begins_angle(word: Word) -> Bool {
  word.token is :number(digits) and digits[0] < 128 and not digits.has('/')
}

fn is_in_angle(word: Word) -> Bool {
  match word.token {
    :number(_) => true
    :word(name) => calls.is_angle_mark(name)
  }
}
