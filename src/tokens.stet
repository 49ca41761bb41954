// Splits what an abstractor typed into numbers and words.
import ./distances { Twelfths }
import ./grammar
import ./spelling { Piece }

// A number keeps its periods and commas, so that its reader can refuse one such as 120,50 or .5.
// A fraction is a number of its own, in figures. A word is in lower case, and may be a single mark.
pub type Token = number(Text) | word(Text)

pub spec fn as_pieces(tokens: [Token]) -> [Piece] { tokens.map(token => piece_of(token)) }

pub spec fn piece_of(token: Token) -> Piece {
  match token {
    :number(text) => Piece { is_number: true, text: text.bytes }
    :word(text) => Piece { is_number: false, text: text.bytes }
  }
}

// Returns none if the text has a character or a fraction that no call uses.
pub fn split(text: Str) -> List<Token>? {
  claim (result is not none) == spelling.is_allowed(spelling.plain(text))
  claim if result is some(tokens) {
    as_pieces(tokens) == spelling.pieces(spelling.plain(text), 0)
  }

  split_plain(in_figures(respell(text)))
}

// Undoes what word processors make of the marks.
pub fn respell(text: Str) -> Text {
  claim result == spelling.plain_marks(text)

  var plain = text.lower_ascii().replace("\u{a0}", " ")
  plain = plain.replace("°", " degrees ").replace("º", " degrees ")
  plain = plain.replace("′", "'").replace("’", "'")
  plain.replace("\u{2033}", "\"").replace("”", "\"").replace("''", "\"")
}

// The spaces keep each fraction apart from any digits around it.
fn in_figures(text: Str) -> Text {
  claim result == spelling.in_figures(text)

  plain = text.replace("½", " 1/2 ").replace("¼", " 1/4 ").replace("¾", " 3/4 ")
  plain.replace("⅓", " 1/3 ").replace("⅔", " 2/3 ")
}

fn split_plain(plain: Str) -> List<Token>? {
  claim (result is not none) == spelling.is_allowed(plain)
  claim if result is some(tokens) { as_pieces(tokens) == spelling.pieces(plain, 0) }

  var tokens = List<Token>(), at = 0
  while at < plain.size {
    invariant every i in 0..at { spelling.kind_at(plain, i) is not :unknown }
    invariant as_pieces(tokens) + spelling.pieces(plain, at) == spelling.pieces(plain, 0)
    invariant not (spelling.is_digit_at(plain, at - 1)
      and at < plain.size
      and (is_in_number(plain, at) or is_fraction_bar(plain, at)))

    start = at
    byte = plain[at]
    if byte.is_letter() {
      while at < plain.size and plain[at].is_letter() { at += 1 }
      prove spelling.run_end(plain, start) == at
      tokens.push(:word(plain[start..at]))
    } else if begins_number(plain, at) {
      while is_in_number(plain, at) or is_fraction_bar(plain, at) { at += 1 }
      prove spelling.run_end(plain, start) == at
      tokens.push(:number(plain[start..at]))
    } else if byte is '\'' | '"' | '-' {
      at += 1
      tokens.push(:word(plain[start..at]))
    } else if is_in_gap(plain, at) {
      while is_in_gap(plain, at) { at += 1 }
      prove spelling.run_end(plain, start) == at
      if may_be_decimal_point(plain, start, at) { tokens.push(:word(".")) }
    } else {
      return none
    }
  }

  tokens
}

// A period or a comma is part of a number only if a digit follows it.
pub fn is_in_number(text: Str, at: Size) -> Bool {
  byte = text.get(at) else return false
  byte.is_digit() or (byte is '.' | ',' and text.get(at + 1) is some(next) and next.is_digit())
}

fn begins_number(text: Str, at: Size) -> Bool { is_in_number(text, at) and text[at] != ',' }

pub table twelfths_of(figures: Str) -> Twelfths? {
  "1/2" => 6
  "1/4" => 3
  "3/4" => 9
  "1/3" => 4
  "2/3" => 8
  else  => none
}

// Returns whether `at` is the slash of a fraction that a call may have, as in "12 1/2" or "12-1/2".
fn is_fraction_bar(text: Str, at: Size) -> Bool {
  claim result == spelling.is_fraction_bar(text, at)

  if text.get(at) is not some('/') or is_in_number(text, at + 2) { return false }
  _ = twelfths_of(text.slice(at - 1, at + 2) else return false) else return false
  before = text.bytes[..at - 1]
  number = before.strip_suffix("-") else before.trim_end()
  number.size < before.size and ends_with_whole_number(number)
}

fn ends_with_whole_number(text: [u8]) -> Bool {
  claim result == spelling.is_after_whole_number(text, text.size)

  last = text.last() else return false
  last.is_digit()
    and text.last_where(byte => not byte.is_digit() and byte != ',') is not some('.' | '/')
}

fn is_in_gap(text: Str, at: Size) -> Bool {
  byte = text.get(at) else return false
  (byte.is_space() or byte is ',' | '.' | ';') and not begins_number(text, at)
}

// Returns whether the gap from `start` to `end` could be a decimal point, as in "45. 30", "45, 30",
// "E . 5" or "E ,5". Such a gap is kept as a period, which no reader accepts.
fn may_be_decimal_point(text: Str, start: Size, end: Size) -> Bool {
  require start < end <= text.size

  if end == text.size or not text[end].is_digit() { return false }
  gap = text.bytes[start..end]
  before: u8 = if start == 0 { ' ' } else { text[start - 1] }
  if before.is_digit() and gap.has(',') { return true }
  has_loose_point(gap, before.is_letter())
}

// Returns whether a gap has a period, or a final comma, that doesn't end the word before it.
pub fn has_loose_point(gap: [u8], follows_letter: Bool) -> Bool {
  require gap.size > 0

  loose = if follows_letter { gap[1..] } else { gap }
  loose.has('.') or loose.last() is some(',')
}

fn first_is_one_of(tokens: [Token], words: [Str]) -> Bool {
  tokens.first() is some(:word(word)) and words.any(each => each == word)
}

// Returns `tokens` without its first, if that's one of `words`.
pub fn skip(tokens: [Token], words: [Str]) -> [Token] {
  from tokens
  claim as_pieces(result) == grammar.after(as_pieces(tokens), words)

  if first_is_one_of(tokens, words) { tokens[1..] } else { tokens }
}
