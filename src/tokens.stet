// Splits what an abstractor typed into numbers and words.

// A number keeps its periods and commas, so that its reader can refuse one such as 120,50 or .5.
// A word is in lower case, and may be a single mark.
pub type Token = number(Text) | word(Text)

// What word processors make of the marks, and their plain spellings.
const spellings: List<(Text, Text)> = [
  ("\u{a0}", " "),
  ("°", " degrees "),
  ("º", " degrees "),
  ("′", "'"),
  ("’", "'"),
  ("\u{2033}", "\""),
  ("”", "\""),
  ("''", "\""),
]

// Returns none if the text has a character that no call uses.
pub fn split(text: Str) -> List<Token>? {
  var plain = text.lower_ascii()
  for (fancy, spelling) in spellings { plain = plain.replace(fancy, spelling) }

  var tokens = List<Token>(), at = 0
  while at < plain.size {
    start = at
    byte = plain[at]
    if byte.is_letter() {
      while at < plain.size and plain[at].is_letter() { at += 1 }
      tokens.push(:word(plain[start..at]))
    } else if begins_number(plain, at) {
      while is_in_number(plain, at) { at += 1 }
      tokens.push(:number(plain[start..at]))
    } else if byte is '\'' | '"' | '-' {
      at += 1
      tokens.push(:word(plain[start..at]))
    } else if is_in_gap(plain, at) {
      while is_in_gap(plain, at) { at += 1 }
      if may_be_decimal_point(plain, start, at) { tokens.push(:word(".")) }
    } else {
      return none
    }
  }

  tokens
}

// A period or a comma is part of a number only if a digit follows it.
fn is_in_number(text: Str, at: Size) -> Bool {
  byte = text.get(at) else return false
  byte.is_digit() or (byte is '.' | ',' and text.get(at + 1) is some(next) and next.is_digit())
}

fn begins_number(text: Str, at: Size) -> Bool { is_in_number(text, at) and text[at] != ',' }

fn is_in_gap(text: Str, at: Size) -> Bool {
  byte = text.get(at) else return false
  (byte.is_space() or byte is ',' | '.' | ';') and not begins_number(text, at)
}

// Returns whether the gap from `start` to `end` could be a decimal point with a stray space, as in
// "45. 30", "45, 30" or "E . 5". Such a gap is kept as a period, which no reader accepts.
fn may_be_decimal_point(text: Str, start: Size, end: Size) -> Bool {
  require start < end <= text.size

  if end == text.size or not text[end].is_digit() { return false }
  gap = text.bytes[start..end]
  before: u8 = if start == 0 { ' ' } else { text[start - 1] }
  if before.is_letter() { return gap[1..].has('.') }  // The first may end an abbreviation.
  gap.has('.') or (before.is_digit() and gap.has(','))
}

// Returns whether `tokens` begins with one of `words`.
pub fn begins_with(tokens: [Token], words: [Str]) -> Bool {
  tokens.first() is some(:word(word)) and words.any(each => each == word)
}

// Returns `tokens` without its first, if that's one of `words`.
pub fn skip(tokens: [Token], words: [Str]) -> [Token] {
  from tokens

  if begins_with(tokens, words) { tokens[1..] } else { tokens }
}
