// Says which numbers and words a text has, for the claims in tokens.stet. It shares no code with
// that module, and has to stay that way.

// The text in lower case, with each typeset mark in its plain form.
pub spec fn plain(text: [u8]) -> [u8] {
  text.lower_ascii()
    .replace("\u{a0}", " ")
    .replace("°", " degrees ")
    .replace("º", " degrees ")
    .replace("′", "'")
    .replace("’", "'")
    .replace("\u{2033}", "\"")
    .replace("”", "\"")
    .replace("''", "\"")
}

pub spec fn is_digit_at(text: [u8], at: Int) -> Bool {
  0 <= at < text.size and '0' <= text[at] <= '9'
}

pub spec fn is_punctuation(byte: u8) -> Bool { byte.is_space() or byte is ',' | '.' | ';' }

pub spec fn is_allowed(byte: u8) -> Bool {
  byte.is_letter() or byte.is_digit() or byte is '\'' | '"' | '-' or is_punctuation(byte)
}

pub type Kind = letter | numeral | mark | gap | unknown

// A period just before a digit is part of a number, and so is a comma between two digits.
pub spec fn kind_at(text: [u8], at: Int) -> Kind {
  require 0 <= at < text.size

  match text[at] {
    'a'..='z' | 'A'..='Z' => :letter
    '0'..='9' => :numeral
    '.' if is_digit_at(text, at + 1) => :numeral
    ',' if is_digit_at(text, at - 1) and is_digit_at(text, at + 1) => :numeral
    '\'' | '"' | '-' => :mark
    else => if is_punctuation(text[at]) { :gap } else { :unknown }
  }
}

// Where the run of one kind that has `at` ends. Each mark is a run of its own.
pub spec fn run_end(text: [u8], at: Int) -> Int {
  require 0 <= at < text.size
  decreases text.size - at
  claim at < result <= text.size
  claim every i in at..result { kind_at(text, i) == kind_at(text, at) }
  claim result == text.size
    or kind_at(text, at) is :mark
    or kind_at(text, result) != kind_at(text, at)

  kind = kind_at(text, at)
  if kind is :mark or at + 1 == text.size or kind_at(text, at + 1) != kind { return at + 1 }
  run_end(text, at + 1)
}

// Whether a gap before a number has a period that doesn't end a word, or a comma after a number.
pub spec fn is_doubtful(text: [u8], start: Int, end: Int) -> Bool {
  require 0 <= start < end <= text.size

  is_digit_at(text, end) and any at in start..end {
    (text[at] == '.' and not (at > 0 and text[at - 1].is_letter()))
      or (text[at] == ',' and is_digit_at(text, start - 1))
  }
}

pub spec data Piece { is_number: Bool, text: List<u8> }

// The numbers and words from `at` on. A gap is left out, unless it's doubtful.
pub spec fn pieces(text: [u8], at: Int) -> [Piece] {
  require 0 <= at <= text.size
  decreases text.size - at

  if at == text.size { return [] }
  end = run_end(text, at)
  rest = pieces(text, end)
  match kind_at(text, at) {
    :numeral => [Piece { is_number: true, text: text[at..end] }] + rest
    :letter | :mark | :unknown => [Piece { is_number: false, text: text[at..end] }] + rest
    :gap => if is_doubtful(text, at, end) {
      [Piece { is_number: false, text: "." }] + rest
    } else {
      rest
    }
  }
}

// ## What must never happen to a text

// No digit or letter is lost, added or moved.
pub proof fn keeps_digits_and_letters(text: [u8], at: Int) {
  require 0 <= at <= text.size
  decreases text.size - at
  claim significant(pieces(text, at).flat_map(piece => piece.text)) == significant(text[at..])

  if at == text.size { return }
  end = run_end(text, at)
  keeps_digits_and_letters(text, end)
  prove text[at..] == text[at..end] + text[end..]
  prove if kind_at(text, at) is :gap { significant(text[at..end]) == [] }
}

spec fn significant(text: [u8]) -> [u8] { text.filter(byte => byte.is_digit() or byte.is_letter()) }

// Whether the digits at `left` and `right` have only punctuation between them, which includes a
// period or a comma, and isn't just that. It could be one number or two, as in "45. 30".
pub spec fn is_broken_decimal(text: [u8], left: Int, right: Int) -> Bool {
  is_digit_at(text, left)
    and is_digit_at(text, right)
    and right - left > 2
    and (every at in left + 1..right { is_punctuation(text[at]) })
    and any at in left + 1..right { text[at] is '.' | ',' }
}

pub spec fn is_stray_point(piece: Piece) -> Bool { piece.text.size > 0 and piece.text[0] == '.' }

// Such a number never passes for two whole ones.
pub proof fn keeps_broken_decimal(text: [u8], left: Int, right: Int, at: Int) {
  require is_broken_decimal(text, left, right), 0 <= at <= left + 1
  decreases text.size - at
  claim any piece in pieces(text, at) { is_stray_point(piece) }

  end = run_end(text, at)
  if at <= left { keeps_broken_decimal(text, left, right, end) }
}
