// Says which numbers and words a text has, for the claims in tokens.stet. It shares no code with
// that module, and has to stay that way.

// The text in lower case, with each typeset mark or fraction in its plain form.
pub spec fn plain(text: [u8]) -> [u8] { in_figures(plain_marks(text)) }

pub spec fn plain_marks(text: [u8]) -> [u8] {
  text.lower_ascii()
    .replace("\u{a0}", " ")
    .replace("°", " degrees ")
    .replace("º", " degrees ")
    .replace("′", "'")
    .replace("’", "'")
    .replace("\u{2033}", "\"")
    .replace("”", "\"")
    .replace("''", "\"")
}

pub spec fn in_figures(text: [u8]) -> [u8] {
  text
    .replace("½", " 1/2 ")
    .replace("¼", " 1/4 ")
    .replace("¾", " 3/4 ")
    .replace("⅓", " 1/3 ")
    .replace("⅔", " 2/3 ")
}

pub spec fn is_digit_at(text: [u8], at: Int) -> Bool {
  0 <= at < text.size and '0' <= text[at] <= '9'
}

pub spec fn is_letter_at(text: [u8], at: Int) -> Bool {
  0 <= at < text.size and text[at].is_letter()
}

pub spec fn is_punctuation(byte: u8) -> Bool { byte.is_space() or byte is ',' | '.' | ';' }

pub spec fn is_fraction(figures: [u8]) -> Bool {
  figures is ['1', '/', '2' | '3' | '4'] | ['2', '/', '3'] | ['3', '/', '4']
}

// Whether a number ends at `end`, and is neither a decimal nor a fraction.
pub spec fn is_after_whole_number(text: [u8], end: Int) -> Bool {
  is_digit_at(text, end - 1) and not any at in 0..end {
    text[at] is '.' | '/' and every i in at + 1..end { is_digit_at(text, i) or text[i] == ',' }
  }
}

// Whether `at` is in the middle of a fraction that has only white space, or only a hyphen, between
// it and a whole number, and has no more of a number after it.
pub spec fn is_fraction_bar(text: [u8], at: Int) -> Bool {
  1 <= at < text.size - 1
    and is_fraction(text[at - 1..at + 2])
    and not is_digit_at(text, at + 2)
    and not (is_digit_at(text, at + 3) and text[at + 2] is '.' | ',')
    and any end in 0..at - 1 {
      is_after_whole_number(text, end)
        and ((end == at - 2 and text[end] == '-') or every i in end..at - 1 { text[i].is_space() })
    }
}

pub type Kind = letter | numeral | mark | gap | unknown

// A period just before a digit is part of a number, and so is a comma between two digits.
pub spec fn kind_at(text: [u8], at: Int) -> Kind {
  require 0 <= at < text.size

  match text[at] {
    'a'..='z' | 'A'..='Z' => :letter
    '0'..='9' => :numeral
    '.' if is_digit_at(text, at + 1) => :numeral
    ',' if is_digit_at(text, at - 1) and is_digit_at(text, at + 1) => :numeral
    '/' if is_fraction_bar(text, at) => :numeral
    '\'' | '"' | '-' => :mark
    else => if is_punctuation(text[at]) { :gap } else { :unknown }
  }
}

pub spec fn is_allowed(text: [u8]) -> Bool {
  every at in 0..text.size { kind_at(text, at) is not :unknown }
}

// Where the run of one kind that has `at` ends. Each mark is a run of its own.
pub spec fn run_end(text: [u8], at: Int) -> Int {
  require 0 <= at < text.size
  decreases text.size - at
  claim at < result <= text.size
  claim every i in at..result { kind_at(text, i) == kind_at(text, at) }
  claim result == text.size
    or kind_at(text, at) is :mark
    or kind_at(text, result) != kind_at(text, at)

  kind = kind_at(text, at)
  if kind is :mark or at + 1 == text.size or kind_at(text, at + 1) != kind { return at + 1 }
  run_end(text, at + 1)
}

// Whether a gap before a number has a period that doesn't end a word, or a comma after a number, or
// ends with a comma that doesn't end a word.
pub spec fn is_doubtful(text: [u8], start: Int, end: Int) -> Bool {
  require 0 <= start < end <= text.size

  is_digit_at(text, end) and any at in start..end {
    (text[at] == '.' and not is_letter_at(text, at - 1))
      or (text[at] == ',' and is_digit_at(text, start - 1))
      or (text[at] == ',' and at == end - 1 and not is_letter_at(text, at - 1))
  }
}

pub spec data Piece { is_number: Bool, text: List<u8> }

// The numbers and words from `at` on. A gap is left out, unless it's doubtful.
pub spec fn pieces(text: [u8], at: Int) -> [Piece] {
  require 0 <= at <= text.size
  decreases text.size - at

  if at == text.size { return [] }
  end = run_end(text, at)
  rest = pieces(text, end)
  match kind_at(text, at) {
    :numeral => [Piece { is_number: true, text: text[at..end] }] + rest
    :letter | :mark | :unknown => [Piece { is_number: false, text: text[at..end] }] + rest
    :gap => if is_doubtful(text, at, end) {
      [Piece { is_number: false, text: "." }] + rest
    } else {
      rest
    }
  }
}

// ## What must never happen to a text

// No digit or letter is lost, added or moved.
pub proof fn keeps_digits_and_letters(text: [u8], at: Int) {
  require 0 <= at <= text.size
  decreases text.size - at
  claim significant(pieces(text, at).flat_map(piece => piece.text)) == significant(text[at..])

  if at == text.size { return }
  end = run_end(text, at)
  keeps_digits_and_letters(text, end)
  prove text[at..] == text[at..end] + text[end..]
  prove if kind_at(text, at) is :gap { significant(text[at..end]) == [] }
}

spec fn significant(text: [u8]) -> [u8] { text.filter(byte => byte.is_digit() or byte.is_letter()) }

// Whether the digits at `left` and `right` have only punctuation between them, which includes a
// period or a comma, and isn't just that. It could be one number or two, as in "45. 30".
pub spec fn is_broken_decimal(text: [u8], left: Int, right: Int) -> Bool {
  is_digit_at(text, left)
    and is_digit_at(text, right)
    and right - left > 2
    and (every at in left + 1..right { is_punctuation(text[at]) })
    and any at in left + 1..right { text[at] is '.' | ',' }
}

pub spec fn is_stray_point(piece: Piece) -> Bool { piece.text.size > 0 and piece.text[0] == '.' }

// Such a number never passes for two whole ones.
pub proof fn keeps_broken_decimal(text: [u8], left: Int, right: Int, at: Int) {
  require is_broken_decimal(text, left, right), 0 <= at <= left + 1
  decreases text.size - at
  claim any piece in pieces(text, at) { is_stray_point(piece) }

  end = run_end(text, at)
  if at <= left { keeps_broken_decimal(text, left, right, end) }
}

// Whether the byte at `at` has a digit before it and just three after it, as in 1,320.
pub spec fn is_before_thousands(text: [u8], at: Int) -> Bool {
  is_digit_at(text, at - 1)
    and is_digit_at(text, at + 1)
    and is_digit_at(text, at + 2)
    and is_digit_at(text, at + 3)
    and not is_digit_at(text, at + 4)
}

// Whether there's a comma at `at` that could be a decimal point, as in "E ,5" or "120,50".
pub spec fn is_stray_comma(text: [u8], at: Int) -> Bool {
  0 <= at < text.size
    and text[at] == ','
    and is_digit_at(text, at + 1)
    and not is_letter_at(text, at - 1)
    and not is_before_thousands(text, at)
}

pub spec fn has_stray_comma(text: [u8]) -> Bool {
  any at in 0..text.size { is_stray_comma(text, at) }
}

// Spelling out a mark never hides such a comma, as "degrees" would with no space after it.
pub proof fn plain_keeps_stray_comma(text: [u8]) {
  require has_stray_comma(text)
  claim has_stray_comma(plain(text))

  spaces = replaced(text.lower_ascii(), "\u{a0}", " ")
  degrees = replaced(replaced(spaces, "°", " degrees "), "º", " degrees ")
  minutes = replaced(replaced(degrees, "′", "'"), "’", "'")
  seconds = replaced(replaced(minutes, "\u{2033}", "\""), "”", "\"")
  marks = replaced(seconds, "''", "\"")
  quarters = replaced(replaced(replaced(marks, "½", " 1/2 "), "¼", " 1/4 "), "¾", " 3/4 ")
  prove plain(text) == replaced(replaced(quarters, "⅓", " 1/3 "), "⅔", " 2/3 ")
}

// Replaces a mark, and shows that the text still has a stray comma.
spec fn replaced(text: [u8], mark: [u8], by: [u8]) -> [u8] {
  require has_stray_comma(text)
  require mark.size > 0, every byte in mark { byte != ',' and not byte.is_digit() }
  require by.size > 0,
    not by[0].is_digit(),
    not by[by.size - 1].is_digit(),
    not by[by.size - 1].is_letter()
  decreases text.size
  claim result == text.replace(mark, by) and has_stray_comma(result)

  start = text.find_bytes(mark) else return text
  (before, after) = (text[..start], text[start + mark.size..])
  prove every at in 0..text.size {
    if is_stray_comma(text, at) {
      is_stray_comma(before, at) or is_stray_comma(after, at - start - mark.size)
    }
  }

  rest = if has_stray_comma(after) { replaced(after, mark, by) } else { after.replace(mark, by) }
  whole = before + by + rest
  prove every at in 0..before.size {
    if is_stray_comma(before, at) { is_stray_comma(whole, at) }
  }

  prove every at in 0..rest.size {
    if is_stray_comma(rest, at) { is_stray_comma(whole, start + by.size + at) }
  }

  whole
}

// Whether a piece has a period or a comma that no reader may accept.
pub spec fn is_stray(piece: Piece) -> Bool {
  is_stray_point(piece) or (piece.is_number and has_stray_comma(piece.text))
}

// A stray comma is never dropped. It stays in its number, or else its gap is kept as a period.
pub proof fn keeps_stray_comma(text: [u8], comma: Int, at: Int) {
  require is_stray_comma(text, comma), 0 <= at <= comma
  decreases text.size - at
  claim any piece in pieces(text, at) { is_stray(piece) }

  end = run_end(text, at)
  if end <= comma { keeps_stray_comma(text, comma, end) }
}
