// Splits a deed's own text into words, and says where each one is. Unlike a call, it may have any
// character in it.
import unicode
import ./tokens { Token }

const fraction_slash: Char = '\u{2044}'

// A run of letters, a number or a single mark, which is spelled as it would be in a call. Its place
// in the text is in bytes.
pub data Word { token: Token, start: Size, end: Size, is_letters: Bool = false }

pub fn Word.is_number(self) -> Bool { @token is :number(_) }

// Returns whether it's a fraction with no whole number joined to it, such as 1/2 or ⅛.
pub fn Word.is_fraction(self) -> Bool {
  @token is :number(digits) and (digits[0] >= 128 or digits.has('/'))
}

// That includes 1/2 and ⅛, but not 121/2 or 0½.
pub fn Word.is_fraction_below_one(self) -> Bool {
  :number(digits) = @token else return false
  figures = unicode.nfkc(digits.trim_prefix(".")).replace("{fraction_slash}", "/")
  (above, some(below)) = figures.cut('/') else return false
  not above.starts_with("0")
    and above.to_u64() is some(numerator)
    and below.to_u64() is some(denominator)
    and numerator < denominator
}

pub fn Word.is_mark(self) -> Bool { not @is_letters and not @is_number() }

pub fn Word.is_single_letter(self) -> Bool {
  @is_letters and @token is :word(word) and word.char_list().count(char => is_letter(char)) == 1
}

pub fn Word.begins_with_one_of(self, starts: [Str]) -> Bool {
  @token is :word(word) and starts.any(start => word.starts_with(start))
}

pub fn Word.is_one_of(self, names: [Str]) -> Bool {
  @token is :word(word) and names.any(name => name == word)
}

// White space, commas, periods and semicolons are left out, unless they're part of a number.
pub fn words_of(text: Str) -> List<Word> {
  var words = List<Word>(), at = 0
  while text.bytes.decode_char(at) is some((char, size)) {
    start = at
    at += size
    if is_letter(char) {
      (rest, _) = unicode.split_prefix_where(text[at..], next => is_letter(next) or is_accent(next))
      at += rest.size
      token: Token = :word(text[start..at].lower_ascii())
      words.push(Word { token, start, end: at, is_letters: true })
    } else if char is not ',' | '/' | prose.fraction_slash and is_in_number(text, start) {
      at = end_of_number(text, at)
      words.push(Word { token: :number(text[start..at]), start, end: at })
    } else if not (char.is_space() or char is ',' | '.' | ';') {
      add_mark(edit words, Word { token: :word(tokens.respell("{char}").trim()), start, end: at })
    }
  }

  words
}

// Unicode calls º a letter, but deeds use it as a degree sign.
fn is_letter(char: Char) -> Bool { unicode.is_letter(char) and char != 'º' }

// An é may be pasted as an e and then its accent, and some alphabets write their vowels that way.
fn is_accent(char: Char) -> Bool { unicode.category(char) is :nonspacing_mark | :spacing_mark }

// A fraction such as 1/2 or 4½ is one number, even if no call accepts it.
fn is_in_number(text: Str, at: Size) -> Bool {
  (char, _) = text.bytes.decode_char(at) else return false
  tokens.is_in_number(text, at)
    or (char == '/' and text.get(at + 1) is some(next) and next.is_digit())
    or char == fraction_slash
    or unicode.category(char) is :decimal_number | :other_number
}

fn end_of_number(text: Str, from: Size) -> Size {
  var at = from
  while is_in_number(text, at) and text.bytes.decode_char(at) is some((_, size)) { at += size }
  at
}

// Two apostrophes together mean seconds or inches, and not feet.
fn add_mark(edit words: List<Word>, take mark: Word) {
  if mark.is_one_of(["'"])
      and words.last() is some(last)
      and last.is_one_of(["'"])
      and last.end == mark.start {
    words[words.size - 1] = Word { token: :word("\""), start: last.start, end: mark.end }
  } else {
    words.push(mark)
  }
}
