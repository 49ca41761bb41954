// Splits a deed's own text into words, and says where each one is. Unlike a call, it may have any
// character in it.
import unicode
import ./tokens

const fraction_slash: Char = '\u{2044}'

pub type Kind = letters | number | mark

// A run of letters, a number or a single mark. It's spelled as it would be in a call, so A to Z are
// in lower case, and the mark ° is "degrees". Its place in the text is in bytes.
pub data Word { kind: Kind, spelling: Text, start: Size, end: Size }

pub fn Word.is_letters(self) -> Bool { @kind is :letters }
pub fn Word.is_number(self) -> Bool { @kind is :number }
pub fn Word.is_mark(self) -> Bool { @kind is :mark }

pub fn Word.is_single_letter(self) -> Bool {
  @is_letters() and @spelling.char_list().count(char => is_letter(char)) == 1
}

pub fn Word.is_one_of(self, names: [Str]) -> Bool { names.any(name => name == @spelling) }

pub fn Word.has_any_prefix(self, prefixes: [Str]) -> Bool {
  prefixes.any(prefix => @spelling.starts_with(prefix))
}

// Returns whether it could be the fraction of a number before it. In a call, a fraction either has
// a slash, as 1/2 does, or is outside ASCII, as ½ is. That also fits numbers such as ⅛, 121/2 and
// ４５, but a call with one of those is refused when it's read.
pub fn Word.looks_like_fraction(self) -> Bool {
  @is_number() and (@spelling.has('/') or not @spelling.bytes[..1].is_ascii())
}

// That includes 1/2 and ⅛, but not 121/2 or 0½.
pub fn Word.is_fraction_below_one(self) -> Bool {
  if not @is_number() { return false }
  figures = unicode.nfkc(@spelling.trim_prefix(".")).replace("{fraction_slash}", "/")
  (above, some(below)) = figures.cut('/') else return false
  not above.starts_with("0")
    and above.to_u64() is some(numerator)
    and below.to_u64() is some(denominator)
    and numerator < denominator
}

// White space, commas, periods and semicolons are left out, unless they're part of a number.
pub fn words_of(text: Str) -> List<Word> {
  var words = List<Word>(), at = 0
  while text.bytes.decode_char(at) is some((char, size)) {
    start = at
    at += size
    if is_letter(char) {
      (rest, _) = unicode.split_prefix_where(text[at..], next => is_letter(next) or is_accent(next))
      at += rest.size
      words.push(Word { kind: :letters, spelling: text[start..at].lower_ascii(), start, end: at })
    } else if char is not ',' | '/' | prose.fraction_slash and is_in_number(text, start) {
      at = end_of_number(text, at)
      words.push(Word { kind: :number, spelling: text[start..at], start, end: at })
    } else if not (char.is_space() or char is ',' | '.' | ';') {
      spelling = tokens.respell("{char}")
      add_mark(edit words, Word { kind: :mark, spelling: spelling.trim(), start, end: at })
    }
  }

  words
}

// Unicode calls º a letter, but deeds use it as a degree sign.
fn is_letter(char: Char) -> Bool { unicode.is_letter(char) and char != 'º' }

// An é may be pasted as an e and then its accent, and some alphabets write their vowels that way.
fn is_accent(char: Char) -> Bool { unicode.category(char) is :nonspacing_mark | :spacing_mark }

// A fraction such as 1/2 or 4½ is one number, even if no call accepts it.
fn is_in_number(text: Str, at: Size) -> Bool {
  (char, _) = text.bytes.decode_char(at) else return false
  tokens.is_in_number(text, at)
    or (char == '/' and text.get(at + 1) is some(next) and next.is_digit())
    or char == fraction_slash
    or unicode.category(char) is :decimal_number | :other_number
}

fn end_of_number(text: Str, from: Size) -> Size {
  var at = from
  while is_in_number(text, at) and text.bytes.decode_char(at) is some((_, size)) { at += size }
  at
}

// Two apostrophes together mean seconds or inches, and not feet.
fn add_mark(edit words: List<Word>, take mark: Word) {
  if mark.is_one_of(["'"])
      and words.last() is some(last)
      and last.is_one_of(["'"])
      and last.end == mark.start {
    words[words.size - 1] = Word { kind: :mark, spelling: "\"", start: last.start, end: mark.end }
  } else {
    words.push(mark)
  }
}
