// The names of deed books, such as 112 or DB 12-A.
import unicode
import ./fields

pub type Book = Text
  where not it.is_blank() and it.char_count() <= 40 and fields.is_storable(it),
    "must have 1 to 40 characters, and no NUL"

// Returns the text by which a book is found and sorted. Case, extra spaces and leading zeros don't
// count. Each number follows its count of digits, so that book 9 comes before book 10. Keys are
// stored, so a change to them needs a migration.
pub fn key_of(book: Str) -> Text {
  var key = "", digits = ""
  for char in tidy(book).chars {
    if char.is_digit() {
      if digits == "0" { digits.clear() }
      digits.push_char(char)
    } else {
      key.add(with_length(digits))
      digits.clear()
      key.push_char(char)
    }
  }

  key + with_length(digits)
}

// In lower case, with one plain space between words.
fn tidy(book: Str) -> Text { unicode.words(book.lower_ascii()).join(" ") }

fn with_length(digits: Str) -> Text {
  if digits.is_empty() { "" } else { "{digits.size.zero_pad(2)}{digits}" }
}

const months: Str =
  "january february march april may june july august september october november december"

// Returns whether a spreadsheet could take a book for a date or a time because of the words in it,
// as it would MAR12, 2-Jan or 12 A.
pub fn is_spelled_like_date(book: Str) -> Bool {
  var name = tidy(book)
  if name.ends_with(" a") or name.ends_with(" p") { name.push('m') }
  words = unicode
    .split_where(name, char => not unicode.is_letter(char))
    .filter(word => not word.is_empty())
  name.bytes.any(byte => byte.is_digit())
    and not words.is_empty()
    and words.all(word => word is "am" | "pm" or is_month(word))
}

fn is_month(word: Str) -> Bool {
  word.size >= 3 and months.words().any(month => month.starts_with(word))
}

expect ["0", "9", "10", "12", "12A", "100", "DB 2", "DB 11"].map(book => key_of(book)).is_sorted()
expect key_of(" db  007 ") == key_of("DB 7")
expect key_of("1 2") != key_of("12")

test "numbered books sort by their numbers" (a: u32, b: u32) {
  expect (key_of("{a}") < key_of("{b}")) == (a < b)
}

test "no kind of space changes a book, wherever it has one" (first: Book, second: Book) {
  for code in 0..=0x3000 {
    if Char.of(code) is some(space) and space.is_space() {
      expect key_of("{space}{first}{space}{second} {space}") == key_of("{first} {second}")
    }
  }
}
