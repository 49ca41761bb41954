// The opening and the wordings, with bars between them.
fn cuts(text: Str) -> Text? {
  parts = try split(text)
  "{parts.opening}|{parts.wordings.join("|")}"
}

test cuts {
  "At a stone; thence N 1 foot;\nTHENCE on." => "At a stone; |thence N 1 foot;\n|THENCE on."
  "thence,Thence(thence)"                    => "|thence,|Thence(|thence)"
  " thence thenceforth, athence, thenceé"    => " |thence thenceforth, athence, thenceé"
  "At the North 40 feet, thence on"          => "At the North 40 feet, |thence on"
  "At an oak, N 12 E 40 poles; thence on"    => "|At an oak, N 12 E 40 poles; |thence on"
  "N 45 E 120 feet, thenceforth a lane"      => none
  ""                                         => none
}

fn without_thence(text: Str) -> Text { text.replace("e", "é").replace("E", "É") }

test "the pieces of any text join up to it, and each has one thence" (texts: List<Text>) {
  text = texts.map(piece => "{without_thence(piece)} thence ").join("")
  parts = split(text) else {
    expect texts.is_empty()
    return
  }

  expect parts.opening + parts.wordings.join("") == text
  expect parts.wordings.count(wording => wording.starts_with("thence ")) == texts.size
}

type AngleWord = deg | min | sec
type Letter = u8 where 'a' <= it <= 'z'

// What may follow an angle's first number. Any one character is a digit, a mark, a letter or a gap.
type AnglePart = figures(u16) | character(Char) | conjunction | word(AngleWord, List<Letter>)

fn AnglePart.written(self) -> Text {
  match self {
    :figures(number) => "{number}"
    :character(char) => "{char} "
    :conjunction => "and "
    :word(start, rest) => "{start.name}{rest.map(letter => "{Char(letter)}").join("")} "
  }
}

test "a first course is never left in the opening, however its angle is written" (
  degrees: u16,
  parts: List<AnglePart>,
) {
  angle = "{degrees} {parts.map(part => part.written()).join("")}"
  first = "At an oak, and on {each("N", "south")} {angle} {each("E", "West")} to a gum; "
  expect cuts("{first}thence on") == "|{first}|thence on"
}

test "a first course that runs some distance is never left in the opening" (
  before: Text,
  bearing: Text,
) {
  distance = each("40 poles", "4½ chs", "120.5'")
  first =
    "{without_thence(before)} {each("running", "Runs")} {without_thence(bearing)} {distance}; "
  expect cuts("{first}thence on") == "|{first}|thence on"
}
