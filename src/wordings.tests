test "a bearing with an angle is noticed, even if a call would refuse it" {
  bearing = each(
    `N 45°30'15" E`,
    "south 2 degrees west",
    "(s45-30w)",
    "U.S. 40 East",
    "N 95 E",
    "N.45°E.",
    "N 12.5 E",
    "N 12½ E",
    "N 12 1/2 E",
  )
  expect is_first_course("an oak bears {bearing} from it")
}

test "a point of the compass with no angle toward east or west isn't a first course" {
  text =
    each("due north", "North East", "N 45", "E 45 N", "Lots 5 E", "T 2 N, R 3 E", "N 1/2 E", "S½W½")
  expect not is_first_course(text)
}

test "a fraction below 1 by itself isn't an angle, however it's written" {
  half = each(" 1/2", ".1/2", " ½", " 1\u{2044}2", " ¹\u{2044}₂", " 15/16")
  expect not is_first_course("the N{half} {each("E", "S.W. 1/4", "and E", "Sec. 9, T2N, R3E")}")
  expect is_first_course("the N{half}{each("°", "\u{2da}", " deg.")} E")
}

expect is_first_course(each("N 0½ E", "N 2/2 E", "N 3/2 E", "N 1/0 E", "N ４５ E"))
expect not is_first_course(each("N 45 by E", "N 45 de E", "N 45 North East", "N - 45 E"))

test "an opening only runs a distance if its number and unit come after running or runs" {
  expect not is_first_course(
    each("20 poles up, running ", "running to 3rd Street", "runs twenty poles", "overruns 20 poles")
  )
}

test call_in {
  "thence N45E100ft"                           => "N45E 100ft"
  "Thence;north,100'."                         => "north 100'"
  "thence,S. 2 W., 4 chs., 10 lks., to a pin"  => "S. 2 W 4 chs., 10 lks"
  "thence by a wall due N 5 E 1 rod"           => "due N 5 E 1 rod"
  "thence by a wall,due N 5 E 1 rod"           => "N 5 E 1 rod"
  "thence along U.S. 40, N 5 E 1 rod"          => "N 5 E 1 rod"
  "thence South with a wall, S 5 E 1 rod"      => none
  "thence Southerly with a wall, S 5 E 1 rod"  => "S 5 E 1 rod"
  "thence along a wall N5E1rod"                => "N5E 1rod"
  "thence N 5 E a distance of1 rod"            => "N 5 E 1 rod"
  "thence N 5 E along a wall-1 rod"            => "N 5 E 1 rod"
  "thence\u{2003}N\u{a0} 5\r\nE\t1\u{2009}rod" => "N 5 E 1 rod"
}

test "a distance keeps its fractions, however they're joined to their numbers" {
  fraction = each("½", " ⅔", " 1/4", "-3/4")
  distance =
    each("4{fraction} chains", "4 chains and 10{fraction} links", "4{fraction} ch 1{fraction}'")
  expect call_in("thence N 5 E{each("", " along the wall")} {distance} to a pin")
    == "N 5 E {distance}"
  expect call_in("thence North {distance}") == "North {distance}"
}

expect call_in("thence N 12\u{2009}½ E 40\r\n1/2 poles") == "N 12 ½ E 40 1/2 poles"

test "some words may come between a bearing and its distance" {
  bearing = each("N 5 E", "North")
  between = each(" ", ", FOR ", "; a. distance,\nof ", " for a distance of,", ". ")
  expect call_in("thence {bearing}{between}5 chains") == "{bearing} 5 chains"
}

test "a bearing with an angle may run along something" {
  between = each("along", "with Smith’s (old) line,", "along Lot 7 and Mill Rd., a distance of")
  expect call_in("thence N 5 E {between} 5 chains") == "N 5 E 5 chains"
  expect call_in("thence North {between} 5 chains") is none
}

test "unlisted words between a bearing and its distance leave a course unread" {
  between = each(
    "about",
    "for about",
    "distance of",
    "a distance",
    "for a distance of about",
    "alongside",
    "by a wall, a distance of",
    "-",
    "7",
    "along Mill Rd",
    "along Lot ½ and",
    "along a 50 foot road, a distance of",
  )
  expect call_in("thence N 5 E {between} 5 chains") is none
}

test "what could be a decimal point can't come just before the distance" {
  lead_in = each("E", "E a distance of", "E along the wall", "E along the (wall)")
  expect call_in("thence N 5 {lead_in}{each(" ,", ".,", " . ", ",,", "\u{a0},")}5 chains") is none
}

expect call_in("thence N 5 E along the (wall){each(",", ". ")}5 chains") is none

// The period stays in the call, which is then refused.
expect call_in("thence N 5 E a distance of.5 chains") == "N 5 E .5 chains"

test "some words may follow the distance" {
  after = each(
    "; ",
    " and",
    "; AND,\n",
    " TO a 5/8'' rod",
    ", along Lot 7",
    " with a 20-foot alley",
    ", more, or less",
    " to the North line of the S 1/2 W 1/2",
    " to the arch at Curvey's",
  )
  expect call_in("thence N 5 E 5 chains{after}") == "N 5 E 5 chains"
}

test "unlisted words after the distance leave a course unread" {
  after = each(
    " toward a pin",
    " more",
    " and and",
    " and to a pin",
    " and (",
    " 10",
    " and 3 hands",
    ` 6" to a pin`,
    ")",
    "±",
  )
  expect call_in("thence N 5 E 5 chains{after}") is none
}

test "another bearing, another distance or a curve leaves a course unread, wherever it is" {
  other = each(
    "(N 4 E)",
    "S 4½ W",
    "20 feet",
    "20'",
    "4½ chs",
    "4 1/2 chs",
    "4-1/2 chs",
    "½ ch",
    "CURVE",
    "curving",
    "arc",
    "radius",
    "chord",
  )
  wording = each(
    "thence by {other} then N 5 E 5 chains",
    "thence N 5 E along {other}, a distance of 5 chains",
    "thence N 5 E 5 chains to {other}",
    "thence North 5 chains to {other}",
  )
  expect call_in(wording) is none
  expect call_in(wording.replace(other, "it")) is not none
}

test "rd directly after a digit isn't a unit" {
  third = each("3rd", "23RD", "3 1/3rd")
  wording = each(
    "thence by {third} Street N 5 E 5 chains",
    "thence N 5 E along {third} Street, a distance of 5 chains",
    "thence N 5 E 5 chains to {third} Street",
  )
  expect call_in(wording) == "N 5 E 5 chains"
  expect call_in("thence N 5 E {each("", "along ", "4 chains ")}{third} to a pin") is none
}

test "rd is rods unless it directly follows a digit" {
  distance = each("3 rd", "3,rd", "3rds", "3rod", "3½rd")
  expect call_in("thence N 5 E {distance}") == "N 5 E {distance}"
  expect call_in("thence N 5 E 5 chains to {distance}") is none
}

test "a course needs its thence, its bearing and its distance, in that order" {
  wording =
    each("", "N 5 E 5 chains", "thence", "thence due", "thence N 5 E", "thence 5 chains N 5 E")
  expect call_in(wording) is none
}

// Words that a deed puts around its calls.
table Prose     | text: Str {
  along         | " along"
  beside        | " with"
  road          | " the road"
  conjunction   | " and"
  lead_in       | ", a distance of"
  comma         | ","
  dash          | " -"
  due           | " due"
  other_bearing | " S 50 W"
  other_point   | " South"
}

type Proses = List<Prose> where it.size <= 4

fn written(words: [Prose]) -> Text { words.map(word => word.text).join("") }

test "a course that sets out one way is never read as running another" (
  before: Proses,
  after: Proses,
) {
  start = each("North", "due east", "W", "N 121/2 E")
  wording = "thence {start}{written(before)} S 5 E{written(after)} 5 chains"
  expect call_in(wording).map(call => call.starts_with(start)) != false
}

test "a distance is never read without its start" (between: Proses) {
  start = each("l", "I", "З", "1,O", "one mile and ", "a hundred AND, ", "ten and - ")
  expect call_in("thence N 5 E {each("along", "with")}{written(between)} {start}20 feet") is none
}

test "a wording is read with a letter of any alphabet just as it is with an x" (code: u16) {
  // The last two are an accent that's a character of its own, and a consonant with its vowel sign.
  var letters: List<Text> = ["é", "ß", "ж", "田", "𐐨", "n\u{303}", "की"]
  if Char.of(code) is some(char) and code > 0xba and unicode.is_letter(char) {
    letters.push("{char}")
  }

  for gap in ["", " ", ".", ". ", ",", ", ", " ,", " . ", ".,", "-"] {
    for wording in [
      "thence N 5 E along Alex{gap}5 chains",
      "thence x{gap}N 5 E 5 chains",
      "thence N 5 E 5 chains to Max{gap}s 4 E",
      "thence N 5 E 5 chains to N 4x{gap}E",
      "thence N 5 E 5 chains to N 4xx{gap}E",
    ] {
      for letter in letters {
        expect call_in(wording.replace("x", letter)) == call_in(wording)
      }
    }
  }
}

test "no wording makes call_in panic" (before: Text, between: Text, after: Text) {
  _ = call_in("thence {before} {each("N 5 E", "N")}{between}5 chains{after}")
}
