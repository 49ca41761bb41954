// Pastes a text that should be one course and nothing else.
fn only_course(text: Str) -> Course {
  contents = read_description(text)
  expect contents.opening == "" and contents.courses.size == 1
  expect contents.courses[0].wording == text
  copy contents.courses[0]
}

test "a course is read from among the words that a deed puts around it" {
  (text, call, azimuth, distance) = each(
    (
      "thence along Lots 5, 6 and 7, N 1 W for a distance of 150 feet to the North line",
      "N 1 W 150 feet",
      1_292_400,
      15_000,
    ),
    (
      "THENCE N 89 E, with the north line of said 10 acre tract, a distance of 660.12 feet",
      "N 89 E 660.12 feet",
      320_400,
      66_012,
    ),
    (
      "thence with his line N. 78 W. along Brown's fence 20 poles.",
      "N. 78 W 20 poles",
      1_015_200,
      33_000,
    ),
    ("thence due north for 5 chains along the (old) wall", "due north 5 chains", 0, 33_000),
    (
      "thence S 2 W 4 chains\nand 10 links to a post",
      "S 2 W 4 chains and 10 links",
      655_200,
      27_060,
    ),
    (
      `thence S 12½ W along Brown's line 40 1/2 poles to a 1/2" pin`,
      "S 12½ W 40 1/2 poles",
      693_000,
      66_825,
    ),
    ("thence N 77-1/2 W 3¾ chains", "N 77-1/2 W 3¾ chains", 1_017_000, 24_750),
  )
  course = only_course(text)
  expect course.call == call and course.azimuth == azimuth and course.distance == distance
}

test "a course that could be misread is kept, unread" {
  text = each(
    "thence N 45 E 120 feet 3 hands to a pin",
    "thence N 45 E 100 feet to a pin, and on 20 feet to the creek",
    "thence N 45 E 100 feet to a stone, from which an oak bears N 10 W",
    "thence N 45 E along the road four chains 10 links",
    "thence N 45 E along Lot 7, 110 feet",
    "thence N 45 E, a distance of ,5 chains",
    "thence N 45 E 12.25 rods to a pin",
    "thence along the South 50 feet",
    "thence North along the wall 132 feet",
    "thence along U.S. 40 East 120 feet",
    "thence down the creek to a gum",
    "thence N 45 E 4 chains and a half",
    "thence N 45 E 4 chains and ½",
    "thence N 45 E along 3rd to a pin",
    "thence N 45 E along Lot 7, 1/2 chain",
    "thence N 45 E 100 feet to a pin, and on 2½ poles",
    "thence N 45 E 100 feet to a stone, from which an oak bears N 95 E",
    "thence N 45 E, a distance of ,5 1/2 chains",
    "thence N ½ E 5 chains",
  )
  expect only_course(text) == Course { number: 1, wording: text }
}

test "a course whose call would be refused is unread" {
  call = each(
    "N 95 E 10 feet",
    "N 45°,5 E 10 feet",
    "N 45. 30 E 10 feet",
    "N 12⅛ E 10 feet",
    "N 45 E .5 chains",
    "N 45 E 1/2 chain",
    "N 12½°30' E 5 chains",
    "N 45 E 12.5 1/2 feet",
    "N 45 E 12; ½ feet",
    "N 45 E 12 - 1/2 feet",
    "N 45 E 12-½ feet",
    "N 45 E 5 1/20 chains",
    "N 45 E 12¼ poles",
    "N 45 E 120,50 feet",
    "N 45 E 4 chains ,5 links",
    "N 45 E 4 chains 10 chains",
  )
  expect only_course("thence {call}") == Course { number: 1, wording: "thence {call}" }
}

test "a pasted call has up to 200 characters, once its white space is collapsed" {
  wording = "thence N 5°{" ".repeat(300)}E {"0".repeat(187)}1 feet"
  expect only_course(wording).call.map(call => call.char_count()) == 200
  expect only_course(wording.replace("1", "01")).call is none
}

test "an opening that has a bearing with an angle is an unread course" {
  first = "Beginning at an oak and running N 12 E 40 poles to a gum; "
  second = "thence S 78 E 62 poles, thenceforth a lane"
  expect read_description(first + second) == Contents {
    opening: "",
    courses: [Course { number: 1, wording: first }, Course { number: 2, wording: second }],
  }

  read = read_description(first + second.replace("thenceforth", "to")).courses[1]
  expect read.azimuth == 367_200 and read.distance == 102_300
}

test "a description has up to 2,000 courses, counting one that has no thence" {
  longest = "thence N 1 E 1 foot; ".repeat(2_000)
  expect read_description("At a pin; {longest}").courses.count(course => course.azimuth == 3_600)
    == 2_000
  expect read_description(each("thence ", "N 1 E ") + longest) fails error.Error { status: 400, .. }
}

expect read_description(each("", "N 45 E 120 feet")) fails error.Error { status: 400, .. }
