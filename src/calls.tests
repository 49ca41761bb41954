expect read_call(`N 45°30'15" E 120.50 feet`) == Call { azimuth: 163_815, distance: 12_050 }
expect read_call("S 2 W 4 chains 10 links") == Call { azimuth: 655_200, distance: 27_060 }

test "a call may be spelled in many ways" {
  text = each(
    `S45°30'15"E1320'`,
    "thence South 45 degrees 30 minutes 15 seconds East, 1,320.00 feet;",
    "S. 45º 30′ 15\u{2033} E., 20 chs.",
    "s 45-30-15 e 80 rods",
    "S 45 30 15 E 19.5 chains and 50 links",
    "S 045°30'15'' E 19.750000 chains 1 pole",
  )
  expect read_call(text) == Call { azimuth: 484_185, distance: 132_000 }
}

test "each point of the compass has one azimuth, however it's written" {
  expect read_direction(each("N 0 E", "N 0 W", `N 00°00'00" W`, "due north", "N", "0")) == 0
  expect read_direction(each("N 90 E", "S 90 E", "East", "90°")) == 324_000
  expect read_direction(each("S 0 E", "S 0 W", "due south", "180")) == 648_000
  expect read_direction(each("N 90 W", "S 90 W", "W", "270")) == 972_000
}

expect read_call("North 100 feet") == Call { azimuth: 0, distance: 10_000 }
expect read_direction(each("355°30'", "N 4°30' W")) == 1_279_800
expect read_direction(`359°59'59"`) == 1_295_999
expect read_direction("360") fails :full_turn
expect read_direction(each("-5", "N 5 W 10 feet", "N 5", "")) fails :bad_bearing
expect read_angle("0°01'") == 60
expect read_distance("0 feet") == 0

test "a bearing that could be misread is refused" {
  expect read_call(
    each("", "45 E 10 feet", "E 45 N 10 feet", "N 45 S 10 feet", "NE 10 feet")
  ) fails :bad_bearing
  angle =
    each("", "45°60'", `45°30'60"`, `45°15"`, "30'", "45.30", "-45", "45-", "1 2 3 4", "1,000")
  expect read_call("N {angle} E 10 feet") fails :bad_angle
}

expect read_call(each(`N 90°00'01" E 1 foot`, "S 91 W 1 foot")) fails :over_right_angle
expect read_call("N 99999999999999999999 E 1 foot") fails :bad_angle

test "a distance that could be misread is refused" {
  distance = each(
    "",
    "120",
    "120 meters",
    "-5 feet",
    ".5 chains",
    "120,50 feet",
    "0,500 feet",
    "1, 320 feet",
    "1.2.3 feet",
    "1.320,50 feet",
    "4 chains 10",
    "4 chains and",
    "4 chains 10 chains",
    "120 feet to an iron pin",
    "120 feet; thence S 2 W 10 feet",
  )
  expect read_call("N 45 E {distance}") fails :bad_distance
}

test "a decimal point with a stray space is refused, as it is without one" {
  angle = each("45. 30", "45 . 30", "45, 30", "45 ,30", "45.\u{a0}30", "45°. 30", "45 30. 5", ". 5")
  expect read_call("N {angle} E 10 ft") fails :bad_angle
  expect read_direction("N {angle} E") fails :bad_angle
  expect read_angle(angle) fails :bad_angle
}

expect read_direction("355. 30") fails :bad_angle
expect read_call(each("N 45 E . 5 chains", "N 45 E 4 chains . 5 links")) fails :bad_distance
expect read_distance(each(". 5 ft", "120. 50 ft")) fails :bad_distance

test "a period may end an abbreviation, and a comma may follow a mark" {
  text = each("N. 45 deg. 30 min. E. 4 chs. 10 lks.", "N 45°, 30', E, 4 chains, 10 links")
  expect read_call(text) == Call { azimuth: 163_800, distance: 27_060 }
}

test "a comma that could be a decimal point is refused, as a period is" {
  point = each(",", ".")
  distance =
    each("{point}5 chains", "4 chains {point}5 links", "4 chs.{point}5 lks.", "4'{point}5 lks")
  expect read_call("N 45 E {distance}") fails :bad_distance
  expect read_distance(distance) fails :bad_distance

  angle = each("45°{point}5", "45º{point}5", "45°30'{point}15\"", "45-{point}5", "45 deg {point}5")
  expect read_call("N {angle} E 10 ft") fails :bad_angle
  expect read_direction(angle) fails :bad_angle
  expect read_angle(angle) fails :bad_angle
}

test "a comma may follow a letter, come before a space or mark thousands" {
  expect read_call(each("N 45 E,5 chains", "N 45 E, 5 chains", "N,45 E , 5 chains"))
    == Call { azimuth: 162_000, distance: 33_000 }
  expect read_call("N 45 E 4 chains,10 links").distance == 27_060
  expect read_call("N 45 E 1,320.50 ft").distance == 132_050
  expect read_call(each("N 45°, 5' E 10 ft", "N 45 degrees,5' E 10 ft"))
    == Call { azimuth: 162_300, distance: 1_000 }
}

expect read_call(`N 45°30' 120 feet`) fails :bad_distance
expect read_call("N 45 E 4 1/8 chains") fails :bad_character
expect read_distance(each("120.505 feet", "12.25 rods", "1.0001 chains")) fails :inexact
expect read_distance(each("100,000,000.01 feet", "99999999999999999999 links")) fails :too_long

test "a bearing in feet reads back" (bearing: Bearing, distance: Distance) {
  (from, toward) = match bearing.quadrant {
    :north_east => ("N", "E")
    :south_east => ("S", "E")
    :south_west => ("S", "W")
    :north_west => ("N", "W")
  }

  text = "{from} {bearings.format(bearing.angle)} {toward} {distances.format(distance)} feet"
  expect read_call(text) == Call { azimuth: bearing.azimuth(), distance }
}

test "an azimuth reads back" (azimuth: Azimuth) {
  expect read_direction(bearings.format(azimuth)) == azimuth
}

fn expect_sum(chains: Int, rods: Int, feet: Int, links: Int) {
  text = "{chains.with_commas()} chains {rods} rods {feet} feet {links} links"
  if rods <= 3 and feet <= 16 and links <= 1 {
    expect read_distance(text) == chains * 6_600 + rods * 1_650 + feet * 100 + links * 66
  } else {
    expect read_distance(text) fails :long_part
  }
}

test "every unit adds its own length, unless a later part is too long" (
  chains: u16,
  rods: u16,
  feet: u16,
  links: u16,
) {
  expect_sum(chains, rods, feet, links)
  expect_sum(chains, rods % 5, feet % 18, links % 3)
}

test "a later part may be just under one of the unit before it" {
  (under, hundredths, over) = each(
    ("1 chain 65.99 feet", 13_199, "1 chain 66 feet"),
    ("1 rod 16¼ feet", 3_275, "1 rod 16½ feet"),
    ("1 rod and 24 1/2 links", 3_267, "1 rod and 25 links"),
    ("1 link 0.65 feet", 131, "1 link 0.66 feet"),
    ("1 foot 0.015 chains", 199, "1 foot 0.02 chains"),
    ("0 chains 3 rods", 4_950, "0 chains 4 rods"),
  )
  expect read_distance(under) == hundredths
  expect read_distance(over) fails :long_part
}

test "a part's unit is checked first, then its number, its length and the parts after it" {
  expect read_distance("4 chains 1.0001 chains") fails :bad_distance
  expect read_distance("1 link 1.0001 chains") fails :inexact
  expect read_distance("1 link 1 chain 5 hands") fails :long_part
}

// ## Fractions

// Returns any fraction in any of its spellings, with its numerator and its denominator.
fn each_fraction() -> (Text, Int, Int) {
  (glyph, numerator, denominator) =
    each(("½", 1, 2), ("¼", 1, 4), ("¾", 3, 4), ("⅓", 1, 3), ("⅔", 2, 3))
  figures = "{numerator}/{denominator}"
  written =
    each("{glyph}", " {glyph}", "\u{a0}\t{glyph}", " {figures}", "\r\n{figures}", "-{figures}")
  (written, numerator, denominator)
}

test "a fraction of a degree is the same as its minutes" {
  (fraction, numerator, denominator) = each_fraction()
  degrees = each(0, 12, 89)
  angle = "{degrees}{fraction}{each("", "°", " degrees")}"
  in_minutes = "{degrees}°{60 * numerator / denominator}'"
  expect read_call("N {angle} W 1 foot") == read_call("N {in_minutes} W 1 foot")
  expect read_direction("S{angle} E") == read_direction("S {in_minutes} E")
  expect read_direction(angle) == read_direction(in_minutes)
  expect read_angle(angle) == read_angle(in_minutes)
}

expect read_direction("359½") == 1_294_200
expect read_direction("360½") fails :full_turn
expect read_direction("N 90½ E") fails :over_right_angle
expect read_angle("90¼") fails :over_right_angle

test "an angle with minutes or seconds has no fraction" {
  angle =
    each("12½°30'", "12½ 30", "12-1/2-30", "12°30½'", "12 30 1/2", `12°30'15½"`, "12½'", "12½-")
  expect read_direction("N {angle} E") fails :bad_angle
  expect read_angle(angle) fails :bad_angle
}

test "a fraction of any unit is exact, or else is refused" {
  (fraction, numerator, denominator) = each_fraction()
  (unit, hundredths) = each(("chains", 6_600), ("poles", 1_650), ("'", 100), ("lks", 66))
  whole = each(0, 40, 1_320)
  text = "{whole.with_commas()}{fraction} {unit}"
  if numerator * hundredths % denominator == 0 {
    in_feet = "{distances.format(whole * hundredths + numerator * hundredths / denominator)} feet"
    expect read_distance(text) == read_distance(in_feet)
    expect read_call("North {text}") == read_call("North {in_feet}")
  } else {
    expect read_distance(text) fails :inexact
    expect read_call("North {text}") fails :inexact
  }
}

expect read_distance("1⅓ chains, 2 2/3 rods and 3-1/4 feet 1½ links") == 8_800 + 4_400 + 325 + 99
expect read_distance(each("19 chains and 100 links", "3-1/4 feet 4½ links")) fails :long_part
expect read_distance("1¼ rods 1¼ links") == read_distance("1.25 rods 1.25 links")
expect read_distance("100,000,000½ feet") fails :too_long

test "a fraction doesn't stand in for a unit, or excuse a stray comma" {
  expect read_distance(
    each("4½", "4 chains 10½", "4½ 5 chains", "4½ chains 1½ chains", ",4½ chains", "120,50½ feet")
  ) fails :bad_distance
}

fn expect_bad_character(number: Str) {
  expect read_call("N {number} E 5 chains") fails :bad_character
  expect read_call("N 1 E {number} chains") fails :bad_character
  expect read_angle(number) fails :bad_character
  expect read_distance("{number} chains") fails :bad_character
}

test "a fraction that isn't a half, a quarter or a third in its lowest terms is refused" {
  other =
    each("⅛", " 1/8", " 2/4", " 3/2", " 1/0", " 1/20", " 01/2", " 1/2.5", " 1/2,000", " 1\u{2044}2")
  expect_bad_character("5{other}")
}

test "a fraction that doesn't follow a whole number is refused" {
  expect_bad_character(each("", "12°", "12.5", "12.0", ".5", "5.0,000", "12½") + each("½", " 1/2"))
}

test "a fraction is refused if it's broken, or is wrongly joined to its number" {
  expect_bad_character(
    "12{each(",", ", ", ".", "; ", " -", "- ", "--", " and ")}{each("½", "1/2")}"
  )
  expect_bad_character(each("12-½", "121/2", "12 1 /2", "12 1/ 2", "12 1/2/3"))
}

test "no text makes a reader panic" (before: Text, after: Text) {
  _ = read_call("{before}{each("", "N 45 E ", "N 4")}{after}") catch _ {}
  _ = read_direction(before) catch _ {}
}
