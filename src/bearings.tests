fn degrees(count: Int) -> Azimuth { count * 3_600 }

test "each quadrant has its own rule" {
  angle = 163_815  // 45°30'15"
  expect Bearing { quadrant: :north_east, angle }.azimuth() == 163_815
  expect Bearing { quadrant: :south_east, angle }.azimuth() == 484_185
  expect Bearing { quadrant: :south_west, angle }.azimuth() == 811_815
  expect Bearing { quadrant: :north_west, angle }.azimuth() == 1_132_185
}

test "north-west stops just short of a full turn" {
  expect Bearing { quadrant: :north_west, angle: 1 }.azimuth() == 1_295_999
  expect Bearing { quadrant: :north_west, angle: 0 }.azimuth() == 0
}

test "a range from 355° to 5° crosses north, and its reverse crosses south" {
  range = Range { start: degrees(355), end: degrees(5) }
  expect range.contains(each(degrees(355), 1_295_999, 0, degrees(5)))
  expect not range.contains(each(degrees(355) - 1, degrees(5) + 1, degrees(180)))
  expect range.reversed() == Range { start: degrees(175), end: degrees(185) }
}

test "a range that starts at its end has one direction" {
  range = Range { start: 7, end: 7 }
  expect range.contains(7) and not range.contains(each(6, 8))
}

expect Range.around(10, 60) == Range { start: 1_295_950, end: 70 }
expect format(163_805) == `45°30'05"`
expect format(1_295_999) == `359°59'59"`
