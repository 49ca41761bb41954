test "a bearing with an angle is noticed, even if a call would refuse it" {
  bearing = each(
    `N 45°30'15" E`,
    "south 2 degrees west",
    "(s45-30w)",
    "U.S. 40 East",
    "N 95 E",
    "N.45°E.",
    "N 12.5 E",
    "N 12½ E",
    "N 12 1/2 E",
  )
  expect has_bearing_with_angle("an oak bears {bearing} from it")
}

test "other points of the compass aren't such a bearing" {
  text =
    each("due north", "North East", "N 45", "E 45 N", "Lots 5 E", "T 2 N, R 3 E", "N 1/2 E", "S½W½")
  expect not has_bearing_with_angle(text)
}
