import ./calls

fn Criteria.finds(self, call: Str) -> Bool? {
  read = calls.read_call(call)
  @filter()
    .matches(Map.of_pairs([("azimuth", :int(read.azimuth)), ("distance", :int(read.distance))]))
}

// Between 355° and 5°, and 300 to 330 feet.
fn northerly(direction: Direction) -> Criteria {
  Criteria {
    azimuths: bearings.Range { start: 355 * 3_600, end: 5 * 3_600 },
    lengths: distances.Range { min: 30_000, max: 33_000 },
    direction,
  }
}

test "a filter that crosses north has both of its ends" {
  search = northerly(:as_written)
  expect search.finds(each("N 5 W 300 feet", "N 0 W 19 rods", "N 5 E 5 chains")) == true
  expect search.finds(each(`N 5°00'01" W 310 feet`, `N 5°00'01" E 310 feet`, "S 310 feet")) == false
  expect search.finds(each("N 299.99 feet", "N 330.01 feet")) == false
}

test "a reversed call matches the opposite azimuth" {
  expect northerly(each(:reversed, :either)).finds("S 2 W 310 feet") == true
  expect northerly(:either).finds("N 2 E 310 feet") == true
  expect northerly(:reversed).finds("N 2 E 310 feet") == false
  expect northerly(:either).found_reversed(182 * 3_600)
  expect not northerly(:either).found_reversed(2 * 3_600)
}

test "the same line is found from either end, within the tolerances" {
  line = same_line(azimuth: 30, distance: 10_000, angle: 60, length: 50)
  expect line.finds(each(`N 0°00'30" W 99.50 feet`, `S 0°01'30" W 100.50 feet`)) == true
  expect line.finds(each(`N 0°00'31" W 100 feet`, `S 0°01'31" W 100 feet`, "S 100.51 feet"))
    == false
}
