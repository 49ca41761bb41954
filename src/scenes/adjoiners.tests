// Finding the other deeds that call the same line as a course.
import server/scenarios
import ./helpers { add_abstractor, all_of, enter, expect_refused, paste, with_server }

with scenarios

test "other deeds that call the same line are found, from either end" {
  with_server(() => {
    (ann, bo) = (add_abstractor("ann"), add_abstractor("bo"))
    id = enter(ann, "1", 1, ["S 2 W 4 chains 10 links", "N 2 E 4 chains 10 links"]).int_at("id")
    _ = enter(bo, "2", 1, ["N 2 W 270.60 feet", "N 2 E 270.60 feet", "N 2 E 270.61 feet"])
    _ = enter(bo, "3", 1, ["S 2 W 16.4 rods"])
    path = "/deeds/{id}/courses/1/adjoiners"
    expect all_of(ann, path, "call") == ["N 2 E 270.60 feet", "S 2 W 16.4 rods"]
    expect all_of(ann, path, "is_reversed") == ["true", "false"]
    expect ann.get("/deeds/{id}/courses/3/adjoiners").status() == 404
  })
}

test "a tolerance reaches across north" {
  with_server(() => {
    ann = add_abstractor("ann")
    id = enter(ann, "1", 1, ["N 0°10' E 100 feet"]).int_at("id")
    near: List<Text> = ["N 0°20' W 99 feet", "S 0°20' E 101 feet"]
    _ = enter(ann, "2", 1, near + [`N 0°20'01" W 100 feet`, "N 0°10' E 101.01 feet"])
    path = "/deeds/{id}/courses/1/adjoiners"
    expect all_of(ann, path, "call") == []
    expect all_of(ann, "{path}?bearing_within=0-30&distance_within=1ft", "call") == near
    expect_refused(ann.get("{path}?bearing_within=91"), "bearing_within")
    expect_refused(ann.get("{path}?distance_within=1"), "distance_within")
  })
}

test "a deed that's entered twice adjoins itself, and a misspelled tolerance is ignored" {
  with_server(() => {
    ann = add_abstractor("ann")
    for call in ["N 45 E 100 feet", "N 45 E 100 feet", "S 46 W 100 feet"] {
      _ = enter(ann, "1", 1, [call])
    }

    for (query, deed_ids, are_reversed) in [
      ("", "2", "false"),
      ("?bearing_withn=1", "2", "false"),
      ("?bearing_within=1", "2 3", "false true"),
    ] {
      path = "/deeds/1/courses/1/adjoiners{query}"
      expect all_of(ann, path, "deed_id").join(" ") == deed_ids
      expect all_of(ann, path, "is_reversed").join(" ") == are_reversed
    }
  })
}

test "asking for an unread course's adjoiners is a conflict" {
  with_server(() => {
    ann = add_abstractor("ann")
    _ = paste(ann, "1", 1, "thence down the creek")
    refused = ann.get("/deeds/1/courses/1/adjoiners")
    expect refused.status() == 409 and refused.text_at("code") == "unread"
  })
}
