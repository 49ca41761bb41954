// How the routes read a call, a range's end or a tolerance. src/calls.tests has more spellings.
import json
import server/scenarios
import ./helpers {
  add_abstractor, all_of, count_rows, enter, expect_refused, of_courses, paste, rows_of, save,
  type_in, with_server,
}

with scenarios

// ## Commas

test "a deed with a comma that could be a decimal point isn't stored" {
  with_server(() => {
    ann = add_abstractor("ann")
    for call in [
      "N 45 E ,5 chains",
      "N 45°,5 E 10 ft",
      `N 45°30',15" E 10 ft`,
      "N 45 E 4 chains ,5 links",
    ] {
      expect_refused(enter(ann, "112", 40, ["N 10 E 5 feet", call]), "calls[1]")
    }

    expect count_rows() == [["0", "0"]]
  })
}

test "a tolerance with a comma that could be a decimal point is refused" {
  with_server(() => {
    ann = add_abstractor("ann")
    _ = enter(ann, "1", 1, ["N 1 foot"])
    for route in ["adjoiners", "adjoiners.csv"] {
      for (field, text) in [("distance_within", ",5ft"), ("bearing_within", ",5")] {
        expect_refused(ann.get("/deeds/1/courses/1/{route}?{field}={text}"), field)
      }
    }
  })
}

// ## Fractions

test "a deed shows its calls with their fractions as they were written" {
  with_server(() => {
    calls: List<Text> = [
      "N 12½ E 40 1/2 poles",
      "S 7¼° W 3¾ chains",
      "North 45-1/2 degrees West 120-1/4 feet",
      "S 33 ⅓ E 2 2/3 chains",
      "N 0¾ W 4 chains 10½ links",
      "West 1,320½ ft",
      "N 45 E 3rd",
    ]
    ann = add_abstractor("ann")
    deed = enter(ann, "1", 1, calls)
    expect deed.status() == 201 and ann.get("/deeds/1").body == deed.body
    expect of_courses(deed, "call") == calls.map(call => json.quote(call)).join(" ")
    expect of_courses(deed, "azimuth") == "45000 674100 1132200 528000 1293300 972000 162000"
    expect of_courses(deed, "distance") == "66825 24750 12025 17600 27093 132050 4950"
  })
}

test "a deed with an unknown or misplaced fraction isn't stored" {
  with_server(() => {
    ann = add_abstractor("ann")
    for call in [
      "N 12½°30' E 5 chains",
      "N 12°30½' E 5 chains",
      "N 90½ E 5 chains",
      "N ½ E 5 chains",
      "N 1 E 1/2 chain",
      "N 1 E 121/2 feet",
      "N 1 E 12.5½ feet",
      "N 1 E 12, ½ feet",
      "N 1 E 5 1/20 chains",
      "N 1 E 5 1/0 chains",
    ] {
      expect_refused(enter(ann, "1", 1, [call]), "calls[0]")
    }

    expect count_rows() == [["0", "0"]]
  })
}

test "a line with fractions adjoins the same line without them, and a tolerance may have them" {
  with_server(() => {
    ann = add_abstractor("ann")
    for call in ["N 12½ E 40½ poles", "S 12°30' W 668.25 feet", "S 13 W 41 poles"] {
      _ = enter(ann, "1", 1, [call])
    }

    length = "distance_within={"0 1/2 pole".percent_encode()}"
    for (query, deeds) in [
      ("", "2"),
      ("?bearing_within={"0½".percent_encode()}&{length}", "2 3"),
      ("?bearing_within={"0¼".percent_encode()}&{length}", "2"),
    ] {
      path = "/deeds/1/courses/1/adjoiners{query}"
      expect all_of(ann, path, "deed_id").join(" ") == deeds
      expect all_of(ann, path, "is_reversed").all(is_reversed => is_reversed == "true")
    }
  })
}

test "a search's ends may have fractions, and its sheet keeps a call's" {
  with_server(() => {
    ann = add_abstractor("ann")
    _ = enter(ann, "1", 1, [
      "N 0¼ W 20½ poles",
      "N 0°30' E 338.25 feet",
      "N 0¾ E 20 poles",
      "North 338.26 feet",
    ])
    path = save(
      ann,
      `{"name":"a","bearing":{"from":"359½","to":"N 0 1/2 E"},`
        + `"distance":{"min":"20 rods","max":"20½ rods"}}`,
    )
    expect all_of(ann, "{path}/courses", "number") == ["1", "2"]
    expect rows_of(ann.get("{path}/courses.csv"))[1]
      == `1|1|1|N 0¼ W 20½ poles|359°45'00"|338.25|no|1`
  })
}

// ## Distances of several parts

test "a distance's parts add up if each is shorter than one of the unit before it" {
  with_server(() => {
    distances = ["4 chains 99 links", "20 rods 16 feet", "1 chain 3 rods 10½ links"]
    deed = enter(add_abstractor("ann"), "1", 1, distances.map(distance => "N 45 E {distance}"))
    expect of_courses(deed, "distance") == "32934 34600 12243"
  })
}

test "a distance that could be given twice is refused everywhere, or is unread if it's pasted" {
  with_server(() => {
    ann = add_abstractor("ann")
    _ = paste(ann, "1", 1, "thence N 45 E 20 rods")
    for distance in [
      "20 rods, 330 feet",
      "330 feet, 20 rods",
      "1 chain 66 feet",
      "2 chains 100 links",
      "1 chain 2 rods 17 feet",
    ] {
      expect_refused(enter(ann, "1", 1, ["N 45 E {distance}"]), "calls[0]")
      expect_refused(type_in(ann, 1, 1, "N 45 E {distance}"), "call")
      for end in ["min", "max"] {
        search =
          json.object().text("name", "a").object("distance", json.object().text(end, distance))
        expect_refused(ann.post("/searches", search.finish()), "distance.{end}")
      }

      tolerance = "distance_within={distance.percent_encode()}"
      expect_refused(ann.get("/deeds/1/courses/1/adjoiners?{tolerance}"), "distance_within")
      expect of_courses(paste(ann, "1", 1, "thence N 45 E {distance}"), "distance") == "null"
    }
  })
}

test "a length that's given twice is added up if it's under one unit, or else is a long part" {
  with_server(() => {
    ann = add_abstractor("ann")
    expect of_courses(enter(ann, "1", 1, ["N 45 E 0.5 chains, 33 feet"]), "distance") == "6600"
    refused = enter(ann, "1", 1, ["N 45 E 1 chain, 66 feet"])
    expect_refused(refused, "calls[0]")
    expect refused.text_at("code") == "long_part"
  })
}
