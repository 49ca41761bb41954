// Pasting a description, and typing calls for its courses. src/wordings.tests has more wordings.
import tasks
import server/scenarios { TestClient, anonymous, kill, start }
import server/test_db
import ./helpers {
  add_abstractor, add_key, all_of, anns_description, count_rows, enter, expect_courses,
  expect_refused, is_committed, logged_in, of_courses, paste, rejoined, save, script_with,
  set_up_neighbors, type_in, with_server,
}

with scenarios

// ## What is stored

test "a pasted deed is stored with its wordings, and the courses that could be read" {
  with_server(() => {
    ann = add_abstractor("ann")
    deed = paste(ann, "12", 40, anns_description)
    expect deed.status() == 201 and deed.text_at("opening") == "Beginning at a stone; "
    expect deed.json_at("courses.1")
      == `{"number":2,"call":null,"azimuth":null,"distance":null,`
        + `"wording":"THENCE with a curve to the right, chord S 10 E 200 feet; ","is_typed":false}`
    expect of_courses(deed, "call")
      == `"N 45°30' E 120.50 feet" null "S 2 W 4 chains 10 links" "West 330 feet"`
    expect of_courses(deed, "azimuth") == "163800 null 655200 972000"
    expect of_courses(deed, "distance") == "12050 null 27060 33000"
    expect of_courses(deed, "is_typed") == "false false false false"
    expect rejoined(deed) == anns_description
    expect ann.get("/deeds/1").body == deed.body
  })
}

test "odd characters and an empty opening come back as they were pasted" {
  with_server(() => {
    admin = logged_in("admin")
    for text in [
      "thence",
      "\u{feff} \r\nthence \\N 'e\u{301}\" \{NULL},\t\u{1}\u{1f4d5}thence\n ",
    ] {
      id = paste(admin, "1", 1, text).int_at("id")
      expect rejoined(admin.get("/deeds/{id}")) == text
    }
  })
}

test "a deed needs either its calls or a description with a thence, or nothing is stored" {
  with_server(() => {
    ann = add_abstractor("ann")
    for text in [
      "thence N 1 E 1 foot; ".repeat(2_001),
      "N 45 E 120 feet",
      "",
      "thence".pad_end(200_001),
      "thence \u{0}",
    ] {
      expect_refused(paste(ann, "1", 1, text), "description")
    }

    for rest in ["", `,"calls":["N 1 foot"],"description":"thence N 1 foot"`] {
      expect ann.post("/deeds", `{"book":"1","page":1` + rest + "}").status() == 400
    }

    expect count_rows() == [["0", "0"]]
  })
}

test "the database refuses a course that's partly read, or unread with no wording" {
  with_server(() => {
    _ = set_up_neighbors()
    expect not is_committed("update course set azimuth = 0 where call is null")
    expect not is_committed("update course set is_typed = true where call is null")
    expect not is_committed("update course set call = null where deed_id = 1")
    expect not is_committed("update course set call = null, azimuth = null, distance = null")
    expect is_committed(
      "update course set call = null, azimuth = null, distance = null where deed_id = 1"
    )
  })
}

// ## The opening

// Pastes a deed whose first course has no "thence", and returns its id.
fn paste_with_unread_first_course(client: TestClient, first: Str) -> Int {
  deed = paste(client, "1", 1, "{first} 40 poles to a gum; thence S 78 E 62 poles")
  expect deed.status() == 201 and deed.text_at("opening") == ""
  expect of_courses(deed, "azimuth") == "null 367200"
  expect of_courses(deed, "distance") == "null 102300"
  deed.int_at("id")
}

test "a bearing that a call would refuse is noticed in a description" {
  with_server(() => {
    ann = add_abstractor("ann")
    for bearing in [
      "N 121/2 E",
      "N 12 1\u{2044}2 E",
      "N 45 degrees and 30 minutes E",
      "N 45 deg. 30 mins. E",
      "N 45 degs. E",
      "N 45d 30m E",
      "N 45\u{2da}30' E",
      "N 45°30‘15“ E",
      "N 45°30´ E",
      "N 45\u{2013}30 E",
      "N 45* 30' E",
      "N 45o E",
      "N 45:30 E",
    ] {
      _ = paste_with_unread_first_course(ann, "Beginning at an oak, and on {bearing}")
      witnessed = "thence N 45 E 100 feet to a stone, from which an oak bears {bearing}"
      expect of_courses(paste(ann, "1", 1, witnessed), "call") == "null"
      expect enter(ann, "1", 1, ["{bearing} 40 poles"]).status() == 400
    }
  })
}

test "an opening that runs some distance is listed as an unread course, until it's typed" {
  with_server(() => {
    ann = add_abstractor("ann")
    for runs in ["running N 121/2 E", "running North", "running N ½ E", "RUNS down the creek"] {
      id = paste_with_unread_first_course(ann, "Beginning at an oak and {runs}")
      expect all_of(ann, "/deeds?unread=true", "id") == ["{id}"]
      typed = type_in(ann, id, 1, "North 40 poles")
      expect typed.status() == 200 and of_courses(typed, "azimuth") == "0 367200"
      expect of_courses(typed, "distance") == "66000 102300"
      expect all_of(ann, "/deeds?unread=true", "id") == []
    }
  })
}

test "an opening that only says where to begin is kept" {
  with_server(() => {
    ann = add_abstractor("ann")
    for (opening, wording) in [
      (
        "BEGINNING on Elm Street, 100 feet east of Oak Avenue; RUNNING ",
        "THENCE North 100 feet to the East line",
      ),
      (
        "Beginning at the corner of the N 1/2 E 1/2 of Section 9; ",
        "thence North 100' to the East line",
      ),
      ("Beginning on Bull Run 20 poles below the mill; ", "thence due North 100 feet"),
    ] {
      deed = paste(ann, "1", 1, "{opening}{wording}")
      expect deed.text_at("opening") == opening
      expect of_courses(deed, "azimuth") == "0" and of_courses(deed, "distance") == "10000"
    }
  })
}

// ## Which courses are read

test "a course is read from among harmless words" {
  with_server(() => {
    ann = add_abstractor("ann")
    for description in [
      "thence Northerly along the road N 45 E 100 feet",
      "thence N 45 E along the road and the fence 100 feet",
      "thence N 45 E along the land of José. 100 feet to a pin",
      "thence N 45 E along the land of José,100 feet to a pin",
    ] {
      deed = paste(ann, "1", 1, description)
      expect of_courses(deed, "call") == `"N 45 E 100 feet"`
      expect of_courses(deed, "azimuth") == "162000" and of_courses(deed, "distance") == "10000"
    }
  })
}

test "a pasted deed is read despite its fractions, an and before a thence, and 3rd Street" {
  with_server(() => {
    description = "Beginning at an oak; "
      + `thence S 12½ W along Brown's line 40 1/2 poles to a 1/2" pin; `
      + "thence N 77-1/2 W 3¾ chains; and thence N 5 E 100 feet to 3rd Street"
    deed = paste(add_abstractor("ann"), "1", 1, description)
    expect deed.status() == 201 and rejoined(deed) == description
    expect of_courses(deed, "call")
      == `"S 12½ W 40 1/2 poles" "N 77-1/2 W 3¾ chains" "N 5 E 100 feet"`
    expect of_courses(deed, "azimuth") == "693000 1017000 18000"
    expect of_courses(deed, "distance") == "66825 24750 10000"
  })
}

test "a course isn't read as a road's bearing, or as the end of its distance" {
  with_server(() => {
    ann = add_abstractor("ann")
    for description in [
      "thence West along County Road N 50 E 330 feet to a pin",
      "thence due East along U. S. 40 East 120 feet",
      "thence North to a gum, and S 78 E 62 poles",
      "thence N 121/2 E to a gum, and S 78 E 62 poles to a stone",
      "thence N 45 E along the road l20 feet",
      "thence N 45 E along the road one mile and 200 feet to a pin",
    ] {
      expect of_courses(paste(ann, "1", 1, description), "call") == "null"
    }
  })
}

test "a course with a doubtful fraction, unit or bearing is unread, and takes a typed fraction" {
  with_server(() => {
    ann = add_abstractor("ann")
    for description in [
      "thence N 45 E 4 chains and a half",
      "thence N 45 E along 3rd to a pin",
      "thence N 45 E along Lot 7, 1/2 chain",
      "thence N 45 E 100 feet to a pin, and on 2½ poles",
      "thence N 45 E 100 feet to a stone, from which an oak bears N 95 E",
    ] {
      deed = paste(ann, "1", 1, description)
      expect deed.status() == 201 and of_courses(deed, "call") == "null"
    }

    typed = type_in(ann, 1, 1, "N 45 E 4½ chains")
    expect typed.status() == 200 and typed.text_at("courses.0.call") == "N 45 E 4½ chains"
    expect of_courses(typed, "azimuth") == "162000" and of_courses(typed, "distance") == "29700"
  })
}

// README.md warns of each of these.
test "the rules go by form alone, so a course can be misread or missed with no warning" {
  with_server(() => {
    ann = add_abstractor("ann")
    for (opening, wording, azimuth, distance) in [
      ("", "thence Westerly along County Road N 50 E 330 feet", "180000", "33000"),
      ("", "thence N 45 E along the road l,320 feet", "162000", "32000"),
      ("", "thence N 45 E 100 feet to a pin, and on twenty feet", "162000", "10000"),
      ("Beginning at an oak, North 40 poles; ", "thence S 78 E 62 poles", "367200", "102300"),
    ] {
      deed = paste(ann, "1", 1, "{opening}{wording}")
      expect deed.text_at("opening") == opening
      expect of_courses(deed, "azimuth") == azimuth and of_courses(deed, "distance") == distance
    }

    expect all_of(ann, "/deeds?unread=true", "id") == []
  })
}

// ## Unread courses

test "a pasted deed's courses are found like any other, unless they're unread" {
  with_server(() => {
    (_, bo) = set_up_neighbors()
    path = "{save(bo, `{"name":"all"}`)}/courses"
    expect_courses(bo, path, "1:1 1:3 1:4 2:1 2:2")
    expect_courses(bo, path, "1:4 1:3 1:1 2:2 2:1", sort: "-call")
    expect all_of(bo, "{path}?limit=100", "number") == ["1", "3", "4", "1", "2"]

    expect_courses(bo, "/deeds/2/courses/2/adjoiners", "1:3")
    expect all_of(bo, "/deeds/2/courses/2/adjoiners", "is_reversed") == ["true"]
    expect_courses(bo, "/deeds/2/courses/1/adjoiners", "")
    for route in ["adjoiners", "adjoiners.csv"] {
      expect bo.get("/deeds/1/courses/2/{route}").status() == 409
    }
  })
}

test "the deeds that have an unread course are listed, by book, page and pages" {
  with_server(() => {
    (ann, bo) = set_up_neighbors()
    expect all_of(bo, "/deeds?unread=true", "id") == ["1"]
    expect all_of(bo, "/deeds?unread=true&book=13", "id") == []

    _ = paste(ann, "12", 40, "thence N 1 foot")
    _ = paste(bo, "12", 7, "thence up; thence down")
    _ = paste(ann, "9", 40, "thence up")
    expect all_of(bo, "/deeds?unread=true&limit=1", "id") == ["5", "4", "1"]
    expect all_of(bo, "/deeds?unread=true&book=12", "id") == ["4", "1"]
    expect all_of(bo, "/deeds?unread=true&page=40", "id") == ["5", "1"]
    expect all_of(bo, "/deeds?unread=false", "id") == ["5", "4", "1", "3", "2"]
    expect not bo.get("/deeds").contains("opening")
  })
}

// ## Typed calls

const chord: Str = "S 10 E 200 feet"

test "a typed call is refused from the wrong person, for the wrong course or if it can't be read" {
  with_server(() => {
    (ann, bo) = set_up_neighbors()
    before = test_db.rows("select * from course order by deed_id, number")
    number = each(1, 2)  // One was read, and the other wasn't.
    expect type_in(bo, 1, number, chord).status() == 403
    expect type_in(script_with(add_key(ann, "ann's password")), 1, number, chord).status() == 401
    expect type_in(anonymous(), 1, number, chord).status() == 401
    for client in [bo, logged_in("admin")] { expect type_in(client, 2, 1, chord).status() == 409 }
    expect type_in(ann, 1, 5, chord).status() == 404 and type_in(ann, 3, 1, chord).status() == 404
    for call in ["S 10 E 12.25 rods", "S 10 E ,5 chains", "{chord} to a pin", chord.pad_end(201)] {
      expect_refused(type_in(ann, 1, number, call), "call")
    }

    expect test_db.rows("select * from course order by deed_id, number") == before
  })
}

test "typing a call looks at the deed, then who is asking, then the course, and then the call" {
  with_server(() => {
    (ann, bo) = (add_abstractor("ann"), add_abstractor("bo"))
    _ = enter(ann, "1", 1, ["N 45 E 100 feet"])
    bad_call = "N 95 E 1 foot"
    expect type_in(bo, 2, 1, bad_call).status() == 404

    forbidden = type_in(bo, 1, 9, bad_call)
    expect forbidden.status() == 403
    expect forbidden.text_at("error") == "only an admin can change someone else's deed"
    expect type_in(ann, 1, 9, bad_call).status() == 404

    not_pasted = type_in(ann, 1, 1, bad_call)
    expect not_pasted.status() == 409 and not_pasted.text_at("code") == "already_read"
  })
}

test "a typed call makes its course findable, and an admin can correct it" {
  with_server(() => {
    (ann, bo) = set_up_neighbors()
    adjoiners = "/deeds/2/courses/1/adjoiners"
    typed = type_in(ann, 1, 2, "S 10 W 200 feet")
    expect typed.status() == 200 and rejoined(typed) == anns_description
    expect of_courses(typed, "azimuth") == "163800 684000 655200 972000"
    expect of_courses(typed, "distance") == "12050 20000 27060 33000"
    expect of_courses(typed, "is_typed") == "false true false false"
    expect all_of(bo, "/deeds?unread=true", "id") == [] and all_of(bo, adjoiners, "call") == []

    corrected = type_in(logged_in("admin"), 1, 2, chord)
    expect corrected.body == typed.body.replace("684000", "612000").replace("S 10 W", "S 10 E")
    for _ in 0..2 {
      expect bo.get("/deeds/1").body == corrected.body
      expect all_of(bo, "/deeds?unread=true", "id") == []
      expect_courses(bo, adjoiners, "1:2")
      expect all_of(bo, adjoiners, "is_reversed") == ["true"]
      expect_courses(bo, "/deeds/1/courses/2/adjoiners", "2:1")
      kill()
      start([])
    }
  })
}

test "a course that was misread is typed over, and is then found only by what was typed" {
  with_server(() => {
    (ann, bo) = (add_abstractor("ann"), add_abstractor("bo"))
    description = "thence at right angles to the line N 45 E 100 feet"
    expect of_courses(paste(ann, "1", 1, description), "call") == `"N 45 E 100 feet"`
    for call in ["S 45 W 100 feet", "N 45 W 100 feet"] { _ = enter(ann, "2", 1, [call]) }
    northeast = save(bo, `{"name":"a","bearing":{"from":"N 45 E","to":"N 45 E"}}`)
    southeast = save(bo, `{"name":"a","bearing":{"from":"S 45 E","to":"S 45 E"}}`)
    expect_courses(bo, "{northeast}/courses", "1:1")
    expect_courses(bo, "/deeds/2/courses/1/adjoiners", "1:1")

    call = "S 45 E 100 feet"
    expect type_in(bo, 1, 1, call).status() == 403
    expect type_in(script_with(add_key(ann, "ann's password")), 1, 1, call).status() == 401
    typed = type_in(if each(true, false) { ann } else { logged_in("admin") }, 1, 1, call)
    expect typed.status() == 200 and typed.text_at("courses.0.wording") == description
    expect of_courses(typed, "azimuth") == "486000" and of_courses(typed, "is_typed") == "true"

    expect_courses(bo, "{northeast}/courses", "")
    expect_courses(bo, "{southeast}/courses", "1:1")
    expect_courses(bo, "/deeds/1/courses/1/adjoiners", "3:1")
    expect_courses(bo, "/deeds/2/courses/1/adjoiners", "")
    expect_courses(bo, "/deeds/3/courses/1/adjoiners", "1:1")
    expect all_of(bo, "/deeds/3/courses/1/adjoiners", "is_reversed") == ["true"]
    expect type_in(ann, 2, 1, call).status() == 409
  })
}

test "a typed call changes just its own course, even among identical deeds" {
  with_server(() => {
    ann = add_abstractor("ann")
    for _ in 0..2 { _ = paste(ann, "1", 1, "N 1 E 1 rod; thence up") }
    expect type_in(if each(true, false) { ann } else { logged_in("admin") }, 2, 1, chord).status()
      == 200
    expect test_db.rows("select deed_id, number from course where call is not null") == [["2", "1"]]
    expect all_of(ann, "/deeds?unread=true", "id") == ["1", "2"]
  })
}

test "calls that are typed at the same moment are never mixed, and don't outlive their deed" {
  set_time_limit(5m)
  with_server(() => {
    (ann, _) = set_up_neighbors()
    (admin, is_removed, number) = (logged_in("admin"), each(false, true), each(1, 2))
    statuses = simulate(only: [], () => tasks.map_index(if is_removed { 3 } else { 2 }, at => {
      match at {
        0 => type_in(ann, 1, number, "N 1 E 1 foot").status()
        1 => type_in(admin, 1, number, "N 2 E 2 feet").status()
        else => ann.delete("/deeds/1").status()
      }
    }))

    rows = test_db.rows(
      "select call, azimuth, distance from course where deed_id = 1 and number = {number}"
    )
    if is_removed {
      expect statuses[..2].all(status => status is 200 | 404) and statuses[2] == 204
      expect rows.is_empty()
    } else {
      expect statuses == [200, 200]
      expect rows == [["N 1 E 1 foot", "3600", "100"]] or rows == [["N 2 E 2 feet", "7200", "200"]]
    }
  })
}
