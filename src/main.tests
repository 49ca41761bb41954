// These tests run the real server beside an empty database, on a simulated network and clock.
import csv
import json
import tasks
import server/access_test { Customer }
import server/scenarios { Reply, TestClient, anonymous, becomes_true, kill, start, wait }
import server/test_db
import server/two_worlds
import ./scenes/helpers {
  add_abstractor, add_key, all_of, anns_description, count_rows, enter, enter_north_lines,
  expect_courses, expect_refused, is_committed, logged_in, north_lines, of_courses, paste, rejoined,
  rows_of, save, script_with, set_up_neighbors, type_in, with_server,
}

with scenarios

// ## Deeds

test "a deed's courses are parsed and kept for every abstractor" {
  with_server(() => {
    (ann, bo) = (add_abstractor("ann"), add_abstractor("bo"))
    added = enter(ann, "112", 40, [`N 45°30'15" E 120.50 feet`, "S 2 W 4 chains 10 links"])
    expect added.status() == 201
    kill()
    start([])

    deed = bo.get("/deeds/{added.int_at("id")}")
    expect deed.body == added.body
    expect deed.text_at("book") == "112" and deed.int_at("page") == 40
    expect deed.text_at("courses.0.call") == `N 45°30'15" E 120.50 feet`
    expect deed.json_at("courses.1")
      == `{"number":2,"call":"S 2 W 4 chains 10 links","azimuth":655200,"distance":27060}`
    expect anonymous().get("/deeds/{added.int_at("id")}").status() == 401
  })
}

test "a deed with one bad call isn't stored, and the reply says which" {
  with_server(() => {
    ann = add_abstractor("ann")
    refused = enter(ann, "112", 40, ["N 45 E 10 feet", "N 95 E 10 feet"])
    expect_refused(refused, "calls[1]")
    expect refused.text_at("code") == "over_right_angle"
    expect enter(ann, "112", 40, ["45 E"]).text_at("error")
      == "calls[0]: needs a bearing such as N 45°30' E"
    expect enter(ann, "112", 40, []).status() == 400
    expect enter(ann, "112", 0, ["N 45 E 10 feet"]).status() == 400
    expect enter(ann, " ", 40, ["N 45 E 10 feet"]).status() == 400
    expect enter(ann, "1\u{0}", 40, ["N 45 E 10 feet"]).status() == 400
    expect count_rows() == [["0", "0"]]
  })
}

test "deeds are listed in the order of their books, and found by book and page" {
  with_server(() => {
    ann = add_abstractor("ann")
    for (book, page) in [("10", 2), ("9A", 7), ("10", 1)] {
      _ = enter(ann, book, page, ["N 1 foot"])
    }

    first = ann.get("/deeds?limit=2")
    expect first.int_at("items.0.page") == 7 and first.int_at("items.1.page") == 1
    expect ann.get("/deeds?after={first.text_at("next")}").int_at("items.0.page") == 2
    expect ann.get("/deeds?book=9a").int_at("items.size") == 1
    expect ann.get("/deeds?book=10&page=2").int_at("items.size") == 1
  })
}

test "a deed whose book was pasted with a no-break space is found, and listed with its book" {
  with_server(() => {
    ann = add_abstractor("ann")
    for book in ["DB 13", "DB\u{a0}12", "DB 12\u{a0}", "DB 12"] {
      _ = enter(ann, book, 1, ["N 1 foot"])
    }

    expect all_of(ann, "/deeds?book=DB+12&page=1", "id") == ["2", "3", "4"]
    expect all_of(ann, "/deeds", "id") == ["2", "3", "4", "1"]
  })
}

test "only whoever entered a deed, or an admin, removes it" {
  with_server(() => {
    (ann, bo) = (add_abstractor("ann"), add_abstractor("bo"))
    path = "/deeds/{enter(ann, "1", 1, ["N 1 foot"]).int_at("id")}"
    expect bo.delete(path).status() == 403
    expect count_rows() == [["1", "1"]]
    remover = if each(true, false) { ann } else { logged_in("admin") }
    expect remover.delete(path).status() == 204
    expect remover.delete(path).status() == 404
    expect count_rows() == [["0", "0"]]
  })
}

test "a deed is stored whole and once, whatever fails before its retry" {
  set_time_limit(5m)
  with_server(() => {
    ann = add_abstractor("ann").with_header("idempotency-key", "k")
    _ = simulate(() => enter(ann, "1", 1, ["N 1 foot", "E 2 feet"]))
    expect count_rows() == [["0", "0"]] or count_rows() == [["1", "2"]]
    expect becomes_true(2m, () => enter(ann, "1", 1, ["N 1 foot", "E 2 feet"]).end is :status(201))
    expect count_rows() == [["1", "2"]]
  })
}

test "a deed whose last course the database refuses leaves nothing behind" {
  with_server(() => {
    ann = add_abstractor("ann")
    expect is_committed("alter table course add check (number < 3)")
    expect enter(ann, "1", 1, ["N 1 foot", "E 2 feet", "S 3 feet"]).status() == 400
    expect count_rows() == [["0", "0"]]
  })
}

test "a deed is removed whole or not at all, whatever fails" {
  set_time_limit(5m)
  with_server(() => {
    ann = add_abstractor("ann")
    _ = enter(ann, "1", 1, ["N 1 foot", "E 2 feet"])
    removal = simulate(() => ann.delete("/deeds/1"))
    counts = count_rows()  // Just once, since a removal whose reply was lost may still be running.
    expect counts == [["0", "0"]] or (counts == [["1", "2"]] and removal.end is not :status(204))
  })
}

test "the database refuses a course that's out of range or has no deed" {
  with_server(() => {
    _ = enter(logged_in("admin"), "1", 1, ["N 1 foot"])
    expect not is_committed("update course set azimuth = {each(-1, 1_296_000)}")
    expect not is_committed("update course set distance = -1")
    expect not is_committed("update course set deed_id = 2")
    expect is_committed("update course set azimuth = 1295999")
  })
}

// ## Saved searches

test "a search is saved in arcseconds and hundredths of a foot" {
  with_server(() => {
    ann = add_abstractor("ann")
    search = ann.get(save(ann, north_lines))
    expect search.int_at("azimuth_from") == 1_278_000 and search.int_at("azimuth_to") == 18_000
    expect search.int_at("distance_min") == 30_000 and search.int_at("distance_max") == 33_000
    expect search.text_at("name") == "North lines" and search.text_at("direction") == "as_written"
  })
}

test "a search with a bad range is refused, and the reply says where" {
  with_server(() => {
    ann = add_abstractor("ann")
    for (search, field) in [
      (`{"name":"a","bearing":{"from":"0","to":"360"}}`, "bearing.to"),
      (`{"name":"a","bearing":{"from":"N 91 E","to":"5"}}`, "bearing.from"),
      (`{"name":"a","bearing":{"from":"355"}}`, "bearing.to"),
      (`{"name":"a","distance":{"min":"300"}}`, "distance.min"),
      (`{"name":"a","distance":{"min":"1 chain","max":"65 feet"}}`, "distance.max"),
      (`{"name":"a","distance":{"min":",5 chains","max":"10 chains"}}`, "distance.min"),
      (`{"name":"a","distance":{"max":",5 chains"}}`, "distance.max"),
      (`{"name":"a","bearing":{"from":"355°,5","to":"5"}}`, "bearing.from"),
      (`{"name":"a","bearing":{"from":"355","to":"N 4°,5 E"}}`, "bearing.to"),
      (`{"name":"a","direction":"backward"}`, "direction"),
    ] {
      expect_refused(ann.post("/searches", search), field)
    }

    expect ann.get("/searches").int_at("items.size") == 0
  })
}

test "only its owner sees or removes a search" {
  with_server(() => {
    ann = add_abstractor("ann")
    path = save(ann, north_lines)
    for other in [add_abstractor("bo"), logged_in("admin")] {
      expect other.get("/searches").int_at("items.size") == 0
      expect other.get(path).status() == 404 and other.delete(path).status() == 404
    }

    expect ann.get("/searches").int_at("items.size") == 1
    expect ann.delete(path).status() == 204 and ann.get(path).status() == 404
  })
}

test "nobody else can tell that a search was saved, even from the ids and pages of their own" {
  set_time_limit(5m)
  two_worlds.run(with_server, worlds => {
    (ann, bo, admin) = (add_abstractor("ann"), add_abstractor("bo"), logged_in("admin"))
    script = script_with(add_key(bo, "bo's password"))
    _ = enter(bo, "1", 1, ["N 310 feet"])
    _ = save(bo, `{"name":"before"}`)
    _ = worlds.secretly(
      owner: ann,
      outsiders: [bo, script, admin, anonymous()],
      () => ann.post("/searches", north_lines),
    )
    for _ in 0..2 { _ = save(bo, `{"name":"after"}`) }
    id = paste(bo, "1", 2, "thence down the creek").int_at("id")
    for client in [bo, script, admin, anonymous()] { _ = type_in(client, id, 1, "N 320 feet") }
    worlds.also_get(["/searches?limit=2"])
  })
}

// ## Running a search

test "a search from 355° to 5° finds both sides of north, in everyone's deeds" {
  with_server(() => {
    (ann, bo) = (add_abstractor("ann"), add_abstractor("bo"))
    enter_north_lines(bo)
    path = "{save(ann, north_lines)}/courses"
    expect all_of(ann, path, "call")
      == ["N 1 E 330 feet", "N 5 W 300 feet", "N 0 W 19 rods", "N 5 E 5 chains"]
    expect ann.get(path).json_at("items.0")
      == `{"deed_id":2,"book":"9","page":5,"number":3,`
        + `"call":"N 1 E 330 feet","azimuth":3600,"distance":33000,"is_reversed":false}`
    expect bo.get(path).status() == 404
  })
}

test "a search may ask for reversed calls, and says which they are" {
  with_server(() => {
    ann = add_abstractor("ann")
    enter_north_lines(ann)
    either = save(ann, north_lines.replace(`"name"`, `"direction":"either","name"`))
    expect all_of(ann, "{either}/courses", "is_reversed")
      == ["false", "false", "false", "false", "true"]
    reversed = save(ann, north_lines.replace(`"name"`, `"direction":"reversed","name"`))
    expect all_of(ann, "{reversed}/courses", "call") == ["S 2 W 310 feet"]
  })
}

test "results come in the order that's asked for, on pages of any size" {
  with_server(() => {
    ann = add_abstractor("ann")
    enter_north_lines(ann)
    path = "{save(ann, north_lines)}/courses"
    for limit in [1, 3, 500] {
      expect all_of(ann, "{path}?limit={limit}&sort=-distance", "call")
        == ["N 1 E 330 feet", "N 5 E 5 chains", "N 0 W 19 rods", "N 5 W 300 feet"]
      expect all_of(ann, "{path}?limit={limit}&sort=-book,azimuth", "call")
        == ["N 0 W 19 rods", "N 5 E 5 chains", "N 5 W 300 feet", "N 1 E 330 feet"]
    }

    for query in ["sort=entered_by", "sort=book_key", "sort=-", "after=x", "limit=0"] {
      expect ann.get("{path}?{query}").status() == 400
    }
  })
}

test "a deed that's entered or removed between pages doesn't repeat or hide the others" {
  with_server(() => {
    ann = add_abstractor("ann")
    for page in 2..=4 { _ = enter(ann, "1", page, ["N 1 foot"]) }
    path = "{save(ann, `{"name":"all"}`)}/courses?limit=2"
    first = ann.get(path)
    _ = enter(ann, "1", 1, ["N 1 foot", "S 1 foot"])
    expect ann.delete("/deeds/{first.int_at("items.1.deed_id")}").status() == 204
    second = ann.get("{path}&after={first.text_at("next")}")
    expect second.int_at("items.size") == 1 and second.int_at("items.0.page") == 4
  })
}

test "a search sees all of a deed or none, while others enter and remove theirs" {
  with_server(() => {
    people = [add_abstractor("ann"), add_abstractor("bo"), add_abstractor("cy")]
    _ = tasks.map_index(3, i => {
      path = "{save(people[i], `{"name":"all"}`)}/courses"
      for page in 1..=2 {
        id = enter(people[i], "1", page, ["N 1 foot", "E 1 foot", "S 1 foot"]).int_at("id")
        expect people[i].get(path).int_at("items.size") % 3 == 0
        if page == 1 { expect people[i].delete("/deeds/{id}").status() == 204 }
      }

      i
    })

    expect count_rows() == [["3", "9"]]
  })
}

// ## Adjoining deeds

test "other deeds that call the same line are found, from either end" {
  with_server(() => {
    (ann, bo) = (add_abstractor("ann"), add_abstractor("bo"))
    id = enter(ann, "1", 1, ["S 2 W 4 chains 10 links", "N 2 E 4 chains 10 links"]).int_at("id")
    _ = enter(bo, "2", 1, ["N 2 W 270.60 feet", "N 2 E 270.60 feet", "N 2 E 270.61 feet"])
    _ = enter(bo, "3", 1, ["S 2 W 16.4 rods"])
    path = "/deeds/{id}/courses/1/adjoiners"
    expect all_of(ann, path, "call") == ["N 2 E 270.60 feet", "S 2 W 16.4 rods"]
    expect all_of(ann, path, "is_reversed") == ["true", "false"]
    expect ann.get("/deeds/{id}/courses/3/adjoiners").status() == 404
  })
}

test "a tolerance reaches across north" {
  with_server(() => {
    ann = add_abstractor("ann")
    id = enter(ann, "1", 1, ["N 0°10' E 100 feet"]).int_at("id")
    near: List<Text> = ["N 0°20' W 99 feet", "S 0°20' E 101 feet"]
    _ = enter(ann, "2", 1, near + [`N 0°20'01" W 100 feet`, "N 0°10' E 101.01 feet"])
    path = "/deeds/{id}/courses/1/adjoiners"
    expect all_of(ann, path, "call") == []
    expect all_of(ann, "{path}?bearing_within=0-30&distance_within=1ft", "call") == near
    expect_refused(ann.get("{path}?bearing_within=91"), "bearing_within")
    expect_refused(ann.get("{path}?distance_within=1"), "distance_within")
  })
}

// ## Sheets

const sheet_header: Str = "Book|Page|Course|Call|Azimuth|Feet|Reversed|Deed"

test "a search downloads as a sheet, in the order that's asked for" {
  with_server(() => {
    (ann, bo) = (add_abstractor("ann"), add_abstractor("bo"))
    path = "{save(ann, north_lines.replace(`"name"`, `"direction":"either","name"`))}/courses.csv"
    expect rows_of(ann.get(path)) == [sheet_header]

    _ = enter(ann, "112", 40, [`N 4°30'15" W, 300.5 feet`, "E 310 feet", "S 2 W 5 chains"])
    expect rows_of(ann.get("{path}?sort=-distance")) == [
      sheet_header,
      `112|40|3|S 2 W 5 chains|182°00'00"|330.00|yes|1`,
      `112|40|1|N 4°30'15" W, 300.5 feet|355°29'45"|300.50|no|1`,
    ]
    expect ann.get(path)
      .header("content-disposition")
      .contains("search-{path.split('/').get(2) else ""}.csv")
    expect bo.get(path).status() == 404
  })
}

test "adjoiners download as a sheet, where a book's name can't run as a formula" {
  with_server(() => {
    ann = add_abstractor("ann")
    id = enter(ann, "1", 1, ["N 1 rod"]).int_at("id")
    _ = enter(ann, "=1+1", 2, ["S 25 links"])
    expect rows_of(ann.get("/deeds/{id}/courses/1/adjoiners.csv"))
      == [sheet_header, `'=1+1|2|1|S 25 links|180°00'00"|16.50|yes|2`]
  })
}

// Enters a deed in each book, and returns how a sheet of them writes those books.
fn books_in_sheet(names: [Text]) -> List<Text> {
  admin = logged_in("admin")
  for book in names { expect enter(admin, book, 1, ["N 1 foot"]).status() == 201 }
  sheet = admin.get("{save(admin, `{"name":"all"}`)}/courses.csv?sort=deed_id")
  csv.rows(sheet.body, ',')[1..].map(cells => copy cells[0])
}

test "a spreadsheet can't take book MAR12 for a date, or book 12 A for midnight" {
  with_server(() => {
    expect books_in_sheet(["MAR12", "12 A"]) == ["'MAR12", "'12 A"]
  })
}

test "a sheet marks each book that's spelled like a date or a time" {
  months = "January February March April May June July August September October November December"
  var names: List<Text> = ["Sept 2", "5 Mar 9 am", "9:30 p", "9\u{a0}A"]
  for month in months.words() {
    for name in [month, month[..3].upper_ascii()] {
      names.extend(["{name}12", "{name} 5", "2-{name}", "{name}. 1999", "5 {name} 1999"])
    }
  }

  for half in [" A", " p", " AM", "am", " Pm", "PM"] { names.extend(["9{half}", "12{half}"]) }
  with_server(() => { expect books_in_sheet(names) == names.map(book => "'{book}") })
}

test "a sheet leaves an ordinary book as it is, and marks no book twice" {
  plain: List<Text> = ["112", "DB 12", "12A", "12-A", "12 B", "A 12", "MA 3", "Marriage 4", "MAY"]
  with_server(() => {
    expect books_in_sheet(plain + ["007", "3-4", "=MAR12"]) == plain + ["'007", "'3-4", "'=MAR12"]
  })
}

// ## The order of ties

// Deeds 1 and 2 share a page, and deed 3 is in an earlier book.
fn enter_tying_deeds(client: TestClient) {
  _ = enter(client, "112", 40, ["N 2 E 5 chains", "S 88 E 120 feet"])
  _ = enter(client, "112", 40, ["S 2 W 330 feet", "N 88 W 120 feet"])
  _ = enter(client, "98", 7, ["N 2 E 20 rods", "S 2 W 5 chains"])
}

test "a minus sign turns only its own field of a search, and ties stay ascending" {
  with_server(() => {
    ann = add_abstractor("ann")
    enter_tying_deeds(ann)
    path = "{save(ann, `{"name":"all"}`)}/courses"
    expect_courses(ann, path, "1:1 1:2 2:1 2:2 3:1 3:2", sort: "-book,-page")
    expect_courses(ann, path, "3:1 3:2 1:1 2:1 1:2 2:2", sort: "book,page,-distance")
    expect_courses(ann, path, "2:1 2:2 1:1 1:2 3:1 3:2", sort: "-book,-page,-deed_id")
    expect_courses(ann, path, "1:2 2:2 1:1 2:1 3:2 3:1", sort: "-book,-page,-number")
    expect_courses(ann, path, "3:1 3:2 1:1 2:1 1:2 2:2", sort: "-distance")
  })
}

test "adjoiners from the latest recording back keep each deed's courses in order" {
  with_server(() => {
    ann = add_abstractor("ann")
    enter_tying_deeds(ann)
    expect_courses(ann, "/deeds/1/courses/1/adjoiners", "2:1 3:1 3:2", sort: "-book,-page")
  })
}

// ## Pasted deeds

test "a pasted deed is stored with its wordings, and the courses that could be read" {
  with_server(() => {
    ann = add_abstractor("ann")
    deed = paste(ann, "12", 40, anns_description)
    expect deed.status() == 201 and deed.text_at("opening") == "Beginning at a stone; "
    expect deed.json_at("courses.1")
      == `{"number":2,"call":null,"azimuth":null,"distance":null,`
        + `"wording":"THENCE with a curve to the right, chord S 10 E 200 feet; ","is_typed":false}`
    expect of_courses(deed, "call")
      == `"N 45°30' E 120.50 feet" null "S 2 W 4 chains 10 links" "West 330 feet"`
    expect of_courses(deed, "azimuth") == "163800 null 655200 972000"
    expect of_courses(deed, "distance") == "12050 null 27060 33000"
    expect of_courses(deed, "is_typed") == "false false false false"
    expect rejoined(deed) == anns_description
    expect ann.get("/deeds/1").body == deed.body
  })
}

test "odd characters and an empty opening come back as they were pasted" {
  with_server(() => {
    admin = logged_in("admin")
    for text in [
      "thence",
      "\u{feff} \r\nthence \\N 'e\u{301}\" \{NULL},\t\u{1}\u{1f4d5}thence\n ",
    ] {
      id = paste(admin, "1", 1, text).int_at("id")
      expect rejoined(admin.get("/deeds/{id}")) == text
    }
  })
}

test "a deed needs either its calls or a description with a thence, or nothing is stored" {
  with_server(() => {
    ann = add_abstractor("ann")
    for text in [
      "thence N 1 E 1 foot; ".repeat(2_001),
      "N 45 E 120 feet",
      "",
      "thence".pad_end(200_001),
      "thence \u{0}",
    ] {
      expect_refused(paste(ann, "1", 1, text), "description")
    }

    for rest in ["", `,"calls":["N 1 foot"],"description":"thence N 1 foot"`] {
      expect ann.post("/deeds", `{"book":"1","page":1` + rest + "}").status() == 400
    }

    expect count_rows() == [["0", "0"]]
  })
}

test "a pasted deed's courses are found like any other, unless they're unread" {
  with_server(() => {
    (_, bo) = set_up_neighbors()
    path = "{save(bo, `{"name":"all"}`)}/courses"
    expect_courses(bo, path, "1:1 1:3 1:4 2:1 2:2")
    expect_courses(bo, path, "1:4 1:3 1:1 2:2 2:1", sort: "-call")
    expect all_of(bo, "{path}?limit=100", "number") == ["1", "3", "4", "1", "2"]

    expect_courses(bo, "/deeds/2/courses/2/adjoiners", "1:3")
    expect all_of(bo, "/deeds/2/courses/2/adjoiners", "is_reversed") == ["true"]
    expect_courses(bo, "/deeds/2/courses/1/adjoiners", "")
    for route in ["adjoiners", "adjoiners.csv"] {
      expect bo.get("/deeds/1/courses/2/{route}").status() == 409
    }
  })
}

test "the deeds that have an unread course are listed, by book, page and pages" {
  with_server(() => {
    (ann, bo) = set_up_neighbors()
    expect all_of(bo, "/deeds?unread=true", "id") == ["1"]
    expect all_of(bo, "/deeds?unread=true&book=13", "id") == []

    _ = paste(ann, "12", 40, "thence N 1 foot")
    _ = paste(bo, "12", 7, "thence up; thence down")
    _ = paste(ann, "9", 40, "thence up")
    expect all_of(bo, "/deeds?unread=true&limit=1", "id") == ["5", "4", "1"]
    expect all_of(bo, "/deeds?unread=true&book=12", "id") == ["4", "1"]
    expect all_of(bo, "/deeds?unread=true&page=40", "id") == ["5", "1"]
    expect all_of(bo, "/deeds?unread=false", "id") == ["5", "4", "1", "3", "2"]
    expect not bo.get("/deeds").contains("opening")
  })
}

test "the database refuses a course that's partly read, or unread with no wording" {
  with_server(() => {
    _ = set_up_neighbors()
    expect not is_committed("update course set azimuth = 0 where call is null")
    expect not is_committed("update course set is_typed = true where call is null")
    expect not is_committed("update course set call = null where deed_id = 1")
    expect not is_committed("update course set call = null, azimuth = null, distance = null")
    expect is_committed(
      "update course set call = null, azimuth = null, distance = null where deed_id = 1"
    )
  })
}

// ## Lines that pasting could lose or misread

// Pastes a deed whose first course has no "thence", and returns its id.
fn paste_with_unread_first_course(client: TestClient, first: Str) -> Int {
  deed = paste(client, "1", 1, "{first} 40 poles to a gum; thence S 78 E 62 poles")
  expect deed.status() == 201 and deed.text_at("opening") == ""
  expect of_courses(deed, "azimuth") == "null 367200"
  expect of_courses(deed, "distance") == "null 102300"
  deed.int_at("id")
}

test "a bearing that a call would refuse is noticed in a description" {
  with_server(() => {
    ann = add_abstractor("ann")
    for bearing in [
      "N 121/2 E",
      "N 12 1\u{2044}2 E",
      "N 45 degrees and 30 minutes E",
      "N 45 deg. 30 mins. E",
      "N 45 degs. E",
      "N 45d 30m E",
      "N 45\u{2da}30' E",
      "N 45°30‘15“ E",
      "N 45°30´ E",
      "N 45\u{2013}30 E",
      "N 45* 30' E",
      "N 45o E",
      "N 45:30 E",
    ] {
      _ = paste_with_unread_first_course(ann, "Beginning at an oak, and on {bearing}")
      witnessed = "thence N 45 E 100 feet to a stone, from which an oak bears {bearing}"
      expect of_courses(paste(ann, "1", 1, witnessed), "call") == "null"
      expect enter(ann, "1", 1, ["{bearing} 40 poles"]).status() == 400
    }
  })
}

test "an opening that runs some distance is listed as an unread course, until it's typed" {
  with_server(() => {
    ann = add_abstractor("ann")
    for runs in ["running N 121/2 E", "running North", "running N ½ E", "RUNS down the creek"] {
      id = paste_with_unread_first_course(ann, "Beginning at an oak and {runs}")
      expect all_of(ann, "/deeds?unread=true", "id") == ["{id}"]
      typed = type_in(ann, id, 1, "North 40 poles")
      expect typed.status() == 200 and of_courses(typed, "azimuth") == "0 367200"
      expect of_courses(typed, "distance") == "66000 102300"
      expect all_of(ann, "/deeds?unread=true", "id") == []
    }
  })
}

test "an opening that only says where to begin is kept" {
  with_server(() => {
    ann = add_abstractor("ann")
    for (opening, wording) in [
      (
        "BEGINNING on Elm Street, 100 feet east of Oak Avenue; RUNNING ",
        "THENCE North 100 feet to the East line",
      ),
      (
        "Beginning at the corner of the N 1/2 E 1/2 of Section 9; ",
        "thence North 100' to the East line",
      ),
      ("Beginning on Bull Run 20 poles below the mill; ", "thence due North 100 feet"),
    ] {
      deed = paste(ann, "1", 1, "{opening}{wording}")
      expect deed.text_at("opening") == opening
      expect of_courses(deed, "azimuth") == "0" and of_courses(deed, "distance") == "10000"
    }
  })
}

test "a course isn't read as a road's bearing, or as the end of its distance" {
  with_server(() => {
    ann = add_abstractor("ann")
    for description in [
      "thence West along County Road N 50 E 330 feet to a pin",
      "thence due East along U. S. 40 East 120 feet",
      "thence North to a gum, and S 78 E 62 poles",
      "thence N 121/2 E to a gum, and S 78 E 62 poles to a stone",
      "thence N 45 E along the road l20 feet",
      "thence N 45 E along the road one mile and 200 feet to a pin",
    ] {
      expect of_courses(paste(ann, "1", 1, description), "call") == "null"
    }
  })
}

test "a course is read from among harmless words" {
  with_server(() => {
    ann = add_abstractor("ann")
    for description in [
      "thence Northerly along the road N 45 E 100 feet",
      "thence N 45 E along the road and the fence 100 feet",
      "thence N 45 E along the land of José. 100 feet to a pin",
      "thence N 45 E along the land of José,100 feet to a pin",
    ] {
      deed = paste(ann, "1", 1, description)
      expect of_courses(deed, "call") == `"N 45 E 100 feet"`
      expect of_courses(deed, "azimuth") == "162000" and of_courses(deed, "distance") == "10000"
    }
  })
}

// ## Typed calls

const chord: Str = "S 10 E 200 feet"

test "a typed call is refused from the wrong person, for the wrong course or if it can't be read" {
  with_server(() => {
    (ann, bo) = set_up_neighbors()
    before = test_db.rows("select * from course order by deed_id, number")
    number = each(1, 2)  // One was read, and the other wasn't.
    expect type_in(bo, 1, number, chord).status() == 403
    expect type_in(script_with(add_key(ann, "ann's password")), 1, number, chord).status() == 401
    expect type_in(anonymous(), 1, number, chord).status() == 401
    for client in [bo, logged_in("admin")] { expect type_in(client, 2, 1, chord).status() == 409 }
    expect type_in(ann, 1, 5, chord).status() == 404 and type_in(ann, 3, 1, chord).status() == 404
    for call in ["S 10 E 12.25 rods", "S 10 E ,5 chains", "{chord} to a pin", chord.pad_end(201)] {
      expect_refused(type_in(ann, 1, number, call), "call")
    }

    expect test_db.rows("select * from course order by deed_id, number") == before
  })
}

test "a typed call makes its course findable, and an admin can correct it" {
  with_server(() => {
    (ann, bo) = set_up_neighbors()
    adjoiners = "/deeds/2/courses/1/adjoiners"
    typed = type_in(ann, 1, 2, "S 10 W 200 feet")
    expect typed.status() == 200 and rejoined(typed) == anns_description
    expect of_courses(typed, "azimuth") == "163800 684000 655200 972000"
    expect of_courses(typed, "distance") == "12050 20000 27060 33000"
    expect of_courses(typed, "is_typed") == "false true false false"
    expect all_of(bo, "/deeds?unread=true", "id") == [] and all_of(bo, adjoiners, "call") == []

    corrected = type_in(logged_in("admin"), 1, 2, chord)
    expect corrected.body == typed.body.replace("684000", "612000").replace("S 10 W", "S 10 E")
    for _ in 0..2 {
      expect bo.get("/deeds/1").body == corrected.body
      expect all_of(bo, "/deeds?unread=true", "id") == []
      expect_courses(bo, adjoiners, "1:2")
      expect all_of(bo, adjoiners, "is_reversed") == ["true"]
      expect_courses(bo, "/deeds/1/courses/2/adjoiners", "2:1")
      kill()
      start([])
    }
  })
}

test "a course that was misread is typed over, and is then found only by what was typed" {
  with_server(() => {
    (ann, bo) = (add_abstractor("ann"), add_abstractor("bo"))
    description = "thence at right angles to the line N 45 E 100 feet"
    expect of_courses(paste(ann, "1", 1, description), "call") == `"N 45 E 100 feet"`
    for call in ["S 45 W 100 feet", "N 45 W 100 feet"] { _ = enter(ann, "2", 1, [call]) }
    northeast = save(bo, `{"name":"a","bearing":{"from":"N 45 E","to":"N 45 E"}}`)
    southeast = save(bo, `{"name":"a","bearing":{"from":"S 45 E","to":"S 45 E"}}`)
    expect_courses(bo, "{northeast}/courses", "1:1")
    expect_courses(bo, "/deeds/2/courses/1/adjoiners", "1:1")

    call = "S 45 E 100 feet"
    expect type_in(bo, 1, 1, call).status() == 403
    expect type_in(script_with(add_key(ann, "ann's password")), 1, 1, call).status() == 401
    typed = type_in(if each(true, false) { ann } else { logged_in("admin") }, 1, 1, call)
    expect typed.status() == 200 and typed.text_at("courses.0.wording") == description
    expect of_courses(typed, "azimuth") == "486000" and of_courses(typed, "is_typed") == "true"

    expect_courses(bo, "{northeast}/courses", "")
    expect_courses(bo, "{southeast}/courses", "1:1")
    expect_courses(bo, "/deeds/1/courses/1/adjoiners", "3:1")
    expect_courses(bo, "/deeds/2/courses/1/adjoiners", "")
    expect_courses(bo, "/deeds/3/courses/1/adjoiners", "1:1")
    expect all_of(bo, "/deeds/3/courses/1/adjoiners", "is_reversed") == ["true"]
    expect type_in(ann, 2, 1, call).status() == 409
  })
}

test "a typed call changes just its own course, even among identical deeds" {
  with_server(() => {
    ann = add_abstractor("ann")
    for _ in 0..2 { _ = paste(ann, "1", 1, "N 1 E 1 rod; thence up") }
    expect type_in(if each(true, false) { ann } else { logged_in("admin") }, 2, 1, chord).status()
      == 200
    expect test_db.rows("select deed_id, number from course where call is not null") == [["2", "1"]]
    expect all_of(ann, "/deeds?unread=true", "id") == ["1", "2"]
  })
}

test "calls that are typed at the same moment are never mixed, and don't outlive their deed" {
  set_time_limit(5m)
  with_server(() => {
    (ann, _) = set_up_neighbors()
    (admin, is_removed, number) = (logged_in("admin"), each(false, true), each(1, 2))
    statuses = simulate(only: [], () => tasks.map_index(if is_removed { 3 } else { 2 }, at => {
      match at {
        0 => type_in(ann, 1, number, "N 1 E 1 foot").status()
        1 => type_in(admin, 1, number, "N 2 E 2 feet").status()
        else => ann.delete("/deeds/1").status()
      }
    }))

    rows = test_db.rows(
      "select call, azimuth, distance from course where deed_id = 1 and number = {number}"
    )
    if is_removed {
      expect statuses[..2].all(status => status is 200 | 404) and statuses[2] == 204
      expect rows.is_empty()
    } else {
      expect statuses == [200, 200]
      expect rows == [["N 1 E 1 foot", "3600", "100"]] or rows == [["N 2 E 2 feet", "7200", "200"]]
    }
  })
}

// ## Fractions

test "a pasted deed is read despite its fractions, an and before a thence, and 3rd Street" {
  with_server(() => {
    description = "Beginning at an oak; "
      + `thence S 12½ W along Brown's line 40 1/2 poles to a 1/2" pin; `
      + "thence N 77-1/2 W 3¾ chains; and thence N 5 E 100 feet to 3rd Street"
    deed = paste(add_abstractor("ann"), "1", 1, description)
    expect deed.status() == 201 and rejoined(deed) == description
    expect of_courses(deed, "call")
      == `"S 12½ W 40 1/2 poles" "N 77-1/2 W 3¾ chains" "N 5 E 100 feet"`
    expect of_courses(deed, "azimuth") == "693000 1017000 18000"
    expect of_courses(deed, "distance") == "66825 24750 10000"
  })
}

test "a course with a doubtful fraction, unit or bearing is unread, and takes a typed fraction" {
  with_server(() => {
    ann = add_abstractor("ann")
    for description in [
      "thence N 45 E 4 chains and a half",
      "thence N 45 E along 3rd to a pin",
      "thence N 45 E along Lot 7, 1/2 chain",
      "thence N 45 E 100 feet to a pin, and on 2½ poles",
      "thence N 45 E 100 feet to a stone, from which an oak bears N 95 E",
    ] {
      deed = paste(ann, "1", 1, description)
      expect deed.status() == 201 and of_courses(deed, "call") == "null"
    }

    typed = type_in(ann, 1, 1, "N 45 E 4½ chains")
    expect typed.status() == 200 and typed.text_at("courses.0.call") == "N 45 E 4½ chains"
    expect of_courses(typed, "azimuth") == "162000" and of_courses(typed, "distance") == "29700"
  })
}

// ## The field that's at fault

test "a bad sort, after, book, name or password is named in its error" {
  with_server(() => {
    admin = logged_in("admin")
    search = save(admin, north_lines)
    for route in ["courses", "courses.csv"] {
      for sort in ["page,", "Book"] {
        expect_refused(admin.get("{search}/{route}?sort={sort}"), "sort")
      }
    }

    expect_refused(admin.get("{search}/courses?after=zzz"), "after")
    expect_refused(admin.get("/deeds?after=zzz"), "after")
    expect_refused(enter(admin, "a\u{0}b", 1, ["N 1 foot"]), "book")
    expect_refused(admin.post("/searches", `{"name":"a\u0000"}`), "name")
    expect_refused(admin.post("/abstractors", `{"name":"ann","password":"x"}`), "password")
  })
}

// The last is a sort with too many keys, and is too long for anything else.
fn odd_texts() -> List<Text> {
  ["", " ", "Book", "a.b", "-1", "a\u{0}", "admin", "password", "page,".repeat(1_000) + "page"]
}

// Checks the replies to a request that's right apart from `field`. Some values may be fine.
fn expect_only_fault(field: Str, replies: [Reply]) {
  refusals = replies.filter(reply => reply.status() >= 400)
  expect not refusals.is_empty()
  for refusal in refusals { expect refusal.text_at("field") == field }
}

test "whatever is wrong with a value in a query, the error names it" {
  with_server(() => {
    admin = logged_in("admin")
    _ = enter(admin, "1", 1, ["N 1 foot"])
    (courses, adjoiners) = ("{save(admin, north_lines)}/courses", "/deeds/1/courses/1/adjoiners")
    (path, names) = each(
      ("/deeds", "book page unread limit after"),
      ("/searches", "limit after"),
      ("/keys", "limit after"),
      ("{courses}", "sort limit after"),
      ("{courses}.csv", "sort"),
      ("{adjoiners}", "bearing_within distance_within sort limit after"),
      ("{adjoiners}.csv", "bearing_within distance_within sort"),
    )
    for name in names.words() {
      replies = odd_texts().map(text => admin.get("{path}?{name}={text.percent_encode()}"))
      expect_only_fault(name, replies)
    }
  })
}

test "whatever is wrong with a value in a body, the error names it" {
  // Each value takes the place of the question mark.
  (method, path, body, field) = each(
    ("POST", "/login", `{"name":?,"password":"admin's password"}`, "name"),
    ("POST", "/login", `{"name":"admin","password":?}`, "password"),
    ("POST", "/password", `{"old_password":?,"new_password":"metes and bounds"}`, "old_password"),
    ("POST", "/password", `{"old_password":"admin's password","new_password":?}`, "new_password"),
    ("POST", "/abstractors", `{"name":?,"password":"metes and bounds"}`, "name"),
    ("POST", "/abstractors", `{"name":"ann","password":?}`, "password"),
    ("POST", "/keys", `{"label":?,"password":"admin's password"}`, "label"),
    ("POST", "/keys", `{"label":"a","password":?}`, "password"),
    ("POST", "/deeds", `{"book":?,"page":1,"calls":["N 1 foot"]}`, "book"),
    ("POST", "/deeds", `{"book":"1","page":?,"calls":["N 1 foot"]}`, "page"),
    ("POST", "/deeds", `{"book":"1","page":1,"calls":[?]}`, "calls[0]"),
    ("POST", "/deeds", `{"book":"1","page":1,"description":?}`, "description"),
    ("PUT", "/deeds/1/courses/1", `{"call":?}`, "call"),
    ("POST", "/searches", `{"name":?}`, "name"),
    ("POST", "/searches", `{"name":"a","bearing":{"from":?,"to":"5"}}`, "bearing.from"),
    ("POST", "/searches", `{"name":"a","bearing":{"from":"5","to":?}}`, "bearing.to"),
    ("POST", "/searches", `{"name":"a","distance":{"min":?}}`, "distance.min"),
    ("POST", "/searches", `{"name":"a","distance":{"max":?}}`, "distance.max"),
    ("POST", "/searches", `{"name":"a","direction":?}`, "direction"),
  )
  with_server(() => {
    admin = logged_in("admin")
    _ = paste(admin, "1", 1, "thence up")
    var replies = List<Reply>()
    for value in odd_texts().map(text => json.quote(text)) + ["0", "[]"] {
      reply = admin.call(method, path, body.replace("?", value))

      // A failed login mustn't say whether it was the name or the password that was wrong.
      if path == "/login" and reply.status() == 401 {
        expect not reply.body.contains("field")
      } else {
        replies.push(reply)
      }

      wait(1h)  // Or else the wrong passwords would lock the account.
    }

    expect_only_fault(field, replies)
  })
}

// ## Every route

fn set_up_abstractor(name: Str) -> Customer {
  abstractor = add_abstractor(name)
  for page in 1..=2 {
    id = enter(abstractor, "12", page, ["N 1 foot", "S 1 foot"]).int_at("id")
    _ = abstractor.get("/deeds/{id}/courses/1/adjoiners?bearing_within=1&distance_within=1ft")
    path = save(abstractor, north_lines.replace("North", name).replace("300 feet", "1 foot"))
    _ = abstractor.get("{path}/courses?sort=page")
  }

  pasted = paste(abstractor, "12", 3, "At {name}'s oak; thence down the creek; thence up it")
  _ = type_in(abstractor, pasted.int_at("id"), 1, "N 1 foot")
  script = script_with(add_key(abstractor, "{name}'s password"))
  Customer {
    people: [abstractor, script],
    refused: [(script, "POST PUT PATCH DELETE /* except /login /searches/*")],
    never_changes: [
      ([script], "select * from deed"),
      ([script], "select * from course"),
      ([script], "select id from st_key"),
    ],
    staff: [logged_in("admin")],
    staff_only: ["/abstractors/*"],
  }
}

// This finds each route by itself, including any that's added later.
test "each route keeps abstractors' searches and keys apart" {
  set_time_limit(10m)
  access_test.run(
    with_server,
    set_up_abstractor,
    [
      :shared("/deeds/*"),
      // A search is its owner's, but its results come from everyone's deeds.
      :shared_reply("GET /searches/:id/courses"),
      :shared_reply("GET /searches/:id/courses.csv"),
    ],
    read_rows: test_db.rows,
  )
}
