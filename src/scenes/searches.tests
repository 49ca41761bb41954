// Saving and running searches, and the order and pages of their results.
import tasks
import server/scenarios { TestClient, anonymous }
import server/two_worlds
import ./helpers {
  add_abstractor, add_key, all_of, count_rows, enter, enter_north_lines, expect_courses,
  expect_refused, logged_in, north_lines, paste, save, script_with, type_in, with_server,
}

with scenarios

// ## Saving a search

test "a search is saved in arcseconds and hundredths of a foot" {
  with_server(() => {
    ann = add_abstractor("ann")
    search = ann.get(save(ann, north_lines))
    expect search.int_at("azimuth_from") == 1_278_000 and search.int_at("azimuth_to") == 18_000
    expect search.int_at("distance_min") == 30_000 and search.int_at("distance_max") == 33_000
    expect search.text_at("name") == "North lines" and search.text_at("direction") == "as_written"
  })
}

test "a search with a bad range is refused, and the reply says where" {
  with_server(() => {
    ann = add_abstractor("ann")
    for (search, field) in [
      (`{"name":"a","bearing":{"from":"0","to":"360"}}`, "bearing.to"),
      (`{"name":"a","bearing":{"from":"N 91 E","to":"5"}}`, "bearing.from"),
      (`{"name":"a","bearing":{"from":"355"}}`, "bearing.to"),
      (`{"name":"a","distance":{"min":"300"}}`, "distance.min"),
      (`{"name":"a","distance":{"min":"1 chain","max":"65 feet"}}`, "distance.max"),
      (`{"name":"a","distance":{"min":",5 chains","max":"10 chains"}}`, "distance.min"),
      (`{"name":"a","distance":{"max":",5 chains"}}`, "distance.max"),
      (`{"name":"a","bearing":{"from":"355°,5","to":"5"}}`, "bearing.from"),
      (`{"name":"a","bearing":{"from":"355","to":"N 4°,5 E"}}`, "bearing.to"),
      (`{"name":"a","direction":"backward"}`, "direction"),
    ] {
      expect_refused(ann.post("/searches", search), field)
    }

    expect ann.get("/searches").int_at("items.size") == 0
  })
}

test "only its owner sees or removes a search" {
  with_server(() => {
    ann = add_abstractor("ann")
    path = save(ann, north_lines)
    for other in [add_abstractor("bo"), logged_in("admin")] {
      expect other.get("/searches").int_at("items.size") == 0
      expect other.get(path).status() == 404 and other.delete(path).status() == 404
    }

    expect ann.get("/searches").int_at("items.size") == 1
    expect ann.delete(path).status() == 204 and ann.get(path).status() == 404
  })
}

test "nobody else can tell that a search was saved, even from the ids and pages of their own" {
  set_time_limit(5m)
  two_worlds.run(with_server, worlds => {
    (ann, bo, admin) = (add_abstractor("ann"), add_abstractor("bo"), logged_in("admin"))
    script = script_with(add_key(bo, "bo's password"))
    _ = enter(bo, "1", 1, ["N 310 feet"])
    _ = save(bo, `{"name":"before"}`)
    _ = worlds.secretly(
      owner: ann,
      outsiders: [bo, script, admin, anonymous()],
      () => ann.post("/searches", north_lines),
    )
    for _ in 0..2 { _ = save(bo, `{"name":"after"}`) }
    id = paste(bo, "1", 2, "thence down the creek").int_at("id")
    for client in [bo, script, admin, anonymous()] { _ = type_in(client, id, 1, "N 320 feet") }
    worlds.also_get(["/searches?limit=2"])
  })
}

// ## Running a search

test "a search from 355° to 5° finds both sides of north, in everyone's deeds" {
  with_server(() => {
    (ann, bo) = (add_abstractor("ann"), add_abstractor("bo"))
    enter_north_lines(bo)
    path = "{save(ann, north_lines)}/courses"
    expect all_of(ann, path, "call")
      == ["N 1 E 330 feet", "N 5 W 300 feet", "N 0 W 19 rods", "N 5 E 5 chains"]
    expect ann.get(path).json_at("items.0")
      == `{"deed_id":2,"book":"9","page":5,"number":3,`
        + `"call":"N 1 E 330 feet","azimuth":3600,"distance":33000,"is_reversed":false}`
    expect bo.get(path).status() == 404
  })
}

test "a search may ask for reversed calls, and says which they are" {
  with_server(() => {
    ann = add_abstractor("ann")
    enter_north_lines(ann)
    either = save(ann, north_lines.replace(`"name"`, `"direction":"either","name"`))
    expect all_of(ann, "{either}/courses", "is_reversed")
      == ["false", "false", "false", "false", "true"]
    reversed = save(ann, north_lines.replace(`"name"`, `"direction":"reversed","name"`))
    expect all_of(ann, "{reversed}/courses", "call") == ["S 2 W 310 feet"]
  })
}

test "a range runs clockwise between quadrant bearings, and finds each course once" {
  with_server(() => {
    ann = add_abstractor("ann")
    _ = enter(ann, "1", 1, ["N 15 W 1 rod", "N 10 W 1 rod", "N 20 W 1 rod", "South 1 rod"])
    search = `{"name":"a","bearing":{"from":"N 10 W","to":"N 20 W"}}`
    expect_courses(ann, "{save(ann, search)}/courses", "1:4 1:3 1:2", sort: "azimuth")

    either = "{save(ann, search.replace(`"name"`, `"direction":"either","name"`))}/courses"
    expect_courses(ann, either, "1:1 1:2 1:3 1:4")
    expect all_of(ann, either, "is_reversed") == ["true", "false", "false", "false"]
  })
}

test "a search sees all of a deed or none, while others enter and remove theirs" {
  with_server(() => {
    people = [add_abstractor("ann"), add_abstractor("bo"), add_abstractor("cy")]
    _ = tasks.map_index(3, i => {
      path = "{save(people[i], `{"name":"all"}`)}/courses"
      for page in 1..=2 {
        id = enter(people[i], "1", page, ["N 1 foot", "E 1 foot", "S 1 foot"]).int_at("id")
        expect people[i].get(path).int_at("items.size") % 3 == 0
        if page == 1 { expect people[i].delete("/deeds/{id}").status() == 204 }
      }

      i
    })

    expect count_rows() == [["3", "9"]]
  })
}

// ## Order and pages

test "results come in the order that's asked for, on pages of any size" {
  with_server(() => {
    ann = add_abstractor("ann")
    enter_north_lines(ann)
    path = "{save(ann, north_lines)}/courses"
    for limit in [1, 3, 500] {
      expect all_of(ann, "{path}?limit={limit}&sort=-distance", "call")
        == ["N 1 E 330 feet", "N 5 E 5 chains", "N 0 W 19 rods", "N 5 W 300 feet"]
      expect all_of(ann, "{path}?limit={limit}&sort=-book,azimuth", "call")
        == ["N 0 W 19 rods", "N 5 E 5 chains", "N 5 W 300 feet", "N 1 E 330 feet"]
    }

    for query in ["sort=entered_by", "sort=book_key", "sort=-", "after=x", "limit=0"] {
      expect ann.get("{path}?{query}").status() == 400
    }
  })
}

// Deeds 1 and 2 share a page, and deed 3 is in an earlier book.
fn enter_tying_deeds(client: TestClient) {
  _ = enter(client, "112", 40, ["N 2 E 5 chains", "S 88 E 120 feet"])
  _ = enter(client, "112", 40, ["S 2 W 330 feet", "N 88 W 120 feet"])
  _ = enter(client, "98", 7, ["N 2 E 20 rods", "S 2 W 5 chains"])
}

test "a minus sign turns only its own field of a search, and ties stay ascending" {
  with_server(() => {
    ann = add_abstractor("ann")
    enter_tying_deeds(ann)
    path = "{save(ann, `{"name":"all"}`)}/courses"
    expect_courses(ann, path, "1:1 1:2 2:1 2:2 3:1 3:2", sort: "-book,-page")
    expect_courses(ann, path, "3:1 3:2 1:1 2:1 1:2 2:2", sort: "book,page,-distance")
    expect_courses(ann, path, "2:1 2:2 1:1 1:2 3:1 3:2", sort: "-book,-page,-deed_id")
    expect_courses(ann, path, "1:2 2:2 1:1 2:1 3:2 3:1", sort: "-book,-page,-number")
    expect_courses(ann, path, "3:1 3:2 1:1 2:1 1:2 2:2", sort: "-distance")
  })
}

test "adjoiners from the latest recording back keep each deed's courses in order" {
  with_server(() => {
    ann = add_abstractor("ann")
    enter_tying_deeds(ann)
    expect_courses(ann, "/deeds/1/courses/1/adjoiners", "2:1 3:1 3:2", sort: "-book,-page")
  })
}

test "a deed that's entered or removed between pages doesn't repeat or hide the others" {
  with_server(() => {
    ann = add_abstractor("ann")
    for page in 2..=4 { _ = enter(ann, "1", page, ["N 1 foot"]) }
    path = "{save(ann, `{"name":"all"}`)}/courses?limit=2"
    first = ann.get(path)
    _ = enter(ann, "1", 1, ["N 1 foot", "S 1 foot"])
    expect ann.delete("/deeds/{first.int_at("items.1.deed_id")}").status() == 204
    second = ann.get("{path}&after={first.text_at("next")}")
    expect second.int_at("items.size") == 1 and second.int_at("items.0.page") == 4
  })
}
