// These tests run the real server beside an empty database, on a simulated network and clock.
import json
import tasks
import server/access_test { Customer }
import server/scenarios { Reply, TestClient, anonymous, wait }
import server/test_db
import server/two_worlds
import ./scenes/helpers {
  add_abstractor, add_key, all_of, count_rows, enter, enter_north_lines, expect_courses,
  expect_refused, logged_in, north_lines, paste, save, script_with, type_in, with_server,
}

with scenarios

// ## Saved searches

test "a search is saved in arcseconds and hundredths of a foot" {
  with_server(() => {
    ann = add_abstractor("ann")
    search = ann.get(save(ann, north_lines))
    expect search.int_at("azimuth_from") == 1_278_000 and search.int_at("azimuth_to") == 18_000
    expect search.int_at("distance_min") == 30_000 and search.int_at("distance_max") == 33_000
    expect search.text_at("name") == "North lines" and search.text_at("direction") == "as_written"
  })
}

test "a search with a bad range is refused, and the reply says where" {
  with_server(() => {
    ann = add_abstractor("ann")
    for (search, field) in [
      (`{"name":"a","bearing":{"from":"0","to":"360"}}`, "bearing.to"),
      (`{"name":"a","bearing":{"from":"N 91 E","to":"5"}}`, "bearing.from"),
      (`{"name":"a","bearing":{"from":"355"}}`, "bearing.to"),
      (`{"name":"a","distance":{"min":"300"}}`, "distance.min"),
      (`{"name":"a","distance":{"min":"1 chain","max":"65 feet"}}`, "distance.max"),
      (`{"name":"a","distance":{"min":",5 chains","max":"10 chains"}}`, "distance.min"),
      (`{"name":"a","distance":{"max":",5 chains"}}`, "distance.max"),
      (`{"name":"a","bearing":{"from":"355°,5","to":"5"}}`, "bearing.from"),
      (`{"name":"a","bearing":{"from":"355","to":"N 4°,5 E"}}`, "bearing.to"),
      (`{"name":"a","direction":"backward"}`, "direction"),
    ] {
      expect_refused(ann.post("/searches", search), field)
    }

    expect ann.get("/searches").int_at("items.size") == 0
  })
}

test "only its owner sees or removes a search" {
  with_server(() => {
    ann = add_abstractor("ann")
    path = save(ann, north_lines)
    for other in [add_abstractor("bo"), logged_in("admin")] {
      expect other.get("/searches").int_at("items.size") == 0
      expect other.get(path).status() == 404 and other.delete(path).status() == 404
    }

    expect ann.get("/searches").int_at("items.size") == 1
    expect ann.delete(path).status() == 204 and ann.get(path).status() == 404
  })
}

test "nobody else can tell that a search was saved, even from the ids and pages of their own" {
  set_time_limit(5m)
  two_worlds.run(with_server, worlds => {
    (ann, bo, admin) = (add_abstractor("ann"), add_abstractor("bo"), logged_in("admin"))
    script = script_with(add_key(bo, "bo's password"))
    _ = enter(bo, "1", 1, ["N 310 feet"])
    _ = save(bo, `{"name":"before"}`)
    _ = worlds.secretly(
      owner: ann,
      outsiders: [bo, script, admin, anonymous()],
      () => ann.post("/searches", north_lines),
    )
    for _ in 0..2 { _ = save(bo, `{"name":"after"}`) }
    id = paste(bo, "1", 2, "thence down the creek").int_at("id")
    for client in [bo, script, admin, anonymous()] { _ = type_in(client, id, 1, "N 320 feet") }
    worlds.also_get(["/searches?limit=2"])
  })
}

// ## Running a search

test "a search from 355° to 5° finds both sides of north, in everyone's deeds" {
  with_server(() => {
    (ann, bo) = (add_abstractor("ann"), add_abstractor("bo"))
    enter_north_lines(bo)
    path = "{save(ann, north_lines)}/courses"
    expect all_of(ann, path, "call")
      == ["N 1 E 330 feet", "N 5 W 300 feet", "N 0 W 19 rods", "N 5 E 5 chains"]
    expect ann.get(path).json_at("items.0")
      == `{"deed_id":2,"book":"9","page":5,"number":3,`
        + `"call":"N 1 E 330 feet","azimuth":3600,"distance":33000,"is_reversed":false}`
    expect bo.get(path).status() == 404
  })
}

test "a search may ask for reversed calls, and says which they are" {
  with_server(() => {
    ann = add_abstractor("ann")
    enter_north_lines(ann)
    either = save(ann, north_lines.replace(`"name"`, `"direction":"either","name"`))
    expect all_of(ann, "{either}/courses", "is_reversed")
      == ["false", "false", "false", "false", "true"]
    reversed = save(ann, north_lines.replace(`"name"`, `"direction":"reversed","name"`))
    expect all_of(ann, "{reversed}/courses", "call") == ["S 2 W 310 feet"]
  })
}

test "results come in the order that's asked for, on pages of any size" {
  with_server(() => {
    ann = add_abstractor("ann")
    enter_north_lines(ann)
    path = "{save(ann, north_lines)}/courses"
    for limit in [1, 3, 500] {
      expect all_of(ann, "{path}?limit={limit}&sort=-distance", "call")
        == ["N 1 E 330 feet", "N 5 E 5 chains", "N 0 W 19 rods", "N 5 W 300 feet"]
      expect all_of(ann, "{path}?limit={limit}&sort=-book,azimuth", "call")
        == ["N 0 W 19 rods", "N 5 E 5 chains", "N 5 W 300 feet", "N 1 E 330 feet"]
    }

    for query in ["sort=entered_by", "sort=book_key", "sort=-", "after=x", "limit=0"] {
      expect ann.get("{path}?{query}").status() == 400
    }
  })
}

test "a deed that's entered or removed between pages doesn't repeat or hide the others" {
  with_server(() => {
    ann = add_abstractor("ann")
    for page in 2..=4 { _ = enter(ann, "1", page, ["N 1 foot"]) }
    path = "{save(ann, `{"name":"all"}`)}/courses?limit=2"
    first = ann.get(path)
    _ = enter(ann, "1", 1, ["N 1 foot", "S 1 foot"])
    expect ann.delete("/deeds/{first.int_at("items.1.deed_id")}").status() == 204
    second = ann.get("{path}&after={first.text_at("next")}")
    expect second.int_at("items.size") == 1 and second.int_at("items.0.page") == 4
  })
}

test "a search sees all of a deed or none, while others enter and remove theirs" {
  with_server(() => {
    people = [add_abstractor("ann"), add_abstractor("bo"), add_abstractor("cy")]
    _ = tasks.map_index(3, i => {
      path = "{save(people[i], `{"name":"all"}`)}/courses"
      for page in 1..=2 {
        id = enter(people[i], "1", page, ["N 1 foot", "E 1 foot", "S 1 foot"]).int_at("id")
        expect people[i].get(path).int_at("items.size") % 3 == 0
        if page == 1 { expect people[i].delete("/deeds/{id}").status() == 204 }
      }

      i
    })

    expect count_rows() == [["3", "9"]]
  })
}

// ## Adjoining deeds

test "other deeds that call the same line are found, from either end" {
  with_server(() => {
    (ann, bo) = (add_abstractor("ann"), add_abstractor("bo"))
    id = enter(ann, "1", 1, ["S 2 W 4 chains 10 links", "N 2 E 4 chains 10 links"]).int_at("id")
    _ = enter(bo, "2", 1, ["N 2 W 270.60 feet", "N 2 E 270.60 feet", "N 2 E 270.61 feet"])
    _ = enter(bo, "3", 1, ["S 2 W 16.4 rods"])
    path = "/deeds/{id}/courses/1/adjoiners"
    expect all_of(ann, path, "call") == ["N 2 E 270.60 feet", "S 2 W 16.4 rods"]
    expect all_of(ann, path, "is_reversed") == ["true", "false"]
    expect ann.get("/deeds/{id}/courses/3/adjoiners").status() == 404
  })
}

test "a tolerance reaches across north" {
  with_server(() => {
    ann = add_abstractor("ann")
    id = enter(ann, "1", 1, ["N 0°10' E 100 feet"]).int_at("id")
    near: List<Text> = ["N 0°20' W 99 feet", "S 0°20' E 101 feet"]
    _ = enter(ann, "2", 1, near + [`N 0°20'01" W 100 feet`, "N 0°10' E 101.01 feet"])
    path = "/deeds/{id}/courses/1/adjoiners"
    expect all_of(ann, path, "call") == []
    expect all_of(ann, "{path}?bearing_within=0-30&distance_within=1ft", "call") == near
    expect_refused(ann.get("{path}?bearing_within=91"), "bearing_within")
    expect_refused(ann.get("{path}?distance_within=1"), "distance_within")
  })
}

// ## The order of ties

// Deeds 1 and 2 share a page, and deed 3 is in an earlier book.
fn enter_tying_deeds(client: TestClient) {
  _ = enter(client, "112", 40, ["N 2 E 5 chains", "S 88 E 120 feet"])
  _ = enter(client, "112", 40, ["S 2 W 330 feet", "N 88 W 120 feet"])
  _ = enter(client, "98", 7, ["N 2 E 20 rods", "S 2 W 5 chains"])
}

test "a minus sign turns only its own field of a search, and ties stay ascending" {
  with_server(() => {
    ann = add_abstractor("ann")
    enter_tying_deeds(ann)
    path = "{save(ann, `{"name":"all"}`)}/courses"
    expect_courses(ann, path, "1:1 1:2 2:1 2:2 3:1 3:2", sort: "-book,-page")
    expect_courses(ann, path, "3:1 3:2 1:1 2:1 1:2 2:2", sort: "book,page,-distance")
    expect_courses(ann, path, "2:1 2:2 1:1 1:2 3:1 3:2", sort: "-book,-page,-deed_id")
    expect_courses(ann, path, "1:2 2:2 1:1 2:1 3:2 3:1", sort: "-book,-page,-number")
    expect_courses(ann, path, "3:1 3:2 1:1 2:1 1:2 2:2", sort: "-distance")
  })
}

test "adjoiners from the latest recording back keep each deed's courses in order" {
  with_server(() => {
    ann = add_abstractor("ann")
    enter_tying_deeds(ann)
    expect_courses(ann, "/deeds/1/courses/1/adjoiners", "2:1 3:1 3:2", sort: "-book,-page")
  })
}

// ## The field that's at fault

test "a bad sort, after, book, name or password is named in its error" {
  with_server(() => {
    admin = logged_in("admin")
    search = save(admin, north_lines)
    for route in ["courses", "courses.csv"] {
      for sort in ["page,", "Book"] {
        expect_refused(admin.get("{search}/{route}?sort={sort}"), "sort")
      }
    }

    expect_refused(admin.get("{search}/courses?after=zzz"), "after")
    expect_refused(admin.get("/deeds?after=zzz"), "after")
    expect_refused(enter(admin, "a\u{0}b", 1, ["N 1 foot"]), "book")
    expect_refused(admin.post("/searches", `{"name":"a\u0000"}`), "name")
    expect_refused(admin.post("/abstractors", `{"name":"ann","password":"x"}`), "password")
  })
}

// The last is a sort with too many keys, and is too long for anything else.
fn odd_texts() -> List<Text> {
  ["", " ", "Book", "a.b", "-1", "a\u{0}", "admin", "password", "page,".repeat(1_000) + "page"]
}

// Checks the replies to a request that's right apart from `field`. Some values may be fine.
fn expect_only_fault(field: Str, replies: [Reply]) {
  refusals = replies.filter(reply => reply.status() >= 400)
  expect not refusals.is_empty()
  for refusal in refusals { expect refusal.text_at("field") == field }
}

test "whatever is wrong with a value in a query, the error names it" {
  with_server(() => {
    admin = logged_in("admin")
    _ = enter(admin, "1", 1, ["N 1 foot"])
    (courses, adjoiners) = ("{save(admin, north_lines)}/courses", "/deeds/1/courses/1/adjoiners")
    (path, names) = each(
      ("/deeds", "book page unread limit after"),
      ("/searches", "limit after"),
      ("/keys", "limit after"),
      ("{courses}", "sort limit after"),
      ("{courses}.csv", "sort"),
      ("{adjoiners}", "bearing_within distance_within sort limit after"),
      ("{adjoiners}.csv", "bearing_within distance_within sort"),
    )
    for name in names.words() {
      replies = odd_texts().map(text => admin.get("{path}?{name}={text.percent_encode()}"))
      expect_only_fault(name, replies)
    }
  })
}

test "whatever is wrong with a value in a body, the error names it" {
  // Each value takes the place of the question mark.
  (method, path, body, field) = each(
    ("POST", "/login", `{"name":?,"password":"admin's password"}`, "name"),
    ("POST", "/login", `{"name":"admin","password":?}`, "password"),
    ("POST", "/password", `{"old_password":?,"new_password":"metes and bounds"}`, "old_password"),
    ("POST", "/password", `{"old_password":"admin's password","new_password":?}`, "new_password"),
    ("POST", "/abstractors", `{"name":?,"password":"metes and bounds"}`, "name"),
    ("POST", "/abstractors", `{"name":"ann","password":?}`, "password"),
    ("POST", "/keys", `{"label":?,"password":"admin's password"}`, "label"),
    ("POST", "/keys", `{"label":"a","password":?}`, "password"),
    ("POST", "/deeds", `{"book":?,"page":1,"calls":["N 1 foot"]}`, "book"),
    ("POST", "/deeds", `{"book":"1","page":?,"calls":["N 1 foot"]}`, "page"),
    ("POST", "/deeds", `{"book":"1","page":1,"calls":[?]}`, "calls[0]"),
    ("POST", "/deeds", `{"book":"1","page":1,"description":?}`, "description"),
    ("PUT", "/deeds/1/courses/1", `{"call":?}`, "call"),
    ("POST", "/searches", `{"name":?}`, "name"),
    ("POST", "/searches", `{"name":"a","bearing":{"from":?,"to":"5"}}`, "bearing.from"),
    ("POST", "/searches", `{"name":"a","bearing":{"from":"5","to":?}}`, "bearing.to"),
    ("POST", "/searches", `{"name":"a","distance":{"min":?}}`, "distance.min"),
    ("POST", "/searches", `{"name":"a","distance":{"max":?}}`, "distance.max"),
    ("POST", "/searches", `{"name":"a","direction":?}`, "direction"),
  )
  with_server(() => {
    admin = logged_in("admin")
    _ = paste(admin, "1", 1, "thence up")
    var replies = List<Reply>()
    for value in odd_texts().map(text => json.quote(text)) + ["0", "[]"] {
      reply = admin.call(method, path, body.replace("?", value))

      // A failed login mustn't say whether it was the name or the password that was wrong.
      if path == "/login" and reply.status() == 401 {
        expect not reply.body.contains("field")
      } else {
        replies.push(reply)
      }

      wait(1h)  // Or else the wrong passwords would lock the account.
    }

    expect_only_fault(field, replies)
  })
}

// ## Every route

fn set_up_abstractor(name: Str) -> Customer {
  abstractor = add_abstractor(name)
  for page in 1..=2 {
    id = enter(abstractor, "12", page, ["N 1 foot", "S 1 foot"]).int_at("id")
    _ = abstractor.get("/deeds/{id}/courses/1/adjoiners?bearing_within=1&distance_within=1ft")
    path = save(abstractor, north_lines.replace("North", name).replace("300 feet", "1 foot"))
    _ = abstractor.get("{path}/courses?sort=page")
  }

  pasted = paste(abstractor, "12", 3, "At {name}'s oak; thence down the creek; thence up it")
  _ = type_in(abstractor, pasted.int_at("id"), 1, "N 1 foot")
  script = script_with(add_key(abstractor, "{name}'s password"))
  Customer {
    people: [abstractor, script],
    refused: [(script, "POST PUT PATCH DELETE /* except /login /searches/*")],
    never_changes: [
      ([script], "select * from deed"),
      ([script], "select * from course"),
      ([script], "select id from st_key"),
    ],
    staff: [logged_in("admin")],
    staff_only: ["/abstractors/*"],
  }
}

// This finds each route by itself, including any that's added later.
test "each route keeps abstractors' searches and keys apart" {
  set_time_limit(10m)
  access_test.run(
    with_server,
    set_up_abstractor,
    [
      :shared("/deeds/*"),
      // A search is its owner's, but its results come from everyone's deeds.
      :shared_reply("GET /searches/:id/courses"),
      :shared_reply("GET /searches/:id/courses.csv"),
    ],
    read_rows: test_db.rows,
  )
}
