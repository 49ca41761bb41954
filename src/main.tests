// The scenes that cover every route. Those about one subject are in src/scenes.
import json
import server/access_test { Customer }
import server/scenarios { Reply, anonymous, wait }
import server/test_db
import ./scenes/helpers {
  add_abstractor, add_key, enter, expect_refused, logged_in, north_lines, paste, save, script_with,
  type_in, with_server,
}

with scenarios

// ## The field that's at fault

test "a bad sort, after, book, name or password is named in its error" {
  with_server(() => {
    admin = logged_in("admin")
    search = save(admin, north_lines)
    for route in ["courses", "courses.csv"] {
      for sort in ["page,", "Book"] {
        expect_refused(admin.get("{search}/{route}?sort={sort}"), "sort")
      }
    }

    expect_refused(admin.get("{search}/courses?after=zzz"), "after")
    expect_refused(admin.get("/deeds?after=zzz"), "after")
    expect_refused(enter(admin, "a\u{0}b", 1, ["N 1 foot"]), "book")
    expect_refused(admin.post("/searches", `{"name":"a\u0000"}`), "name")
    expect_refused(admin.post("/abstractors", `{"name":"ann","password":"x"}`), "password")
  })
}

// The last is a sort with too many keys, and is too long for anything else.
fn odd_texts() -> List<Text> {
  ["", " ", "Book", "a.b", "-1", "a\u{0}", "admin", "password", "page,".repeat(1_000) + "page"]
}

// Checks the replies to a request that's right apart from `field`. Some values may be fine.
fn expect_only_fault(field: Str, replies: [Reply]) {
  refusals = replies.filter(reply => reply.status() >= 400)
  expect not refusals.is_empty()
  for refusal in refusals { expect refusal.text_at("field") == field }
}

test "whatever is wrong with a value in a query, the error names it" {
  with_server(() => {
    admin = logged_in("admin")
    _ = enter(admin, "1", 1, ["N 1 foot"])
    (courses, adjoiners) = ("{save(admin, north_lines)}/courses", "/deeds/1/courses/1/adjoiners")
    (path, names) = each(
      ("/deeds", "book page unread limit after"),
      ("/searches", "limit after"),
      ("/keys", "limit after"),
      ("{courses}", "sort limit after"),
      ("{courses}.csv", "sort"),
      ("{adjoiners}", "bearing_within distance_within sort limit after"),
      ("{adjoiners}.csv", "bearing_within distance_within sort"),
    )
    for name in names.words() {
      replies = odd_texts().map(text => admin.get("{path}?{name}={text.percent_encode()}"))
      expect_only_fault(name, replies)
    }
  })
}

test "whatever is wrong with a value in a body, the error names it" {
  // Each value takes the place of the question mark.
  (method, path, body, field) = each(
    ("POST", "/login", `{"name":?,"password":"admin's password"}`, "name"),
    ("POST", "/login", `{"name":"admin","password":?}`, "password"),
    ("POST", "/password", `{"old_password":?,"new_password":"metes and bounds"}`, "old_password"),
    ("POST", "/password", `{"old_password":"admin's password","new_password":?}`, "new_password"),
    ("POST", "/abstractors", `{"name":?,"password":"metes and bounds"}`, "name"),
    ("POST", "/abstractors", `{"name":"ann","password":?}`, "password"),
    ("POST", "/keys", `{"label":?,"password":"admin's password"}`, "label"),
    ("POST", "/keys", `{"label":"a","password":?}`, "password"),
    ("POST", "/deeds", `{"book":?,"page":1,"calls":["N 1 foot"]}`, "book"),
    ("POST", "/deeds", `{"book":"1","page":?,"calls":["N 1 foot"]}`, "page"),
    ("POST", "/deeds", `{"book":"1","page":1,"calls":[?]}`, "calls[0]"),
    ("POST", "/deeds", `{"book":"1","page":1,"description":?}`, "description"),
    ("PUT", "/deeds/1/courses/1", `{"call":?}`, "call"),
    ("POST", "/searches", `{"name":?}`, "name"),
    ("POST", "/searches", `{"name":"a","bearing":{"from":?,"to":"5"}}`, "bearing.from"),
    ("POST", "/searches", `{"name":"a","bearing":{"from":"5","to":?}}`, "bearing.to"),
    ("POST", "/searches", `{"name":"a","distance":{"min":?}}`, "distance.min"),
    ("POST", "/searches", `{"name":"a","distance":{"max":?}}`, "distance.max"),
    ("POST", "/searches", `{"name":"a","direction":?}`, "direction"),
  )
  with_server(() => {
    admin = logged_in("admin")
    _ = paste(admin, "1", 1, "thence up")
    var replies = List<Reply>()
    for value in odd_texts().map(text => json.quote(text)) + ["0", "[]"] {
      reply = admin.call(method, path, body.replace("?", value))

      // A failed login mustn't say whether it was the name or the password that was wrong.
      if path == "/login" and reply.status() == 401 {
        expect not reply.body.contains("field")
      } else {
        replies.push(reply)
      }

      wait(1h)  // Or else the wrong passwords would lock the account.
    }

    expect_only_fault(field, replies)
  })
}

// ## Limits

test "a book has up to 40 characters, and a search's name up to 200" {
  with_server(() => {
    ann = add_abstractor("ann")
    expect enter(ann, "é".repeat(40), 1, ["N 1 foot"]).status() == 201
    expect_refused(enter(ann, "é".repeat(41), 1, ["N 1 foot"]), "book")

    longest = json.object().text("name", "é".repeat(200)).finish()
    expect ann.post("/searches", longest).status() == 201
    expect_refused(
      ann.post("/searches", json.object().text("name", "é".repeat(201)).finish()),
      "name",
    )
  })
}

test "a page has up to 500 results, or 100 items of another list" {
  with_server(() => {
    ann = add_abstractor("ann")
    courses = "{save(ann, north_lines)}/courses"
    for (path, most) in [("/deeds", 100), ("/searches", 100), ("/keys", 100), ("{courses}", 500)] {
      expect ann.get("{path}?limit={most}").status() == 200
      expect_refused(ann.get("{path}?limit={most + 1}"), "limit")
    }
  })
}

// ## Every route

test "the health check needs no token" {
  with_server(() => { expect anonymous().get("/healthz").status() == 200 })
}

fn set_up_abstractor(name: Str) -> Customer {
  abstractor = add_abstractor(name)
  for page in 1..=2 {
    id = enter(abstractor, "12", page, ["N 1 foot", "S 1 foot"]).int_at("id")
    _ = abstractor.get("/deeds/{id}/courses/1/adjoiners?bearing_within=1&distance_within=1ft")
    path = save(abstractor, north_lines.replace("North", name).replace("300 feet", "1 foot"))
    _ = abstractor.get("{path}/courses?sort=page")
  }

  pasted = paste(abstractor, "12", 3, "At {name}'s oak; thence down the creek; thence up it")
  _ = type_in(abstractor, pasted.int_at("id"), 1, "N 1 foot")
  script = script_with(add_key(abstractor, "{name}'s password"))
  Customer {
    people: [abstractor, script],
    refused: [(script, "POST PUT PATCH DELETE /* except /login /searches/*")],
    never_changes: [
      ([script], "select * from deed"),
      ([script], "select * from course"),
      ([script], "select id from st_key"),
    ],
    staff: [logged_in("admin")],
    staff_only: ["/abstractors/*"],
  }
}

// This finds each route by itself, including any that's added later.
test "each route keeps abstractors' searches and keys apart" {
  set_time_limit(10m)
  access_test.run(
    with_server,
    set_up_abstractor,
    [
      :shared("/deeds/*"),
      // A search is its owner's, but its results come from everyone's deeds.
      :shared_reply("GET /searches/:id/courses"),
      :shared_reply("GET /searches/:id/courses.csv"),
    ],
    read_rows: test_db.rows,
  )
}
