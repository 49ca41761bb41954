// Entering deeds by their calls, and listing and removing them.
import server/scenarios { anonymous, becomes_true, kill, start }
import ./helpers {
  add_abstractor, all_of, count_rows, enter, expect_refused, is_committed, logged_in, with_server,
}

with scenarios

// ## Entering

test "a deed's courses are parsed and kept for every abstractor" {
  with_server(() => {
    (ann, bo) = (add_abstractor("ann"), add_abstractor("bo"))
    added = enter(ann, "112", 40, [`N 45°30'15" E 120.50 feet`, "S 2 W 4 chains 10 links"])
    expect added.status() == 201
    kill()
    start([])

    deed = bo.get("/deeds/{added.int_at("id")}")
    expect deed.body == added.body
    expect deed.text_at("book") == "112" and deed.int_at("page") == 40
    expect deed.text_at("courses.0.call") == `N 45°30'15" E 120.50 feet`
    expect deed.json_at("courses.1")
      == `{"number":2,"call":"S 2 W 4 chains 10 links","azimuth":655200,"distance":27060}`
    expect anonymous().get("/deeds/{added.int_at("id")}").status() == 401
  })
}

test "a deed with one bad call isn't stored, and the reply says which" {
  with_server(() => {
    ann = add_abstractor("ann")
    refused = enter(ann, "112", 40, ["N 45 E 10 feet", "N 95 E 10 feet"])
    expect_refused(refused, "calls[1]")
    expect refused.text_at("code") == "over_right_angle"
    expect enter(ann, "112", 40, ["45 E"]).text_at("error")
      == "calls[0]: needs a bearing such as N 45°30' E"
    expect enter(ann, "112", 40, []).status() == 400
    expect enter(ann, "112", 0, ["N 45 E 10 feet"]).status() == 400
    expect enter(ann, " ", 40, ["N 45 E 10 feet"]).status() == 400
    expect enter(ann, "1\u{0}", 40, ["N 45 E 10 feet"]).status() == 400
    expect count_rows() == [["0", "0"]]
  })
}

test "a deed is stored whole and once, whatever fails before its retry" {
  set_time_limit(5m)
  with_server(() => {
    ann = add_abstractor("ann").with_header("idempotency-key", "k")
    _ = simulate(() => enter(ann, "1", 1, ["N 1 foot", "E 2 feet"]))
    expect count_rows() == [["0", "0"]] or count_rows() == [["1", "2"]]
    expect becomes_true(2m, () => enter(ann, "1", 1, ["N 1 foot", "E 2 feet"]).end is :status(201))
    expect count_rows() == [["1", "2"]]
  })
}

test "a deed whose last course the database refuses leaves nothing behind" {
  with_server(() => {
    ann = add_abstractor("ann")
    expect is_committed("alter table course add check (number < 3)")
    expect enter(ann, "1", 1, ["N 1 foot", "E 2 feet", "S 3 feet"]).status() == 400
    expect count_rows() == [["0", "0"]]
  })
}

test "the database refuses a course that's out of range or has no deed" {
  with_server(() => {
    _ = enter(logged_in("admin"), "1", 1, ["N 1 foot"])
    expect not is_committed("update course set azimuth = {each(-1, 1_296_000)}")
    expect not is_committed("update course set distance = -1")
    expect not is_committed("update course set deed_id = 2")
    expect is_committed("update course set azimuth = 1295999")
  })
}

// ## Listing

test "deeds are listed in the order of their books, and found by book and page" {
  with_server(() => {
    ann = add_abstractor("ann")
    for (book, page) in [("10", 2), ("9A", 7), ("10", 1)] {
      _ = enter(ann, book, page, ["N 1 foot"])
    }

    first = ann.get("/deeds?limit=2")
    expect first.int_at("items.0.page") == 7 and first.int_at("items.1.page") == 1
    expect ann.get("/deeds?after={first.text_at("next")}").int_at("items.0.page") == 2
    expect ann.get("/deeds?book=9a").int_at("items.size") == 1
    expect ann.get("/deeds?book=10&page=2").int_at("items.size") == 1
  })
}

test "a deed whose book was pasted with a no-break space is found, and listed with its book" {
  with_server(() => {
    ann = add_abstractor("ann")
    for book in ["DB 13", "DB\u{a0}12", "DB 12\u{a0}", "DB 12"] {
      _ = enter(ann, book, 1, ["N 1 foot"])
    }

    expect all_of(ann, "/deeds?book=DB+12&page=1", "id") == ["2", "3", "4"]
    expect all_of(ann, "/deeds", "id") == ["2", "3", "4", "1"]
  })
}

// ## Removing

test "only whoever entered a deed, or an admin, removes it" {
  with_server(() => {
    (ann, bo) = (add_abstractor("ann"), add_abstractor("bo"))
    path = "/deeds/{enter(ann, "1", 1, ["N 1 foot"]).int_at("id")}"
    forbidden = bo.delete(path)
    expect forbidden.status() == 403
    expect forbidden.text_at("error") == "only an admin can remove someone else's deed"
    expect count_rows() == [["1", "1"]]
    remover = if each(true, false) { ann } else { logged_in("admin") }
    expect remover.delete(path).status() == 204
    expect remover.delete(path).status() == 404
    expect count_rows() == [["0", "0"]]
  })
}

test "a deed is removed whole or not at all, whatever fails" {
  set_time_limit(5m)
  with_server(() => {
    ann = add_abstractor("ann")
    _ = enter(ann, "1", 1, ["N 1 foot", "E 2 feet"])
    removal = simulate(() => ann.delete("/deeds/1"))
    counts = count_rows()  // Just once, since a removal whose reply was lost may still be running.
    expect counts == [["0", "0"]] or (counts == [["1", "2"]] and removal.end is not :status(204))
  })
}
