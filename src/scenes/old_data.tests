// What an older build stored has to open, and mean what it did.
import json
import sql
import server/scenarios { TestClient, kill, start }
import server/test_db
import /src/books
import ./helpers {
  add_abstractor, all_of, enter, expect_courses, id_of, is_committed, logged_in, of_courses, paste,
  save, type_in, with_older_database, with_server,
}

with scenarios

// ## Migrations

test "a migration gives a book with any of Unicode's spaces the key that a new deed would get" {
  inserts: [Sql] = [
    """
      insert into st_member (id, name, login_name, stamp) values ('old', 'old', 'old', '');
      insert into deed (book, book_key, page, entered_by)
      select c || 'DB' || c || c || '007 ' || c || 'A' || c, c || 'db' || c || c || '017 ' || c || 'a' || c, 1, 'old'
      from generate_series(1, 12288) n, chr(n) c where n = 11 or n >= 127
      """,
  ]
  with_older_database(migrations: 9, inserts, () => {
    for row in test_db.rows("select book, book_key from deed") {
      expect row[0].map(book => books.key_of(book)) == row[1]
    }

    expect all_of(logged_in("admin"), "/deeds?book=DB+7+A", "id").size == 20
  })
}

test "searches are listed as they were saved, and a migration keeps their numbered ids" {
  inserts: [Sql] = [
    """
      insert into st_member (id, name, login_name, stamp) values ('old', 'old', 'old', '');
      insert into search (owner_id, name, azimuth_from, azimuth_to, distance_min, distance_max, direction)
      select 'old', n::text, 0, 0, 0, 0, 'either' from generate_series(1, 3) n
      """,
  ]
  with_older_database(migrations: 8, inserts, () => {
    admin = logged_in("admin")
    expect is_committed("update search set owner_id = (select id from st_member where role = 1)")
    for name in 4..=9 {
      _ = save(admin, json.object().text("name", "{name}").finish())
    }

    expect all_of(admin, "/searches?limit=2", "name").join("") == "123456789"
    expect all_of(admin, "/searches", "id")[..3] == ["1", "2", "3"]
  })
}

test "a deed that was entered by calls shows no opening or wording, even after a migration" {
  inserts: [Sql] = [
    """
      insert into st_member (id, name, login_name, stamp) values ('old', 'old', 'old', '');
      insert into deed (book, book_key, page, entered_by) values ('1', '011', 1, 'old');
      insert into course values (1, 1, 'N 1 foot', 0, 100)
      """,
  ]
  with_older_database(migrations: 10, inserts, () => {
    admin = logged_in("admin")
    old_deed = `{"id":1,"book":"1","page":1,"entered_by":"old",`
      + `"courses":[{"number":1,"call":"N 1 foot","azimuth":0,"distance":100}]}`
    expect admin.get("/deeds/1").body == old_deed
    expect enter(admin, "1", 1, ["N 1 foot"]).body
      == old_deed.replace(`"id":1`, `"id":2`).replace("old", id_of("admin"))
    expect_courses(admin, "/deeds/2/courses/1/adjoiners", "1:1")
  })
}

// ## Courses that were read under other rules

// Gives the only deed's first course a `call` that an older build could have stored. After a
// restart, the deed has to show these `distances`, and `search` has to find just that call.
fn expect_not_read_again(client: TestClient, call: Str, distances: Str, search: Str) {
  expect is_committed("update course set call = {call} where number = 1")
  kill()
  start([])
  expect of_courses(client.get("/deeds/1"), "distance") == distances
  expect all_of(client, "{save(client, search)}/courses", "call") == [call]
}

test "a stored call with a comma that could be a decimal point is shown and found as it was read" {
  with_server(() => {
    ann = add_abstractor("ann")
    _ = enter(ann, "112", 40, ["N 45 E 5 chains"])
    search = `{"name":"a","distance":{"min":"5 chains"}}`
    expect_not_read_again(ann, "N 45 E ,5 chains", distances: "33000", search)
  })
}

test "a stored call that gives its distance twice is shown and found as it was read" {
  with_server(() => {
    ann = add_abstractor("ann")
    _ = enter(ann, "1", 1, ["N 45 E 660 feet"])
    search = `{"name":"a","distance":{"min":"660 feet"}}`
    expect_not_read_again(ann, "N 45 E 20 rods, 330 feet", distances: "66000", search)
  })
}

test "a stored wording isn't read again, and its course can be typed over" {
  with_server(() => {
    ann = add_abstractor("ann")
    _ = paste(ann, "1", 1, "thence N 45 E 3 rods; thence up")
    expect is_committed("update course set wording = 'thence N 45 E 3rd; ' where number = 1")
    expect is_committed("update course set wording = 'thence N 12½ E 4 chains' where number = 2")
    expect_not_read_again(ann, "N 45 E 3rd", distances: "4950 null", search: `{"name":"a"}`)
    expect of_courses(type_in(ann, 1, 1, "N 45 E 3 feet"), "distance") == "300 null"
  })
}
