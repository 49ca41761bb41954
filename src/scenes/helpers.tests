// What the scenes share. A scene runs the real server beside an empty database, on a simulated
// network and clock.
import csv
import json
import keys { FakeKeys }
import sql
import server/db { Db, Schema }
import server/scenarios { Reply, TestClient, anonymous, as_user }
import server/test_db
import /src/database
import /src/main

// ## The server and its database

const first_admin: [Str] = ["ADMIN_NAME=admin", "ADMIN_PASSWORD=admin's password"]

pub fn with_server(scene: fn()) {
  test_db.run(main.main, database.Migrations.steps, settings: first_admin, scene)
}

// Starts the server on a database that has had just the first few `migrations`, and then `inserts`.
pub fn with_older_database(migrations: Size, inserts: [Sql], scene: fn()) {
  steps = database.Migrations.steps[..migrations]
  test_db.run(main.main, steps, settings: first_admin, inserts: inserts, scene)
}

// Sends a statement straight to the database, as a faulty route or another program might.
pub fn is_committed(statement: sql.Statement) -> Bool {
  // The test database accepts any client, so its password is empty.
  with Keys, KeyChecks = FakeKeys.with_keys([("DATABASE_URL", "".bytes)]),
      db.Pool = db.new_pool(),
      Db = test_db.of_scene() {
    _ = db.transaction(tx => tx.execute(statement)) catch _ { return false }
  }

  true
}

// Returns one row, with the number of deeds and the number of courses.
pub fn count_rows() -> List<List<Text?>> {
  test_db.rows("select (select count(*) from deed), (select count(*) from course)")
}

// ## People and their scripts

pub fn log_in(name: Str, password: Str) -> Reply {
  anonymous().post("/login", json.object().text("name", name).text("password", password).finish())
}

// Everyone's password is their name and then "'s password".
pub fn logged_in(name: Str) -> TestClient {
  as_user(name).with_login(log_in(name, "{name}'s password"))
}

pub fn id_of(name: Str) -> Text { log_in(name, "{name}'s password").text_at("id") }

pub fn new_account(name: Str) -> Text {
  json.object().text("name", name).text("password", "{name}'s password").finish()
}

pub fn add_abstractor(name: Str) -> TestClient {
  expect logged_in("admin").post("/abstractors", new_account(name)).status() == 201
  logged_in(name)
}

pub fn add_key(client: TestClient, password: Str) -> Reply {
  client.post(
    "/keys",
    json.object().text("label", "{client.name}'s script").text("password", password).finish(),
  )
}

pub fn script_with(key: Reply) -> TestClient {
  as_user(key.text_at("label")).with_header("authorization", "Bearer {key.text_at("key")}")
}

// ## Requests

pub fn enter(client: TestClient, book: Str, page: Int, calls: List<Text>) -> Reply {
  client.post(
    "/deeds",
    json.object().text("book", book).int("page", page).put("calls", calls).finish(),
  )
}

pub fn paste(client: TestClient, book: Str, page: Int, description: Str) -> Reply {
  client.post(
    "/deeds",
    json.object().text("book", book).int("page", page).text("description", description).finish(),
  )
}

pub fn type_in(client: TestClient, deed_id: Int, number: Int, call: Str) -> Reply {
  client.put("/deeds/{deed_id}/courses/{number}", json.object().text("call", call).finish())
}

// Saves a search, and returns its path.
pub fn save(client: TestClient, search: Str) -> Text {
  "/searches/{client.post("/searches", search).int_at("id")}"
}

// ## Replies

pub fn expect_refused(reply: Reply, field: Str) {
  expect reply.status() == 400
  expect reply.text_at("field") == field
}

// Returns a field of each of a deed's courses, as JSON.
pub fn of_courses(deed: Reply, field: Str) -> Text {
  List.filled_by(deed.int_at("courses.size"), at => deed.json_at("courses.{at}.{field}")).join(" ")
}

// Returns a pasted deed's opening and wordings, joined in order.
pub fn rejoined(deed: Reply) -> Text {
  wordings = List.filled_by(deed.int_at("courses.size"), at => deed.text_at("courses.{at}.wording"))
  deed.text_at("opening") + wordings.join("")
}

// Returns one field of every result, following each page's `next`.
pub fn all_of(client: TestClient, path: Str, field: Str) -> List<Text> {
  var values = List<Text>(), after = ""
  loop {
    reply = client.get("{path}{if path.has('?') { "&" } else { "?" }}after={after}")
    expect reply.status() == 200
    for at in 0..reply.int_at("items.size") { values.push(reply.text_at("items.{at}.{field}")) }
    after = json.parse(reply.body).at("next").opt_text() else return values
  }
}

// Returns a sheet's rows, each with bars between its cells.
pub fn rows_of(sheet: Reply) -> List<Text> {
  expect sheet.status() == 200 and sheet.header("content-type") == "text/csv; charset=utf-8"
  csv.rows(sheet.body, ',').map(cells => cells.join("|"))
}

// Checks which courses are at `path`, and their order, on pages of several sizes and in the sheet.
// In `expected`, "3:1 1:2" is deed 3's first course and then deed 1's second.
pub fn expect_courses(client: TestClient, path: Str, expected: Str, sort: Str = "") {
  for limit in [1, 4, 500] {
    pages = "{path}?sort={sort}&limit={limit}"
    (deed_ids, numbers) = (all_of(client, pages, "deed_id"), all_of(client, pages, "number"))
    expect List.filled_by(numbers.size, at => "{deed_ids[at]}:{numbers[at]}").join(" ") == expected
  }

  rows = csv.rows(client.get("{path}.csv?sort={sort}").body, ',')
  expect rows[1..].map(cells => "{cells[7]}:{cells[2]}").join(" ") == expected
}

// ## Samples

pub const north_lines: Text = `{"name":"North lines","bearing":{"from":"355°","to":"N 5 E"},`
  + `"distance":{"min":"300 feet","max":"5 chains"}}`

// These courses are on, near and opposite the edges of `north_lines`, which finds four of them.
pub fn enter_north_lines(client: TestClient) {
  _ = enter(client, "10", 1, [
    "N 5 W 300 feet", "N 0 W 19 rods", "N 5 E 5 chains", "S 2 W 310 feet",
  ])
  _ = enter(client, "9", 5, [`N 5°00'01" W 310 feet`, `N 5°00'01" E 310 feet`, "N 1 E 330 feet"])
  _ = enter(client, "9", 6, ["N 299.99 feet", "N 330.01 feet", "E 310 feet"])
}

pub const anns_description: Text = "Beginning at a stone; "
  + `thence along Smith's line N 45°30' E, a distance of 120.50 feet to a 1/2" iron rod; `
  + "THENCE with a curve to the right, chord S 10 E 200 feet; "
  + "Thence S 2 W along the road 4 chains 10 links, more or less; "
  + "thence West 330 feet to the beginning, containing 1.5 acres."

// Ann pastes deed 1, whose course 2 is unread, and Bo enters deed 2 by its calls.
pub fn set_up_neighbors() -> (TestClient, TestClient) {
  (ann, bo) = (add_abstractor("ann"), add_abstractor("bo"))
  expect paste(ann, "12", 40, anns_description).status() == 201
  expect enter(bo, "13", 1, ["N 10 W 200 feet", "N 2 E 270.60 feet"]).status() == 201
  (ann, bo)
}
