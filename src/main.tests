// These tests run the real server beside an empty database, on a simulated network and clock.
import json
import keys { FakeKeys }
import server/db { Schema }
import server/scenarios { Reply, TestClient, anonymous, as_user }
import server/test_db

with scenarios

// The test database accepts any client, so its password is empty.
with Keys, KeyChecks = FakeKeys.with_keys([("DATABASE_URL", "".bytes)])

fn with_server(scene: fn()) {
  settings: [Str] = ["ADMIN_NAME=admin", "ADMIN_PASSWORD=admin's password"]
  test_db.run(main, database.Migrations.steps, settings: settings, scene)
}

fn log_in(name: Str, password: Str) -> Reply {
  anonymous().post("/login", json.object().text("name", name).text("password", password).finish())
}

fn logged_in(name: Str) -> TestClient {
  as_user(name).with_login(log_in(name, "{name}'s password"))
}

fn new_account(name: Str) -> Text {
  json.object().text("name", name).text("password", "{name}'s password").finish()
}

fn add_abstractor(name: Str) -> TestClient {
  expect logged_in("admin").post("/abstractors", new_account(name)).status() == 201
  logged_in(name)
}

// ## Accounts

test "the first admin logs in with the password from the settings" {
  with_server(() => {
    expect log_in("admin", "admin's password").int_at("role") == 1
    expect log_in("admin", "a guess at it").status() == 401
  })
}

test "only an admin adds and lists abstractors" {
  with_server(() => {
    (ann, admin) = (add_abstractor("ann"), logged_in("admin"))
    expect ann.post("/abstractors", new_account("bo")).status() == 403
    expect anonymous().post("/abstractors", new_account("bo")).status() == 401
    expect ann.get("/abstractors").status() == 403
    expect admin.post("/abstractors", new_account("ann")).status() == 409
    expect admin.get("/abstractors").int_at("items.size") == 2
  })
}

test "a disabled abstractor is shut out until they're enabled" {
  with_server(() => {
    admin = logged_in("admin")
    id = admin.post("/abstractors", new_account("ann")).text_at("id")
    ann = logged_in("ann")
    expect ann.post("/abstractors/{id}/disable", "").status() == 403
    expect admin.post("/abstractors/{id}/disable", "").status() == 204
    expect ann.post("/logout", "").status() == 401
    expect log_in("ann", "ann's password").status() == 403
    expect admin.post("/abstractors/{id}/enable", "").status() == 204
    expect logged_in("ann").post("/logout", "").status() == 204
  })
}

test "a new password ends the old one and its sessions" {
  with_server(() => {
    ann = add_abstractor("ann")
    change = `{"old_password":"ann's password","new_password":"metes and bounds"}`
    expect ann.post("/password", change).status() == 200
    expect ann.post("/logout", "").status() == 401
    expect log_in("ann", "ann's password").status() == 401
    expect log_in("ann", "metes and bounds").status() == 200
  })
}
