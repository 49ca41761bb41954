// What a script's key may do, and when it ends.
import server/scenarios { kill, start }
import ./helpers {
  add_abstractor, add_key, count_rows, enter, enter_north_lines, logged_in, new_account,
  north_lines, rows_of, save, script_with, with_server,
}

with scenarios

test "a script saves and runs its abstractor's searches, and nobody else's" {
  with_server(() => {
    (ann, bo) = (add_abstractor("ann"), add_abstractor("bo"))
    enter_north_lines(bo)
    script = script_with(add_key(ann, "ann's password"))
    for path in [save(ann, north_lines), save(script, north_lines)] {
      expect script.get("{path}/courses").int_at("items.size") == 4
      expect rows_of(script.get("{path}/courses.csv")).size == 5
    }

    expect script.get("/deeds/1").status() == 200
    expect script.get("/deeds/1/courses/1/adjoiners").status() == 200
    expect script.get("{save(bo, north_lines)}/courses").status() == 404
  })
}

test "a key can't change deeds, keys or accounts, even if it's an admin's" {
  with_server(() => {
    admin = logged_in("admin")
    id = enter(admin, "1", 1, ["N 1 foot"]).int_at("id")
    key = add_key(admin, "admin's password")
    script = script_with(key)
    expect enter(script, "1", 2, ["N 1 foot"]).status() == 401
    expect script.delete("/deeds/{id}").status() == 401
    expect add_key(script, "admin's password").status() == 401
    expect script.delete("/keys/{key.text_at("id")}").status() == 401
    expect script.post("/abstractors", new_account("bo")).status() == 401
    expect count_rows() == [["1", "1"]]
  })
}

test "a key needs the password, and is shown only once" {
  with_server(() => {
    ann = add_abstractor("ann")
    expect add_key(ann, "a guess at it").status() == 403
    key = add_key(ann, "ann's password")
    listed = ann.get("/keys")
    expect listed.int_at("items.size") == 1 and not listed.contains(key.text_at("key"))
    expect add_abstractor("bo").delete("/keys/{key.text_at("id")}").status() == 404
  })
}

type KeyEnding = revoked | new_password | disabled

test "a key ends when it's revoked, or its abstractor is disabled or has a new password" {
  with_server(() => {
    ann = add_abstractor("ann")
    key = add_key(ann, "ann's password")
    expect script_with(key).get("/searches").status() == 200
    _ = match each(KeyEnding.all) {
      :revoked => ann.delete("/keys/{key.text_at("id")}")
      :new_password =>
        ann.post("/password", `{"old_password":"ann's password","new_password":"metes and bounds"}`)
      :disabled => logged_in("admin").post("/abstractors/{key.text_at("creator")}/disable", "")
    }

    expect script_with(key).get("/searches").status() == 401
  })
}

test "a key that has ended doesn't come back with its abstractor" {
  with_server(() => {
    (ann, admin) = (add_abstractor("ann"), logged_in("admin"))
    key = add_key(ann, "ann's password")
    for action in ["disable", "enable"] {
      expect admin.post("/abstractors/{key.text_at("creator")}/{action}", "").status() == 204
    }

    expect script_with(key).get("/searches").status() == 401
  })
}

test "a revoked key can't repeat a request, even after a restart, and other keys still work" {
  with_server(() => {
    ann = add_abstractor("ann")
    (key, spare) = (add_key(ann, "ann's password"), add_key(ann, "ann's password"))
    script = script_with(key).with_header("idempotency-key", "k")
    expect script.post("/searches", north_lines).status() == 201
    expect ann.delete("/keys/{key.text_at("id")}").status() == 204
    expect script.post("/searches", north_lines).status() == 401
    kill()
    start([])
    expect script.post("/searches", north_lines).status() == 401
    expect script_with(spare).get("/searches").int_at("items.size") == 1
  })
}
