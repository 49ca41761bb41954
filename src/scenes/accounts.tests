// Logging in, and how admins add, disable and enable people.
import tasks
import server/scenarios { Reply, TestClient, anonymous, as_user, start }
import ./helpers {
  add_abstractor, add_key, all_of, enter, id_of, log_in, logged_in, new_account, north_lines, save,
  script_with, with_server,
}

with scenarios

// ## Accounts

test "the first admin logs in with the password from the settings" {
  with_server(() => {
    expect log_in("admin", "admin's password").int_at("role") == 1
    expect log_in("admin", "a guess at it").status() == 401
  })
}

test "only an admin adds and lists abstractors" {
  with_server(() => {
    (ann, admin) = (add_abstractor("ann"), logged_in("admin"))
    expect ann.post("/abstractors", new_account("bo")).status() == 403
    expect anonymous().post("/abstractors", new_account("bo")).status() == 401
    expect ann.get("/abstractors").status() == 403
    expect admin.post("/abstractors", new_account("ann")).status() == 409
    expect admin.get("/abstractors").int_at("items.size") == 2
  })
}

test "a disabled abstractor is shut out until they're enabled" {
  with_server(() => {
    admin = logged_in("admin")
    id = admin.post("/abstractors", new_account("ann")).text_at("id")
    ann = logged_in("ann")
    expect ann.post("/abstractors/{id}/disable", "").status() == 403
    expect admin.post("/abstractors/{id}/disable", "").status() == 204
    expect ann.post("/logout", "").status() == 401
    expect log_in("ann", "ann's password").status() == 403
    expect admin.post("/abstractors/{id}/enable", "").status() == 204
    expect logged_in("ann").post("/logout", "").status() == 204
  })
}

test "the list shows an abstractor as adding them did, and says when they're disabled" {
  with_server(() => {
    admin = logged_in("admin")
    added = admin.post("/abstractors", new_account("ann"))
    expect admin.get("/abstractors").json_at("items.1") == added.body
    _ = admin.post("/abstractors/{added.text_at("id")}/disable", "")
    expect admin.get("/abstractors").json_at("items.1.disabled") == "true"
  })
}

test "logging out ends just that session, and not a key that it made" {
  with_server(() => {
    (first, second) = (add_abstractor("ann"), logged_in("ann"))
    script = script_with(add_key(second, "ann's password"))
    expect second.post("/logout", "").status() == 204
    expect second.get("/deeds").status() == 401
    expect first.get("/deeds").status() == 200 and script.get("/deeds").status() == 200
  })
}

test "a new password ends the old one and its sessions" {
  with_server(() => {
    ann = add_abstractor("ann")
    change = `{"old_password":"ann's password","new_password":"metes and bounds"}`
    expect ann.post("/password", change).status() == 200
    expect ann.post("/logout", "").status() == 401
    expect log_in("ann", "ann's password").status() == 401
    expect log_in("ann", "metes and bounds").status() == 200
  })
}

// ## Admins

// Restarts the server with `name` as the admin in its settings.
fn start_with_admin(name: Str) {
  start(["ADMIN_NAME={name}", "ADMIN_PASSWORD={name}'s password"])
}

test "a departed admin is shut out by the next one, until they're enabled" {
  with_server(() => {
    start_with_admin("first")
    (first, id) = (logged_in("first"), id_of("first"))
    script = script_with(add_key(first, "first's password"))
    deed = enter(first, "1", 1, ["N 1 foot"])
    search = save(first, north_lines)

    start_with_admin("second")
    second = logged_in("second")
    expect second.post("/abstractors/{id}/disable", "").status() == 204
    expect first.get("/deeds").status() == 401 and script.get("/deeds").status() == 401
    refused = log_in("first", "first's password")
    expect refused.status() == 403 and refused.text_at("code") == "shut_out"
    listed = second.get("/abstractors")
    expect listed.text_at("items.1.name") == "first"
      and listed.json_at("items.1.disabled") == "true"
    expect second.get("/deeds/{deed.int_at("id")}").body == deed.body

    start_with_admin("first")
    expect log_in("first", "first's password").status() == 403

    expect second.post("/abstractors/{id}/enable", "").status() == 204
    expect logged_in("first").get("/abstractors").status() == 200
    expect logged_in("first").get(search).status() == 200
    expect first.get("/deeds").status() == 401 and script.get("/deeds").status() == 401
  })
}

test "an admin can't disable themselves, and nor can an abstractor or a key disable them" {
  with_server(() => {
    start_with_admin("second")
    (ann, second, first_id) = (add_abstractor("ann"), logged_in("second"), id_of("admin"))
    script = script_with(add_key(second, "second's password"))
    for action in ["disable", "enable"] {
      expect second.post("/abstractors/{id_of("second")}/{action}", "").status() == 403
      expect ann.post("/abstractors/{first_id}/{action}", "").status() == 403
      expect script.post("/abstractors/{first_id}/{action}", "").status() == 401
      expect second.post("/abstractors/nobody/{action}", "").status() == 404
    }

    expect all_of(second, "/abstractors", "disabled") == ["false", "false", "false"]
    expect script.get("/deeds").status() == 200
  })
}

// Ann is an abstractor, and the others are admins.
type Person = admin | second | third | ann
type Action = disable | enable
data Attempt { by: Person, action: Action, on: Person }
type Attempts = List<Attempt> where it.size <= 6

// Someone's id, and their latest session and key.
data Account { id: Text, session: TestClient, script: TestClient }

fn account_of(person: Person) -> Account {
  session = logged_in(person.name)
  key = add_key(session, "{person.name}'s password")
  Account { id: key.text_at("creator"), session, script: script_with(key) }
}

// Returns an account for each Person.
fn set_up_office() -> List<Account> {
  for name in ["second", "third"] { start_with_admin(name) }
  _ = add_abstractor("ann")
  Person.all.map(person => account_of(person))
}

fn Attempt.send(self, office: [Account]) -> Reply {
  office[Int(@by)].session.post("/abstractors/{office[Int(@on)].id}/{@action.name}", "")
}

// Makes each attempt on the server and on a plain list of who's disabled, and compares them.
fn compare_with_model(attempts: [Attempt]) {
  var office = set_up_office(), is_disabled = [false; 4], ended = List<TestClient>()
  for attempt in attempts {
    (by, on) = (Int(attempt.by), Int(attempt.on))
    expected = if is_disabled[by] {
      401
    } else if attempt.by is :ann or by == on {
      403
    } else {
      204
    }

    expect attempt.send(office).status() == expected
    if expected == 204 {
      if attempt.action is :disable { ended.extend([office[on].session, office[on].script]) }
      if attempt.action is :enable and is_disabled[on] { office[on] = account_of(attempt.on) }
      is_disabled[on] = attempt.action is :disable
    }

    for client in ended { expect client.get("/deeds").status() == 401 }
    for at, person in Person.all {
      if is_disabled[at] {
        expect log_in(person.name, "{person.name}'s password").status() == 403
      } else {
        expect office[at].script.get("/deeds").status() == 200
        expect office[at].session.get("/abstractors").status()
          == if person is :ann { 403 } else { 200 }
      }
    }

    expect is_disabled[..3].has(false)
  }
}

test "any admin disables or enables anyone else, and a disabled one stays out" (
  attempts: Attempts,
) {
  set_time_limit(5m)
  with_server(() => compare_with_model(attempts))
}

test "admins who disable one another at the same moment never all succeed" {
  set_time_limit(5m)
  with_server(() => {
    office = set_up_office()
    ring = Person.all[..each(2, 3)]
    statuses = simulate(only: [], () => tasks.map_index(ring.size, at => {
      Attempt { by: ring[at], action: :disable, on: ring[(at + 1) % ring.size] }.send(office)
        .status()
    }))

    expect statuses.has(204) and statuses.has(401)
    for at, status in statuses {
      target = ring[(at + 1) % ring.size].name
      if status == 204 {
        expect log_in(target, "{target}'s password").status() == 403
      } else {
        expect status == 401 and logged_in(target).get("/abstractors").status() == 200
      }
    }
  })
}

test "no session or key that an admin gets while they're being disabled outlasts that" {
  set_time_limit(5m)
  with_server(() => {
    office = set_up_office()
    leaver = office[Int(Person.admin)].session
    change = `{"old_password":"admin's password","new_password":"metes and bounds"}`
    route = each("/login", "/keys", "/password")
    replies = simulate(only: [], () => tasks.map_index(2, at => {
      if at == 0 {
        return Attempt { by: :second, action: :disable, on: :admin }.send(office)
      }

      match route {
        "/login" => log_in("admin", "admin's password")
        "/keys" => add_key(leaver, "admin's password")
        else => leaver.post(route, change)
      }
    }))

    expect replies[0].status() == 204
    if replies[1].status() >= 400 { return }
    late = if route == "/keys" {
      script_with(replies[1])
    } else {
      as_user("late").with_login(replies[1])
    }

    expect late.get("/deeds").status() == 401
    expect Attempt { by: :second, action: :enable, on: :admin }.send(office).status() == 204
    expect late.get("/deeds").status() == 401
  })
}
