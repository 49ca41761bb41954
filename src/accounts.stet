// Abstractors' accounts and sessions. Nobody signs up, since an admin adds them.
import json { Json }
import server/account { Password }
import server/db { Tx }
import server/http { Anyone, NoLimit, Request, Response, SignedIn, Staff }
import server/members { Member, PasswordHash }
import server/members_sql
import server/verbs { Verbs }
import ./access
import ./database
import ./fields

pub fn add_routes(edit router: http.Router<Text>) {
  router.write("POST /logout", log_out)
  router.read("GET /abstractors", list_abstractors)
  router.change("POST /abstractors/:id/disable", disable)
  router.change("POST /abstractors/:id/enable", enable)

  // These hash a password, so they get a longer time limit.
  router.with(members.slow, group => {
    group.write("POST /login", log_in)
    group.write("POST /password", change_password)
    group.change_after("POST /abstractors", hash_first_password, add_abstractor)
  })
}

// The library slows down anyone who guesses passwords.
fn log_in(_: Anyone<NoLimit>, request: Request) -> Response {
  members.log_in_by_name(request, database.accounts) catch e { fail fields.blame_account(e) }
}

fn log_out(caller: SignedIn<Text>, request: Request) -> Response {
  members.log_out(request, caller, database.accounts)
}

data PasswordChange is Json { old_password: Password, new_password: Password }

// This ends all of the caller's sessions, and replies with the token of a new one.
fn change_password(caller: SignedIn<Text>, request: Request, change: PasswordChange) -> Response {
  members.new_password(
    request,
    caller,
    change.old_password,
    change.new_password,
    database.accounts,
    (_, member) => member.to_response(),
  ) catch e {
    fail fields.blame_account(e, password_field: "old_password", new_password_field: "new_password")
  }
}

data NewAbstractor is Json { name: Text, password: Text }
data Hashed { name: Text, password: PasswordHash }

fn hash_first_password(_: Staff<Text>, take _key: http.CallKey, new: NewAbstractor) -> Hashed {
  password = members.hash_password(new.password, database.accounts) catch e {
    fail fields.blame_account(e)
  }

  Hashed { name: new.name, password }
}

fn add_abstractor(_: Staff<Text>, edit tx: Tx, new: Hashed) -> Response {
  added = members.add_account(edit tx, new.name, new.password, database.accounts) catch e {
    fail fields.blame_account(e)
  }

  added.to_member().to_response(201)
}

// This is what `Member.to_response` sends. A Member's own JSON is its saved form, with other names.
data Abstractor {
  id: Text,
  name: Text,
  role: Int,
  disabled: Bool,
  invited: Bool,
  guest: Bool,
  unconfirmed: Bool,
}

fn abstractor_of(member: Member) -> Abstractor {
  Member { id, name, role, disabled, invited, guest, unconfirmed } = member
  Abstractor { id, name, role, disabled, invited, guest, unconfirmed }
}

data Abstractors is Json { items: List<Abstractor> }

fn list_abstractors(_: Staff<Text>) -> Abstractors {
  Abstractors { items: members_sql.list().items.map(member => abstractor_of(member)) }
}

fn disable(admin: Staff<Text>, edit tx: Tx, id: Str) {
  claim before members.disable(_, disabled, _, _) { disabled != admin.id }

  members.disable(edit tx, id, access.permission_over(admin, id), database.accounts)
}

fn enable(admin: Staff<Text>, edit tx: Tx, id: Str) {
  members.enable(edit tx, id, access.permission_over(admin, id), database.accounts)
}
