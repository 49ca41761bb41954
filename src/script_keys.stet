// The routes by which an abstractor makes, lists and revokes keys for their scripts.
import json { Json }
import server/account { Password }
import server/api_keys_sql { Key }
import server/auth
import server/db { Page, Tx }
import server/http { Request, Response, SignedIn }
import server/idempotency_sql
import server/members
import server/members_sql
import server/owned
import server/verbs { Verbs }
import ./database
import ./fields
import ./pages

pub fn add_routes(edit router: http.Router<Text>) {
  router.with(members.slow, group => group.write("POST /keys", add_key))
  router.read("GET /keys", list_keys)
  router.change("DELETE /keys/:id", revoke_key)
}

data NewKey is Json { label: Text, password: Password }

// A key outlasts the session that makes it, so this asks for the password. The key is only ever
// shown in this reply.
fn add_key(caller: SignedIn<Text>, request: Request, new: NewKey) -> Response {
  members.confirm_caller(request, caller, new.password, database.accounts) catch e {
    fail fields.blame_account(e)
  }

  idempotency_sql.write(request, caller, tx => {
    token = auth.new_prefixed_token("key_")
    options = api_keys_sql.Options { sessions: database.accounts.sessions() }
    key = api_keys_sql.add(edit tx, caller, new.label, token, options, :member) catch e {
      fail fields.blame(e, "label")
    }

    http.json(201, json.encode(key)).with_token("key", token)
  })
}

fn list_keys(caller: SignedIn<Text>, paging: owned.Wanted<100>) -> Page<Key> {
  pages.fetch(paging, wanted => api_keys_sql.list(caller.owner(), wanted, members_sql.account_of))
}

fn revoke_key(caller: SignedIn<Text>, edit tx: Tx, id: Str) {
  api_keys_sql.revoke(edit tx, caller.owner(), id)
}
