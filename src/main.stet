// Stores the courses of recorded deeds, and searches them by bearing and distance. Any number of
// copies can share the database. NOTES.md lists the rules that must always hold.

import cores
import settings
import system
import server/api_keys_sql
import server/config
import server/db { Db }
import server/http
import server/members
import server/session { Sessions }
import server/session_sql
import server/tables
import ./access
import ./accounts
import ./adjoiners
import ./database
import ./deeds
import ./script_keys
import ./searches

// Every route is added by one of the two functions below.
claim never uses http.Router.adds except [add_session_routes, add_script_routes]
claim never uses http.Router.with except [add_session_routes, add_script_routes]

// These are the app's only writes, apart from what the library does for accounts and keys.
claim never uses Db.write except [
  deeds.add_deed,
  deeds.type_call,
  deeds.remove_deed,
  searches.add_search,
  searches.remove_search,
]

// An admin's right to disable or enable others is the only exception to the library's rule of rank.
claim never uses members.allowed_by_app except [access.permission_over]
claim never uses members.disable except [accounts.disable]

// Courses are only written with their deed, or when a call is typed. The database removes them with
// their deed.
claim never uses tables.OfParent.under except [
  access.courses,
  access.own_courses,
  access.changeable_courses,
]

claim never uses tables.OfParent.whole
claim never uses tables.Under.writable except [access.own_courses, access.changeable_courses]
claim never uses tables.Under.by_anyone
claim never uses tables.Under.mine
claim never uses access.own_courses except [deeds.add_deed]
claim never uses access.changeable_courses except [deeds.type_call]

// Of these, only `changeable_deeds` can change someone else's deed.
claim never uses tables.Shared.rows except [
  access.deeds,
  access.courses,
  access.own_deeds,
  access.changeable_deeds,
]

claim never uses tables.Shared.whole except [access.Deeds.column]

// Searches are only reached as the caller's own.
claim never uses tables.OfMember.writable except [access.own_searches]
claim never uses tables.OfMember.readable
claim never uses tables.OfMember.as_parents
claim never uses tables.OfMember.whole except [access.Searches.column]

fn add_routes(edit router: http.Router<Text>) {
  add_session_routes(edit router)
  add_script_routes(edit router)
}

fn add_session_routes(edit router: http.Router<Text>) {
  // None of these routes accepts a key.
  claim before http.Router.with(_, options, _) { options.caller_kinds.is_empty() }

  accounts.add_routes(edit router)
  script_keys.add_routes(edit router)
  deeds.add_write_routes(edit router)
  router.health("/healthz", () => true)
}

fn add_script_routes(edit router: http.Router<Text>) {
  // A key can save and remove searches, and change nothing else.
  claim before http.Router.adds(_, route, _) {
    not route.writes or route.text == "POST /searches" or route.text == "DELETE /searches/:id"
  }

  claim never uses Db.write except [searches.add_search, searches.remove_search]
  claim never uses access.own_deeds
  claim never uses access.changeable_deeds
  claim never uses api_keys_sql.add

  router.with(access.accepts_keys, group => {
    deeds.add_read_routes(edit group)
    searches.add_routes(edit group)
    adjoiners.add_routes(edit group)
  })
}

fn main() {
  system.private_file_modes()
  host = settings.host("HOST") else "127.0.0.1"
  port = settings.port("PORT") else 8080
  http_config = http.Config { max_body: 65_536, staff_role: access.admin_role }

  // Check the settings first, since a migration can't be undone.
  http_config.validate(host)

  var opened = db.open_from_settings(db.all_serializable())
  opened.migrate<database.Migrations>()
  with Db = opened {
    members.add_admin_from_env("ADMIN_NAME", "ADMIN_PASSWORD", database.accounts, access.admin_role)
  }

  cores.each(config.core_count(port), _ => {
    with Db = opened, Sessions = session_sql.in_db() {
      http.serve(host, port, http_config, access.sign_in, http.json_errors, add_routes)
    }
  })
}
