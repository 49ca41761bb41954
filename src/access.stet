// Who is calling, and which rows they may reach.
import error
import sql
import server/api_keys_sql
import server/auth
import server/http { MaybeStaff, SignedIn, Staff }
import server/members
import server/members_sql
import server/row_ids
import server/tables
import ./database

// An abstractor's role is 0.
pub const admin_role = 1

// A script's key works only on the routes that are under these options. It acts there as its
// abstractor, and never as an admin.
pub const accepts_keys: http.Options = http.Options { caller_kinds: ["_", "key"] }

// A bearer token is either a script's key or a session's.
pub fn sign_in(request: http.SignInRequest) -> auth.SignIn<Text> {
  by_key = api_keys_sql.by_api_key(request.bearer(), members_sql.account_of)
  if by_key is :unknown { members_sql.identify_caller(request, database.accounts) } else { by_key }
}

// ## Accounts

// An admin may disable or enable anyone else, including another admin. That always leaves one,
// since the library keeps a change's caller from being disabled until it commits, or else fails it.
pub fn permission_over(admin: Staff<Text>, id: Str) -> members.Permission {
  claim succeeds == (id != admin.id)

  if id == admin.id { fail error.forbidden(code: "outranked") }
  members.allowed_by_app()
}

// ## Deeds
// They're public records, so every abstractor reads them all.

pub type Deeds {}

Deeds is tables.Shared {
  name = "deed"
  fixed = ["entered_by", "opening"]
}

pub Deeds is row_ids.Table {
  Key = Int
  fn column() -> row_ids.Column { Deeds.whole().ids_in("id") }
}

pub type Courses {}

Courses is tables.OfParent {
  Parent = Deeds
  name = "course"
  parent_column = "deed_id"
  fixed = ["deed_id", "number", "wording"]
}

pub fn deeds() -> sql.Rows<Deeds> {
  claim any sql.Writable<Deeds, sql.Everyone>.read_only(_) returned rows { identical(result, rows) }

  Deeds.rows().read_only()
}

pub fn courses() -> sql.Rows<Courses> { Courses.under(Deeds.rows().as_parents()).readable() }

pub fn course(deed_id: Int, number: Int) -> sql.Rows<Courses> {
  courses().where("deed_id = {deed_id} and number = {number}")
}

pub fn own_deeds(caller: SignedIn<Text>) -> sql.Writable<Deeds, sql.Everyone> {
  Deeds.rows().restrict_to("entered_by = {caller.id}")
}

pub fn own_courses(caller: SignedIn<Text>, deed_id: row_ids.Id<Deeds>) -> sql.Writable<Courses> {
  Courses.under(own_deeds(caller).as_parents()).writable().under_parent(deed_id)
}

// An admin may remove anyone's deed, or type a call for it.
pub fn changeable_deeds(user: MaybeStaff<Text>) -> sql.Writable<Deeds, sql.Everyone> {
  claim if user.staff is none {
    any own_deeds(caller) returned rows { caller.id == user.caller.id and identical(result, rows) }
  }

  if user.staff is none { own_deeds(user.caller) } else { Deeds.rows() }
}

pub fn changeable_courses(
  user: MaybeStaff<Text>,
  deed_id: row_ids.Id<Deeds>,
) -> sql.Writable<Courses> {
  claim never uses tables.Shared.rows except [changeable_deeds]
  claim never uses own_deeds except [changeable_deeds]
  claim before changeable_deeds(asking) { identical(asking, user) }

  Courses.under(changeable_deeds(user).as_parents()).writable().under_parent(deed_id)
}

// ## Searches
// They show what an abstractor is working on, so not even an admin reads another's.

pub type Searches {}

Searches is tables.OfMember {
  name = "search"
  member_column = "owner_id"
}

pub Searches is row_ids.Table {
  Key = Int
  fn column() -> row_ids.Column { Searches.whole().ids_in("id") }
}

pub fn own_searches(caller: SignedIn<Text>) -> sql.Writable<Searches> {
  claim before tables.OfMember.writable(owner, _) {
    any SignedIn<Text>.owner(asking) returned own {
      asking.id == caller.id and identical(owner, own)
    }
  }

  Searches.writable(caller.owner())
}
