// Who is calling, and which rows they may reach.
import server/auth
import server/http
import server/members_sql
import ./database

// An abstractor's role is 0.
pub const admin_role = 1

pub fn sign_in(request: http.SignInRequest) -> auth.SignIn<Text> {
  members_sql.identify_caller(request, database.accounts)
}
