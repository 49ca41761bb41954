// Helps a refusal to name the request's field that's at fault. A library or the database can't,
// since it doesn't know our names.
import error { Error }

// Postgres refuses a text with a NUL. The type of a field that's stored tests for one first.
pub fn is_storable(text: Str) -> Bool { not text.has(0) }

// This is for a call in which only `field` could cause a 400. Other failures are left as they are.
pub fn blame(failure: Error, field: Str) -> Error {
  if failure.status == 400 { error.with_field(failure, field) } else { failure }
}

// This is for a call that checks an account's name or its passwords. A password that's wrong is
// blamed on `password_field`, and one that's too weak on `new_password_field`.
pub fn blame_account(
  failure: Error,
  password_field: Str = "password",
  new_password_field: Str = "password",
) -> Error {
  match failure.server_kind() {
    :bad_name | :name_size | :name_taken => error.with_field(failure, "name")
    :weak_password => error.with_field(failure, new_password_field)
    // A login's 401 doesn't say whether the name or the password was wrong.
    :bad_password if failure.status != 401 => error.with_field(failure, password_field)
    else => failure
  }
}
