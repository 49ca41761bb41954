// Names the field that's at fault in a library's refusal, since a library doesn't know our names.
import error { Error }

// This is for a call in which only `field` could cause a 400. Other failures are left as they are.
pub fn blame(failure: Error, field: Str) -> Error {
  if failure.status == 400 { error.with_field(failure, field) } else { failure }
}

// This is for a call that checks an account's name or its passwords.
pub fn blame_account(
  failure: Error,
  password: Str = "password",
  new_password: Str = "password",
) -> Error {
  match failure.server_kind() {
    :bad_name | :name_size | :name_taken => error.with_field(failure, "name")
    :weak_password => error.with_field(failure, new_password)
    // A login's 401 doesn't say whether the name or the password was wrong.
    :bad_password if failure.status != 401 => error.with_field(failure, password)
    else => failure
  }
}
