// Fetches the page of a list that a request asks for by its `limit` and `after`.
import error
import server/db { Page, PageRequest }
import server/owned
import ./fields

// A library refuses a bad `after` without naming it, so every list is fetched through this.
pub fn fetch<T: Owned, most>(
  paging: owned.Wanted<most>,
  list: fn(PageRequest) -> Page<T> fails error.Error,
) -> Page<T> {
  list(paging.page()) catch e { fail fields.blame(e, "after") }
}
