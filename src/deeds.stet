// The routes that enter, show and remove deeds, and type calls for their pasted courses.
import error
import sql
import server/db { Db, Page, Tx }
import server/http { Created, MaybeStaff, SignedIn }
import server/owned
import server/row
import server/row_ids { Id }
import server/verbs { Verbs }
import ./access { Deeds }
import ./books
import ./courses { Course }
import ./deed_replies { DeedRow, DeedSummary, ShownDeed }
import ./deed_requests { DeedFilter, NewDeed, TypedCall }
import ./pages

pub fn add_read_routes(edit router: http.Router<Text>) {
  router.read("GET /deeds", list_deeds)
  router.query("GET /deeds/:id", show_deed)
}

pub fn add_write_routes(edit router: http.Router<Text>) {
  router.change("DELETE /deeds/:id", remove_deed)
  router.change("PUT /deeds/:id/courses/:number", type_call)

  // There's room for the longest calls or description, even if every character is escaped.
  router.with(http.Options { max_body: 3_000_000, cpu: 2s }, group => {
    group.change("POST /deeds", add_deed)
  })
}

fn add_deed(caller: SignedIn<Text>, edit tx: Tx, new: NewDeed) -> Created<ShownDeed> {
  // Nothing is written until every course has been read, and success means that all were inserted.
  claim before Db.write { NewDeed.read(new) returned _ }
  claim before Tx.insert_all<access.Courses, sql.OneOwner, Course>(_, _, items, _) {
    items == new.read().courses
  }

  claim if succeeds { Tx.insert_all returned _ and Tx.insert_all.calls.size == 1 }
  claim never uses Db.write except [Tx.execute_one, Tx.insert_all]
  claim Tx.execute_one.calls.size <= 1

  contents = new.read()
  stored = row.required(tx.execute_one<DeedRow>("""
    insert into {access.own_deeds(caller)} (book, book_key, page, entered_by, opening)
    values ({new.book}, {books.key_of(new.book)}, {new.page}, {caller.id}, {contents.opening})
    returning *
    """))
  _ = tx.insert_all(access.own_courses(caller, stored.summary.id), contents.courses)
  Created(stored.with_courses(contents.courses))
}

fn list_deeds(
  _: SignedIn<Text>,
  filter: DeedFilter,
  paging: owned.Wanted<100>,
) -> Page<DeedSummary> {
  var rows = access.deeds()
  if filter.book is some(book) { rows = rows.where("book_key = {books.key_of(book)}") }
  if filter.page is some(page) { rows = rows.where("page = {page}") }
  if filter.unread is some(true) {
    rows =
      rows.where("id in (select course.deed_id from {access.courses()} where course.call is null)")
  }

  pages.fetch(paging, wanted => db.page<DeedSummary>(rows, "book_key, page, id", wanted))
}

fn show_deed(_: SignedIn<Text>, edit tx: Tx, id: Id<Deeds>) -> ShownDeed {
  stored = error.found(tx.find<DeedRow>(access.deeds(), id))
  stored.with_courses(
    tx.all<Course>("select * from {access.courses()} where deed_id = {id} order by number")
  )
}

fn type_call(
  user: MaybeStaff<Text>,
  edit tx: Tx,
  id: Id<Deeds>,
  number: Int,
  typed: TypedCall,
) -> ShownDeed {
  // It only saves the course that it fetched, with the typed call, among those that the caller may
  // change.
  claim never uses Db.write except [Tx.save]
  claim if succeeds { Tx.save returned _ }
  claim before Tx.save<access.Courses, sql.OneOwner, Course>(_, rows, fetched, saved) {
    Tx.one<Course>(_, _) returned some(fetched)
      and saved == fetched.typed(typed.call)
      and any access.changeable_courses(asking, deed_id) returned allowed {
        identical(asking, user) and deed_id == id and identical(rows, allowed)
      }
  }

  check_may_change(user, edit tx, id, verb: "change")
  course = error.found(tx.one<Course>("select * from {access.course(id.value, number)}"))
  tx.save(access.changeable_courses(user, id), course, course.typed(typed.call))
  show_deed(user.caller, edit tx, id)
}

fn remove_deed(user: MaybeStaff<Text>, edit tx: Tx, id: Id<Deeds>) {
  check_may_change(user, edit tx, id, verb: "remove")
  tx.must_change("delete from {access.changeable_deeds(user)} where id = {id}")
}

// Fails with 404 if there's no such deed, or else with 403 if the caller may not change it.
fn check_may_change(user: MaybeStaff<Text>, edit tx: Tx, id: Id<Deeds>, verb: Literal) {
  may_change = error.found(tx.one<Bool>("""
    select exists (select from {access.changeable_deeds(user)} where id = {id})
    from {access.deeds()} where id = {id}
    """))
  if not may_change {
    fail error.forbidden("only an admin can {verb} someone else's deed")
  }
}
