// The routes that enter, show and remove deeds, and type calls for their pasted courses.
import error
import json { Json }
import sql { Row }
import server/db { Db, Page, Tx }
import server/http { Created, MaybeStaff, SignedIn }
import server/owned
import server/row
import server/row_ids { Id }
import server/verbs { Verbs }
import ./access { Deeds }
import ./bearings { Azimuth }
import ./books { Book }
import ./courses { CallText, Contents, Course }
import ./distances { Distance }
import ./fields

pub fn add_read_routes(edit router: http.Router<Text>) {
  router.read("GET /deeds", list_deeds)
  router.query("GET /deeds/:id", show_deed)
}

pub fn add_write_routes(edit router: http.Router<Text>) {
  router.change("DELETE /deeds/:id", remove_deed)
  router.change("PUT /deeds/:id/courses/:number", type_call)

  // There's room for the longest calls or description, even if every character is escaped.
  router.with(http.Options { max_body: 3_000_000, cpu: 2s }, group => {
    group.change("POST /deeds", add_deed)
  })
}

type PageNumber = Int where 1 <= it
type CallTexts = List<CallText> where 1 <= it.size <= courses.max_courses

// Postgres can't store a NUL.
type Description = Text
  where it.char_count() <= 200_000 and not it.has(0),
    "can have up to 200,000 characters, and no NUL"

data NewDeed is Json {
  book: Book,
  page: PageNumber,
  calls: CallTexts? = none,
  description: Description? = none,
}

// A deed as it's listed. `book_key` is only read to page by.
data Heading is Row { id: Id<Deeds>, book: Text, page: Int, entered_by: Text, book_key: Text = "" }
Heading is Json { skip book_key }

data Stored is Row { heading: Heading, opening: Text? }

// A deed that was entered by its calls is shown without `opening`, `wording` and `is_typed`.
data Deed is Json {
  id: Id<Deeds>,
  book: Text,
  page: Int,
  entered_by: Text,
  opening: Text?,
  courses: List<ShownCourse>,
}

Deed is row_ids.Searchable { skip courses }

data ShownCourse {
  number: Int,
  call: Text?,
  azimuth: Azimuth?,
  distance: Distance?,
  wording: Text??,
  is_typed: Bool??,
}

ShownCourse is Json { writes_null = true }

fn shown(course: Course) -> ShownCourse {
  is_pasted = course.wording is not none
  ShownCourse {
    number: course.number,
    call: course.call,
    azimuth: course.azimuth,
    distance: course.distance,
    wording: if is_pasted { some(course.wording) } else { none },
    is_typed: if is_pasted { some(course.is_typed) } else { none },
  }
}

fn Stored.with_courses(self, rows: [Course]) -> Deed {
  Deed {
    id: @heading.id,
    book: @heading.book,
    page: @heading.page,
    entered_by: @heading.entered_by,
    opening: @opening,
    courses: rows.map(course => shown(course)),
  }
}

fn NewDeed.read(self) -> Contents {
  claim if (@calls is none) == (@description is none) { fails }
  claim if @description is none and @calls is some(texts) {
    if courses.read_calls(texts) succeeds {
      succeeds and result == courses.read_calls(texts)
    } else {
      fails
    }
  }

  claim if @calls is none and @description is some(text) {
    if courses.read_description(text) succeeds {
      succeeds and result == courses.read_description(text)
    } else {
      fails
    }
  }

  match (@calls, @description) {
    (some(texts), none) => courses.read_calls(texts)
    (none, some(text)) => courses.read_description(text)
    else => fail error.with_field(error.bad_request("send either these or a description"), "calls")
  }
}

fn add_deed(caller: SignedIn<Text>, edit tx: Tx, new: NewDeed) -> Created<Deed> {
  // Nothing is written until every course has been read, and success means that all were inserted.
  claim before Db.write { NewDeed.read(new) returned _ }
  claim before Tx.insert_all<access.Courses, sql.OneOwner, Course>(_, _, items, _) {
    items == new.read().courses
  }

  claim if succeeds { Tx.insert_all returned _ and Tx.insert_all.calls.size == 1 }
  claim never uses Db.write except [Tx.execute_one, Tx.insert_all]
  claim Tx.execute_one.calls.size <= 1

  contents = new.read()
  stored = row.required(tx.execute_one<Stored>("""
    insert into {access.own_deeds(caller)} (book, book_key, page, entered_by, opening)
    values ({new.book}, {books.key_of(new.book)}, {new.page}, {caller.id}, {contents.opening})
    returning *
    """))
  _ = tx.insert_all(access.own_courses(caller, stored.heading.id), contents.courses)
  Created(stored.with_courses(contents.courses))
}

data Listing is http.Query { book: Book? = none, page: PageNumber? = none, unread: Bool? = none }

fn list_deeds(_: SignedIn<Text>, listing: Listing, paging: owned.Wanted<100>) -> Page<Heading> {
  var rows = access.deeds()
  if listing.book is some(book) { rows = rows.where("book_key = {books.key_of(book)}") }
  if listing.page is some(page) { rows = rows.where("page = {page}") }
  if listing.unread is some(true) {
    rows =
      rows.where("id in (select course.deed_id from {access.courses()} where course.call is null)")
  }

  db.page<Heading>(rows, "book_key, page, id", paging.page()) catch e {
    fail fields.blame(e, "after")
  }
}

fn show_deed(_: SignedIn<Text>, edit tx: Tx, id: Id<Deeds>) -> Deed {
  stored = error.found(tx.find<Stored>(access.deeds(), id))
  stored.with_courses(
    tx.all<Course>("select * from {access.courses()} where deed_id = {id} order by number")
  )
}

data Typed is Json { call: CallText }

fn type_call(
  user: MaybeStaff<Text>,
  edit tx: Tx,
  id: Id<Deeds>,
  number: Int,
  typed: Typed,
) -> Deed {
  // It only saves the course that it fetched, with the typed call, among those that the caller may
  // change.
  claim never uses Db.write except [Tx.save]
  claim if succeeds { Tx.save returned _ }
  claim before Tx.save<access.Courses, sql.OneOwner, Course>(_, rows, fetched, saved) {
    Tx.one<Course>(_, _) returned some(fetched)
      and saved == fetched.typed(typed.call)
      and any access.changeable_courses(asking, deed_id) returned allowed {
        identical(asking, user) and deed_id == id and identical(rows, allowed)
      }
  }

  _ = error.found(tx.find<Heading>(access.deeds(), id))
  if tx.find<Heading>(access.changeable_deeds(user), id) is none {
    fail error.forbidden("only an admin can change someone else's deed")
  }

  course = error.found(
    tx.one<Course>("select * from {access.courses()} where deed_id = {id} and number = {number}")
  )
  tx.save(access.changeable_courses(user, id), course, course.typed(typed.call))
  show_deed(user.caller, edit tx, id)
}

fn remove_deed(user: MaybeStaff<Text>, edit tx: Tx, id: Id<Deeds>) {
  _ = error.found(tx.find<Heading>(access.deeds(), id))
  removed =
    tx.execute_one<Int>("delete from {access.changeable_deeds(user)} where id = {id} returning id")
  if removed is none {
    fail error.forbidden("only an admin can remove someone else's deed")
  }
}
