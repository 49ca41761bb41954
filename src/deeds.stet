// The routes that enter, show and remove deeds.
import error
import json { Json }
import sql { Row }
import server/db { Db, Page, Tx }
import server/http { Created, MaybeStaff, SignedIn }
import server/owned
import server/row
import server/row_ids { Id }
import server/verbs { Verbs }
import ./access { Deeds }
import ./bearings { Azimuth }
import ./books { Book }
import ./calls
import ./distances { Distance }
import ./grammar

pub fn add_read_routes(edit router: http.Router<Text>) {
  router.read("GET /deeds", list_deeds)
  router.query("GET /deeds/:id", show_deed)
}

pub fn add_write_routes(edit router: http.Router<Text>) {
  router.change("DELETE /deeds/:id", remove_deed)

  // There's room for the longest calls, even if every character is escaped.
  router.with(http.Options { max_body: 3_000_000, cpu: 2s }, group => {
    group.change("POST /deeds", add_deed)
  })
}

type PageNumber = Int where 1 <= it
type CallText = Text where it.char_count() <= 200
type CallTexts = List<CallText> where 1 <= it.size <= 2_000

data NewDeed is Json { book: Book, page: PageNumber, calls: CallTexts }

// Courses are numbered from 1, in the deed's order.
data Course is Json, Row { number: Int, call: Text, azimuth: Azimuth, distance: Distance }

// A deed without its courses. `book_key` is only read to page by.
data Heading is Row { id: Id<Deeds>, book: Text, page: Int, entered_by: Text, book_key: Text = "" }
Heading is Json { skip book_key }

data Deed is Json { id: Id<Deeds>, book: Text, page: Int, entered_by: Text, courses: List<Course> }
Deed is row_ids.Searchable { skip courses }

fn Heading.with_courses(self, take courses: List<Course>) -> Deed {
  Deed { id: @id, book: @book, page: @page, entered_by: @entered_by, courses }
}

spec fn Course.is_read_from(self, text: Str, at: Int) -> Bool {
  @number == at + 1
    and @call == text
    and any cut: Size { grammar.means(text, cut, @azimuth, @distance) }
}

fn read_courses(texts: [CallText]) -> List<Course> {
  claim succeeds == every text in texts { calls.read_call(text) succeeds }
  claim if succeeds {
    result.size == texts.size and every at, course in result { course.is_read_from(texts[at], at) }
  }

  var courses = List<Course>()
  for at, text in texts {
    call = calls.read_call(text) catch refusal { fail refusal.in_field("calls[{at}]") }
    courses.push(Course {
      number: at + 1,
      call: text,
      azimuth: call.azimuth,
      distance: call.distance,
    })
  }

  courses
}

fn add_deed(caller: SignedIn<Text>, edit tx: Tx, new: NewDeed) -> Created<Deed> {
  // Nothing is written until every call has been read, and success means that all were inserted.
  claim before Db.write { read_courses(new.calls) returned _ }
  claim before Tx.insert_all<access.Courses, sql.OneOwner, Course>(_, _, items, _) {
    items == read_courses(new.calls)
  }

  claim if succeeds { Tx.insert_all returned _ and Tx.insert_all.calls.size == 1 }
  claim never uses Db.write except [Tx.execute_one, Tx.insert_all]
  claim Tx.execute_one.calls.size <= 1

  courses = read_courses(new.calls)
  heading = row.required(tx.execute_one<Heading>("""
    insert into {access.own_deeds(caller)} (book, book_key, page, entered_by)
    values ({new.book}, {books.key_of(new.book)}, {new.page}, {caller.id})
    returning *
    """))
  _ = tx.insert_all(access.own_courses(caller, heading.id), courses)
  Created(heading.with_courses(courses))
}

data Place is http.Query { book: Book? = none, page: PageNumber? = none }

fn list_deeds(_: SignedIn<Text>, place: Place, paging: owned.Wanted<100>) -> Page<Heading> {
  var rows = access.deeds()
  if place.book is some(book) { rows = rows.where("book_key = {books.key_of(book)}") }
  if place.page is some(page) { rows = rows.where("page = {page}") }
  db.page<Heading>(rows, "book_key, page, id", paging.page())
}

fn show_deed(_: SignedIn<Text>, edit tx: Tx, id: Id<Deeds>) -> Deed {
  heading = error.found(tx.find<Heading>(access.deeds(), id))
  heading.with_courses(
    tx.all<Course>("select * from {access.courses()} where deed_id = {id} order by number")
  )
}

fn remove_deed(user: MaybeStaff<Text>, edit tx: Tx, id: Id<Deeds>) {
  _ = error.found(tx.find<Heading>(access.deeds(), id))
  removed =
    tx.execute_one<Int>("delete from {access.removable_deeds(user)} where id = {id} returning id")
  if removed is none {
    fail error.forbidden("only an admin can remove someone else's deed")
  }
}
