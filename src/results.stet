// Finds the courses that meet a search's criteria, in the order that the caller asks for.
import csv
import error
import filters
import format
import json { Json }
import sql { Row }
import server/db { Page }
import server/db_query
import server/http
import server/owned
import server/sheets
import ./access
import ./bearings { Azimuth }
import ./books
import ./criteria { Criteria }
import ./distances { Distance }
import ./fields
import ./pages

// Fields to sort by, as in ?sort=-distance,book. Ties stay in the order of the deed books.
pub data Order is http.Query { sort: Text = "" }

pub data Lookup { criteria: Criteria, order: Order, except_deed: Int? = none }

pub type Paging = owned.Wanted<500>

// A course, and where it's recorded.
data Recorded is Row {
  deed_id: Int,
  book: Text,
  page: Int,
  number: Int,
  call: Text,
  azimuth: Azimuth,
  distance: Distance,
}

data Searchable is Row { course: Recorded, book_key: Text }

pub data Hit is Json { course: format.Flat<Recorded>, is_reversed: Bool }

fn key_of_book(book: filters.Value) -> filters.Value {
  if book is :text(name) { :text(books.key_of(name)) } else { book }
}

// An unread course has no call, and is never found.
fn courses_table() -> db_query.Table {
  rows: sql.Rows<Searchable> = """
    select course.*, deed.book, deed.book_key, deed.page
    from {access.courses()} join {access.deeds()} on deed.id = course.deed_id
    where course.call is not null
    """
  db_query.table(
    rows,
    fields: [
      db_query.column("deed_id", :int),
      db_query.column<Searchable>("book", :text)
        .compared_by(db_query.column("book_key", :text), key_of_book),
      db_query.column("page", :int),
      db_query.column("number", :int),
      db_query.column("call", :text),
      db_query.column("azimuth", :int),
      db_query.column("distance", :int),
    ],
    rule: filters.everything(),
    key: ["deed_id", "number"],
  )
}

// `sort`, and then `field` ascending, unless it's there already.
spec fn then_by(sort: [filters.Sort], field: Str) -> [filters.Sort] {
  if any key in sort { key.path == [field] } { return sort }
  sort + [filters.Sort { path: [field], descending: false }]
}

// The table's key is named too, since db_query would order it in the last field's direction.
fn with_tie_breakers(asked: [filters.Sort]) -> List<filters.Sort> {
  claim result == then_by(then_by(then_by(then_by(asked, "book"), "page"), "deed_id"), "number")

  var sort = copy asked
  for field in ["book", "page", "deed_id", "number"] {
    if not sort.any(key => key.path == [field]) { sort.push(filters.Sort { path: [field] }) }
  }

  sort
}

fn Lookup.query(self) -> db_query.Query {
  claim before db_query.build(_, filter, sort, _, _) {
    identical(filter, @criteria.filter(@except_deed))
      and sort == with_tie_breakers(filters.parse_sort(@order.sort))
  }

  {
    sort = with_tie_breakers(filters.parse_sort(@order.sort))
    db_query.build("courses", @criteria.filter(@except_deed), sort, _ => courses_table())
  } catch e {
    fail fields.blame(e, "sort")
  }
}

pub fn Lookup.page(self, paging: Paging) -> Page<Hit> {
  claim never uses db_query.build except [Lookup.query]
  claim before Lookup.query(asked) { asked == self }
  claim if succeeds {
    any db_query.Query.page<Recorded>(_, _, _) returned found {
      result.next == found.next and result.items.map(hit => hit.course.value) == found.items
    }
  }

  claim if succeeds {
    every hit in result.items {
      hit.is_reversed == @criteria.found_reversed(hit.course.value.azimuth)
    }
  }

  query = @query()
  found = pages.fetch(paging, wanted => query.page<Recorded>(wanted))
  hits = found.items.map(course => {
    Hit { course: format.Flat(course), is_reversed: @criteria.found_reversed(course.azimuth) }
  })

  Page { items: hits, next: found.next }
}

// ## Sheets

// A sheet is built in memory, so that a failure can't leave a title file with only part of one.
const max_sheet_rows = 100_000

pub const sheet_limits: http.Options = http.Options { time_limit: 60s, cpu: 2s }

// Returns a download of every result, as they all were at one moment.
pub fn Lookup.sheet(self, name: Str) -> http.Response {
  // It reads the same query that a page does.
  claim never uses db_query.build except [Lookup.query]
  claim before Lookup.query(asked) { asked == self }
  claim before db.each_batch<Recorded>(statement, _, _) {
    any db_query.Query.select<Recorded>(_) returned selected { identical(statement, selected) }
  }

  var sheet = csv.Writer.for_people(','), count = 0
  sheet.write_row(["Book", "Page", "Course", "Call", "Azimuth", "Feet", "Reversed", "Deed"])
  db.each_batch(@query().select<Recorded>(), courses => {
    count += courses.size
    if count > max_sheet_rows {
      fail error.new(
        422,
        "a sheet holds {max_sheet_rows} courses, so narrow the search",
        code: "too_many",
      )
    }

    for course in courses {
      sheet.write_row_with_nulls(@cells(course), nulls: [], kinds: [format_of_book(course.book)])
    }
  })

  sheets.download(name, sheet)
}

fn Lookup.cells(self, course: Recorded) -> List<Text> {
  claim result[6] == if @criteria.found_reversed(course.azimuth) { "yes" } else { "no" }

  [
    course.book,
    "{course.page}",
    "{course.number}",
    course.call,
    bearings.format(course.azimuth),
    distances.format(course.distance),
    if @criteria.found_reversed(course.azimuth) { "yes" } else { "no" },
    "{course.deed_id}",
  ]
}

// :words would let a book such as MAR12 become a date, and :codes would put a ' before every 112.
fn format_of_book(book: Str) -> csv.ColumnFormat {
  if books.is_spelled_like_date(book) { :codes } else { :words }
}
