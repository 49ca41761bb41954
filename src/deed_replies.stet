// A deed as it's read from its row, and as it's shown in a reply.
import json { Json }
import sql { Row }
import server/row_ids { Id }
import ./access { Deeds }
import ./bearings { Azimuth }
import ./courses { Course }
import ./distances { Distance }

// A deed as it's listed. `book_key` is only read to page by.
pub data DeedSummary is Row {
  id: Id<Deeds>,
  book: Text,
  page: Int,
  entered_by: Text,
  book_key: Text = "",
}

pub DeedSummary is Json { skip book_key }

// A deed without its courses. Only a pasted one has an opening.
pub data DeedRow is Row { summary: DeedSummary, opening: Text? }

// A deed that was entered by its calls is shown without an `opening`.
pub data ShownDeed is Json {
  id: Id<Deeds>,
  book: Text,
  page: Int,
  entered_by: Text,
  opening: Text?,
  courses: List<ShownCourse>,
}

pub ShownDeed is row_ids.Searchable { skip courses }

// An unread course has to show null for its call, azimuth and distance, so `writes_null` is on, and
// a `T?` that's none is null. But a course that wasn't pasted has no `wording` or `is_typed` at
// all. So those two are `T??`, which is left out when its outer optional is none.
pub data ShownCourse {
  number: Int,
  call: Text?,
  azimuth: Azimuth?,
  distance: Distance?,
  wording: Text??,
  is_typed: Bool??,
}

pub ShownCourse is Json { writes_null = true }

fn shown(course: Course) -> ShownCourse {
  is_pasted = course.wording is not none
  ShownCourse {
    number: course.number,
    call: course.call,
    azimuth: course.azimuth,
    distance: course.distance,
    wording: if is_pasted { some(course.wording) } else { none },
    is_typed: if is_pasted { some(course.is_typed) } else { none },
  }
}

pub fn DeedRow.with_courses(self, rows: [Course]) -> ShownDeed {
  ShownDeed {
    id: @summary.id,
    book: @summary.book,
    page: @summary.page,
    entered_by: @summary.entered_by,
    opening: @opening,
    courses: rows.map(course => shown(course)),
  }
}
