// Downloading a search's courses, or a course's adjoiners, as CSV.
import csv
import server/scenarios
import ./helpers { add_abstractor, enter, logged_in, north_lines, rows_of, save, with_server }

with scenarios

const sheet_header: Str = "Book|Page|Course|Call|Azimuth|Feet|Reversed|Deed"

test "a search downloads as a sheet, in the order that's asked for" {
  with_server(() => {
    (ann, bo) = (add_abstractor("ann"), add_abstractor("bo"))
    path = "{save(ann, north_lines.replace(`"name"`, `"direction":"either","name"`))}/courses.csv"
    expect rows_of(ann.get(path)) == [sheet_header]

    _ = enter(ann, "112", 40, [`N 4°30'15" W, 300.5 feet`, "E 310 feet", "S 2 W 5 chains"])
    expect rows_of(ann.get("{path}?sort=-distance")) == [
      sheet_header,
      `112|40|3|S 2 W 5 chains|182°00'00"|330.00|yes|1`,
      `112|40|1|N 4°30'15" W, 300.5 feet|355°29'45"|300.50|no|1`,
    ]
    expect ann.get(path)
      .header("content-disposition")
      .contains("search-{path.split('/').get(2) else ""}.csv")
    expect bo.get(path).status() == 404
  })
}

test "adjoiners download as a sheet, where a book's name can't run as a formula" {
  with_server(() => {
    ann = add_abstractor("ann")
    id = enter(ann, "1", 1, ["N 1 rod"]).int_at("id")
    _ = enter(ann, "=1+1", 2, ["S 25 links"])
    expect rows_of(ann.get("/deeds/{id}/courses/1/adjoiners.csv"))
      == [sheet_header, `'=1+1|2|1|S 25 links|180°00'00"|16.50|yes|2`]
  })
}

// Enters a deed in each book, and returns how a sheet of them writes those books.
fn books_in_sheet(names: [Text]) -> List<Text> {
  admin = logged_in("admin")
  for book in names { expect enter(admin, book, 1, ["N 1 foot"]).status() == 201 }
  sheet = admin.get("{save(admin, `{"name":"all"}`)}/courses.csv?sort=deed_id")
  csv.rows(sheet.body, ',')[1..].map(cells => copy cells[0])
}

test "a spreadsheet can't take book MAR12 for a date, or book 12 A for midnight" {
  with_server(() => {
    expect books_in_sheet(["MAR12", "12 A"]) == ["'MAR12", "'12 A"]
  })
}

test "a sheet marks each book that's spelled like a date or a time" {
  months = "January February March April May June July August September October November December"
  var names: List<Text> = ["Sept 2", "5 Mar 9 am", "9:30 p", "9\u{a0}A"]
  for month in months.words() {
    for name in [month, month[..3].upper_ascii()] {
      names.extend(["{name}12", "{name} 5", "2-{name}", "{name}. 1999", "5 {name} 1999"])
    }
  }

  for half in [" A", " p", " AM", "am", " Pm", "PM"] { names.extend(["9{half}", "12{half}"]) }
  with_server(() => { expect books_in_sheet(names) == names.map(book => "'{book}") })
}

test "a sheet leaves an ordinary book as it is, and marks no book twice" {
  plain: List<Text> = ["112", "DB 12", "12A", "12-A", "12 B", "A 12", "MA 3", "Marriage 4", "MAY"]
  with_server(() => {
    expect books_in_sheet(plain + ["007", "3-4", "=MAR12"]) == plain + ["'007", "'3-4", "'=MAR12"]
  })
}
