// The routes that find the other deeds which call the same line as a course.
import error
import sql { Row }
import server/db { Page }
import server/http { SignedIn }
import server/verbs { Verbs }
import ./access
import ./bearings { Azimuth }
import ./calls
import ./criteria
import ./distances { Distance }
import ./grammar
import ./results { Hit, Lookup, Order, Paging }

pub fn add_routes(edit router: http.Router<Text>) {
  router.read("GET /deeds/:id/courses/:number/adjoiners", list_adjoiners)
  router.with(results.sheet_limits, group => {
    group.read("GET /deeds/:id/courses/:number/adjoiners.csv", download)
  })
}

// Two surveys of one line seldom agree exactly.
data Tolerances is http.Query { bearing_within: Text = "0", distance_within: Text = "0 feet" }

// An unread course has neither.
data Line is Row { azimuth: Azimuth?, distance: Distance? }

fn lookup(deed_id: Int, number: Int, tolerances: Tolerances, order: Order) -> Lookup {
  claim if succeeds {
    result.except_deed == some(deed_id) and result.order == order
  }

  // The line is the one that the database returned, and the tolerances are what their texts mean.
  claim if succeeds {
    any db.one<Line>(_) returned some(line) {
      line.azimuth is some(azimuth)
        and line.distance is some(distance)
        and grammar.angle_in(tolerances.bearing_within) is some(angle)
        and grammar.distance_in(tolerances.distance_within) is some(length)
        and result.criteria == criteria.same_line(azimuth, distance, angle, length)
    }
  }

  angle = calls.read_angle(tolerances.bearing_within) catch refusal {
    fail refusal.in_field("bearing_within")
  }

  length = calls.read_distance(tolerances.distance_within) catch refusal {
    fail refusal.in_field("distance_within")
  }

  line = error.found(db.one<Line>("select * from {access.course(deed_id, number)}"))
  (some(azimuth), some(distance)) = (line.azimuth, line.distance)
    else fail error.conflict("this course is unread, so it needs a call first", code: "unread")

  Lookup {
    criteria: criteria.same_line(azimuth, distance, angle, length),
    order,
    except_deed: deed_id,
  }
}

fn list_adjoiners(
  _: SignedIn<Text>,
  id: Int,
  number: Int,
  tolerances: Tolerances,
  order: Order,
  paging: Paging,
) -> Page<Hit> {
  claim before Lookup.page(asked, _) { lookup(id, number, tolerances, order) returned asked }

  lookup(id, number, tolerances, order).page(paging)
}

fn download(
  _: SignedIn<Text>,
  id: Int,
  number: Int,
  tolerances: Tolerances,
  order: Order,
) -> http.Response {
  claim before Lookup.sheet(asked, _) { lookup(id, number, tolerances, order) returned asked }

  lookup(id, number, tolerances, order).sheet("deed-{id}-course-{number}-adjoiners.csv")
}
