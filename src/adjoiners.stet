// The routes that find the other deeds which call the same line as a course.
import error
import sql { Row }
import server/db { Page }
import server/http { SignedIn }
import server/verbs { Verbs }
import ./access
import ./bearings { Azimuth }
import ./calls
import ./criteria
import ./distances { Distance }
import ./results { Hit, Lookup, Order, Paging }

pub fn add_routes(edit router: http.Router<Text>) {
  router.read("GET /deeds/:id/courses/:number/adjoiners", list_adjoiners)
  router.with(results.sheet_limits, group => {
    group.read("GET /deeds/:id/courses/:number/adjoiners.csv", download)
  })
}

// Two surveys of one line seldom agree exactly.
data Tolerances is http.Query { bearing_within: Text = "0", distance_within: Text = "0 feet" }

data Line is Row { azimuth: Azimuth, distance: Distance }

fn lookup(deed_id: Int, number: Int, tolerances: Tolerances, order: Order) -> Lookup {
  angle = calls.read_angle(tolerances.bearing_within) catch refusal {
    fail refusal.in_field("bearing_within")
  }

  length = calls.read_distance(tolerances.distance_within) catch refusal {
    fail refusal.in_field("distance_within")
  }

  line = error.found(
    db.one<Line>("select * from {access.courses()} where deed_id = {deed_id} and number = {number}")
  )
  Lookup {
    criteria: criteria.same_line(line.azimuth, line.distance, angle, length),
    order,
    except_deed: deed_id,
  }
}

fn list_adjoiners(
  _: SignedIn<Text>,
  id: Int,
  number: Int,
  tolerances: Tolerances,
  order: Order,
  paging: Paging,
) -> Page<Hit> {
  lookup(id, number, tolerances, order).page(paging)
}

fn download(
  _: SignedIn<Text>,
  id: Int,
  number: Int,
  tolerances: Tolerances,
  order: Order,
) -> http.Response {
  lookup(id, number, tolerances, order).sheet("deed-{id}-course-{number}-adjoiners.csv")
}
