// The routes for an abstractor's saved searches.
import error
import json { Json }
import sql { Row }
import server/db { Page, Tx }
import server/http { Created, SignedIn }
import server/owned
import server/row
import server/row_ids { Id }
import server/verbs { Verbs }
import ./access { Searches }
import ./bearings { Azimuth }
import ./calls
import ./criteria { Criteria, Direction }
import ./distances { Distance }
import ./fields
import ./grammar
import ./pages
import ./results { Hit, Lookup, Order, Paging }

pub fn add_routes(edit router: http.Router<Text>) {
  router.change("POST /searches", add_search)
  router.read("GET /searches", list_searches)
  router.read("GET /searches/:id", show_search)
  router.change("DELETE /searches/:id", remove_search)
  router.read("GET /searches/:id/courses", run_search)
  router.with(results.sheet_limits, group => group.read("GET /searches/:id/courses.csv", download))
}

type Name = Text
  where not it.is_blank() and it.char_count() <= 200 and fields.is_storable(it),
    "must have 1 to 200 characters, and no NUL"

// The ends of the ranges are written as they would be in a call.
data BearingLimits { from: Text, to: Text }
data DistanceLimits { min: Text? = none, max: Text? = none }

data NewSearch is Json {
  name: Name,
  bearing: BearingLimits? = none,
  distance: DistanceLimits = DistanceLimits {},
  direction: Direction = :as_written,
}

// `saved_at` is only read to page by.
data Search is Row {
  id: Id<Searches>,
  name: Text,
  azimuth_from: Azimuth,
  azimuth_to: Azimuth,
  distance_min: Distance,
  distance_max: Distance,
  direction: Direction,
  saved_at: Moment = Moment.epoch(),
}

Search is Json { skip saved_at }
Search is row_ids.Searchable { skip saved_at }

// A range whose start is greater than its end crosses north.
spec fn Search.has_azimuth(self, azimuth: Int) -> Bool {
  (is_after, is_before) = (azimuth >= @azimuth_from, azimuth <= @azimuth_to)
  if @azimuth_from > @azimuth_to { is_after or is_before } else { is_after and is_before }
}

fn Search.criteria(self) -> Criteria {
  claim every azimuth: Azimuth {
    every distance: Distance {
      result.wants(azimuth, distance)
        == (@distance_min <= distance <= @distance_max
          and ((@direction is not :reversed and @has_azimuth(azimuth))
            or (@direction is not :as_written and @has_azimuth((azimuth + 648_000) % 1_296_000))))
    }
  }

  claim result.direction == @direction
  claim every azimuth: Azimuth { result.azimuths.contains(azimuth) == @has_azimuth(azimuth) }

  Criteria {
    azimuths: bearings.Range { start: @azimuth_from, end: @azimuth_to },
    lengths: distances.Range { min: @distance_min, max: @distance_max },
    direction: @direction,
  }
}

fn BearingLimits.read(self) -> bearings.Range {
  claim if grammar.direction_in(@from) is some(start) and grammar.direction_in(@to) is some(end) {
    succeeds and result.start == start and result.end == end
  } else {
    fails
  }

  start = calls.read_direction(@from) catch refusal { fail refusal.in_field("bearing.from") }
  end = calls.read_direction(@to) catch refusal { fail refusal.in_field("bearing.to") }
  bearings.Range { start, end }
}

spec fn limit_in(text: Text?, default: Int) -> Int? {
  if text is some(given) { grammar.distance_in(given) } else { default }
}

fn DistanceLimits.read(self) -> distances.Range {
  claim if limit_in(@min, 0) is some(least)
      and limit_in(@max, distances.max_distance) is some(most)
      and least <= most {
    succeeds and result.min == least and result.max == most
  } else {
    fails
  }

  var range = distances.Range { min: 0, max: distances.max_distance }
  if @min is some(text) {
    range.min = calls.read_distance(text) catch refusal { fail refusal.in_field("distance.min") }
  }

  if @max is some(text) {
    range.max = calls.read_distance(text) catch refusal { fail refusal.in_field("distance.max") }
  }

  if range.max < range.min {
    fail error.with_field(error.bad_request("can't be less than min"), "distance.max")
  }

  range
}

fn NewSearch.criteria(self) -> Criteria {
  claim succeeds
    == (@distance.read() succeeds and (if @bearing is some(limits) { limits.read() succeeds }))
  claim if succeeds {
    result.lengths == @distance.read() and result.direction == @direction
  }

  claim if succeeds and @bearing is some(limits) { result.azimuths == limits.read() }
  claim if succeeds and @bearing is none {
    every azimuth: Azimuth { result.azimuths.contains(azimuth) }
  }

  azimuths = if @bearing is some(limits) { limits.read() } else { bearings.every_direction }
  Criteria { azimuths, lengths: @distance.read(), direction: @direction }
}

fn add_search(caller: SignedIn<Text>, edit tx: Tx, new: NewSearch) -> Created<Search> {
  claim before db.Db.write { NewSearch.criteria(new) returned _ }

  Criteria { azimuths, lengths, direction } = new.criteria()
  Created(row.required(tx.execute_one<Search>("""
    insert into {access.own_searches(caller)}
      (name, azimuth_from, azimuth_to, distance_min, distance_max, direction)
    values
      ({new.name}, {azimuths.start}, {azimuths.end}, {lengths.min}, {lengths.max}, {direction})
    returning *
    """)))
}

fn list_searches(caller: SignedIn<Text>, paging: owned.Wanted<100>) -> Page<Search> {
  pages.fetch(
    paging,
    wanted => db.page<Search>(access.own_searches(caller), "saved_at, id", wanted),
  )
}

// Someone else's search gets 404, as if it didn't exist.
fn show_search(caller: SignedIn<Text>, id: Id<Searches>) -> Search {
  error.found(db.find<Search>(access.own_searches(caller), id))
}

fn remove_search(caller: SignedIn<Text>, edit tx: Tx, id: Id<Searches>) {
  tx.must_change("delete from {access.own_searches(caller)} where id = {id}")
}

fn lookup(caller: SignedIn<Text>, id: Id<Searches>, order: Order) -> Lookup {
  claim if succeeds {
    any db.find<Search>(_, _) returned some(search) { result.criteria == search.criteria() }
  }

  claim if succeeds { result.except_deed is none and result.order == order }

  Lookup { criteria: show_search(caller, id).criteria(), order }
}

fn run_search(caller: SignedIn<Text>, id: Id<Searches>, order: Order, paging: Paging) -> Page<Hit> {
  claim before Lookup.page(asked, _) { lookup(caller, id, order) returned asked }

  lookup(caller, id, order).page(paging)
}

fn download(caller: SignedIn<Text>, id: Id<Searches>, order: Order) -> http.Response {
  claim before Lookup.sheet(asked, _) { lookup(caller, id, order) returned asked }

  lookup(caller, id, order).sheet("search-{id.value}.csv")
}
