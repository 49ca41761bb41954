// What a search asks of a course, and the filter that the database runs for it.
import filters { Filter }
import json { Json }
import sql { Row }
import ./bearings { Angle, Azimuth }
import ./distances { Distance }

// Whether a call has to run the way that it's written, from its other end, or may do either.
pub type Direction = as_written | reversed | either
pub Direction is Json
pub Direction is Row

pub data Criteria { azimuths: bearings.Range, lengths: distances.Range, direction: Direction }

// Returns the criteria for the courses that call a line from either end, within the tolerances.
pub fn same_line(azimuth: Azimuth, distance: Distance, angle: Angle, length: Distance) -> Criteria {
  claim every other: Azimuth {
    every other_distance: Distance {
      result.wants(other, other_distance)
        == ((other_distance - distance).abs() <= length
          and (bearings.gap(azimuth, other) <= angle
            or bearings.gap(azimuth, other) >= 180 * 3_600 - angle))
    }
  }

  Criteria {
    azimuths: bearings.Range.around(azimuth, angle),
    lengths: distances.Range.around(distance, length),
    direction: :either,
  }
}

pub spec fn Criteria.wants(self, azimuth: Azimuth, distance: Distance) -> Bool {
  forward = @azimuths.contains(azimuth)
  backward = @azimuths.contains(bearings.opposite(azimuth))
  @lengths.min <= distance <= @lengths.max and match @direction {
    :as_written => forward
    :reversed => backward
    :either => forward or backward
  }
}

// Whether `filter` lets through a course of this deed, with this azimuth and distance.
pub spec fn passes(filter: Filter, deed_id: Int, azimuth: Azimuth, distance: Distance) -> Bool? {
  filters.meaning(filter, name => field_of(name, deed_id, azimuth, distance), (_, _) => none)
}

spec fn field_of(
  name: filters.Name,
  deed_id: Int,
  azimuth: Azimuth,
  distance: Distance,
) -> filters.Value? {
  if name.text == "deed_id" { return :int(try Int.of(deed_id)) }
  if name.text == "azimuth" { return :int(azimuth) }
  if name.text == "distance" { :int(distance) } else { none }
}

// Returns a filter for the courses that meet the criteria, apart from any in `except_deed`.
pub fn Criteria.filter(self, except_deed: Int? = none) -> Filter {
  claim every deed_id: Int {
    every azimuth: Azimuth {
      every distance: Distance {
        passes(result, deed_id, azimuth, distance)
          == some(@wants(azimuth, distance) and except_deed != some(deed_id))
      }
    }
  }

  by_azimuth: Filter = match @direction {
    :as_written => azimuth_in(@azimuths)
    :reversed => azimuth_in(@azimuths.reversed())
    :either => :any_of([azimuth_in(@azimuths), azimuth_in(@azimuths.reversed())])
  }

  var conditions: List<Filter> = [
    by_azimuth,
    filters.compare("distance", :at_least, :int(@lengths.min)),
    filters.compare("distance", :at_most, :int(@lengths.max)),
  ]
  if except_deed is some(id) {
    conditions.push(:none_of([filters.compare("deed_id", :equal, :int(id))]))
  }

  :all_of(conditions)
}

fn azimuth_in(range: bearings.Range) -> Filter {
  ends: List<Filter> = [
    filters.compare("azimuth", :at_least, :int(range.start)),
    filters.compare("azimuth", :at_most, :int(range.end)),
  ]
  if range.crosses_north() { :any_of(ends) } else { :all_of(ends) }
}

// Returns whether a course that was found had to be read from its other end.
pub fn Criteria.found_reversed(self, azimuth: Azimuth) -> Bool {
  // Read from the end that the mark says, the course is in the range, in a direction that was asked
  // for.
  claim every distance: Distance {
    if @wants(azimuth, distance) {
      if result {
        @azimuths.contains(bearings.opposite(azimuth)) and @direction is not :as_written
      } else {
        @azimuths.contains(azimuth) and @direction is not :reversed
      }
    }
  }

  // A course that matches both ways isn't marked.
  claim if @direction is :either and @azimuths.contains(azimuth) { not result }

  @direction is :reversed or not @azimuths.contains(azimuth)
}
