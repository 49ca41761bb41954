// What a search asks of a course, and the filter that the database runs for it.
import filters { Filter }
import json { Json }
import sql { Row }
import ./bearings { Angle, Azimuth }
import ./distances { Distance }

// Whether a call has to run the way that it's written, from its other end, or may do either.
pub type Direction = as_written | reversed | either
pub Direction is Json
pub Direction is Row

pub data Criteria { azimuths: bearings.Range, lengths: distances.Range, direction: Direction }

// Returns the criteria for the courses that call a line from either end, within the tolerances.
pub fn same_line(azimuth: Azimuth, distance: Distance, angle: Angle, length: Distance) -> Criteria {
  claim every other: Azimuth {
    every other_distance: Distance {
      result.wants(other, other_distance)
        == ((other_distance - distance).abs() <= length
          and (bearings.gap(azimuth, other) <= angle
            or bearings.gap(azimuth, other) >= 180 * 3_600 - angle))
    }
  }

  Criteria {
    azimuths: bearings.Range.around(azimuth, angle),
    lengths: distances.Range.around(distance, length),
    direction: :either,
  }
}

spec fn Criteria.wants(self, azimuth: Azimuth, distance: Distance) -> Bool {
  forward = @azimuths.contains(azimuth)
  backward = @azimuths.contains(bearings.opposite(azimuth))
  @lengths.min <= distance <= @lengths.max and match @direction {
    :as_written => forward
    :reversed => backward
    :either => forward or backward
  }
}

// Whether `filter` lets through a course with this azimuth and distance.
spec fn passes(filter: Filter, azimuth: Azimuth, distance: Distance) -> Bool? {
  filters.meaning(filter, name => field_of(name, azimuth, distance), (_, _) => none)
}

spec fn field_of(name: filters.Name, azimuth: Azimuth, distance: Distance) -> filters.Value? {
  if name.text == "azimuth" { return :int(azimuth) }
  if name.text == "distance" { :int(distance) } else { none }
}

pub fn Criteria.filter(self) -> Filter {
  claim every azimuth: Azimuth {
    every distance: Distance {
      passes(result, azimuth, distance) == some(@wants(azimuth, distance))
    }
  }

  by_azimuth: Filter = match @direction {
    :as_written => azimuth_in(@azimuths)
    :reversed => azimuth_in(@azimuths.reversed())
    :either => :any_of([azimuth_in(@azimuths), azimuth_in(@azimuths.reversed())])
  }

  :all_of([
    by_azimuth,
    filters.compare("distance", :at_least, :int(@lengths.min)),
    filters.compare("distance", :at_most, :int(@lengths.max)),
  ])
}

fn azimuth_in(range: bearings.Range) -> Filter {
  ends: List<Filter> = [
    filters.compare("azimuth", :at_least, :int(range.start)),
    filters.compare("azimuth", :at_most, :int(range.end)),
  ]
  if range.crosses_north() { :any_of(ends) } else { :all_of(ends) }
}

// Returns whether a course that was found had to be read from its other end.
pub fn Criteria.found_reversed(self, azimuth: Azimuth) -> Bool {
  @direction is :reversed or not @azimuths.contains(azimuth)
}
