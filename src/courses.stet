// A deed's courses, and how they're read from its calls or its description.
import error
import sql { Row }
import ./bearings { Azimuth }
import ./calls
import ./descriptions
import ./distances { Distance }
import ./grammar
import ./wordings

pub type CallText = Text where it.char_count() <= 200

pub const max_courses = 2_000

// Courses are numbered from 1, in the deed's order. Only a pasted one has a wording, and if that's
// unread it has no call, azimuth or distance.
pub data Course {
  number: Int,
  call: Text? = none,
  azimuth: Azimuth? = none,
  distance: Distance? = none,
  wording: Text? = none,
  is_typed: Bool = false,
}

pub Course is Row { keyed_by = ["number"] }

// What a deed says. Only a pasted one has an opening.
pub data Contents { opening: Text?, courses: List<Course> }

pub spec fn Course.is_unread(self) -> Bool {
  @call is none and @azimuth is none and @distance is none
}

// Whether it has `text` as its call, and the azimuth and distance which that means.
pub spec fn Course.is_read_from(self, text: Str) -> Bool {
  @call is some(call)
    and call == text
    and @azimuth is some(azimuth)
    and @distance is some(distance)
    and any cut: Size { grammar.means(text, cut, azimuth, distance) }
}

fn Course.with_call(self, text: Str) -> Course {
  claim succeeds == (calls.read_call(text) succeeds)
  claim if succeeds {
    result.is_read_from(text)
      and result.number == @number
      and result.wording == @wording
      and result.is_typed == @is_typed
  }

  call = calls.read_call(text)
  Course { ..copy self, call: text, azimuth: call.azimuth, distance: call.distance }
}

// Returns a pasted course with a call that someone has typed for it, in place of any that it had.
pub fn Course.typed(self, text: CallText) -> Course {
  claim succeeds == (@wording is not none and calls.read_call(text) succeeds)
  claim if succeeds {
    result.is_read_from(text)
      and result.is_typed
      and result.number == @number
      and result.wording == @wording
  }

  // The code dates from when a pasted course that had been read was refused too. It now means that
  // the course was entered by `calls`, but scripts look for it, so it can't be renamed.
  if @wording is none {
    fail error.conflict("only a pasted course takes a call", code: "already_read")
  }

  Course { ..copy self, is_typed: true }.with_call(text) catch refusal {
    fail refusal.in_field("call")
  }
}

pub fn read_calls(texts: [CallText]) -> Contents {
  claim succeeds == every text in texts { calls.read_call(text) succeeds }
  claim if succeeds { result.opening is none and result.courses.size == texts.size }
  claim if succeeds {
    every at, course in result.courses {
      course.number == at + 1 and course.is_read_from(texts[at]) and course.wording is none
    }
  }

  var courses = List<Course>()
  for at, text in texts {
    course = Course { number: at + 1 }.with_call(text) catch refusal {
      fail refusal.in_field("calls[{at}]")
    }

    courses.push(course)
  }

  Contents { opening: none, courses }
}

pub fn read_description(text: Str) -> Contents {
  // No course keeps a deed out.
  claim succeeds == (descriptions.split(text) is some(parts) and parts.wordings.size <= 2_000)
  claim if succeeds {
    result.opening is some(opening)
      and opening + result.courses.map(course => course.wording else "").join("") == text
  }

  claim if succeeds {
    every at, course in result.courses {
      course.number == at + 1
        and not course.is_typed
        and if course.call is some(call) { course.is_read_from(call) } else { course.is_unread() }
    }
  }

  parts = descriptions.split(text) else fail error.with_field(
    error.bad_request("needs a \"thence\" before each course"),
    "description",
  )

  if parts.wordings.size > max_courses {
    fail error.with_field(error.bad_request("has over {max_courses} courses"), "description")
  }

  var courses = List<Course>()
  for at, wording in parts.wordings { courses.push(read_wording(at + 1, wording)) }
  Contents { opening: parts.opening, courses }
}

fn read_wording(number: Int, wording: Str) -> Course {
  claim result.number == number and result.wording is some(kept) and kept == wording
  claim not result.is_typed
  claim if result.call is some(call) { result.is_read_from(call) } else { result.is_unread() }

  unread = Course { number, wording }
  found = wordings.call_in(wording) else return unread
  call = CallText.of(found) else return unread
  unread.with_call(call) catch _ { unread }
}
