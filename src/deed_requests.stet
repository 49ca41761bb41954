// What a request about deeds may send.
import error
import json { Json }
import server/http
import ./books { Book }
import ./courses { CallText, Contents }
import ./fields

type PageNumber = Int where 1 <= it
type CallTexts = List<CallText> where 1 <= it.size <= courses.max_courses

type DescriptionText = Text
  where it.char_count() <= 200_000 and fields.is_storable(it),
    "can have up to 200,000 characters, and no NUL"

pub data NewDeed is Json {
  book: Book,
  page: PageNumber,
  calls: CallTexts? = none,
  description: DescriptionText? = none,
}

pub fn NewDeed.read(self) -> Contents {
  claim if (@calls is none) == (@description is none) { fails }
  claim if @description is none and @calls is some(texts) {
    if courses.read_calls(texts) succeeds {
      succeeds and result == courses.read_calls(texts)
    } else {
      fails
    }
  }

  claim if @calls is none and @description is some(text) {
    if courses.read_description(text) succeeds {
      succeeds and result == courses.read_description(text)
    } else {
      fails
    }
  }

  match (@calls, @description) {
    (some(texts), none) => courses.read_calls(texts)
    (none, some(text)) => courses.read_description(text)
    else => fail error.with_field(error.bad_request("send either these or a description"), "calls")
  }
}

// Which deeds to list.
pub data DeedFilter is http.Query {
  book: Book? = none,
  page: PageNumber? = none,
  unread: Bool? = none,
}

pub data TypedCall is Json { call: CallText }
