// Cuts a deed's description into its opening and the wording of each course.
import ./prose
import ./wordings

pub data Description { opening: Text, wordings: List<Text> }

// Returns none if the text has no "thence".
pub fn split(text: Str) -> Description? {
  claim if result is some(parts) { parts.opening + parts.wordings.join("") == text }

  pieces = cut_before_each_thence(text)
  if pieces.size == 1 { return none }

  // A first course often has no "thence", and mustn't pass for the opening.
  if wordings.is_first_course(pieces[0]) {
    Description { opening: "", wordings: pieces }
  } else {
    Description { opening: pieces[0], wordings: pieces[1..] }
  }
}

fn cut_before_each_thence(text: Str) -> List<Text> {
  claim result.size >= 1 and result.join("") == text

  var pieces = List<Text>(), from = 0
  for word in prose.words_of(text) {
    invariant from <= text.size and pieces.join("").bytes == text.bytes[..from]

    if word.is_one_of(["thence"]) {
      pieces.push(text[from..word.start])
      from = word.start
    }
  }

  pieces.push(text[from..])
  pieces
}
