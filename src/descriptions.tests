// The opening and the wordings, with bars between them.
fn cuts(text: Str) -> Text? {
  parts = try split(text)
  "{parts.opening}|{parts.wordings.join("|")}"
}

test cuts {
  "At a stone; thence N 1 foot;\nTHENCE on." => "At a stone; |thence N 1 foot;\n|THENCE on."
  "thence,Thence(thence)"                    => "|thence,|Thence(|thence)"
  " thence thenceforth, athence, thenceé"    => " |thence thenceforth, athence, thenceé"
  "At the North 40 feet, thence on"          => "At the North 40 feet, |thence on"
  "At an oak, N 12 E 40 poles; thence on"    => "|At an oak, N 12 E 40 poles; |thence on"
  "N 45 E 120 feet, thenceforth a lane"      => none
  ""                                         => none
}

test "the pieces of any text join up to it, and each has one thence" (texts: List<Text>) {
  text = texts.map(piece => "{piece.replace("e", "é").replace("E", "É")} thence ").join("")
  parts = split(text) else {
    expect texts.is_empty()
    return
  }

  expect parts.opening + parts.wordings.join("") == text
  expect parts.wordings.count(wording => wording.starts_with("thence ")) == texts.size
}
