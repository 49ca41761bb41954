fn spelled(text: Str) -> Text {
  words_of(text).map(word => "{if word.is_number() { "#" } else { "" }}{word.spelling}").join(" ")
}

fn Word.as_token(self) -> tokens.Token {
  if @is_number() { :number(@spelling) } else { :word(@spelling) }
}

test spelled {
  `THENCE N.45º30’E.,`            => `thence n #.45 degrees #30 ' e`
  "Smith's (old) line;\u{2028}to" => "smith ' s ( old ) line to"
  "Lots 5, 6 and 1,320.50 ft."    => "lots #5 #6 and #1,320.50 ft"
  `a 1/2" rod, 5/8'' or 4½ ' '`   => `a #1/2 " rod #5/8 " or #4½ ' '`
  "E ,5 and/or /5"                => "e #5 and / or / #5"
  "Peña's café"                   => "peña ' s café"
  ""                              => ""
}

expect words_of("É 4½º").map(word => word.kind) == [:letters, :number, :mark]
expect words_of("1/2 ⅛ 121/2 ４５").all(word => word.looks_like_fraction())
expect not words_of("45 4½ é /").any(word => word.looks_like_fraction())

test "a word knows where it was written" {
  text = "N 45°,\u{a0}30′′ É."
  expect words_of(text).map(word => text[word.start..word.end]) == ["N", "45", "°", "30", "′′", "É"]
}

test "only white space and punctuation are between the words" (text: Text) {
  var end = 0
  for word in words_of(text + " end") {
    gap = (text + " end")[end..word.start]
    expect gap.chars.all(char => char.is_space() or char is ',' | '.' | ';')
    end = word.end
  }

  expect end == text.size + 4
}

test "a text that a call could have is split as a call is" {
  parts = ["N", "45", ".", ",", " ", "°", "’", "-"]
  text = "{each(parts)}{each(parts)}{each(parts)}5"
  in_call = (tokens.split(text) else panic("a call has these")).filter(token => token != :word("."))
  expect words_of(text).map(word => word.as_token()) == in_call
}
