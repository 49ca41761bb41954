fn spelled(text: Str) -> Text? {
  tokens = try split(text)
  tokens
    .map(token => match token {
      :number(digits) => "#{digits}"
      :word(word) => word
    })
    .join(" ")
}

expect spelled(`N45°30'15"E`) == `n #45 degrees #30 ' #15 " e`
expect spelled("N. 45º 30′ 15\u{2033} E.,") == `n #45 degrees #30 ' #15 " e`
expect spelled("30’\u{a0}15''") == `#30 ' #15 "`
expect spelled("1,320.50 ft.; 4 chains,10 links") == "#1,320.50 ft #4 chains #10 links"
expect spelled("E .5 chains") == "e #.5 chains"
expect spelled(each("45. 30", "45 . 30", "45, 30", "45 ,30", "45.; 30")) == "#45 . #30"
expect spelled("E . 5 chains") == "e . #5 chains"
expect spelled(each("E ,5 chains", "E.,5 chains", "E,,5 chains")) == "e . #5 chains"
expect spelled("E., 5. chs. 30. ") == "e #5 chs #30"
expect spelled("-5") == "- #5"
expect spelled("") == ""
expect spelled(each("4⅛ chains", "4 1/8 chains", "and/or", "±5", "5\u{0}")) is none

expect spelled(each("4½ch", "4 ½ ch", "4 1/2ch", "4\u{a0}\n1/2, ch")) == "#4 #1/2 ch"
expect spelled("1,320-2/3 ft. 4¾") == "#1,320 - #2/3 ft #4 #3/4"
