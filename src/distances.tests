fn whole(count: Size, unit: Unit) -> Part { Part { thousandths: count * 1_000, unit } }

test "a mile is the same in every unit" {
  mile = each(whole(5_280, :foot), whole(320, :rod), whole(80, :chain), whole(8_000, :link))
  expect total([mile]) == 528_000
}

expect total([whole(4, :chain), whole(10, :link)]) == 27_060
expect total([Part { thousandths: 4_125, unit: :chain }]) == 27_225
expect total([Part { thousandths: 12_250, unit: :rod }]) fails :inexact
expect total([Part { thousandths: 2_000, twelfths: 8, unit: :chain }]) == 17_600
expect total([Part { thousandths: 2_000, twelfths: 8, unit: :foot }]) fails :inexact
expect total([whole(100_000_000, :foot)]) == max_distance
expect total([whole(100_000_000, :foot), whole(1, :link)]) fails :too_long
expect total([Part { thousandths: 1 << 56, unit: :chain }]) fails :too_long

expect format(12_050) == "120.50"
expect format(7) == "0.07"
expect Range.around(30, 50) == Range { min: 0, max: 80 }
