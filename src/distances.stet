// Lengths, in whole hundredths of a foot.

// 100 million feet, which is most of the way around the Earth.
pub const max_distance = 10_000_000_000

pub type Distance = Int where 0 <= it <= max_distance

pub table Unit | hundredths: Distance {
  chain        | 6_600
  rod          | 1_650
  foot         | 100
  link         | 66
}

// A fraction. Every half, quarter and third is a whole number of twelfths.
pub type Twelfths = Int where 0 <= it < 12

// One part of a distance, such as 4.125 chains, which is 4,125 thousandths of that unit. No finer
// decimal of any unit is a whole number of hundredths of a foot. Since no decimal is a third, a
// fraction is kept apart, so 4⅓ chains is 4,000 thousandths and 4 twelfths.
pub data Part { thousandths: Size, twelfths: Twelfths = 0, unit: Unit }

pub type Refusal = inexact | too_long

// 12,000 times a part's length in hundredths of a foot, from the surveyor's definitions: a chain is
// 66 feet, 4 rods or 100 links.
pub spec fn exact_length(part: Part) -> Int {
  chain = 66 * 100
  (part.thousandths * 12 + part.twelfths * 1_000) * match part.unit {
    :foot => 100
    :chain => chain
    :rod => chain / 4
    :link => chain / 100
  }
}

// A part counts thousandths and twelfths of its unit, so its length is only a whole number once
// it's multiplied by both. The specs and claims write this number out, so as not to share a slip in
// it.
const scale = 1_000 * 12

// Returns `scale` times its length in hundredths of a foot.
fn Part.scaled_length(self) -> i128 {
  claim result == exact_length(self)

  (i128(@thousandths) * 12 + @twelfths * 1_000) * @unit.hundredths
}

pub fn Part.is_shorter_than_one(self, unit: Unit) -> Bool {
  @scaled_length() < unit.hundredths * scale
}

// Adds up a distance's parts. It fails rather than round.
pub fn total(parts: [Part]) -> Distance {
  claim if succeeds { result * 12_000 == parts.sum(part => exact_length(part)) }
  claim succeeds
    == (parts.sum(part => exact_length(part)) % 12_000 == 0
      and parts.sum(part => exact_length(part)) <= 100_000_000 * 100 * 12_000)

  var exact: i128 = 0
  for at, part in parts {
    invariant exact == parts[..at].sum(each => exact_length(each))
      and 0 <= exact <= at * 6_600 * (1 << 60)

    exact += part.scaled_length()
  }

  if exact > max_distance * scale { fail Refusal.too_long }
  if exact % scale != 0 { fail Refusal.inexact }
  Int(exact / scale)
}

// Writes a distance in feet, as in 120.50.
pub fn format(distance: Distance) -> Text { "{distance / 100}.{(distance % 100).zero_pad(2)}" }

// The distances from `min` to `max`, including both.
pub data Range { min: Distance, max: Distance }

// Returns the distances that differ from `center` by at most `tolerance`.
pub fn Range.around(center: Distance, tolerance: Distance) -> Range {
  claim every distance: Distance {
    (result.min <= distance <= result.max) == ((distance - center).abs() <= tolerance)
  }

  Range { min: max(center - tolerance, 0), max: min(center + tolerance, max_distance) }
}
