// Reading and writing lengths. A length is a whole number of *ticks*, which are millimeters in a
// metric plan and sixteenths of an inch in the other kind, so nothing is ever rounded.

pub table Units | title: Str        | example: Str          | ticks_per_meter: Int {
  m             | "meters"          | "3.45 or 80cm"        | 1000
  cm            | "centimeters"     | "345 or 80.5"         | 1000
  ft            | "feet and inches" | `12, 11'6 1/2 or 30"` | 630
}

// A kilometer, or nearly a mile. This keeps sums and areas far from overflowing.
const max_ticks = 1_000_000

const ticks_per_inch = 16
const ticks_per_foot = 12 * ticks_per_inch

pub type Ticks = Int where 0 <= it <= max_ticks

pub table BadLength | message: Str {
  unreadable        | "That isn't a length."
  too_fine          | "Lengths go down to a millimeter, or a sixteenth of an inch."
  too_long          | "That's too long for a house."
}

pub fn Units.parse(self, typed: Str) -> Ticks {
  // So nothing that's typed can look like a length that's inferred or missing.
  claim if succeeds { not typed.starts_with("(") and typed != "?" }

  ticks = match self {
    :m => parse_metric(typed, 1000)
    :cm => parse_metric(typed, 10)
    :ft => parse_feet(typed)
  }

  Ticks.of(ticks) else fail BadLength.too_long
}

fn parse_metric(typed: Str, ticks_per_unit: Int) -> Int {
  if typed.strip_suffix("mm") is some(number) { return parse_decimal(number.trim_end(), 1) }
  if typed.strip_suffix("cm") is some(number) { return parse_decimal(number.trim_end(), 10) }
  if typed.strip_suffix("m") is some(number) { return parse_decimal(number.trim_end(), 1000) }
  parse_decimal(typed, ticks_per_unit)
}

fn parse_feet(typed: Str) -> Int {
  (feet, after_mark) = typed.cut('\'')
  rest = after_mark else {
    if typed.strip_suffix("\"") is some(inches) { return parse_inches(inches) }
    return parse_decimal(typed, ticks_per_foot)
  }

  inches = if rest.is_empty() { 0 } else { parse_inches(rest.trim_start().trim_suffix("\"")) }
  parse_decimal(feet, ticks_per_foot) + inches
}

// Reads `6`, `6.5`, `1/2` or `6 1/2`.
fn parse_inches(text: Str) -> Int {
  (before, some(below)) = text.cut('/') else return parse_decimal(text, ticks_per_inch)
  (whole, above) = match before.cut(' ') {
    (first, some(second)) => (parse_whole(first), parse_whole(second))
    (first, none) => (0, parse_whole(first))
  }

  // 61/2 is far more likely to be 6 1/2 without its space than thirty and a half.
  denominator = parse_whole(below)
  if above >= denominator { fail BadLength.unreadable }
  whole * ticks_per_inch + divide_exactly(above * ticks_per_inch, denominator)
}

fn parse_decimal(text: Str, ticks_per_unit: Int) -> Int {
  (whole, some(fraction)) = text.cut('.') else return parse_whole(text) * ticks_per_unit
  if not is_digits(fraction) { fail BadLength.unreadable }
  var places: Str = fraction
  while places.strip_suffix("0") is some(shorter) { places = shorter }

  // No tick needs more places than a 64th of a foot, which is 0.015625.
  if places.size > 6 { fail BadLength.too_fine }
  units = if whole.is_empty() { 0 } else { parse_whole(whole) }
  millionths = parse_whole(places.pad_end(6, '0'))
  units * ticks_per_unit + divide_exactly(millionths * ticks_per_unit, 1_000_000)
}

fn parse_whole(text: Str) -> Ticks {
  if not is_digits(text) { fail BadLength.unreadable }
  number = text.to_int() else fail BadLength.too_long
  Ticks.of(number) else fail BadLength.too_long
}

fn is_digits(text: Str) -> Bool {
  not text.is_empty() and text.bytes.all(byte => byte.is_digit())
}

fn divide_exactly(number: Int, divisor: Int) -> Int {
  require divisor > 0

  if number % divisor != 0 { fail BadLength.too_fine }
  number / divisor
}

// Writes a length exactly, in a form that `parse` reads.
pub fn Units.format(self, ticks: Int) -> Text {
  require ticks >= 0

  match self {
    :m if ticks % 10 == 0 => "{ticks / 1000}.{(ticks % 1000 / 10).zero_pad(2)}"
    :m => "{ticks / 1000}.{(ticks % 1000).zero_pad(3)}"
    :cm if ticks % 10 == 0 => "{ticks / 10}"
    :cm => "{ticks / 10}.{ticks % 10}"
    :ft if ticks < ticks_per_foot => format_inches(ticks)
    :ft => "{ticks / ticks_per_foot}'{format_inches(ticks % ticks_per_foot)}"
  }
}

fn format_inches(ticks: Int) -> Text {
  (whole, sixteenths) = (ticks / ticks_per_inch, ticks % ticks_per_inch)
  if sixteenths == 0 { return "{whole}\"" }
  common = sixteenths.gcd(ticks_per_inch)
  fraction = "{sixteenths / common}/{ticks_per_inch / common}\""
  if whole == 0 { fraction } else { "{whole} {fraction}" }
}

// Writes a length with its unit, for use in a sentence.
pub fn Units.describe(self, ticks: Int) -> Text {
  if self is :ft { @format(ticks) } else { "{@format(ticks)} {@name}" }
}

// Writes an area that's given in square ticks, rounded to its last place.
pub fn Units.describe_area(self, area: Int) -> Text {
  require area >= 0

  if self is :ft {
    square_foot = ticks_per_foot * ticks_per_foot
    tenths = (area * 10 + square_foot / 2) / square_foot
    return "{tenths / 10}.{tenths % 10} sq ft"
  }

  hundredths = (area + 5000) / 10_000
  "{hundredths / 100}.{(hundredths % 100).zero_pad(2)} m²"
}

// Returns roughly that many centimeters in ticks. It's for thresholds, and never for measurements.
pub fn Units.about_cm(self, centimeters: Int) -> Int { centimeters * @ticks_per_meter / 100 }
