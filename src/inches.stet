// Lengths. They're whole sixteenths of an inch, so every sum is exact.

pub const inch = 16

// 100 feet. Finding the best combination for a gap takes memory in proportion to its length.
pub const longest = 1200 * inch

pub type Length = Int where 0 <= it <= longest
pub type Width = Int where 1 <= it <= longest

pub table BadLength | message: Str {
  unreadable        | "write inches, such as 30, 29 7/8 or 29.5"
  too_fine          | "lengths go to the nearest 1/16 inch"
  too_long          | "the longest length is 1200 inches"
  zero              | "it has to be more than 0"
}

// Reads `30`, `29 7/8`, `29-7/8`, `7/8` or `29.5`, with or without an inch mark.
pub fn parse(text: Str) -> Length {
  number = text.trim().trim_suffix("\"").replace("-", " ")
  if text.trim().starts_with("-") { fail BadLength.unreadable }

  total = match number.words().list()[..] {
    [part] if part.has('/') => parse_fraction(part)
    [whole] => parse_decimal(whole)
    [whole, part] => parse_whole(whole) * inch + parse_fraction(part)
    else => fail BadLength.unreadable
  }

  Length.of(total) else fail BadLength.too_long
}

pub fn parse_width(text: Str) -> Width { Width.of(parse(text)) else fail BadLength.zero }

fn parse_whole(digits: Str) -> Length {
  if digits.is_empty() or not digits.bytes.all(byte => byte.is_digit()) {
    fail BadLength.unreadable
  }

  number = digits.to_int() else fail BadLength.too_long
  Length.of(number) else fail BadLength.too_long
}

fn parse_fraction(text: Str) -> Int {
  (above, some(below)) = text.cut('/') else fail BadLength.unreadable
  (numerator, denominator) = (parse_whole(above), parse_whole(below))
  if numerator >= denominator { fail BadLength.unreadable }
  exact_sixteenths(numerator, denominator)
}

fn parse_decimal(text: Str) -> Int {
  (whole, some(decimals)) = text.cut('.') else return parse_whole(text) * inch
  if decimals.is_empty() { fail BadLength.unreadable }

  // A sixteenth is 0.0625, so only zeros can follow the fourth place.
  places = decimals.pad_end(4, '0')
  if not places.bytes.all(byte => byte.is_digit()) { fail BadLength.unreadable }
  if places.bytes[4..].any(byte => byte != '0') { fail BadLength.too_fine }
  part = exact_sixteenths(parse_whole(places.first_bytes(4)), 10_000)
  if whole.is_empty() { part } else { parse_whole(whole) * inch + part }
}

fn exact_sixteenths(numerator: Length, denominator: Int) -> Int {
  require denominator > 0

  if numerator * inch % denominator != 0 { fail BadLength.too_fine }
  numerator * inch / denominator
}

// Writes a length as it's typed, such as `29 7/8`.
pub fn plain(length: Int) -> Text {
  require length >= 0

  (whole, part) = (length / inch, length % inch)
  if part == 0 { return "{whole}" }

  common = part.gcd(inch)
  fraction = "{part / common}/{inch / common}"
  if whole == 0 { fraction } else { "{whole} {fraction}" }
}

// Writes a length with its inch mark.
pub fn show(length: Int) -> Text { "{plain(length)}\"" }
