test "lengths are read as a tape measure gives them" {
  expect parse("30") == 480 and parse(" 30\" ") == 480
  expect parse(each("29 7/8", "29-7/8", "29.875", "29.87500", "29 14/16")) == 478
  expect parse(each("1/2", ".5", "0.5")) == 8
  expect parse("1200") == longest
}

test "a length is never rounded or guessed" {
  expect parse(each("1 1/3", "0.1", "2.06251", "1/32")) fails :too_fine
  expect parse(each("1200 1/16", "99999999999999999999")) fails :too_long
  expect parse_width("0") fails :zero
}

test "text that isn't a length is refused" {
  text = each("", "-3", "+3", "3 4", "1/0", "297/8", "3.", "1.5 1/2", "1.é", "ten", "1 1/2 3")
  expect parse(text) fails :unreadable
}

test "fractions are shown in lowest terms" {
  expect show(478) == "29 7/8\"" and show(8) == "1/2\"" and show(0) == "0\""
}

test "every length reads back as it's shown" {
  for length in 0..=longest { expect parse(show(length)) == length }
}

test "any text is read or refused" (text: Text) {
  _ = parse(text) catch _ { 0 }
}
