test "a whole rate in the feed's range is tried" {
  (typed, rate): (Str, Int) =
    each(("0", 0), ("9000", 9000), (" 11,032 ", 11_032), ("1000000", 1_000_000))
  expect Question { typed }.answered() == :trying(rate)
}

test "anything else is refused" {
  typed = each("", "1000001", "1,000,001", "-1", "+5", "9000.5", "9000,5", "9 000", "1e3", "feed")
  expect Question { typed }.answered() == :asking(Question { has_refused: true })
  expect parse_rate("9".repeat(30)) is none
}

test "the arrows stop at the ends" {
  expect raised(9000) == 9100 and lowered(9000) == 8900
  expect raised(each(999_950, 1_000_000)) == 1_000_000 and lowered(each(0, 50)) == 0
}
