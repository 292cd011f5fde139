test "a whole rate in the feed's range is tried" {
  (typed, rate): (Str, Int) =
    each(("0", 0), ("9000", 9000), (" 11,032 ", 11_032), ("1000000", 1_000_000))
  expect Question { typed }.answered() == :trying(rate)
}

test "anything else is refused" {
  typed = each("", "1000001", "1,000,001", "-1", "+5", "9000.5", "9000,5", "9 000", "1e3", "feed")
  expect Question { typed }.answered() == :asking(Question { has_refused: true })
  expect parse_rate("9".repeat(30)) is none
}

test "the arrows stop at the ends" {
  expect raised(9000, none) == 9100 and lowered(9000, none) == 8900
  expect raised(each(999_950, 1_000_000), none) == 1_000_000 and lowered(each(0, 50), none) == 0
}

test "with a step, the arrows go to the next multiple, or stay if there's none" {
  (rate, step, below, above): (Int, Int, Int, Int) = each(
    (9000, 1, 8999, 9001),
    (9050, 100, 9000, 9100),
    (0, 10_000, 0, 10_000),
    (999_999, 250, 999_750, 1_000_000),
    (1_000_000, 250, 999_750, 1_000_000),
    (1_000_000, 300, 999_900, 1_000_000),
  )
  expect lowered(rate, step) == below and raised(rate, step) == above
}
