import ./samples { skim_curve }

test "the limit at one of the plant's points is that point's" {
  for point in skim_curve {
    expect limit_at(skim_curve, point.temperature) == point.humidity
  }
}

test "between points the limit is on a straight line, rounded down" {
  expect limit_at(skim_curve, 75) == 18.5
  expect limit_at(skim_curve, 80.01) == 14.99  // The line is at 14.995.
}

test "there's no limit a hundredth of a degree outside the curve" {
  expect limit_at(skim_curve, each(-50, 59.99, 95.01, 200)) is none
}

test "a curve needn't fall" {
  curve: Curve = [Point { temperature: 60, humidity: 10 }, Point { temperature: 90, humidity: 20 }]
  expect limit_at(curve, 70) == 13.33
}

test "points that are too few, out of order or tied aren't a curve" {
  cool = Point { temperature: 60, humidity: 30 }
  warm = Point { temperature: 90, humidity: 10 }
  expect Curve.of([]) is none and Curve.of([cool]) is none
  expect Curve.of([warm, cool]) is none and Curve.of([cool, cool, warm]) is none
}
