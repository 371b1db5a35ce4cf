test "Student's t matches the printed tables" {
  for (freedom, printed) in [
    (1, 12.7062),
    (2, 4.3027),
    (3, 3.1824),
    (4, 2.7764),
    (5, 2.5706),
    (10, 2.2281),
    (29, 2.0452),
    (1000, 1.9623),
  ] {
    expect student_t(freedom).is_near(printed, 0.00005)
  }
}

test "scatter is t times the standard error" {
  expect scatter([1.0, 3.0]).is_near(12.7062, 0.0001)
  expect scatter([1.0, 2.0, 3.0]).is_near(2.4841, 0.0001)
  expect scatter([0.5, 0.5, 0.5]) == 0.0
}

test "scatter sees parts per billion beside 1" {
  expect (scatter([1.0 - 1e-9, 1.0 - 3e-9]) * 1e9).is_near(12.7062, 0.0001)
}

test "a slope allows for uneven spacing" {
  expect slope([1.0, 2.0, 6.0], [10.0, 8.0, 0.0]) == -2.0
  expect slope([0.0, 1.0, 2.0], [0.0, 3.0, 1.0]) == 0.5
}

test "a slope's limit is the slope of the worst errors" (drawn: [(u8, u8); 4]) {
  xs = List.filled_by(4, at => F64(at + drawn[..at + 1].sum(((skipped, _)) => Int(skipped))))
  limits = drawn.map(((_, limit)) => F64(limit))
  slopes = List.filled_by(16, signs => {
    slope(xs, List.filled_by(4, at => if ((signs >> at) & 1) == 1 {
      limits[at]
    } else {
      -limits[at]
    }))
  })

  expect slopes.max() is some(worst) and slope_limit(xs, limits).is_near(worst, 1e-9)
}
