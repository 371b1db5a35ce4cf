// Small-sample statistics, since a recipe often has only two or three cells.
import math { pi }

const confidence = 0.95

pub fn mean(values: [F64]) -> F64 {
  require values.size >= 1

  math.exact_sum(values) / F64(values.size)
}

// Half the width of the 95% confidence interval for the mean. The sums are exact, so that the order
// of the cells, which goes by their names, can't change it.
pub fn scatter(values: [F64]) -> F64 {
  require values.size >= 2

  center = mean(values)
  variance = math.exact_sum(values.map(value => (value - center).powi(2))) / F64(values.size - 1)
  student_t(values.size - 1) * (variance / F64(values.size)).sqrt()
}

// The slope of the least-squares line. The xs mustn't all be the same.
pub fn slope(xs: [F64], ys: [F64]) -> F64 {
  require xs.size >= 2, ys.size == xs.size

  (x_center, y_center) = (mean(xs), mean(ys))
  math.sum_of_pairs(xs, ys, (x, y) => (x - x_center) * (y - y_center))
    / math.sum_of(xs, x => (x - x_center).powi(2))
}

// The most that the slope can move, if each y may be off by its own limit, either way.
pub fn slope_limit(xs: [F64], limits: [F64]) -> F64 {
  require xs.size >= 2, limits.size == xs.size

  center = mean(xs)
  math.sum_of_pairs(xs, limits, (x, limit) => (x - center).abs() * limit)
    / math.sum_of(xs, x => (x - center).powi(2))
}

// The two-sided critical value of Student's t, found by bisection.
fn student_t(freedom: Size) -> F64 {
  var low = 0.0, high = pi / 2.0
  for _ in 0..60 {
    angle = (low + high) / 2.0
    if central_probability(angle, freedom) < confidence { low = angle } else { high = angle }
  }

  F64(freedom).sqrt() * high.tan()
}

// The chance that |t| is under sqrt(freedom) * tan(angle), by the finite series of Abramowitz and
// Stegun, 26.7.3 and 26.7.4.
fn central_probability(angle: F64, freedom: Size) -> F64 {
  (is_odd, cosine) = (freedom % 2 == 1, angle.cos())
  var series = 0.0, term = if is_odd { cosine } else { 1.0 }
  for power in freedom % 2..freedom - 1 by 2 {
    series += term
    term *= cosine * cosine * F64(power + 1) / F64(power + 2)
  }

  if is_odd { (angle + angle.sin() * series) * 2.0 / pi } else { angle.sin() * series }
}
