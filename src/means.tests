const fill: F32 = -9999.0

fn sum_of(cells: [(Latitude, F32)]) -> Sum {
  var sum = Sum.new()
  for (latitude, value) in cells { sum.add(value, fill, weight_at(latitude)) }
  sum
}

fn has_mean(sum: Sum, expected: F64) -> Bool {
  sum.mean() is some(mean) and (mean - expected).abs() <= 1e-12
}

test "the weight is the cosine of the latitude" (latitude: Latitude) {
  cosine = (F64(latitude.units) / 1e6).to_radians().cos()
  expect (weight_at(latitude) - cosine).abs() <= 1e-15
}

test "a cell at 60 degrees counts half as much as one on the equator" {
  expect has_mean(sum_of([(0, 10.0), (60, 40.0)]), 20.0)
  expect has_mean(sum_of([(0, 10.0), (-60, 40.0)]), 20.0)
}

test "a missing cell is left out of the sum, the weights and the count" {
  sum = sum_of([(0, 10.0), (30, each(fill, F32.nan(), F32.infinity())), (60, 40.0)])
  expect has_mean(sum, 20.0) and sum.cells == 2
}

test "there's no mean without data, but zero is data" {
  expect sum_of([]).mean() is none
  expect sum_of([(0, fill), (45, fill)]).mean() is none
  expect has_mean(sum_of([(0, 0.0), (45, fill)]), 0.0)
}

test "the poles only show in a mean that has nothing else" {
  expect has_mean(sum_of([(90, 250.0), (-90, 230.0)]), 240.0)
  expect has_mean(sum_of([(90, 250.0), (89.999999, 3.0)]), 3.0)
}

test "a mean lies between the least and the greatest value" (cells: List<(Latitude, F32)>) {
  values = cells.map(cell => F64(cell.1)).filter(value => value != -9999.0 and value.is_finite())
  sum = sum_of(cells)
  expect sum.cells == values.size
  if sum.mean() is some(mean) {
    expect values.any(value => value <= mean + mean.abs() * 1e-12)
    expect values.any(value => value >= mean - mean.abs() * 1e-12)
  }
}
