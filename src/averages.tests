import ./angles { Latitude }

const fill: F32 = -9999.0

fn sum_of(cells: [F32], latitude: Latitude = 0) -> Sum {
  var sum = Sum.new()
  for value in cells { sum.add(value, fill, means.weight_at(latitude)) }
  sum
}

// `cells` has those of each month of the period.
fn average_of(period: Period, cells: [List<F32>]) -> Average {
  var series = Series()
  for at, month in period.months() { series[month] = sum_of(cells[at]) }
  over_period(series, period)
}

test "February has 29 days in the Gregorian calendar's leap years" {
  (year, days) = each((2020, 29), (2021, 28), (1900, 28), (2000, 29), (2100, 28))
  winter = Period { year, part: :season(:winter) }
  expect average_of(winter, [[0.0], [0.0], [F32(62 + days)]]).mean == F64(days)
}

test "a period has the fewest cells of any of its months" {
  var cells: List<List<F32>> = List.filled(12, [5.0, 5.0, 5.0])
  cells[each(0..12)][1] = fill
  expect average_of(Period { year: 2020, part: :year }, cells) == Average { mean: 5.0, cells: 2 }
}

test "one month with no mean leaves its period with none, but a month of zero doesn't" {
  (year, at) = (Period { year: 2020, part: :year }, each(0..12))
  var cells: List<List<F32>> = List.filled(12, [5.0])
  cells[at] = [fill]
  expect average_of(year, cells) == Average { mean: none, cells: 0 }
  cells[at] = [0.0]
  expect average_of(year, cells).mean is some(mean) and 4.5 < mean < 4.7
}

test "a month's own mean isn't changed by a bit" (cells: List<F32>, latitude: Latitude) {
  sum = sum_of(cells, latitude)
  series = Map.of_pairs([(YearMonth { year: 2020, month: 1 }, sum)])
  expect over_period(series, Period { year: 2020, part: :month(1) })
    == Average { mean: sum.mean(), cells: sum.cells }
}
