import ./angles { Latitude }
import ./means { Sum }

fn line_for(region: Str, cell: F32) -> Text {
  var sum = Sum.new()
  sum.add(cell, -9999.0, means.weight_at(33))
  average = Average { mean: sum.mean(), cells: sum.cells }
  text = to_csv(:month, [Row { region, period: Period { year: 2020, part: :month(1) }, average }])
  text.strip_prefix("region,month,mean,cells\n") else panic("there's a header")
}

test line_for {
  "Sahel", 288.15        => "Sahel,2020-01,288.15,1\n"
  "Sahel", 0.0           => "Sahel,2020-01,0,1\n"
  "Sahel", -9999.0       => "Sahel,2020-01,,0\n"
  "Sahel", 0.00001234567 => "Sahel,2020-01,0.00001234567,1\n"
  "Alps, west", -3.5     => "\"Alps, west\",2020-01,-3.5,1\n"
}

test "the mean of one cell reads back as that cell" (cell: F32) {
  if cell.is_finite() and cell != -9999.0 {
    expect line_for("a", cell).split(',').get(2)?.to_f32() == cell
  }
}

fn printed_mean(cells: [(Latitude, F32)]) -> Text {
  var sum = Sum.new()
  for (latitude, value) in cells { sum.add(value, -9999.0, means.weight_at(latitude)) }
  mean_text(sum.mean())
}

test "a region that's dry except on the pole has a mean of zero" {
  expect printed_mean([(90, 5.0), (60, 0.0), (0, 0.0)]) == "0"
}

test "a cell on a pole never changes a mean that has any other cell" (
  on_pole: F32,
  other: (Latitude, F32),
) {
  (latitude, value) = (other.0, each(other.1, 0.0))
  if -90 < latitude < 90 and printed_mean([(latitude, value)]) != "" {
    expect printed_mean([(each(90, -90), on_pole), (latitude, value)])
      == printed_mean([(latitude, value)])
  }
}

test "cells that are all on a pole have their plain mean, however large or small" (cell: F32) {
  expect printed_mean([(90, cell), (-90, cell)]) == printed_mean([(0, cell)])
}

test anomaly_text {
  13.5, 12.0             => "1.5"
  0.0, 0.5               => "-0.5"
  none, 3.0              => ""
  3.0, none              => ""
  none, none             => ""
  0.1, 0.100000001       => "0"
  288.000001, 288.000002 => "0"
  288.10001, 288.0       => "0.10001"  // Rounding the mean first would give 0.1000061.
  3e38, -3e38            => "6e+38"
}
